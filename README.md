# custody

Ramp crews and warehouses hand cargo containers to each other over unreliable links. `custody` is each
node's handover state machine, with a driver that plays the network. A sender freezes a container until
it learns the receiver's decision, so two nodes never both have the right to move it. SPEC.md has the
events and the rules, and NOTES.md has what was decided where it's silent.

## Running it
`stet build` writes tmp/main. (`stet release -o out/custody` builds one to ship.) Name the nodes as
arguments, and give it one event a line:

    $ printf '%s\n' 'add ramp C1' 'offer ramp C1 shed' 'deliver 1' 'accept shed C1 1' \
        'move ramp C1' 'audit C1' | tmp/main ramp shed
    added ramp C1 held 0
    offered ramp C1 frozen 1 shed
    send 1 ramp shed OFFER C1 1
    received shed C1 pending 1 ramp
    accepted shed C1 held 1
    send 2 shed ramp ACCEPTED C1 1
    no frozen
    responsible C1 shed

The state machine is in src/records.stet. The spec's offer, decide and receive functions are methods of
`Record`, which give their new record by editing it in place. src/nodes.stet adds timers and crashes,
src/networks.stet the messages in flight, and src/clusters.stet is the driver.

Four files are only for proofs. src/rules.stet restates the rules for a record, and src/event_rules.stet
those for an event. src/custody.stet states P5 and the invariant behind it, and src/custody_lemmas.stet
proves that those rules keep it.

## What's proved
Of the driver that main calls (`Cluster.answer`), for any number of nodes, containers and events:
- **P5.** After every event, each added container has exactly one responsible node, and at most one node
  has it held. That covers any order, loss and repeat of messages, and any splits and crashes. `audit`
  always finds that node.
- An event is answered with `no` exactly when its rule refuses it, and then nothing changes. So `move`
  succeeds exactly when the node is up and holds the container.
- An add, offer, decision, cancel or delivery changes the one record that it's about just as R3 and R5
  to R12 say, and no other record. Just the message that the rule names goes into flight, to the node
  that it names. A message stays in flight, unchanged, until it's delivered or dropped.
- No event lowers a sequence, or changes or removes a stored decision, even once the container has left.
- **P6.** A crash, a restart or a tick changes no record. Whatever a restart or a tick sends is the OFFER
  or CANCEL of one of that node's waits, to its peer.
- Only `crash` and `restart` change whether a node is up, only `split` and `heal` change a link, and each
  changes just the one that it names.
- Answering an event doesn't panic, but for the limits under "Checked at run time".

Of a record's offer, decide and receive functions, for any record and any message:
- **P1.** An offer is allowed exactly when it's to another node, the container is held and its sequence
  is below the limit. It freezes the container under the next number. Otherwise nothing changes.
- **P2.** Accepting or refusing is allowed exactly when that verdict is already stored, or none is and
  the offer is pending. The verdict is then stored. A `no`, or a repeat, leaves the record as it was.
- **P3.** A message gives a container back exactly when it's the peer's REFUSED for the very offer that
  the record is waiting on. No message changes a held record, or stores an acceptance.
- **P4.** Receiving never lowers the sequence. Neither receiving nor deciding changes or removes a stored
  decision, and each decision that they send is stored.

Toward **P7**, which as a whole is only tested:
- A node has a timer for each waiting record and for no other.
- After any history, if a waiting record's resend reaches its peer, the peer either sends back a decision
  on that offer, or has it pending and may decide it either way.

The driver's proofs begin at an event that has been read, and end at the records, the messages in flight
and whether the answer begins with `no`.

Of main: if the library that writes the answers reports a failure, the exit code is 1, and never 0 or 2.
Answers have no other way out.

## Checked at run time
Each of these would be a panic:
- A tick checks that each timer that runs out belongs to a waiting record. That can't fail if the sorted
  map visits only its own keys, which its library tests but doesn't prove.
- A run sends at most 999999999999998 messages, and a sorted map holds 2^48 entries.

## What's only tested
- **P7** (every wait ends once the network works): on random histories. Those check P5 and P6 again, and
  P5 is also checked in every state that three nodes and one container can reach in four offers.
- When resends happen, in what order, and that none is left out.
- The text of an answer, including which reason a `no` gives and what `net` lists, and that IDs count up
  from 1. These and the resends are tested by the owner's examples, and by comparing each answer with a
  plain model of the spec.
- Reading arguments and lines, the failures, and that main gives each event to one cluster and prints its
  answer: by examples, and by trying every byte in each kind of field.
- That a full disk is noticed and reported: by test/run.sh.
- Size: test/large.py runs 64 nodes through 200,000 handovers of one container, 200,000 waits at once,
  and lines of 40 MB. Each takes about a second or less.
