# custody

Ramp crews and warehouses hand cargo containers to each other over unreliable links. `custody` is each
node's handover state machine, with a driver that plays the network. A sender freezes a container until
it learns the receiver's decision, so two nodes never both have the right to move it. SPEC.md has the
events and the rules, and NOTES.md has what was decided where it's silent.

## Running it
`stet build` writes tmp/main. (`stet release -o out/custody` builds one to ship.) Name the nodes as
arguments, and give it one event a line:

    $ printf '%s\n' 'add ramp C1' 'offer ramp C1 shed' 'deliver 1' 'accept shed C1 1' \
        'move ramp C1' 'audit C1' | tmp/main ramp shed
    added ramp C1 held 0
    offered ramp C1 frozen 1 shed
    send 1 ramp shed OFFER C1 1
    received shed C1 pending 1 ramp
    accepted shed C1 held 1
    send 2 shed ramp ACCEPTED C1 1
    no frozen
    responsible C1 shed

The state machine is in src/records.stet. The spec's offer, decide and receive functions are methods of
`Record`, which give their new record by editing it in place. src/nodes.stet adds timers and crashes,
src/networks.stet the messages in flight, and src/clusters.stet is the driver.

## What's proved
- **P1.** An offer is allowed exactly when it's to another node, the container is held and its sequence
  is below the limit. It freezes the container under the next number. Otherwise nothing changes.
- **P2.** Accepting or refusing is allowed exactly when that verdict is already stored, or none is and
  the offer is pending. The verdict is then stored. A `no`, or a repeat, leaves the record as it was.
- **P3.** A message gives a container back exactly when it's the peer's REFUSED for the very offer that
  the record is waiting on. No message changes a held record, or stores an acceptance.
- **P4.** Receiving never lowers the sequence. Neither receiving nor deciding changes or removes a stored
  decision, and each decision that they send is stored.
- A cancel is allowed exactly when the record is waiting at that sequence, and it goes on waiting.
- A node has a timer for each waiting record and for no other. A node's tick, crash and restart leave
  its records as they were.
- An event that's answered with `no` changes nothing, in any node or in the network.

## What's only tested
- **P5** (one responsible node, at most one holder): in every state that three nodes and one container
  can reach in four offers, and after each event of random histories. `audit` also checks it at run
  time, and panics unless it finds exactly one responsible node.
- **P6** (a crash and restart keep the records) through the driver, and **P7** (every wait ends once the
  network works): on random histories.
- All the rest, such as which record an event reaches, where messages go, when resends happen and what's
  printed: by the owner's examples, and by comparing each answer with a plain model of the spec.
- Reading arguments and lines, and the failures: by examples.
- Size: test/large.py runs 64 nodes through 200,000 handovers of one container, 200,000 waits at once,
  and lines of 40 MB. Each takes under a second.
