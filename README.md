# custody

Ramp crews and warehouses hand cargo containers to each other over unreliable links. `custody` is each
node's handover state machine, with a driver that plays the network. A sender freezes a container until
it learns the receiver's decision, so two nodes never both have the right to move it. Up to 100
containers can go as one load, which is signed for whole. SPEC.md has the events and the rules, and
NOTES.md has what was decided where it's silent.

## Running it
`stet build` writes tmp/main. (`stet release -o out/custody` builds one to ship.) Name the nodes as
arguments, and give it one event a line:

    $ printf '%s\n' 'add ramp C1' 'offer ramp C1 shed' 'deliver 1' 'accept shed C1 1' \
        'move ramp C1' 'audit C1' | tmp/main ramp shed
    added ramp C1 held 0
    offered ramp C1 frozen 1 shed
    send 1 ramp shed OFFER C1 1
    received shed C1 pending 1 ramp
    accepted shed C1 held 1
    send 2 shed ramp ACCEPTED C1 1
    no frozen
    responsible C1 shed

A load takes the same four events, however many containers it has:

    $ printf '%s\n' 'add ramp C1' 'add ramp C2' 'offer-load ramp T1 shed C1 C2' 'deliver 1' \
        'accept-load shed ramp T1' 'deliver 2' | tmp/main ramp shed | tail -3
    load ramp T1 2
    released ramp C1 absent 1
    released ramp C2 absent 1

A container that flies out is away until it's added again, at any node. It keeps the sequence that it
left at, so a late message from before the flight can't be taken for a new one:

    $ printf '%s\n' 'add shed C1' 'offer shed C1 ramp' 'deliver 1' 'accept ramp C1 1' \
        'depart ramp C1' 'audit C1' 'add import C1' | tmp/main ramp shed import | tail -3
    departed ramp C1 absent 1
    no departed
    added import C1 held 1

The state machine is in src/records.stet. The spec's offer, decide and receive functions are methods of
`Record`, which give their new record by editing it in place. src/nodes.stet adds timers and crashes,
and src/node_loads.stet takes a record's step for each container of a load. src/arrivals.stet has the
loads that a node has been offered, src/networks.stet the messages in flight, and src/clusters.stet is
the driver.

Seven files are only for proofs. src/rules.stet restates the rules for a record, src/load_rules.stet
those for a load, and src/event_rules.stet those for an event. src/custody.stet states P5, P9 and the
invariant behind them, and src/whole_loads.stet does the same for P8. src/custody_lemmas.stet and
src/load_lemmas.stet prove that those rules keep them.

## What's proved
A node keeps a *record* of each container. It's *waiting* from when it offers the container until it
learns the outcome. It's *responsible* while it holds the container, or is waiting on an offer that
hasn't been accepted. The P and R numbers are SPEC.md's.

The proofs cover what an event does to the nodes and the network, and whether its answer is a `no`.
Reading the event and printing the rest of its answer are only tested. That includes the node that
`audit` prints and the state that `show` prints.

These hold for any number of nodes, containers and events, with loads, single offers, departures and
landings mixed in any way. They hold under any splits and crashes, and any order, loss and repeat of
messages, even ones from before a flight:
- **P5.** Each added container that isn't away has exactly one responsible node, and at most one node
  holds it. The search that `audit` uses always finds the responsible one.
- **P8.** A load's receiver has the same decision on all of its containers, or has a decision on none.
- **P9.** A container becomes away only by a `depart` at the node that holds it. While it's away, no node
  is responsible for it, or may move it, offer it or put it in a load. No offer of it is pending then.
  An earlier sender may still be waiting, but only on an offer that has been accepted.
- **P10.** `add` of a container that's away succeeds at any node that's up, and that node then holds it.
  No other event brings it back, not even a crash or a restart.
- **P6.** A `crash`, `restart` or `tick` changes no record, and loses no load or used load name. Crashes
  are simulated: nothing is kept once the program exits.
- An event is answered with `no` exactly when its rule refuses it, and then nothing changes. So `move`
  succeeds exactly when the node is up and holds the container, and one container of a load can't be
  accepted, refused or cancelled alone.
- An event changes only one node's records of the containers that it's about, just as R3, R5 to R12,
  R19 to R22, R26 and R27 say. It sends just the message that those rules name, to the node they name.
- A message about a load names all of it. A message stays in flight, unchanged, until it's delivered or
  dropped.
- No event lowers a sequence, or changes or removes a stored decision, even once the container has left.
- A restart or a tick sends nothing but the OFFER or CANCEL for what that node is still waiting on, to
  the node that it made the offer to.
- Only `crash` and `restart` change whether a node is up, only `split` and `heal` change a link, and
  each changes just the one that it names.
- Answering an event doesn't panic, but for the limits under "Checked at run time".

These hold for any one record, whatever message reaches it:
- **P1.** An offer is allowed exactly when it's to another node, the container is held and its sequence
  is below the limit. It freezes the container under the next number. Otherwise nothing changes.
- **P2.** Accepting or refusing is allowed exactly when it repeats the stored decision, or there's none
  and the offer is pending. The decision is then stored. A `no`, or a repeat, leaves the record as it was.
- **P3.** A message gives a container back exactly when it's the receiver's REFUSED for the very offer
  that the sender is waiting on. No message takes a container from its holder, or accepts one for a node.
- **P4.** Receiving never lowers the sequence. Neither receiving nor deciding changes or removes a
  stored decision, and each decision that they send is stored.

**P7** says that every wait ends once the network works. That's only tested, as is the firing of
timers. These parts of it are proved:
- A node has a timer for each single offer and each load that it's still waiting on, and no others.
- If a resend arrives, its receiver either sends back a decision on that offer, or has it pending.
- A node that's up can accept or refuse any pending offer, alone or else with its load.

If the library that writes the answers reports a failure, the program exits 1, and never 0 or 2. Nothing
else writes to standard output. A closed pipe isn't reported, and ends the program with 141.

## Checked at run time
A run sends at most 999999999999998 messages, and a sorted map holds 2^48 entries. One more would panic.

## What's only tested
- **P7** (every wait ends once the network works): on random histories, with and without loads and
  flights. Those check P5, P6, P8 and P9's lack of a holder again. P5 is also checked in every state that
  three nodes and one container can reach in four offers, or in two offers and any number of flights.
- When resends happen, in what order, and that none is left out.
- The text of an answer, including which reason a `no` gives, what `net` and `loads` list, the order of
  a load's containers, and that IDs count up from 1. These and the resends are tested by the owner's
  examples, and by comparing each answer with a plain model of the spec.
- Reading arguments and lines, the failures, and that main gives each event to one cluster and prints
  its answer: by examples, and by trying every byte in each kind of field.
- That a full disk is noticed and reported: by test/run.sh.
- Size: test/large.py runs 64 nodes through 200,000 handovers of one container, 200,000 waits at once,
  100,000 loads one after another and as many at once, 2,000 loads of 100 containers, 200,000 flights of
  one container, 200,000 containers away at once, and lines of 40 MB. Each takes about a second or less.
  That's also the check that finished loads slow nothing down.
