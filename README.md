# custody

Ramp crews and warehouses hand cargo containers to each other over unreliable links, and must always be
able to say who answers for each one. `custody` keeps track of that for a group of such places, which it
calls *nodes*. A node that offers a container *freezes* it until it learns the receiver's decision, so
two nodes never both have the right to move it.

One run of the program plays all the nodes and the network between them. You type *events*, such as an
offer, the arrival of a message or a crash, and it answers each one. Nothing happens between events, and
nothing is kept once the program exits. SPEC.md lists every event and rule, and NOTES.md has the rules
that must always hold and a few that SPEC.md doesn't give.

## Running a handover
`stet build` writes the program to tmp/main, and `stet release -o out/custody` builds one to ship. Name
2 to 64 nodes as its arguments, and give it one event on each line. Here the ramp hands container C1 to
the shed:

    $ printf '%s\n' 'add ramp C1' 'offer ramp C1 shed' 'deliver 1' 'accept shed C1 1' \
        'move ramp C1' 'deliver 2' 'move shed C1' 'audit C1' | tmp/main ramp shed
    added ramp C1 held 0
    offered ramp C1 frozen 1 shed
    send 1 ramp shed OFFER C1 1
    received shed C1 pending 1 ramp
    accepted shed C1 held 1
    send 2 shed ramp ACCEPTED C1 1
    no frozen
    released ramp C1 absent 1
    movable shed C1 held 1
    responsible C1 shed

1. `add` books the container in at the ramp, which then *holds* it.
2. `offer` freezes it there, and sends message 1. Each offer of a container takes the next number in that
   container's *sequence*, so this is offer 1.
3. `deliver 1` brings that message to the shed, where the offer is then *pending*.
4. `accept` takes offer 1. The shed now holds the container, and says so in message 2.
5. `move` asks whether a node may move the container. The ramp may not, and still shows it as frozen. An
   event that isn't allowed is always answered with `no` and a reason.
6. `deliver 2` tells the ramp the outcome, which ends the handover. The shed may move the container, and
   `audit` names it as the node that's responsible.

Most answers show one node's *record* of the container, which gives its state there, its sequence and
the other node of any open offer.

A receiver can also `refuse` an offer, and a sender can ask to `cancel` one. To make things go wrong, you
can `drop` a message, deliver a `copy` of it, `split` a link or `crash` a node, and then `heal` the link
or `restart` the node. A sender that's still waiting sends its message again on every third `tick`, and
when it restarts.

### Loads
Up to 100 containers can go as one *load*, which is accepted or refused whole. Its handover takes the
same four events, however many containers it has. This shows the end of one:

    $ printf '%s\n' 'add ramp C1' 'add ramp C2' 'offer-load ramp T1 shed C1 C2' 'deliver 1' \
        'accept-load shed ramp T1' 'deliver 2' | tmp/main ramp shed | tail -3
    load ramp T1 2
    released ramp C1 absent 1
    released ramp C2 absent 1

### Flights
`depart` records that a container has flown out. It's then *away* until it lands, which you record by
adding it again at any node. It keeps the sequence that it left at, so a late message from before the
flight can't be taken for a new one:

    $ printf '%s\n' 'add shed C1' 'offer shed C1 ramp' 'deliver 1' 'accept ramp C1 1' \
        'depart ramp C1' 'audit C1' 'add import C1' | tmp/main ramp shed import | tail -3
    departed ramp C1 absent 1
    no departed
    added import C1 held 1

## Limits
- An earlier sender shows a container that has flown as frozen until it learns the outcome of its offer.
  Cancelling can't bring the container back.
- The last line of input may lack an end, so input that's cut short is acted on as it stands.
  `depart ramp C12`, less its last character, departs C1.
- If memory runs out, the program exits 102.
- The runtime asks the system for random bytes as it starts, and exits 101 if they're refused. No answer
  depends on them.
- If the output is a pipe that's closed, the program ends with 141 and no message.
- A run sends at most 999999999999998 messages, and a node's timers and the messages in flight are kept
  in maps that hold 2^48 entries. These two limits are checked as the program runs, and passing either
  one would stop it with a panic.

## What's proved
`stet prove` checks these for every possible case. A node is *waiting* from when it offers a container
until it learns the outcome. It's *responsible* for a container while it holds it, or is waiting on an
offer of it that hasn't been accepted. The labels in brackets are only there to help you find each
promise in SPEC.md and in the code.

The proofs cover what an event does to the nodes and the network, and whether its answer is a `no`.
Reading the event and printing the rest of its answer are only tested. That includes the node that
`audit` prints and the state that `show` prints.

### For a whole run
These hold for any number of nodes, containers and events, with loads, single offers, departures and
landings mixed in any way. They hold under any splits and crashes, and any order, loss and repeat of
messages, even ones from before a flight.
- Each container that was added and isn't away has exactly one responsible node, and at most one node
  holds it. The search that `audit` uses always finds the responsible one. (P5)
- A load's receiver has the same decision on all of its containers, or has a decision on none. (P8)
- A container becomes away only by a `depart` at the node that holds it. While it's away, no node is
  responsible for it, or may move it, offer it or put it in a load. No offer of it is pending then. An
  earlier sender may still be waiting, but only on an offer that has been accepted. (P9)
- Adding a container that's away succeeds at any node that's up, and that node then holds it. No other
  event brings it back, not even a crash or a restart. (P10)
- A `crash`, `restart` or `tick` changes no record, loses no load and frees no load's name. Those crashes
  are only simulated, in the program's memory. (P6)
- An event is answered with `no` exactly when its rule in SPEC.md refuses it, and then nothing changes.
  So `move` succeeds exactly when the node is up and holds the container, and one container of a load
  can't be accepted, refused or cancelled alone.
- An event changes only one node's records of the containers that it's about, and changes them just as
  SPEC.md's rules for adding, offering, deciding, cancelling, receiving and departing say. It sends just
  the message that those rules name, to the node that they name.
- A message about a load names all of it. A message stays in flight, unchanged, until it's delivered or
  dropped.
- No event lowers a sequence, or changes or removes a stored decision, even once the container has left.
- A restart or a tick sends nothing but the OFFER or CANCEL for what that node is still waiting on, to
  the node that it made the offer to.
- Only `crash` and `restart` change whether a node is up, only `split` and `heal` change a link, and
  each changes just the one that it names.
- Answering an event doesn't panic, except at the limits on messages and maps that are given above.

### For one node's record of a container
These hold whatever message reaches the record, even one that no node would send.
- An offer is allowed exactly when it's to another node, the container is held and its sequence is below
  999999999999999. It freezes the container under the next number. Otherwise nothing changes. (P1)
- Accepting or refusing is allowed exactly when it repeats the stored decision, or there's none and the
  offer is pending. The decision is then stored. A `no`, or a repeat, leaves the record as it was. (P2)
- A message gives a container back exactly when it's the receiver's REFUSED for the very offer that the
  sender is waiting on. No message takes a container from its holder, or accepts one for a node. (P3)
- Neither receiving a message nor deciding an offer lowers the sequence, or changes or removes a stored
  decision. Each decision that they send is stored. (P4)

### Toward every wait ending
Every wait should end once the network works again (P7). That's only tested, as is the firing of timers,
but these parts of it are proved:
- A node has a timer for each single offer and each load that it's still waiting on, and no others.
- If a message that's sent again arrives, its receiver either sends back a decision on that offer, or
  has it pending.
- A node that's up can accept or refuse any pending offer, alone or else with its load.

### For the output
If the library that writes the answers reports a failure, the program exits 1, and never 0 or 2. Nothing
else writes to standard output. A closed pipe isn't reported in that way, and ends the program with 141.

## What's only tested
`stet test --scripts` checks these on some inputs, and no proof covers them.
- Random histories, with and without loads and flights, test that every wait ends once the network works,
  and that one node then holds each container that isn't away.
- The owner's examples, and a comparison of each answer with a plain model of the spec, test the text of
  an answer. That includes which reason a `no` gives, what `net` and `loads` list, the order of a load's
  containers, and that messages are numbered up from 1.
- The same two test when messages are sent again, in what order, and that none is left out.
- Examples test the reading of arguments and lines, the failures, and that the program applies each event
  and prints its answer. Every byte is also tried in each kind of field.
- test/run.sh tests that a full disk is noticed and reported.
- test/large.py tests size. It runs 64 nodes through 200,000 handovers of one container, 200,000 waits at
  once, 100,000 loads one after another and as many at once, 2,000 loads of 100 containers, 200,000
  flights of one container, 200,000 containers away at once, and lines of 40 MB. Each takes about a second
  or less. That's also the check that finished loads slow nothing down.

The tests also go over some of what's proved. The random histories check who is responsible, who holds
each container, that loads stay whole and that a crash loses nothing. A search checks who is responsible
in every state that three nodes and one container can reach in four offers, or in two offers and any
number of flights.

## Finding your way in src/
records.stet is the state machine for one record. The spec's offer, decide and receive functions are
methods of `Record`, which give their new record by editing it in place. nodes.stet adds timers and
crashes, and node_loads.stet takes a record's step for each container of a load. arrivals.stet has the
loads that a node has been offered, and networks.stet has the messages in flight. events.stet reads an
event, clusters.stet gives it to a node or to the network, and answers.stet words the answer.

These files are only for proofs:
- rules.stet restates the rules for a record, load_rules.stet those for a load, and event_rules.stet
  those for an event.
- custody.stet states who is responsible for a container, and custody_lemmas.stet proves that every
  event keeps it so. It uses step_lemmas.stet and load_step_lemmas.stet for each kind of step.
- whole_loads.stet states that a load changes hands whole, and load_lemmas.stet proves it.
- wait_lemmas.stet proves that no wait is stuck.

Tests are beside the file that they test. main.tests has the owner's examples, and clusters.tests makes
the random histories. model.tests is the plain model, and small_world.tests is the search.
