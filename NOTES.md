# Notes

## Open questions about the spec
1. **What sequence does a landed container show?** The ticket books it in "like a new container", and
   its cases only land ones that left at 0. It's held at the sequence that it left at, and the node
   keeps its decisions (R27). Starting again at 0 would break rules 1 and 3: its next offer would reuse
   a number, and an old decision on that number could leave it with no holder, or with two.
2. **May it land at a node that's still frozen or recalling from before it left?** Yes, as rule 9 asks
   (R27). I don't read that as breaking rule 2. The container could only leave once that offer was
   accepted, so the node learns the outcome from the landing, as it does from a higher offer in R9.

## Rules that must always hold
1. Two nodes never both have the right to move a container, and exactly one answers for it unless it's
   away (P5).
2. A container that I offered stays frozen until I learn the outcome. Only the peer's refusal of that
   very offer gives it back, and no timer or cancel does (P1, P3).
3. A decision is final. It's stored before it's sent, and is never changed or forgotten (P2, P4).
4. A crash loses none of my records, no load and no used name (P6, R18).
5. Once the network works again, every wait ends, and one node holds each container (P7).
6. An event that's refused, or a line that's faulty, changes nothing and sends nothing (R2).
7. A load changes hands whole or not at all. Its receiver never has decisions on only part of it, or
   decisions that differ (P8).
8. Only the node that holds a container can record its departure. While it's away, no node answers for
   it, or may move it or offer it (P9). No crash undoes that (R26).
9. A container that's away can always be added again, at any node that's up (P10).

All of these hold with loads and single offers mixed in any way.

## Other rules that a user would notice
- Only spaces and tabs are blanks. A CR is part of a line's end only directly before an LF. Anywhere
  else it's part of a field, as a byte-order mark is, and makes the line malformed.
- A comment may hold any bytes, even ones that aren't UTF-8.
- There are no options, so `--help` is a badly formed node name.
- Answers are written out before the program waits for input, so another program can drive it a line
  at a time.
- Lost output wins over a faulty line after it, so exit 2 always means that the earlier answers stand.
  It's reported by the next answer or the end of the run. A closed output pipe ends the run quietly
  with 141.
- A refused `offer-load` doesn't use up its name. Loads and containers may share a name.
- The S of `accept-load` and `refuse-load` is a node, so an unknown one is `unknown-node`.
