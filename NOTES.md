# Notes

## Open questions about the spec
None.

## Rules that must always hold
1. Two nodes never both have the right to move a container, and exactly one answers for it (P5).
2. A container that I offered stays frozen until I learn the outcome. Only the peer's refusal of that
   very offer gives it back, and no timer or cancel does (P1, P3).
3. A decision is final. It's stored before it's sent, and is never changed or forgotten (P2, P4).
4. A crash loses none of my records, no load and no used name (P6, R18).
5. Once the network works again, every wait ends, and one node holds each container (P7).
6. An event that's refused, or a line that's faulty, changes nothing and sends nothing (R2).
7. A load changes hands whole or not at all. Its receiver never has decisions on only part of it, or
   decisions that differ (P8).

All of these hold with loads and single offers mixed in any way.

## Other rules that a user would notice
- Only spaces and tabs are blanks. A CR is part of a line's end only directly before an LF. Anywhere
  else it's part of a field, as a byte-order mark is, and makes the line malformed.
- A comment may hold any bytes, even ones that aren't UTF-8.
- There are no options, so `--help` is a badly formed node name.
- Answers are written out before the program waits for input, so another program can drive it a line
  at a time.
- Lost output wins over a faulty line after it, so exit 2 always means that the earlier answers stand.
  It's reported by the next answer or the end of the run. A closed output pipe ends the run quietly
  with 141.
- A refused `offer-load` doesn't use up its name. Loads and containers may share a name.
- The S of `accept-load` and `refuse-load` is a node, so an unknown one is `unknown-node`.
