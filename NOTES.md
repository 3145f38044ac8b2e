# Notes

## Rules that must always hold
1. Only the node that holds a container may move it, offer it or record its departure, and two nodes
   never both hold it. Exactly one node answers for it, unless it's away. Then no node holds it or
   answers for it (P5, P9).
2. An offered container stays frozen until its sender learns the outcome. Only the peer's refusal of
   that very offer gives it back, and no timer or cancel does (P1, P3). A later offer to the sender, or
   a landing there, also tells it the outcome, since either proves that its offer was accepted.
3. A decision is final. It's stored before it's sent, and is never changed or forgotten (P2, P4).
4. A crash loses no record, no load and no used name, and undoes no departure (P6, R18, R26).
5. Once the network works again, every wait ends, and one node holds each container that isn't away (P7).
6. An event that's refused, or a line that's faulty, changes nothing and sends nothing. So a refused
   `offer-load` doesn't use up its name (R2).
7. A load changes hands whole or not at all. Its receiver never has decisions on only part of it, or
   decisions that differ (P8).
8. A container that's away can always be added again, at any node that's up (P10).

## Other rules that a user would notice
- A CR that isn't directly before an LF is part of a field, as a byte-order mark is, and makes the line
  malformed.
- A comment may hold any bytes, even ones that aren't UTF-8.
- There are no options, so `--help` is a badly formed node name.
- Answers are written out before the program waits for input, so another program can drive it a line
  at a time.
- Lost output is reported by the next answer or the end of the run, and wins over a faulty line after it.
- A load and a container may share a name.
