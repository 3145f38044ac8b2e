# Notes

## Open questions about the spec
- P2 says that "a refusal leaves the record unchanged". That's read as a `no` answer, as in R2, and
  not as the verdict REFUSED, which R6 says is stored.
- The spec doesn't say what happens if input can't be read or output can't be written. The program
  prints one line, such as `standard output: the disk is full`, and exits 1, so that 2 always means a
  fault that the spec lists. Lost output wins over a faulty line after it, and is reported by the next
  answer or the end of the run. A closed output pipe ends it quietly with 141.
- What should happen when message IDs run out? The spec gives them 15 digits, but no limit on messages.
  After ID 999999999999998, one short of the largest, the next sending panics with exit 101. That takes
  years of nonstop input. The alternative is a `no exhausted`, as for sequences.
- Should an input file be read only as far as its size at the start? It's read on as it grows, so
  `custody a b < f >> f` reads its own answers. Most are malformed as events, but `split a b` repeats
  until the disk is full. Stopping at the first size would leave out events that are added meanwhile.

## Rules that must always hold
1. Two nodes never both have the right to move a container, and exactly one answers for it (P5).
2. A container that I offered stays frozen until I learn the outcome. Only the peer's refusal of that
   very offer gives it back, and no timer or cancel does (P1, P3).
3. A decision is final. It's stored before it's sent, and is never changed or forgotten (P2, P4).
4. A crash loses none of my records (P6).
5. Once the network works again, every wait ends, and one node holds each container (P7).
6. An event that's refused, or a line that's faulty, changes nothing and sends nothing (R2).

## Other rules that a user would notice
- Only spaces and tabs are blanks. A CR is part of a line's end only directly before an LF. Anywhere
  else it's part of a field, as a byte-order mark is, and makes the line malformed.
- A comment may hold any bytes, even ones that aren't UTF-8.
- There are no options, so `--help` is a badly formed node name.
- Answers are written out before the program waits for input, so another program can drive it a line
  at a time.
