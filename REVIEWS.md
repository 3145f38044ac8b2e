# Reviews

## 2027-01-06, at 3c09379 (after loads and flights)
**No bug found.**

Tried, on the built program:
- The 25 given cases, and 2,000 random histories of 1,500 events against a throwaway model of SPEC.md
  that shares no code with the project. They mixed all 23 events, with 255 landings at a node that was
  still waiting. Every answer matched. No run can reach `no exhausted`, so that wasn't tried.
- The edges of input: loads of 0, 100 and 101 containers, 64 and 65 nodes, odd and huge numbers, CRs,
  NULs, a byte-order mark, and lines with two faults.
- Streams: a line that arrives in pieces, a minute's pause, a slow reader, closed and non-blocking
  streams, a full disk, and the program piped into itself.
- Size: test/large.py, and up to 40,000 landings, cancels, repeats or restarts for a container with
  tens of thousands of decisions. Time grew in step with the input, and no run took much over a second.

For the owner to decide. None of these breaks SPEC.md:
1. **The two open questions in NOTES.md still stand.** A landed container keeps its sequence, and it may
   land at a node that's still waiting on it. R27 already says both, though the ticket doesn't. I found
   no harm in either.
2. **A container that has flown can still show as frozen at its earlier sender,** until the ACCEPTED
   gets there. After `add a C1`, `offer-load a T b C1`, `deliver 1`, `accept-load b a T` and
   `depart b C1`, `loads a` lists C1 as frozen and `cancel-load a T` answers `cancelling`, while
   `audit C1` gives `no departed`. That follows from R1, and the cancel can't bring it back.
3. **Input that's cut short can act on another container,** since the last line may lack an end. If a
   holds C1 and C12, and `depart a C12` loses its last character, C1 departs and the run exits 0.

What README.md calls proved matches the claims, but for two sentences that could mislead. Both are
corrected:
- "`audit` always finds that node": the search is proved, but the name that's printed isn't. A copy that
  always prints `nobody` still passes every proof.
- "The exit code is 1" for lost output left out a closed pipe, which gives 141.

## 2027-01-06, at 7435f80 (a second look, where the first didn't go)
**No bug found.**

Tried, on the built program:
- Crowded runs: 40 histories, 5.4 million events in all, against a new throwaway model of SPEC.md. They
  had up to 64 nodes, 19,000 messages in flight, and thousands of waits and loads at one node, ended in
  random order. Names had up to 16 characters, with long shared prefixes. Every answer matched, and once
  the network worked, every wait ended (P7).
- P7 from each of the 29,805 states, timers aside, that two nodes and two containers reach in two offers
  or loads and any flights. Every message in flight was dropped first, so the timers had to recover.
  The searches with a third node and a third offer were stopped unfinished, with nothing found.
- Input: a line or a CRLF across the edge of a read, a line of 4.4 GB, a fault on line 4,400,000,001,
  names such as `no`, `load` and `OFFER`, and a file that grows, is emptied or is replaced while it's read.
- Surroundings: a terminal's Ctrl-D and hang-up, a reset socket, signals, interrupted reads and writes, a
  limit on the output file's size, and a standard error that's full, closed or shared with the output.
- Cost: 20 million resends, refusals and other events that keep nothing stayed at 13 MB. Patterned names
  slowed nothing down, and nor did having once had 400,000 loads open.

The two limits that no run can reach were tried in a scratch copy whose counters start near them.
`no exhausted` is right alone, in a load and after a landing. Message 999999999999998 is sent, and the
next panics with 101.

For the owner to decide, beside the three points above:
1. **The program asks the system for 48 random bytes as it starts,** though Reach says that it touches no
   randomness. Stet's runtime does that, not this project's code, and no answer varied. Where the system
   refuses (`strace -e inject=getrandom:error=EPERM tmp/main a b`), it exits 101 before reading anything.
2. **Running out of memory exits 102,** with several lines on standard error. Failures doesn't list that.
   The answers printed until then ended on a whole line.
3. **A file that's emptied while it's read counts as ended,** as could happen when a log is rotated. That's
   a way to reach the earlier point 3: the half-read line was answered, and the run exited 0. A hang-up
   or a reset socket exits 1, and the half-read line has no effect.
