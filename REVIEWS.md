# Reviews

## 2027-01-06, at 3c09379 (after loads and flights)
**No bug found.**

Tried, on the built program:
- The 25 given cases, and 2,000 random histories of 1,500 events against a throwaway model of SPEC.md
  that shares no code with the project. They mixed all 23 events, with 255 landings at a node that was
  still waiting. Every answer matched. No run can reach `no exhausted`, so that wasn't tried.
- The edges of input: loads of 0, 100 and 101 containers, 64 and 65 nodes, odd and huge numbers, CRs,
  NULs, a byte-order mark, and lines with two faults.
- Streams: a line that arrives in pieces, a minute's pause, a slow reader, closed and non-blocking
  streams, a full disk, and the program piped into itself.
- Size: test/large.py, and up to 40,000 landings, cancels, repeats or restarts for a container with
  tens of thousands of decisions. Time grew in step with the input, and no run took much over a second.

For the owner to decide. None of these breaks SPEC.md:
1. **The two open questions in NOTES.md still stand.** A landed container keeps its sequence, and it may
   land at a node that's still waiting on it. R27 already says both, though the ticket doesn't. I found
   no harm in either.
2. **A container that has flown can still show as frozen at its earlier sender,** until the ACCEPTED
   gets there. After `add a C1`, `offer-load a T b C1`, `deliver 1`, `accept-load b a T` and
   `depart b C1`, `loads a` lists C1 as frozen and `cancel-load a T` answers `cancelling`, while
   `audit C1` gives `no departed`. That follows from R1, and the cancel can't bring it back.
3. **Input that's cut short can act on another container,** since the last line may lack an end. If a
   holds C1 and C12, and `depart a C12` loses its last character, C1 departs and the run exits 0.

What README.md calls proved matches the claims, but for two sentences that could mislead. Both are
corrected:
- "`audit` always finds that node": the search is proved, but the name that's printed isn't. A copy that
  always prints `nobody` still passes every proof.
- "The exit code is 1" for lost output left out a closed pipe, which gives 141.
