# Notes

## Open questions about the spec
- **What can a head count contradict?** If every count may be changed, nearly any head count can be
  met. So a counter can be marked `exact`, and is then never corrected. A trip is contradictory when
  no correction meets its head counts and its exact counts. Exact counts can also contradict each
  other, with no head count. A head count that's only far from the counters is matched, however
  large the correction.
- **Which head counts are trusted?** All of them. Leave a doubtful one out of the file.
- **What is reliability?** A weight from 1 to 100: a counter that's twice as reliable takes half as
  much of a correction. It doesn't depend on how many people the counter saw.
- **What is crowding status?** It goes by the load on the trip's busiest crossing: crowded from 80%
  of the boat's capacity, which an option changes, and over capacity above 100%.
- **Where is the older correction?** None was supplied, so it's written here from the spec's
  description. It puts the whole difference into the last pier's departures.

## Rules that must always hold
1. As many people get off a trip as got on.
2. Nobody leaves a boat who wasn't aboard when it arrived, and no count is negative.
3. Counts that are already consistent are left untouched.
4. A head count is matched exactly, or the trip is reported as contradictory.
5. A trip is called contradictory only if no correction could work.
6. Corrections are whole people, and are as small as the counters' reliabilities allow. An exact
   counter is never corrected.
7. Every trip whose crowding status changes is listed, and no other.
