# Notes

## Open questions about the spec
- **What can a head count contradict?** If every count may be changed, nearly any head count can be
  met. So a counter can be marked `exact`, and is then never corrected. A trip is contradictory when
  no correction meets its head counts and its exact counts. Exact counts can also contradict each
  other, with no head count. A head count that's only far from the counters is matched, however
  large the correction.
- **Which head counts are trusted?** All of them. Leave a doubtful one out of the file.
- **What is reliability?** A weight from 1 to 100: a counter that's twice as reliable takes half as
  much of a correction. It doesn't depend on how many people the counter saw.
- **What is crowding status?** It goes by the load on the trip's busiest crossing: crowded from 80%
  of the boat's capacity, which an option changes, and over capacity above 100%.
- **Where is the older correction?** None was supplied, so it's written here from the spec's
  description. It puts the whole difference into the last pier's departures.
- **Can a file of counts arrive cut off?** One that's cut between trips, or just before a row's
  `km_to_next`, looks whole. In the second case that pier is taken as the trip's last, and its
  counts are corrected to match. Requiring a final line break would catch that case, but would also
  refuse whole files that lack one, so it isn't required.
- **Can names come from strangers?** `correct` writes them as they were given, so that they match
  the operator's other files. A spreadsheet would run a trip named `=1+1` as a formula, and a
  terminal would obey control characters. Guarding against those would change such names.

## Rules that must always hold
1. As many people get off a trip as got on.
2. Nobody leaves a boat who wasn't aboard when it arrived, and no count is negative.
3. Counts that are already consistent are left untouched.
4. A head count is matched exactly, or the trip is reported as contradictory.
5. A trip is called contradictory only if no correction could work.
6. Corrections are whole people, and are as small as the counters' reliabilities allow. An exact
   counter is never corrected.
7. Every trip whose crowding status changes is listed, and no other.

## Other rules
- A boat starts and ends each trip empty, and at each pier people get off before others get on. So
  a head count above 0 at the last pier is a contradiction.
- Counts are consistent if they keep rules 1 and 2 and agree with every head count.
- When two counters could take a person at the same cost, the later one does. So of equally cheap
  corrections, the one chosen changes the first counter least, then the second, and so on.
- Capacity only decides crowding. A correction may leave a boat over capacity.
- Of crossings with equal loads, the first is the busiest.
- The old version's negative loads count as they are in its passenger-km.
- A contradictory trip is given one reason: the first head count that can't be met, or else that the
  boat can't end empty. If that head count leaves people aboard after the last pier, exact counts
  before it that also conflict aren't mentioned.
- A contradictory trip is left out of both versions' totals and the crowding changes, and doesn't
  stop other trips from being corrected.
- One bad row refuses the whole input, and nothing is printed but the reason.
- Files are UTF-8, with commas. Every column is required, just once and in any order, and others are
  ignored. A cell that begins with a quote runs to its closing quote, even on a later line.
- Plain spaces and tabs around a cell are dropped, inside or outside its quotes. Names are otherwise
  compared exactly, so case or a no-break space makes a different name.
- A corrected count may be above 1,000,000. `correct` prints it, but refuses it as input.
