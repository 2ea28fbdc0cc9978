# Notes

## Open questions about the spec
None.

## Rules that must always hold
1. As many people get off a trip as got on.
2. Nobody leaves a boat who wasn't aboard when it arrived, and no count is negative.
3. Counts that are already consistent are left untouched. If the blanks can be filled so that a trip
   is consistent, no count that was given changes.
4. A head count is matched exactly, or the trip is reported as contradictory.
5. A trip is called contradictory only if no filling and correction could work.
6. Corrections are whole people, and are as small as the counters' reliabilities and rule 9 allow.
   An exact counter's count is never corrected.
7. Every trip whose crowding status changes is listed, and no other. The same goes for trips with an
   uncertain load.
8. With the corrected counts held, every filling's load lies in the range shown for its crossing,
   and each finite end of that range can really happen.
9. When counters disagree, a given count of 0 takes no share of the difference. Zeros are raised
   only if no correction could leave them all alone (rule 5), and then by the fewest people in all.
10. If the correction that would be chosen without rule 9 leaves every 0 alone, it's the one chosen.
11. Every line of counts after the header, unless it's blank, is read as exactly one stop, or the
    input is refused.
12. Every trip with a large correction is warned of once, and no other.

## Other rules
- Every head count is trusted, and is matched however large the correction. Leave a doubtful one out
  of the file.
- A trip is contradictory when no filling and correction meets its head counts and its exact counts.
  Exact counts can also contradict each other, with no head count.
- Above 0, a counter's reliability doesn't depend on how many people it saw.
- Any other count is corrected, however far, before a 0 is raised. Zeros that have to be raised
  share those people by the usual costs and ties. A 0 from an exact counter is never raised.
- Crowding status goes by the load on the trip's busiest crossing: crowded from 80% of the boat's
  capacity, which an option changes, and over capacity above 100%.
- The older correction is the one written here from the spec's description. It puts the whole
  difference into the last pier's departures.
- A boat starts and ends each trip empty, and at each pier people get off before others get on. So
  a head count above 0 at the last pier is a contradiction.
- Counts are consistent if they keep rules 1 and 2 and agree with every head count.
- When two counters could take a person at the same cost, the later one does. So of equally cheap
  corrections, the one chosen changes the first given count least, then the second, and so on.
- Where a pier lacks both counts, at least one is filled with 0. Capacity doesn't bound a highest
  load, so it may be unlimited.
- A trip with an uncertain load is listed even if its status is the same at its highest loads.
- Capacity only decides crowding. A correction may leave a boat over capacity.
- Of crossings with equal loads, the first is the busiest.
- The old version's negative loads count as they are in its passenger-km.
- A contradictory trip is given one reason: the first head count that can't be met, or else that the
  boat can't end empty. If that head count leaves people aboard after the last pier, exact counts
  before it that also conflict aren't mentioned.
- A contradictory trip is left out of both versions' totals, the crowding changes and the uncertain
  loads, and doesn't stop other trips from being corrected.
- `correct`'s warnings of large corrections and of contradictory trips are mixed, in the trips'
  order. If the Python code fails, `compare` prints only that reason, with no warnings.
- One bad row refuses the whole input, and nothing is printed but the reason. Of several faults, the
  one that's named may not be the first in the file.
- Files are UTF-8, with commas. Every column is required, just once and in any order, and others are
  ignored. Lines end in LF or CR LF, so a CR by itself inside quotes is part of its cell.
- Plain spaces and tabs around a cell are dropped, inside or outside its quotes. Names are otherwise
  compared exactly, so case or a no-break space makes a different name.
- A file that's cut off between trips, or just before a row's `km_to_next`, is taken as whole. In
  the second case that pier becomes the trip's last.
- Names are printed as given, even one such as `=1+1` that a spreadsheet would run. `correct`'s CSV
  keeps control characters too. Only the report and the warnings escape those.
- A corrected or filled count may be above 1,000,000. `correct` prints it, but refuses it as input.
- If `correct`'s output is read again, its filled counts are taken as given, so the ranges are lost.
