# Notes

## Open questions about the spec
None.

## Rules that must always hold
1. As many people get off a trip as got on, and they're whole people.
2. Nobody leaves a boat who wasn't aboard when it arrived, and no count is negative.
3. Counts that are already consistent are left untouched. They're consistent if they keep rules 1
   and 2 and agree with every head count, or if their blanks can be filled so that they do.
4. Every head count is matched exactly, and an exact counter's count is never changed. A trip is
   reported as contradictory just when no filling and correction can do both, which can happen with
   exact counts and no head count.
5. Of the corrections that keep those rules, the one chosen adds the fewest people to counts of 0,
   which is nobody if that's possible. Of those, it's the cheapest, by the counters' reliabilities.
6. With the corrected counts held, every filling's load lies in the range shown for its crossing,
   and each finite end of that range can really happen.
7. Every trip whose crowding status changes is listed, and no other. The same goes for trips with an
   uncertain load, even one whose status is the same at its highest loads.
8. Every trip with a large correction is warned of once, and no other.
9. Every line of counts after the header, unless it's blank, is read as exactly one stop, or the
   input is refused.

## Other rules
**Correcting**
- A boat starts and ends each trip empty, and at each pier people get off before others get on. So
  a head count above 0 at the last pier is a contradiction.
- When two counters could take a person at the same cost, the later one does. So of equally good
  corrections, the one chosen changes the first given count least, then the second, and so on.
- Capacity limits neither a correction nor a highest load, so either may be over capacity.
- A contradictory trip is given one reason: the first head count that can't be met, or else that the
  boat can't end empty. If that head count leaves people aboard after the last pier, exact counts
  before it that also conflict aren't mentioned.

**Comparing**
- The older correction was written here from the spec's description. It puts the whole difference
  into the last pier's departures, and its negative loads count as they are in its passenger-km.

**Reading**
- Of several faults in the input, the one that's named may not be the first in the file.
- Files are UTF-8, with commas. Every column is required, just once and in any order, and others are
  ignored. Lines end in LF or CR LF, so a CR by itself inside quotes is part of its cell.
- Plain spaces and tabs around a cell are dropped, inside or outside its quotes. Names are otherwise
  compared exactly, so case or a no-break space makes a different name.
- A file that's cut off between trips, or just before a row's `km_to_next`, is taken as whole. In
  the second case that pier becomes the trip's last.

**Printing**
- `correct`'s warnings of large corrections and of contradictory trips are mixed, in the trips'
  order. If the Python code fails, `compare` prints only that reason, with no warnings.
- Names are printed as given, even one such as `=1+1` that a spreadsheet would run. `correct`'s CSV
  keeps control characters too. Only the report and the warnings escape those.
- `correct`'s output can be read again, unless a corrected or filled count is above 1,000,000, which
  it prints but refuses as input. Filled counts are then taken as given, so the ranges are lost.
