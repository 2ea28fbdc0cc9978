# Balancing ferry passenger counts

Counters at a ferry's piers never quite agree. This command corrects their counts in whole people,
according to each counter's reliability and any head counts on board, and fills in those of a dead
counter. It also runs the operator's older Python correction (legacy/last_pier.py), which puts the
whole difference at the last pier, and compares the two.

## Running it
Build it with `stet build`, which needs Python 3.11 or later and a C compiler. Keep the folder
tmp/main.foreign beside the program. The Python code runs in a sandbox, with no access to your data
files or the network.

    tmp/main correct example/counts.csv example/counters.csv
    tmp/main compare example/counts.csv example/counters.csv
    tmp/main compare example/counts.csv example/counters.csv --crowded-at 90

`correct` prints the corrected counts as CSV, with each stop's `load`, `off_change`, `on_change` and
`highest_load`. It leaves out contradictory trips, and explains them on standard error.

`compare` prints each trip's old and new loads, busiest crossing and passenger-km, as in
[example/comparison.txt](example/comparison.txt). It ends with totals and these lists:

    Trips whose crowding status changes (crowded from 80%): 2
      0715  crowded (107 of 120)  ->  comfortable (93 of 120)
      1700  crowded (113 of 120)  ->  over capacity (124 of 120)

    Trips with uncertain loads: 0

    Contradictory trips: 1
      1815  the exact counts can't lead from an empty boat at Harbour to the head count of 55 at Harbour

The exit code is 0 if every trip balances, 1 if any is contradictory (as in the example), 2 for bad
input or a missing main.foreign, and 3 if the Python code fails on a trip or the output is lost.

## The two files
**Counts** has a row for each stop. A trip's rows come together, in the order it sailed. It may
have up to 250,000 stops, and a longer one is refused at its 250,001st.

| Column | Holds |
|-|-|
| `trip` | A name that no other trip has |
| `capacity` | How many the boat may carry, the same in all of a trip's rows |
| `pier` | A pier in the file of counters |
| `off`, `on` | The people counted leaving and boarding, from 0 to 1,000,000, or blank if missing |
| `head_count` | A trusted count of those aboard as the boat leaves, or blank |
| `km_to_next` | The distance to the next pier, up to 40,000 with 3 decimals. Blank at the last pier |

A row with the same values as the one before, in all seven columns, is refused. Other columns don't
matter, 2 equals 2.0, and a blank differs from 0. The same pier may come twice running if any value
differs, as on a harbour cruise.

**Counters** has a row for each `pier`, with its `off_reliability` and `on_reliability`. Each is a
weight from 1 to 100, or `exact` for a counter that's never corrected, such as a ticket gate.
Changing a count by n people costs n² times its weight, and the cheapest correction is chosen. So
a counter that's twice as reliable takes about half as much.

In both files:
- **Each row is one line.** A quoted cell has to close on the line where it opens, even in the
  header or an ignored column. So a lone `"` is refused, and notes and names can't span lines.
- **A blank row is skipped,** such as a spreadsheet's `,,,,,,`, wherever it is and however many
  cells it has. They may hold spaces and tabs, but no text, even in an ignored column. It still
  counts in line numbers, and it doesn't separate repeated rows.
- **A final line break is optional.** So a file that's cut off inside its last number is taken as
  whole, with no warning: a reliability of 100 may be read as 1.

Bad input is refused with exit code 2 and no output. The reason names the file and any bad line.

## A large correction
Both commands warn on standard error of each trip that needed a large correction, in the trips'
order. Check its counts, since a dead counter's 0 or a mistyped head count can empty a full boat.

    ferry: trip 0715 needed a large correction: 40 in all, with a capacity of 120

A correction's size is the sum of the trip's `off_change` and `on_change` values, ignoring their
signs. Filled blanks add nothing. It's large if that's more than a quarter of the capacity, so on a
boat for 100, 26 warns and 25 doesn't. The warning changes neither the answers nor the exit code,
and a contradictory trip never gets one.

## A count of 0
An `off` or `on` of 0 takes no share of a difference, whatever its counter's reliability. The trip's
other counts share it, by the cheapest correction that leaves the zeros alone. If 300 board at Town,
Quay counts nobody and 270 leave at Isle, that becomes 285 on at Town and 285 off at Isle. Each
count stands by itself, so at a pier with 0 off and 9 on, the 9 may be corrected, even down to 0.

A 0 is raised only when head counts or exact counts can't be met in any other way, as when 0 board
at the first pier and a head count finds 12 aboard. Such a trip isn't contradictory. Its zeros take
the fewest people that will do, shared at the least cost. An exact counter's 0 is never raised.

## When a counter was dead
**Leave its counts blank. Don't type 0, because a 0 is believed,** and the working counters would be
corrected to fit it. If 40 board and the only other pier's dead counter says 0, the boat is reported
as empty, with a warning only if that correction is large.

A missing count may be any whole number from 0 up, at no cost, even if its counter is `exact`. The
counts that were given are corrected first, and the blanks are then filled so as to give the lowest
load on every crossing. `correct` prints a filled count in `off` or `on`, and leaves its change
blank.

The blanks may fit in several ways. `highest_load` is the most that any of them puts aboard, or
`unlimited`, and the load is uncertain if that differs from `load`. `compare` shows such a load as
`40-90`, or as `30+` if it's unlimited, and lists the trip's status at its lowest and highest loads:

    Trips with uncertain loads: 2
      0900  comfortable (50 of 100)  to  crowded (90 of 100)
      1000  comfortable (40 of 100)  to  over capacity (unlimited)

- **An uncertain load is only a lower bound.** The change, busiest crossing, status, passenger-km,
  totals and crowding changes all use the lowest loads, so the boat may have been fuller than they
  say.
- **A head count can settle it,** if it's taken on that crossing, or on one with no blank between
  them.
- **A range takes the corrected counts as true.** It doesn't allow for errors that remain in the
  working counters, so the real load can still lie outside it.

The older correction is given 0 for a missing count, as the operator does.

## What's proved
The proofs cover the calculations, on every run that doesn't crash. Reading the files, passing every
trip to the calculations and printing the answers are only tested, apart from this: the trips have
just as many stops as there were rows read (src/input.stet).

**The correction** (src/balancing.stet):
- Corrected boardings equal corrected departures.
- Nobody leaves a boat who hadn't boarded at an earlier pier, and no count is negative.
- Counts that are already consistent are left untouched, and so is every exact count that was given.
  If the blanks can be filled so that a trip is consistent, no count that was given changes.
- Every head count is matched exactly, or the trip is contradictory.
- Every 0 is left alone if the rules above allow it. If they don't, the fewest people possible are
  added to the zeros.
- Of the corrections that keep all of those rules, the cheapest is chosen.
- A trip is contradictory only if no correction could work, even by filling blanks or raising a 0.
- The reason given for a contradiction is real. The head count or the stops that it blames can't be
  satisfied, and all of the earlier head counts can be met together.
- The correction never loops forever.

**The size of a correction** (src/corrections.stet):
- It's 0 just when no count that was given has changed.
- On a trip with no blanks, no load is further than that size from what the counts add up to.
- A size counts as large just when it's more than a quarter of the capacity. That the size is
  exactly the sum of the changes, and that each warning is printed once, are only tested.

**The range of a load** (src/filling.stet), taking the corrected counts as true:
- However the blanks are filled, each crossing's load is within its range.
- Some way of filling them gives each load in the range, including both ends. For an unlimited
  range, that's proved for loads that fit in 64 bits.
- Where a pier lacks both counts, at least one is filled with 0.

**The comparison of a trip** (src/comparison.stet, src/older.stet):
- The new version uses each crossing's lowest load. Its busiest crossing is the first with the
  greatest of those, and if that load is above capacity, the trip is over capacity.
- Its highest loads are the tops of the ranges. The status at its highest loads goes by the greatest
  of them, and is over capacity if any is unlimited.
- The Python code is asked just once, and is given the trip's counts as they were read, with 0 for a
  missing one. The old version's loads and busiest crossing are the ones that it returns. That it
  works them out correctly is only tested.
- Each version's passenger distance is the sum of its loads times their distances. Its status
  follows from the load on its busiest crossing, the capacity and the threshold.

**The summary** (src/summary.stet, src/report.stet):
- The totals cover every trip that isn't contradictory, and no other.
- The lists of crowding changes, uncertain loads and contradictory trips each name every such trip,
  and no other. Crowding changes go by the lowest loads and leave out contradictory trips, so check
  the other two lists as well for boats that may have been overloaded.

## What's only tested
- That the files and `--crowded-at` are read correctly, and that every trip and number then reaches
  the right place in the output. On small random trips, all that both commands print is compared
  with a plain model (src/expected.tests). The files are also read in random layouts. Bad input, the
  wording of a contradiction, the report's layout and exit codes 2 and 3 are tried by examples.
- That each line after the header is read as one row, unless it's blank. Files are drawn with stray
  quotes, blank rows and repeated rows (src/input.tests).
- That a tie goes to the later counter. Whole trips, with blanks and without, are compared count for
  count with an exhaustive search (src/model.tests).
- That the rule for zeros doesn't change the answer for a trip whose zeros would have been left
  alone anyway. The same search is run without the rule, and the answers are compared.
- That a correction doesn't overflow, run out of stack or take too long. It's tried on 50,000 trips,
  and on trips of up to 200,000 stops, with blanks and without, and with hardly any boardings
  (test/large.py). Trips of 250,000 stops are tried with the most extreme counts and reliabilities
  (test/longest.py).
- The Python code: its loads and busiest crossing through the program, and its departures at the
  last pier, which are never printed, by test/older_correction.py.
- That Python code which raises, dies or gives the wrong type ends with exit code 3, and that it
  can't open the file of counts or a connection (test/faulty_python.py).

## What's checked at run time
- Each of the Python code's answers has one load per crossing, and a busiest crossing that's one of
  them. Otherwise there's no report, and the exit code is 3.
- The limits in package.stet, and the Python code's sandbox.
