# Balancing ferry passenger counts

The counters at a ferry's piers never quite agree on how many people got on and off. This command
corrects their counts in whole people, so that each trip balances and nobody leaves a boat who
wasn't aboard. It changes the least reliable counters most, matches any head counts taken on board,
and fills in the counts of a dead counter. It can also compare its answers with the operator's older
Python correction, which puts the whole difference at the last pier.

**If a counter was dead, leave its counts blank. Don't type 0, because a 0 is believed.**
[When a counter was dead](#when-a-counter-was-dead) says more.

## Correcting the counts
Run `stet build`, which needs Python 3.11 or later and a C compiler. It writes the program to
tmp/main, along with a folder, tmp/main.foreign, that has to stay beside it.

The program reads two CSV files. The first, example/counts.csv, has a row for each stop of each
trip, with the people who were counted getting off and on there.

```csv
trip,capacity,pier,off,on,head_count,km_to_next
0715,120,Harbour,0,88,,2.4
0715,120,Mill Quay,12,31,,3.1
0715,120,Gull Point,40,9,,1.8
0715,120,North Isle,36,0,,
0830,120,Harbour,0,14,,2.4
0830,120,Mill Quay,20,2,,3.1
0830,120,Gull Point,1,19,,1.8
0830,120,North Isle,18,0,,
1700,120,North Isle,0,64,,1.8
1700,120,Gull Point,6,55,124,3.1
1700,120,Mill Quay,35,27,,2.4
1700,120,Harbour,112,0,,
1815,120,Harbour,0,52,55,2.4
1815,120,Mill Quay,52,0,,
```

The second, example/counters.csv, says how reliable each pier's two counters are. A higher number is
more reliable, and an `exact` counter is never corrected.

```csv
pier,off_reliability,on_reliability
Harbour,4,exact
Mill Quay,2,2
Gull Point,1,1
North Isle,4,4
```

Run this from the top of the project:

```sh
tmp/main correct example/counts.csv example/counters.csv
```

It prints the corrected counts on standard output:

```csv
trip,capacity,pier,off,on,head_count,km_to_next,load,off_change,on_change,highest_load
0715,120,Harbour,0,88,,2.4,88,0,0,88
0715,120,Mill Quay,19,24,,3.1,93,7,-7,93
0715,120,Gull Point,54,0,,1.8,39,14,-9,39
0715,120,North Isle,39,0,,,0,3,0,0
0830,120,Harbour,0,14,,2.4,14,0,0,14
0830,120,Mill Quay,14,2,,3.1,2,-6,0,2
0830,120,Gull Point,2,18,,1.8,18,1,-1,18
0830,120,North Isle,18,0,,,0,0,0,0
1700,120,North Isle,0,65,,1.8,65,0,1,65
1700,120,Gull Point,1,60,124,3.1,124,-5,5,124
1700,120,Mill Quay,36,25,,2.4,113,1,-2,113
1700,120,Harbour,113,0,,,0,1,0,0
```

It also prints two warnings on standard error, and exits with code 1.

```text
ferry: trip 0715 needed a large correction: 40 in all, with a capacity of 120
ferry: trip 1815 is contradictory: the exact counts can't lead from an empty boat at Harbour to the head count of 55 at Harbour
```

In the output, `off` and `on` are the corrected counts, and `off_change` and `on_change` say how far
each one moved. `load` is the number of people aboard as the boat leaves the pier. `highest_load` is
the same, unless blank counts leave the load uncertain.

On trip 0715, 128 people were counted on and only 88 off, so the counts were changed by 40 in all.
**A large correction** like that gets a warning, and you should check the trip's counts, since a
dead counter's 0 or a mistyped head count can empty a full boat. A correction is large if its
changes, ignoring their signs, add up to more than a quarter of the capacity. So on a boat for 100,
26 is large and 25 isn't. Filled blanks add nothing, and the warning doesn't change the exit code.

On trip 1815, an exact counter says that 52 boarded, but a head count found 55. No correction can
satisfy both, so the trip is **contradictory**. It's left out, and the others are still corrected.

| Exit code | What it means |
|-|-|
| 0 | Every trip was balanced. |
| 1 | At least one trip is contradictory. |
| 2 | The input is bad, or main.foreign is missing. Nothing is printed but the reason. |
| 3 | The Python code failed on a trip, or the output was lost. |

## Comparing with the older correction
```sh
tmp/main compare example/counts.csv example/counters.csv
```

This prints the report in [example/comparison.txt](example/comparison.txt). For each trip, it gives
the loads, the busiest crossing and the passenger-km by the older correction ("Old") and by this
newer one ("New"). It warns of the same large corrections as `correct`, and has the same exit codes.
The report ends with totals and these lists:

```text
Trips whose crowding status changes (crowded from 80%): 2
  0715  crowded (107 of 120)  ->  comfortable (93 of 120)
  1700  crowded (113 of 120)  ->  over capacity (124 of 120)

Trips with uncertain loads: 0

Contradictory trips: 1
  1815  the exact counts can't lead from an empty boat at Harbour to the head count of 55 at Harbour
```

A trip's status goes by its busiest crossing, which is the first one with the greatest load. The
trip is crowded from 80% of the boat's capacity, and over capacity above 100%. To have it crowded
from 90%, add `--crowded-at 90`. Contradictory trips are left out of the totals and the first two
lists, so check all three lists for boats that may have been overloaded.

The older correction is legacy/last_pier.py. It's given 0 for a missing count, as the operator does.
It runs in a sandbox, with no access to your data files or the network.

## Writing the two files
In the file of **counts**, a trip's rows come together, in the order that it sailed.

| Column | What it holds |
|-|-|
| `trip` | A name that no other trip has |
| `capacity` | How many the boat may carry, the same in all of a trip's rows |
| `pier` | A pier in the file of counters |
| `off`, `on` | The people counted leaving and boarding, from 0 to 1,000,000, or blank if missing |
| `head_count` | A trusted count of those aboard as the boat leaves, or blank |
| `km_to_next` | The distance to the next pier, up to 40,000 with 3 decimals. Blank at the last pier |

The file of **counters** has a row for each `pier`, with its `off_reliability` and `on_reliability`.
Each is a weight from 1 to 100, or `exact` for a counter such as a ticket gate.

One bad row refuses the whole input, and the reason names the file and any bad line.
- Each row is one line. A quoted cell has to close on the line where it opens, even in the header or
  an ignored column. So a lone `"` is refused, and notes and names can't span lines.
- A blank row, such as a spreadsheet's `,,,,,,`, is skipped wherever it is and however many cells it
  has. Its cells may hold spaces and tabs, but no text, even in an ignored column. It still counts
  in line numbers.
- A row of counts is refused if all seven of its values are the same as in the row before, even with
  blank rows between them. Other columns don't matter, 2 equals 2.0, and a blank differs from 0. The
  same pier may come twice running if any value differs, as on a harbour cruise.
- A final line break is optional. So a file that's cut off inside its last number is taken as whole,
  with no warning, and a reliability of 100 may be read as 1.
- A trip may have up to 250,000 stops, and a longer one is refused at its 250,001st. A contrived
  trip of very many stops can take many seconds to correct.

[NOTES.md](NOTES.md) has the finer rules.

## How a correction is chosen
Changing a count by n people costs n² times its counter's weight, and the cheapest correction is
chosen. So a counter that's twice as reliable takes about half as much of the difference. Every head
count is matched, however large a correction that takes, so leave a doubtful one out of the file.

A count of 0 takes no share of the difference, whatever its counter's reliability. If 300 board at
Town, Quay counts nobody and 270 leave at Isle, equal counters make that 285 on at Town and 285 off
at Isle. Each count stands by itself, so at a pier with 0 off and 9 on, the 9 may still be
corrected, even down to 0.

A 0 is raised only when head counts or exact counts can't be met in any other way, as when 0 board
at the first pier and a head count finds 12 aboard. The zeros then take the fewest people that will
do, shared at the least cost. An exact counter's 0 is never raised.

## When a counter was dead
**Leave its counts blank.** If you type 0, the working counters are corrected to fit it. Say that 40
board, and the only other pier's dead counter says 0. The boat is then reported as empty, with a
warning only if that correction is large.

A blank may be filled with any whole number from 0 up, at no cost, even if its counter is `exact`.
The counts that were given are corrected first, and the blanks are then filled so as to give the
lowest load on every crossing. Where a pier lacks both counts, at least one is filled with 0.
`correct` prints a filled count in `off` or `on`, and leaves its change blank.

The blanks may fit in several ways. `highest_load` is the most that any of them puts aboard, or
`unlimited`, and the load is uncertain if that differs from `load`. `compare` shows such a load as
`40-90`, or as `30+` if it's unlimited. It also lists the trip, with its status at its lowest and
highest loads:

```text
Trips with uncertain loads: 2
  0900  comfortable (50 of 100)  to  crowded (90 of 100)
  1000  comfortable (40 of 100)  to  over capacity (unlimited)
```

The rest of the report uses the lowest loads, so the boat may have been fuller than it says. A head
count settles an uncertain load if it's taken on that crossing, or on one with no blank between
them. A range takes the corrected counts as true, so errors that remain in the working counters can
still put the real load outside it.

## What's proved
The proofs cover the calculations, on every run that doesn't crash. To check them, run
`stet prove --thorough`.

These are proved of **the correction** (src/balancing.stet):
- Corrected boardings equal corrected departures.
- Nobody leaves a boat who hadn't boarded at an earlier pier, and no count is negative.
- Counts that are already consistent are left untouched, and so is every exact count that was given.
  If the blanks can be filled so that a trip is consistent, no count that was given changes.
- Every head count is matched exactly, or the trip is contradictory.
- Every 0 is left alone if the rules above allow it. If they don't, the fewest people possible are
  added to the zeros.
- Of the corrections that keep all of those rules, the cheapest is chosen.
- A trip is contradictory only if no correction could work, even by filling blanks or raising a 0.
- The reason given for a contradiction is real. The head count or the stops that it blames can't be
  satisfied, and all of the earlier head counts can be met together.
- The correction never loops forever.

These are proved of **the size of a correction** (src/corrections.stet, src/messages.stet):
- It's 0 just when no count that was given has changed.
- On a trip with no blanks, no load is further than that size from what the counts add up to.
- It counts as large just when it's more than a quarter of the capacity. A contradictory trip is
  never said to have needed a large correction.

These are proved of **the range of a load**, taking the corrected counts as true (src/filling.stet):
- However the blanks are filled, each crossing's load is within its range.
- Some way of filling them gives each load in the range, including both ends. For an unlimited
  range, that's proved for loads that fit in 64 bits.
- Where a pier lacks both counts, at least one is filled with 0.

These are proved of **the comparison** (src/comparison.stet, src/older.stet, src/summary.stet,
src/report.stet):
- The newer version uses each crossing's lowest load. Its busiest crossing is the first with the
  greatest of those, and if that load is above capacity, the trip is over capacity.
- Its highest loads are the tops of the ranges. The status at its highest loads goes by the greatest
  of them, and is over capacity if any is unlimited.
- The Python code is asked just once in a trip's comparison, and is given the counts as they were
  read, with 0 for a missing one. The older version has the loads and busiest crossing it returns.
- Each version's passenger distance is the sum of its loads times their distances. Its status
  follows from the load on its busiest crossing, the capacity and the threshold.
- The totals cover every trip that isn't contradictory, and no other.
- The lists of crowding changes, uncertain loads and contradictory trips each name every such trip,
  and no other.

Of **reading the files**, it's only proved that the trips have just as many stops as there were rows
read (src/input.stet).

Two things are checked on every run instead. The program and its Python code can't reach anything
that package.stet and the sandbox don't allow. And each answer from Python must have one load for
each crossing, and a busiest crossing that's one of them, or the run ends with exit code 3.

## What's only tested
To run the tests, use `stet test --thorough --scripts`.
- Reading the files and `--crowded-at`, passing every trip to the calculations and printing the
  answers are only tested. On small random trips, all that both commands print is compared with a
  plain model (src/expected.tests). That includes each correction's exact size, and that each
  warning is printed once.
- Bad input, the wording of a contradiction, the report's layout and exit codes 2 and 3 are tried on
  examples (src/runs). So is the example at the top of this page.
- Files are drawn with random layouts, stray quotes, blank rows and repeated rows, to see that each
  line after the header is read as one row unless it's blank (src/input.tests).
- Whole trips are compared count for count with an exhaustive search (src/model.tests). That tests
  that a tie goes to the later counter, and that believing zeros doesn't change a correction that
  would have left them alone anyway.
- Large inputs test that a correction doesn't overflow, run out of stack or take too long. They have
  50,000 trips, or trips of about 200,000 stops (test/large.py). Trips of 250,000 stops are tried
  with the most extreme counts and reliabilities (test/longest.py).
- The Python code's loads and busiest crossing are tested through the program. Its departures at the
  last pier are never printed, so they're tested directly (test/older_correction.py).
- Faults are put into the Python code, to see that raising, dying or giving the wrong type ends with
  exit code 3, and that it can't open the file of counts or a connection (test/faulty_python.py).
