# Reviews

## 2027-01-09, at 759666b
**No bug was found.**

### What was tried
- 10,000 random trips of up to 14 stops, with zeros, blanks, ties, head counts and exact counters,
  against a separate exhaustive search. The corrections and the contradictory trips all agreed.
- `compare` on those trips at four thresholds, with its busiest crossings, statuses, passenger-km,
  totals and lists worked out separately. `correct`'s output, read again, needed no correction.
- About 90 odd inputs: byte order marks, line endings, quotes, odd numbers and names, other
  encodings, and files that were empty, cut short, doubled or swapped.
- Pipes, links, a full disk, a closed output and a missing main.foreign.
- For time and overflow: about 7,700 patterns of 50,000 stops (none over 1.5 s), about 15 of 200,000
  stops (see 6 below), and 300,000 trips in one file (`compare` took 2.4 s).

### For the owner to decide
These could hurt a user, though all but the last follow README.md or NOTES.md. Each ends with exit
code 0 and no warning. Counts are written as off/on, and counters are equal unless it says otherwise.

1. **A 0 at the first or last pier can empty a full boat.** With 0/140 and then 0/0 on a boat for
   100, `compare` says `over capacity (140 of 100) -> comfortable (0 of 100)`. A 0 at the last pier
   can also move everyone to a small pier, which the rule for zeros was meant to stop: 0/120, 1/0,
   0/0 becomes 61 off at the pier that counted 1. Should a correction that large be flagged?
2. **Ditto marks in an ignored column swallow rows.** A lone `"` opens a cell that runs to the next
   one. This file gives only trip t, and the overloaded trip u is never mentioned. Should a cell
   that spans lines get a warning?

       trip,capacity,pier,off,on,head_count,km_to_next,note
       t,100,A,0,40,,2,rain
       t,100,B,40,0,,,"
       u,100,A,0,140,,2,rain
       u,100,B,140,0,,,"

3. **Comparing `correct`'s output makes an unknown load look certain.** For 0/30, 0/blank, blank/0,
   `compare` shows `30+` and lists the trip as possibly over capacity. Given `correct`'s output for
   it, it shows `30` and no uncertain trips, though that file's `highest_load` says `unlimited`.
   Should such a file get a warning?
4. **A head count that's 1 out raises a 0.** With head counts of 40 and 41 on either side of a pier
   that counted 0/0, one person boards there. This is the open question in NOTES.md. Calling such
   trips contradictory would drop this one from the totals.
5. **Two rules that you've already settled still hold.** The consistent trip 0/40, 10/70, 100/0, cut
   off just before its second `km_to_next`, becomes one crossing with 25 aboard. A head count of 12,
   typed for 120, turns 0/120, 120/0 into a comfortable trip with 12 aboard.
6. **Some trips of 200,000 stops are 20 to 40 times slower since zeros were believed,** where the
   ticket asked for about as quick. They take seconds and are contrived, so this isn't counted as a
   bug. Take 10 stops of 0/0 at a pier of reliability 1. Then, at a pier of reliability 100, take
   0/5, 199,988 stops of 5/5 with 6/5 at every 450th, and 5/0. `correct` takes 4.0 s, and took
   0.2 s at d16ca6f. With 999,999 off (1,000,000 at every 450th) and 1 on, it takes 10.7 s, and took
   0.3 s. Without the ten quiet stops, that last trip takes about 10 s in both versions.

## 2027-01-09, at 5846b1b
**No bug was found.** This second review looked where the one above didn't.

### What was tried
- About 5,800 trips of 16 to 300 stops, many of them one-sided or full of ties, against a separate
  search over every load. The corrections, ties and contradictory trips all agreed. So did each
  load's range in both commands, and the list of uncertain trips (about 1,500 had one).
- The Python process: an empty or misleading environment, another `last_pier.py` in the working
  folder, a moved or linked program, a damaged main.foreign, closed standard streams and 40 runs at
  once. During a run: signals, a 20 s pause, killing Python and replacing the counts. Each gave the
  whole report, or none and a failing exit code. The signals left no process behind.
- 100,000 contradictory trips with a slow reader on either output (no line was lost), 20,000 extra
  columns, 200,000 piers, and a quote left open for a million lines.
- 1,000,000 trips of 5 stops. `compare` took 19 s and 2.7 GB, and `correct` 6 s and 1.7 GB.
- A search for slow trips with blanks, exact counters and zeros that must be raised: about 18,000 of
  20,000 stops, and then 38 of 200,000. The slowest took 11 s, much as in 6 above.
- Odd values of `--crowded-at`, more odd numbers, and wide, invisible and control characters in the
  report's tables.

### For the owner to decide
These go on from the list above, and are written the same way. No rule forbids them.

7. **A file that's cut off inside its last number is taken as whole.** NOTES.md names two harmful
   places for a cut, but not this one. Both of these end with exit code 0 and no warning. Should a
   file with no final line break get one?
   - The counters `B,100,100` and `A,100,100` make 0/130 at A and 78/0 at B over capacity (104 of
     100). If the file ends at `A,100,1`, the trip is comfortable (79).
   - If `off` is the last column of the counts, 0/140, 140/0 with its last digit lost is
     comfortable (77 of 100).
8. **A row that's in the file twice is taken as another stop.** The consistent trip 0/120, 100/10,
   30/0, with 2 km crossings, has a peak of 120 and 300 passenger-km. With its middle row repeated,
   it gains a crossing `B - B`, and has 137 and 478, with exit code 0 and no warning. A whole trip
   that's repeated is refused. Should the same pier twice running be refused too?
9. **A contradictory trip is never called over capacity by the new version, even if a head count
   shows it.** Take exact counters, a boat for 100, 0/139 with a head count of 140, and then 139/0.
   The closing lists say only that the counts can't lead to the head count. README.md does say to
   check that list, but it doesn't show the capacity. Should it mark a head count above capacity?
10. **A trip has no limit on its stops, and an absurd one crashes.** 3,100,000 stops of 1,000,000/1,
    then 1/0, end `correct` with an overflow, no output and exit code 101. 3,000,000 such stops
    work. No real user has such a trip, so it isn't counted as a bug. Should README.md give a limit?
