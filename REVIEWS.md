# Reviews

## 2027-01-09, at 759666b
**No bug was found.**

### What was tried
- 10,000 random trips of up to 14 stops, with zeros, blanks, ties, head counts and exact counters,
  against a separate exhaustive search. The corrections and the contradictory trips all agreed.
- `compare` on those trips at four thresholds, with its busiest crossings, statuses, passenger-km,
  totals and lists worked out separately. `correct`'s output, read again, needed no correction.
- About 90 odd inputs: byte order marks, line endings, quotes, odd numbers and names, other
  encodings, and files that were empty, cut short, doubled or swapped.
- Pipes, links, a full disk, a closed output and a missing main.foreign.
- For time and overflow: about 7,700 patterns of 50,000 stops (none over 1.5 s), about 15 of 200,000
  stops (see 6 below), and 300,000 trips in one file (`compare` took 2.4 s).

### For the owner to decide
These could hurt a user, though all but the last follow README.md or NOTES.md. Each ends with exit
code 0 and no warning. Counts are written as off/on, and counters are equal unless it says otherwise.

1. **A 0 at the first or last pier can empty a full boat.** With 0/140 and then 0/0 on a boat for
   100, `compare` says `over capacity (140 of 100) -> comfortable (0 of 100)`. A 0 at the last pier
   can also move everyone to a small pier, which the rule for zeros was meant to stop: 0/120, 1/0,
   0/0 becomes 61 off at the pier that counted 1. Should a correction that large be flagged?
2. **Ditto marks in an ignored column swallow rows.** A lone `"` opens a cell that runs to the next
   one. This file gives only trip t, and the overloaded trip u is never mentioned. Should a cell
   that spans lines get a warning?

       trip,capacity,pier,off,on,head_count,km_to_next,note
       t,100,A,0,40,,2,rain
       t,100,B,40,0,,,"
       u,100,A,0,140,,2,rain
       u,100,B,140,0,,,"

3. **Comparing `correct`'s output makes an unknown load look certain.** For 0/30, 0/blank, blank/0,
   `compare` shows `30+` and lists the trip as possibly over capacity. Given `correct`'s output for
   it, it shows `30` and no uncertain trips, though that file's `highest_load` says `unlimited`.
   Should such a file get a warning?
4. **A head count that's 1 out raises a 0.** With head counts of 40 and 41 on either side of a pier
   that counted 0/0, one person boards there. This is the open question in NOTES.md. Calling such
   trips contradictory would drop this one from the totals.
5. **Two rules that you've already settled still hold.** The consistent trip 0/40, 10/70, 100/0, cut
   off just before its second `km_to_next`, becomes one crossing with 25 aboard. A head count of 12,
   typed for 120, turns 0/120, 120/0 into a comfortable trip with 12 aboard.
6. **Some trips of 200,000 stops are 20 to 40 times slower since zeros were believed,** where the
   ticket asked for about as quick. They take seconds and are contrived, so this isn't counted as a
   bug. Take 10 stops of 0/0 at a pier of reliability 1. Then, at a pier of reliability 100, take
   0/5, 199,988 stops of 5/5 with 6/5 at every 450th, and 5/0. `correct` takes 4.0 s, and took
   0.2 s at d16ca6f. With 999,999 off (1,000,000 at every 450th) and 1 on, it takes 10.7 s, and took
   0.3 s. Without the ten quiet stops, that last trip takes about 10 s in both versions.
