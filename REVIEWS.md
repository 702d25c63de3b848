# Reviews
Each describes the program as it was then. Since them, the owner has settled the first review's gaps 1, 3
and 4, and in the second review, the wrong `--now` in 3, the ditto marks in 4, and 7. README.md and NOTES.md
have today's rules. The other findings stand.

## 2027-01-07, after fixed flights (bc1e195)
**No bug was found.** There are some gaps for the owner to decide, below.

### What was tried
- 2,500 random small days, each planned and repaired three times, with changing fixes, restrictions,
  delays and `--now`. A separate model that tries every plan agreed on the waits, the saved times, each
  "proven best", the exit codes and the flights in each explanation. Above `--effort 0`, each plan was
  the best.
- Days of 20 to 1,400 flights with up to 60% fixed (all, on small days), and days and weeks of up to
  8,400 in which one short fix clashes with two long ones. Above `--effort 0`, each that was compared
  with an exact count met as many fixes as any plan could.
- Days of 20 to 120 flights with nothing fixed, at efforts 0 and 1. `plan` and `replan` printed the same
  bytes as the build from before the ticket.
- Odd `fixed` cells and headings, names that look like formulas, no flights, the ends of the calendar,
  the largest delays, swapped arguments, a plan that's piped in or cut short, and `--out` on an input,
  directly and through a link.

### For the owner to decide
The most harmful come first. Unless it says otherwise, each has stands A and B, which fit every flight
and have tow buffers of 10 and 5 minutes.

1. **Should an aircraft that's still waiting for a stand give way to a fixed flight?** KL1 (09:00 to
   10:00) and LH2 (10:15 to 11:30) are saved on A. Add MED3 (11:00 to 12:00, fixed to A), delay KL1's
   departure by 18, and repair with `--now` at 10:20. LH2 is taken to wait for A until 10:33, and MED3 is
   left out, "proven best", though B is empty and LH2 hasn't parked. Repairing that result at the same
   `--now`, with no new delays, moves LH2 to B and gives MED3 its stand. Likewise, if it's LH2 that's
   fixed, to B, the first repair has it wait for A and exits with 0, and the second moves it to B. This
   follows rule 7 in NOTES.md, but the ticket says that other flights give way.
2. **Should a misspelled `fixed` heading be pointed out?** Head the column `fixed stand`, leave its
   heading blank, or put a zero-width space in it. MED2 (10:10 to 11:10), fixed to A, then goes to B so
   that KL1 (10:00 to 11:00) gets its preferred A, "proven best" and with exit code 0. The only sign is
   that the summary has no "Fixed flights" line. A file called `Restrictions.csv` is passed over in the
   same way, where names are case-sensitive, and flights are put on a stand that it closes.
3. **Should it be an alarm if a fixed flight keeps another stand?** MED2 is saved on B, has arrived by
   `--now`, and is then fixed to another stand. The report says so, but the exit code is 0, so a script
   won't notice that the ambulance is at the wrong stand. NOTES.md asks this too.
4. **Should a planner be able to say which of two clashing fixes matters more?** MED1 (10:00 to 11:00)
   and GOV2 (11:20 to 12:30) are fixed to A, and GOV2 also prefers it. Delay MED1 by 6 minutes. It's left
   with no stand at all, though B is empty, for one minute of a tow buffer, and GOV2's preference points
   decide which of them loses. NOTES.md asks this too.
5. **Should a repair point out flights that the saved plan doesn't have?** A plan that has been cut
   short, as by a bad copy, is accepted. Its missing flights count as new, so their saved stands and delays
   are gone, even if they've arrived. The only sign is "(none)" under "Was". Cut in its last cell, a
   departure delay of 120 was read as 12, with no sign. The program's own saves are whole or absent.
6. **Should there be a list of known aircraft types?** With A and B as neighbors, and B77W incompatible
   with itself, a B77W that's typed as B773 is parked beside another, with no note. README.md warns of this.
7. **Is it acceptable that one clash of fixes can use up the whole effort?** Make a week with
   `test/make_day.py DIR 160 800 7 4`, and save a plan that places all 5,600 flights. Add two flights at
   03:00 to 04:00 and 03:20 to 04:20, and repair with no delays. Fixed to S2 and S5, that takes 1 s, and
   is proven best. With both fixed to S2 it takes 106 s, and says that another plan might place one more,
   though `--effort 0` saves the same plan in 0.5 s. Two flights that only fit one stand do much the
   same (71 s). Of 25 repairs of 50 flights with a fifth fixed, 7 weren't proven best, and each of those
   had a fix that wasn't met. With no fixes, all 25 were.

## 2027-01-07, a second look (5851b96)
**One bug was found, which is about speed.** No wrong plan, panic or lost data was seen. The seven gaps
above still stand, and there are more below.

### What was tried
- About 5,900 random days of 8 to 120 flights in odd shapes, each planned and repaired three times: up to
  30 types, stands that are all neighbors or around one hub, equal times, stays of a minute or two days,
  and four-hour tow buffers. None panicked, took over 10 s or broke a limit on size, overlap or neighbors.
- 24 days of 130 flights, each repaired every half hour with `--now` and a growing list of delays, and
  with each list given twice. The repeat changed no aircraft that had parked, and no repair moved one
  that had left over half an hour before.
- Days built from a plan that places every flight, repairs of up to 1,400 flights with no, one and many
  delays, weeks against their days planned one by one, a month, and half a year.
- Other encodings, separators and line endings, stray quotes, a file's content twice, odd numbers and
  times, and odd names through a saved plan.
- Two saves of one file at once, a kill during the search, an input that's replaced during it, a hard link
  as `--out`, and output that's full or closed.

### Bugs
1. **A month of flights takes minutes where seconds would do, even with no search.**
   - Input: `python3 test/make_day.py DIR 160 1200 30 1`, which is 36,000 flights, and then
     `plan DIR --effort 0`.
   - Right answer: the same plan, in seconds. Split flights.csv into its 30 days of 1,200 rows, and the
     program plans and explains them all in 5.5 s. Their saved plans, joined, are the month's, byte for
     byte. Nothing limits a file to a week, and no option asks for less work than `--effort 0`.
   - What it did: it took 119 to 133 s. One day takes 0.2 s, 7 days 3.4 s and 14 days 12 s. A repair of that
     plan with no delays, `--effort 0` and `--now 2027-01-31T12:00` took 175 s, and moved nothing. Half a
     year at a smaller airport (`40 300 180 1`) took 107 s to plan.
   - It doesn't hurt anyone who plans a day or a week. At the default effort the month takes 12 minutes,
     most of which is the search that was asked for.

### For the owner to decide
The most harmful come first. Unless it says otherwise, each has stands A and B, which fit every flight
and have tow buffers of 10 and 5 minutes.

1. **Should an aircraft that has arrived be able to wait for a stand other than its saved one?** KL1
   (09:00 to 10:00) and LH2 (10:20 to 13:00) are saved on A, and AF3 (09:00 to 10:25) on B. Delay KL1's
   departure by 120, and repair with `--now` at 11:00. LH2 is left out, "proven best", because B is "taken
   by AF3", though B has been clear since 10:30. Repaired again at 12:30, with both stands empty, it still
   has none. The planner has to enter an arrival delay for it by hand.
2. **Should an aircraft on the ground come before one that isn't due yet?** Take KL1 and LH2 as above, with
   AF3 (12:30 to 13:30) saved on B. Delay KL1's departure by 180, and repair with `--now` at 10:30. LH2 has
   arrived and is left out, while B stays empty for AF3, which is two hours away. Either loses one stand,
   so the number of moves decides.
3. **Should a `--now` or a saved plan from another day be pointed out?** KL1 (09:00 to 10:00, preferring
   `A B`) and LH2 (10:20 to 11:30, preferring A) are saved on A. Delay KL1's departure by 30, and repair
   with `--now 2026-01-06T09:50`, which has last year's date. KL1, which is parked, is moved to B, with exit
   code 0 and no note. With the right year it stays. Likewise, yesterday's saved plan is accepted for
   today's flights of the same names, and gives them yesterday's delays.
4. **Should the summary count the incompatible pairs, as it does the restrictions?** Make A and B neighbors,
   with an A388 and a B77W there at the same time. Give incompatible.csv a `note` column, with a lone `"`
   as a ditto mark in two rows running, of which the second is `A388,B77W,"`. That's valid CSV for one row,
   so the pair is lost, and they're parked side by side with exit code 0. The same happens if B77W is in
   a third column, `beside2`.
5. **Should a kind of traffic that no flight has be pointed out?** An `only` of `no CARGO` is read as the
   kinds NO and CARGO, so a cargo flight is given the stand, and the others are barred from it.
6. **Should a saved wait go when its cause does?** With KL1 and LH2 as in 3, a repair at 10:35 has LH2 wait
   25 minutes. Correct KL1's departure delay to 3, and repair at 10:50. LH2 is still down as arriving at
   10:45, with no note, so the plan has A empty while LH2 was probably on it. README.md says that a wait
   becomes a saved delay.
7. **Is it acceptable to leave flights out when the stands are all alike and every flight fits?** On a
   tightly packed day of 581 flights and 60 such stands, with no preferences or neighbors, it placed 578
   in 22 s, and said that 3 more might fit. Giving each the first free stand, in order of arrival, places
   them all. README.md warns of this.
8. **Should `--out` be checked before the search?** If its folder doesn't exist, the whole search runs,
   and then the program exits with 3 and prints no report, so the work has to be done again.
