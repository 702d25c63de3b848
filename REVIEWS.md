# Reviews

## 2027-01-07, after fixed flights (bc1e195)
**No bug was found.** There are some gaps for the owner to decide, below.

### What was tried
- 2,500 random small days, each planned and repaired three times, with changing fixes, restrictions,
  delays and `--now`. A separate model that tries every plan agreed on the waits, the saved times, each
  "proven best", the exit codes and the flights in each explanation. Above `--effort 0`, each plan was
  the best.
- Days of 20 to 1,400 flights with up to 60% fixed (all, on small days), and days and weeks of up to
  8,400 in which one short fix clashes with two long ones. Above `--effort 0`, each that was compared
  with an exact count met as many fixes as any plan could.
- Days of 20 to 120 flights with nothing fixed, at efforts 0 and 1. `plan` and `replan` printed the same
  bytes as the build from before the ticket.
- Odd `fixed` cells and headings, names that look like formulas, no flights, the ends of the calendar,
  the largest delays, swapped arguments, a plan that's piped in or cut short, and `--out` on an input,
  directly and through a link.

### For the owner to decide
The most harmful come first. Unless it says otherwise, each has stands A and B, which fit every flight
and have tow buffers of 10 and 5 minutes.

1. **Should an aircraft that's still waiting for a stand give way to a fixed flight?** KL1 (09:00 to
   10:00) and LH2 (10:15 to 11:30) are saved on A. Add MED3 (11:00 to 12:00, fixed to A), delay KL1's
   departure by 18, and repair with `--now` at 10:20. LH2 is taken to wait for A until 10:33, and MED3 is
   left out, "proven best", though B is empty and LH2 hasn't parked. Repairing that result at the same
   `--now`, with no new delays, moves LH2 to B and gives MED3 its stand. Likewise, if it's LH2 that's
   fixed, to B, the first repair has it wait for A and exits with 0, and the second moves it to B. This
   follows rule 7 in NOTES.md, but the ticket says that other flights give way.
2. **Should a misspelled `fixed` heading be pointed out?** Head the column `fixed stand`, leave its
   heading blank, or put a zero-width space in it. MED2 (10:10 to 11:10), fixed to A, then goes to B so
   that KL1 (10:00 to 11:00) gets its preferred A, "proven best" and with exit code 0. The only sign is
   that the summary has no "Fixed flights" line. A file called `Restrictions.csv` is passed over in the
   same way, where names are case-sensitive, and flights are put on a stand that it closes.
3. **Should it be an alarm if a fixed flight keeps another stand?** MED2 is saved on B, has arrived by
   `--now`, and is then fixed to another stand. The report says so, but the exit code is 0, so a script
   won't notice that the ambulance is at the wrong stand. NOTES.md asks this too.
4. **Should a planner be able to say which of two clashing fixes matters more?** MED1 (10:00 to 11:00)
   and GOV2 (11:20 to 12:30) are fixed to A, and GOV2 also prefers it. Delay MED1 by 6 minutes. It's left
   with no stand at all, though B is empty, for one minute of a tow buffer, and GOV2's preference points
   decide which of them loses. NOTES.md asks this too.
5. **Should a repair point out flights that the saved plan doesn't have?** A plan that has been cut
   short, as by a bad copy, is accepted. Its missing flights count as new, so their saved stands and delays
   are gone, even if they've arrived. The only sign is "(none)" under "Was". Cut in its last cell, a
   departure delay of 120 was read as 12, with no sign. The program's own saves are whole or absent.
6. **Should there be a list of known aircraft types?** With A and B as neighbors, and B77W incompatible
   with itself, a B77W that's typed as B773 is parked beside another, with no note. README.md warns of this.
7. **Is it acceptable that one clash of fixes can use up the whole effort?** Make a week with
   `test/make_day.py DIR 160 800 7 4`, and save a plan that places all 5,600 flights. Add two flights at
   03:00 to 04:00 and 03:20 to 04:20, and repair with no delays. Fixed to S2 and S5, that takes 1 s, and
   is proven best. With both fixed to S2 it takes 106 s, and says that another plan might place one more,
   though `--effort 0` saves the same plan in 0.5 s. Two flights that only fit one stand do much the
   same (71 s). Of 25 repairs of 50 flights with a fifth fixed, 7 weren't proven best, and each of those
   had a fix that wasn't met. With no fixes, all 25 were.
