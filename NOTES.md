# Notes

## Open questions
- **Should the waits be worked out again once a waiting aircraft has given way to a fix?** They aren't,
  as the ticket says. So a second aircraft that gave up waiting because of the first gets no wait, and
  may be left out even if it's the one that's fixed to that stand. Say that LH2 (10:15) and MED3 (10:16,
  fixed to A) are both saved on A, and neither could have it until 10:33. At 10:20, LH2 ends up on A, and
  MED3 is left out, because at 10:16 the aircraft before them is still in its way.

## Rules that must always hold
1. No aircraft gets a stand that's too small for its wings.
2. Two aircraft never hold one stand at the same time, tow buffers included.
3. Incompatible aircraft are never neighbors, even for a minute after a delay.
4. A flight is only left out if every stand is ruled out, and its explanation names the actual
   flights or limits that rule out each one. Each row of restrictions.csv that it names really bars it.
   A fix is a limit that rules out every other stand, here and in rule 6.
5. A plan is only called "proven best" if there's no better one.
6. A repair never forgets a delay, and never moves a flight from a stand that's still open to it.
7. An aircraft that has parked by `--now` is never moved, even by a restriction or a fix. One that's
   still waiting then is never held to a stand against its own fix or another flight's. Any other that
   has arrived keeps its saved stand unless it can't wait for it. If one loses it, the report says so.
8. Waiting never breaks a limit on size, overlap or neighbors.
9. A flight's times differ from its schedule only by its given delays and its reported waits.
10. No flight holds a barred stand, even for a minute of a tow buffer, unless rule 7 holds it to its
    saved stand. Then the report says so, and the exit code isn't 0 if it departs after `--now`.
11. A fixed flight never goes without its stand just so that more flights are placed, fewer are moved,
    or more points are earned. It's never on another, unless it has parked on its saved one by `--now`.
    Then the report says so.
12. No row of an input file is lost inside another row's cell.
13. With no flight fixed, `plan` is never worse than the plan by hand, at any effort.

## Other rules
- A fixed flight that can't have its stand doesn't get another. If the stand is too small or barred, or
  a parked aircraft is in the way, rules 1, 7 and 10 win, and it's left out and explained.
- Of fixed flights that clash, as many as can have their stands, and between plans that tie in that, the
  usual goals decide. The rest are left out. A clash isn't bad input, since a delay can cause one.
- It's no alarm if an aircraft has parked on one stand, and is fixed to another. The report names it,
  but the exit code may still be 0, since it has a stand that's safe.
- Tow buffers belong to stands, and count between incompatible neighbors as they do on one stand.
- One hold may start in the minute in which another ends.
- A flight stays on one stand for its whole visit. It's never towed to a second one.
- Two stands are neighbors if either lists the other, and an incompatible pair applies both ways.
- Aircraft types and column names ignore case. The names of flights and stands don't, and each has
  to be unique, so a flight number that comes twice needs two names.
- Every column has to be there just once. Other named columns are ignored, and so are blank rows.
  So is a column with a blank heading in flights.csv, the delays or a saved plan.
- incompatible.csv is needed even if it only has its header.
- A file in the folder can't be a symbolic link that leads out of it, so copy a shared stands.csv.
- The report points out any type in incompatible.csv that no flight has, in case it's misspelled.
- A preferred stand that's too small for the flight isn't an error. It's just never used.
- An explanation is about this plan. Another plan may place that flight, and leave out a different one.
- A repair also tries the flights that had no stand, including any that were added to flights.csv,
  and may move many others to place one more, even if there are no new delays.
- A saved plan or a delay that names an unknown flight or stand is refused. So to remove one from
  flights.csv or stands.csv, take it out of the saved plan too.
- A repair reads a saved plan's delays, and not its times. So don't also put a delay in flights.csv.
- An aircraft holds no stand while it waits. So another may park first and be in its way, and then it
  waits for that one too, or gives up if that one departs after `--now`.
- One that gives up keeps the times that it was given, and isn't in the way of any that parks later.
- A waiting aircraft is no longer held for any fixed flight that it would be in the way of, even one that
  can't have its stand anyway, or has parked on another.
- A new delay for a flight replaces its saved one, including any wait. It then waits again if it has to.
- A stand or a kind that comes twice in one cell of restrictions.csv counts once. A row that comes twice
  is counted and named twice.
- A reason is printed on one line, so like any other cell that's read it can't have a tab in it.
- A line break in a cell is an LF or a CR, since only those can end a row. It's refused even in a row
  that's otherwise blank.
- An aircraft that waits is only barred by the rows that meet its hold after the wait. It never waits
  for a row to end.
- `fixed` may be missing, but can't be there twice, and a cell that names one stand twice is refused.
- `--now` is only compared with the first arrival and the last departure, so it may be in a long gap
  between flights. Flights that have no stand count too.
- A repair, or a day with any fixed flight, isn't compared with the plan by hand, and may place fewer.
  A repair of a plan that gave no flight a stand counts as a first plan.
- The same files and options always give the same plan.
