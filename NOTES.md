# Notes
These are the rules that must always hold, and then the others that neither SPEC.md nor README.md gives.
No question about the spec is open. *Parked* and *held* mean what they do in README.md.

## Rules that must always hold
1. No aircraft gets a stand that's too small for its wings. Two never hold one stand at the same time, and
   incompatible ones are never neighbors. Tow buffers count in both, and no delay or wait breaks any of
   this, even for a minute.
2. No flight holds a barred stand, even for a minute of a tow buffer, unless it's held there. Then the
   report says so, and the exit code isn't 0 if it departs after `--now`.
3. A fixed flight never goes without its stand just so that more flights are placed, fewer are moved,
   or more points are earned. It's never on another, unless it has parked there. Then the report says so.
4. An aircraft that has parked by `--now` is never moved, even by a restriction or a fix. One that's
   still waiting then is never held to a stand against its own fix or another flight's. Any other that
   has arrived keeps its saved stand unless it can't wait for it. If one loses it, the report says so.
5. A repair never moves a flight from a stand that's still open to it. A fix rules out every stand but
   its own, here and in rule 6.
6. A flight is only left out if every stand is ruled out, and its explanation names the actual
   flights or limits that rule out each one. Each row of restrictions.csv that it names really bars it.
7. A repair never forgets a delay, and a flight's times differ from its schedule only by its given delays
   and its reported waits.
8. A plan is only called "proven best" if there's no better one.
9. With no flight fixed, `plan` is never worse than the plan by hand, at any effort.
10. No row of an input file is lost inside another row's cell.

## Other rules
Plans:
- A flight stays on one stand for its whole visit. It's never towed to a second one.
- One hold may start in the minute in which another ends.
- Two stands are neighbors if either lists the other, and an incompatible pair applies both ways.
- A preferred stand that's too small for the flight isn't an error. It's just never used.
- An explanation is about this plan. Another plan may place that flight, and leave out a different one.
- The report points out any type in incompatible.csv that no flight has, in case it's misspelled.
- The same files and options always give the same plan.

Files:
- incompatible.csv is needed even if it only has its header.
- A file in the folder can't be a symbolic link that leads out of it, so copy a shared stands.csv.
- Every column has to be there just once, though `fixed` may be missing. Other named columns are ignored,
  and so are blank rows. So is a column with a blank heading in flights.csv, the delays or a saved plan.
- Aircraft types and column names ignore case. The names of flights and stands don't, and each has
  to be unique, so a flight number that comes twice needs two names.
- No cell that's read may have a tab in it, even a reason. A line break is an LF or a CR, and is refused
  even in a row that's otherwise blank.
- A stand or a kind that comes twice in one cell of restrictions.csv counts once, but a `fixed` cell that
  names one stand twice is refused. A restriction's row that comes twice is counted and named twice.

Repairs:
- A repair also tries the flights that had no stand, including any that were added to flights.csv,
  and may move many others to place one more, even if there are no new delays.
- A repair of a plan that gave no flight a stand is searched like a first plan, so rule 9 applies to it.
- A saved plan or a delay that names an unknown flight or stand is refused. So to remove one from
  flights.csv or stands.csv, take it out of the saved plan too.
- A repair reads a saved plan's delays, and not its times, so don't also put a delay in flights.csv. A new
  delay for a flight replaces its saved one, including any wait. It then waits again if it has to.
- `--now` is only compared with the first arrival and the last departure, so it may be in a long gap
  between flights. Flights that have no stand count too.

Waits:
- An aircraft holds no stand while it waits. So another may park first and be in its way, and then it
  waits for that one too, or gives up if that one departs after `--now`. One that gives up keeps the times
  that it was given, and isn't in the way of any that parks later.
- An aircraft that waits is only barred by the rows that meet its hold after the wait. It never waits
  for a row to end.
- A waiting aircraft gives way even to a fixed flight that can't have its stand anyway, or that has parked
  on another.
