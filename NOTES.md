# Notes

## Open questions
- **Do tow buffers count between neighbors?** The spec only says that they count on one stand. An
  aircraft under tow passes its neighbor's wing too, so they count for both. That's the safer
  reading, and it may place fewer flights than the other.
- **Whose are the tow buffers?** The spec doesn't say. Each stand has its own, one for towing on
  and one for towing off, and they're the same for every aircraft.
- **May a repair move many flights to place one more?** The spec asks for few moves, but puts placing
  flights first. So it may, and at a full airport that can mean dozens of moves.

## Rules that must always hold
1. No aircraft gets a stand that's too small for its wings.
2. Two aircraft never hold one stand at the same time, tow buffers included.
3. Incompatible aircraft are never neighbors, even for a minute after a delay.
4. A flight is only left out if every stand is ruled out, and its explanation names the actual
   flights or limits that rule out each one.
5. A plan is only called "proven best" if there's no better one.
6. A repair never forgets a delay, and never moves a flight from a stand that's still open to it.
7. With `--now`, an aircraft that has parked is never moved.

## Other rules
- One hold may start in the minute in which another ends.
- A flight stays on one stand for its whole visit. It's never towed to a second one.
- Two stands are neighbors if either lists the other, and an incompatible pair applies both ways.
- Aircraft types and column names ignore case. The names of flights and stands don't, and each has
  to be unique, so a flight number that comes twice needs two names.
- Every column has to be there, and other columns are ignored. incompatible.csv is needed even if it
  only has its header.
- The report points out any type in incompatible.csv that no flight has, in case it's misspelled.
- A preferred stand that's too small for the flight isn't an error. It's just never used.
- An explanation is about this plan. Another plan may place that flight, and leave out a different one.
- A repair also tries the flights that had no stand, including any that were added to flights.csv,
  and will move others to place them.
- A saved plan or a delay that names an unknown flight or stand is refused. To cancel a flight or
  close a stand, take it out of the saved plan too.
- A repair reads a saved plan's delays, and not its times. So don't also put a delay in flights.csv.
- A flight has parked if it has arrived by `--now`, unless its old stand is too small, or an aircraft
  that parked earlier was in the way. Of two that arrive in the same minute, the first in flights.csv
  is earlier. "Best" then means among the plans that leave those alone.
- The same files and options always give the same plan.
