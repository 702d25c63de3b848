# Notes

## Open questions
- **Do tow buffers count between neighbors?** The spec only says that they count on one stand. An
  aircraft under tow passes its neighbor's wing too, so they count for both. That's the safer
  reading, and it may place fewer flights than the other.
- **Whose are the tow buffers?** The spec doesn't say. Each stand has its own, one for towing on
  and one for towing off, and they're the same for every aircraft.
- **May a repair move many flights to place one more?** The spec asks for few moves, but puts placing
  flights first. So it may, and at a full airport that can mean dozens of moves. It may do so even
  with no delays, if the saved plan wasn't the best: on one day of 900 flights, an empty list moved 34
  and took a stand from 1, to place 6 more. The alternative is to give a flight that had no stand only
  one that's free.
- **May a repair move an aircraft that has already arrived?** With `--now` it may, if the delays say
  that its stand wasn't clear for it. Say X left a minute late at 09:01, into the tow buffer of Y, which
  came at 09:15. A repair at noon then moves Y or leaves it out, and treats its old stand as free, though
  Y is probably on it. The report shows an ordinary change. The alternatives are to warn, to refuse the
  delays, or to leave Y there and report the overlap, which the spec forbids.
- **Should there be a list of known aircraft types?** There's none, so a flight that's typed as B773
  escapes a limit on B77W, and the report only notices if no flight is a B77W.
- **Should a cell under a blank heading be refused?** It's ignored, like any other column. So a third
  type that's added to a row of incompatible.csv in a spreadsheet limits nothing.

## Rules that must always hold
1. No aircraft gets a stand that's too small for its wings.
2. Two aircraft never hold one stand at the same time, tow buffers included.
3. Incompatible aircraft are never neighbors, even for a minute after a delay.
4. A flight is only left out if every stand is ruled out, and its explanation names the actual
   flights or limits that rule out each one.
5. A plan is only called "proven best" if there's no better one.
6. A repair never forgets a delay, and never moves a flight from a stand that's still open to it.
7. With `--now`, an aircraft that has parked is never moved.

## Other rules
- One hold may start in the minute in which another ends.
- A flight stays on one stand for its whole visit. It's never towed to a second one.
- Two stands are neighbors if either lists the other, and an incompatible pair applies both ways.
- Aircraft types and column names ignore case. The names of flights and stands don't, and each has
  to be unique, so a flight number that comes twice needs two names.
- Every column has to be there just once. Other columns are ignored, and so are blank rows.
  incompatible.csv is needed even if it only has its header.
- A file in the folder can't be a symbolic link that leads out of it, so copy a shared stands.csv.
- The report points out any type in incompatible.csv that no flight has, in case it's misspelled.
- A preferred stand that's too small for the flight isn't an error. It's just never used.
- An explanation is about this plan. Another plan may place that flight, and leave out a different one.
- A repair also tries the flights that had no stand, including any that were added to flights.csv,
  and will move others to place them.
- A saved plan or a delay that names an unknown flight or stand is refused. To cancel a flight or
  close a stand, take it out of the saved plan too.
- A repair reads a saved plan's delays, and not its times. So don't also put a delay in flights.csv.
- A flight has parked if it has arrived by `--now`, unless its old stand is too small, or an aircraft
  that parked earlier was in the way. Of two that arrive in the same minute, the first in flights.csv
  is earlier. "Best" then means among the plans that leave those alone.
- The same files and options always give the same plan.
