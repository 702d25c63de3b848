# stands

Gives each arriving aircraft a parking stand, repairs the plan after delays, and explains any flight
that it can't place. Build it with `stet build -o tmp/stands`, and try the example:

    tmp/stands plan example --out tmp/plan.csv
    tmp/stands replan example tmp/plan.csv example/delays.csv --now 2027-01-06T08:30 --out tmp/new.csv

The report has a summary, a table of the flights, and an explanation for each that's left out:

    Placed 9 of 10 flights.
    Preference points: 13 (6 on a first choice, 1 on another preferred stand).
    This plan is proven best.
    ...
    QR3 (B77W, 64.80 m, 2027-01-06 10:40 to 12:30) can't be placed:
      A1: taken by EK29 from 08:00 to 10:30 (towing needs 25 min, and the gap is 10); taken by AC856 from 11:10 to 13:10
      A2: next to EK29, an incompatible A388 on A1 from 08:00 to 10:30 (towing needs 25 min, and the gap is 10); taken by UA934 from 11:00 to 13:00
      A3, B1, B2: too small, at 36.00 m
      R1: taken by SQ308 from 08:20 to 10:20 (towing needs 45 min, and the gap is 20); taken by CX251 from 11:20 to 13:30

| Option | |
|-|-|
| `--out FILE` | Saves the plan as CSV, for `replan` or a spreadsheet. It can't be one of the inputs. |
| `--now TIME` | For `replan`: aircraft that have parked by then stay put. Without it, any may move. |
| `--effort N` | How long to search if no plan is proven best. It's 10 by default. |

The exit code is 0 if every flight is placed, 1 if some aren't, 2 for bad input, and 3 if the plan or
the report couldn't be written.

## The files
They're CSV with a header. The first three are in one folder, as in example/.

| File | Columns |
|-|-|
| stands.csv | `stand`, `max_wingspan`, `tow_on`, `tow_off`, `neighbors` |
| incompatible.csv | `aircraft`, `beside`: two types that can't be neighbors, which may be the same type |
| flights.csv | `flight`, `aircraft`, `wingspan`, `arrives`, `departs`, `preferred` |
| the delays | `flight`, `arrival_delay`, `departure_delay` |

- Wingspans are meters, with up to two decimals. Tow buffers and delays are whole minutes.
- Times look like `2027-01-06 08:30`, and have no zone. Use UTC if the clocks change that day.
- `neighbors` and `preferred` are stands with spaces between them, and may be blank.
- A flight holds its stand from `tow_on` before it arrives until `tow_off` after it departs.
- A delay counts from the time in flights.csv, and is negative if the flight is early. A saved plan
  remembers its delays, so the next list only needs those that have changed.

## What "best" means
In this order, a plan:
1. places the most flights;
2. in a repair, takes a stand away from the fewest, and then moves the fewest;
3. has the most preference points: 2 for a flight's first preferred stand, and 1 for any other.

If the search can't rule out a better plan, the report says so, and how much better one could be.
Days of 50 flights were proven best in under a second in our trials. Larger ones often aren't: 620
flights on 80 stands took 8 s, and 1,400 on 160 took 22 s, and each came within 0.5% of the ceiling on
flights placed. A week of 8,400 flights took about 2.5 minutes, and came within 2%.

## What's proved, and what's only tested
Proved for every plan, first or repaired (src/plan.stet):
- No aircraft has a stand that's too small for it.
- In no minute do two aircraft hold one stand, or incompatible ones hold neighboring stands, tow
  buffers included.
- A flight is only left out if every stand is ruled out. Each stand then has a reason, and every
  reason is true of the plan.
- Applying a delay moves a flight's times by just that much from its schedule (src/airport.stet).

Checked on every run: the search itself isn't proved, so each stand that it proposes is checked, and
the program would stop without a plan if one broke a limit.

Only tested:
- That "proven best", and the limit on how much better a plan could be, are true. They come from
  branch and bound, which is compared with trying every plan on hundreds of small days.
- That parked aircraft stay put, that no flight is moved from a stand that's still open to it, and
  that a repair remembers earlier delays.
- Reading the files, and writing the plan and the reasons as text. test/busy_day.py checks all that's
  written for a busy day against the input files, and slow/hub_day.sh does so for a hub.
