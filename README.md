# stands

This command helps an airport planner give each arriving aircraft a stand, which is its parking place. It
places as many flights as it can, favors their preferred stands, and explains any flight that it has to
leave out. When flights are delayed, it repairs the plan, and tries to move few of them.

Every plan keeps three rules. No aircraft gets a stand that's too small for its wings, two aircraft never
share a stand, and incompatible types are never on neighboring stands at the same time. A flight's time on
a stand always includes the stand's tow buffers, which are the minutes kept clear for a tug to move it on
and off. The last section says what's proved about these rules, and what's only tested.

## Making a plan
Build the program with `stet build -o tmp/stands`. Then give `plan` a folder that describes the stands and
the flights, as example/ does. It prints a report, and `--out` saves the plan as well:

    $ tmp/stands plan example --out tmp/plan.csv
    Placed 9 of 10 flights.
    Preference points: 13 (6 on a first choice, 1 on another preferred stand).
    This plan is proven best.

    Flight  Aircraft  Arrives           Departs           Stand
    EI152   A320      2027-01-06 07:50  2027-01-06 08:40  B1
    EK29    A388      2027-01-06 08:00  2027-01-06 10:30  A1
    KL1007  B738      2027-01-06 08:10  2027-01-06 09:00  B2
    SQ308   A359      2027-01-06 08:20  2027-01-06 10:20  R1
    LH900   A321      2027-01-06 09:00  2027-01-06 09:50  B1
    AF1080  A220      2027-01-06 09:20  2027-01-06 10:10  B2
    QR3     B77W      2027-01-06 10:40  2027-01-06 12:30  (none)
    UA934   B789      2027-01-06 11:00  2027-01-06 13:00  A2
    AC856   B77W      2027-01-06 11:10  2027-01-06 13:10  A1
    CX251   A359      2027-01-06 11:20  2027-01-06 13:30  R1

    QR3 (B77W, 64.80 m, 2027-01-06 10:40 to 12:30) can't be placed:
      A1: taken by EK29 from 08:00 to 10:30 (towing needs 25 min, and the gap is 10); taken by AC856 from 11:10 to 13:10
      A2: next to EK29, an incompatible A388 on A1 from 08:00 to 10:30 (towing needs 25 min, and the gap is 10); taken by UA934 from 11:00 to 13:00
      A3, B1, B2: too small, at 36.00 m
      R1: taken by SQ308 from 08:20 to 10:20 (towing needs 45 min, and the gap is 20); taken by CX251 from 11:20 to 13:30

The report begins with a summary, which says whether the plan is proven to be the best. A flight earns 2
preference points on its first choice of stand, and 1 on any other that it prefers. After the table, the
report says what rules out each stand for each flight that's left out.

## Repairing a plan
Give `replan` the same folder, the saved plan and a list of delays. In example/delays.csv, EI152 comes and
goes 25 minutes late, and UA934 leaves 30 minutes late. Give the time too, with `--now`, so that the
aircraft that are already on their stands stay there:

    $ tmp/stands replan example tmp/plan.csv example/delays.csv --now 2027-01-06T08:30 --out tmp/new.csv
    Placed 9 of 10 flights.
    Preference points: 12 (5 on a first choice, 2 on another preferred stand).
    Changes: 1 moved to another stand, 0 lost a stand.
    This plan is proven best.

    Flight  Aircraft  Arrives           Departs           Stand   Was  Delay (in/out)
    EK29    A388      2027-01-06 08:00  2027-01-06 10:30  A1
    KL1007  B738      2027-01-06 08:10  2027-01-06 09:00  B2
    EI152   A320      2027-01-06 08:15  2027-01-06 09:05  B1           25/25 min
    SQ308   A359      2027-01-06 08:20  2027-01-06 10:20  R1
    LH900   A321      2027-01-06 09:00  2027-01-06 09:50  A3      B1
    AF1080  A220      2027-01-06 09:20  2027-01-06 10:10  B2
    QR3     B77W      2027-01-06 10:40  2027-01-06 12:30  (none)
    UA934   B789      2027-01-06 11:00  2027-01-06 13:30  A2           0/30 min
    AC856   B77W      2027-01-06 11:10  2027-01-06 13:10  A1
    CX251   A359      2027-01-06 11:20  2027-01-06 13:30  R1

    QR3 (B77W, 64.80 m, 2027-01-06 10:40 to 12:30) can't be placed:
      A1: taken by EK29 from 08:00 to 10:30 (towing needs 25 min, and the gap is 10); taken by AC856 from 11:10 to 13:10
      A2: next to EK29, an incompatible A388 on A1 from 08:00 to 10:30 (towing needs 25 min, and the gap is 10); taken by UA934 from 11:00 to 13:30
      A3, B1, B2: too small, at 36.00 m
      R1: taken by SQ308 from 08:20 to 10:20 (towing needs 45 min, and the gap is 20); taken by CX251 from 11:20 to 13:30

EI152 is now still on B1 when LH900 comes, so LH900 moves to A3, and the "Was" column shows the stand that
it had. Start the next repair from tmp/new.csv. A saved plan remembers its delays, so the next list only
needs those that have changed.

## The files
Each file is CSV with a header. All but the delays and the saved plan are in one folder.

| File | Columns |
|-|-|
| stands.csv | `stand`, `max_wingspan`, `tow_on`, `tow_off`, `neighbors` |
| incompatible.csv | `aircraft`, `beside`: two types that can't be neighbors, which may be the same type |
| flights.csv | `flight`, `aircraft`, `wingspan`, `arrives`, `departs`, `preferred`, optionally `fixed`, and `traffic` if any restriction has an `only` |
| restrictions.csv, which is optional | `stand`, `from`, `until`, `only`, `reason` |
| the delays | `flight`, `arrival_delay`, `departure_delay` |

Restrictions and fixed flights each have a section below.

- Wingspans are meters, with up to two decimals. Tow buffers and delays are whole minutes.
- Times look like `2027-01-06 08:30`, and have no zone. Use UTC if the clocks change that day. They may
  have `:00` seconds, as may `--now`, but no others, and are always printed and saved without them.
- `neighbors` and `preferred` are stands with spaces between them, and may be blank.
- A flight's *hold* on its stand lasts from `tow_on` before it arrives until `tow_off` after it departs.
- A delay counts from the time in flights.csv, and is negative if the flight is early.
- An aircraft type may have only ASCII letters, digits and hyphens. Each incompatible pair needs its
  own row.
- **There's no list of known types, so a flight with a misspelled type escapes its limits.** A B77W
  that's typed as B773 may be placed beside anything.
- In stands.csv, incompatible.csv and restrictions.csv, a cell under a blank heading has to be blank
  too, so that no limit is lost there.
- No cell may have a line break, even in a heading or a column that's ignored, since a stray `"` such as
  a ditto mark would hide the rows after it. Properly quoted commas and quotes are fine.

## Options and exit codes
| Option | What it does |
|-|-|
| `--out FILE` | It saves the plan as CSV, for `replan` or a spreadsheet. The file can't be one of the inputs. |
| `--now TIME` | It tells `replan` the time, so that the aircraft that have arrived keep their stands where they can. Without it, any flight may be moved, and none waits for a stand. |
| `--effort N` | It says how long to search if no plan is proven best, and is 10 by default. |

| Exit code | What it means |
|-|-|
| 0 | Every flight is placed, and nobody has to act. |
| 1 | Someone has to act. Either a flight is left out, or an aircraft that departs after `--now` keeps a stand that's closed, or reserved for other traffic. |
| 2 | The input was refused. |
| 3 | The plan or the report couldn't be written. |
| 141 | The report's reader stopped early, as `head` may. |

## Closed and reserved stands
Each row of restrictions.csv closes some stands for a while, or reserves them for certain traffic:

    stand,from,until,only,reason
    A1,2027-01-06 10:00,2027-01-06 14:00,,resurfacing
    B1 B2,,,DOM CARGO,no passport control

- A blank `from` or `until` means no start, or no end. The minute `until` is free again.
- `only` lists the kinds of traffic that are allowed then, and a blank closes the stands to all. Kinds
  are spelled like aircraft types, and ignore case. A flight's `traffic` is one kind, or blank.
- A row *bars* a flight from its stands if the flight's hold there, tow buffers included, shares a minute
  with it, and `only` doesn't list its traffic. No row lists blank traffic. Where rows overlap, each
  applies. Neighboring stands are unaffected.
- No flight is given a barred stand, except that an aircraft that has arrived by `--now` may keep its
  saved one, as the next section says. A move or a loss that a row forces counts like any other.

If the file is there, the summary has a line such as `Restrictions read: 2.` In an explanation, a barred
stand that's large enough gives each row that bars the flight, and no flights:

    A1: closed from 2027-01-06 10:00 until 2027-01-06 14:00 (resurfacing), too close for towing
    B1, B2: only for DOM or CARGO (no passport control)

## Aircraft that have arrived
A repair with `--now` leaves the aircraft that have arrived by then on their saved stands, where it can.

A `--now` is refused if it's more than 12 hours before the first arrival, or more than 12 hours after the
last departure. Those times include saved and new delays, but no new waits. With no flights, any time is
accepted. **A smaller slip isn't caught,** and if `--now` is too early, an aircraft that's already on its
stand may be moved.

The delays may say that a stand wasn't clear when its aircraft came. The files can't say what really
happened then, so **this rule is an assumption**, and you should check it against the apron:
- An aircraft that has arrived by `--now` waits for its saved stand, if every aircraft that parks before
  it and is in its way has departed by `--now`. Tow buffers and incompatible neighbors count as usual.
- It parks in the first minute in which it could arrive with none in its way, even if that's after
  `--now`. Aircraft park in the order of those minutes, whether they waited or not. In the same minute,
  the first in flights.csv is earlier.
- The wait is added to its arrival delay and its arrival time, and its departure is unchanged. Later
  repairs treat that like any saved delay. So in a later repair, an aircraft whose saved wait ends
  after `--now` counts as not having arrived, and may be moved.
- It doesn't wait if the stand is too small, if an aircraft in its way departs after `--now`, or if it
  couldn't park before its own departure. Then it's moved or left out.
- It waits for its saved stand even if that's barred, or it's fixed to another. One that can't wait, or
  had no stand, obeys every restriction, and its fix.

Two words describe the aircraft that get their saved stands by this rule:
- An aircraft has *parked* if it didn't have to wait, or its wait ends at or before `--now`. Otherwise
  it's still waiting.
- An aircraft is *held* if the repair has to leave it on its saved stand, even a barred one. One that has
  parked is always held. One that's still waiting is held unless it gives way to a fix, as the next
  section says.

Right after its "Changes" line, the report names each aircraft that has arrived and waits, keeps a barred
stand, keeps one against its fix or loses its stand:

    KL4 has arrived, but can't keep B.
    SQ2 is taken to wait 7 min for B.
    SQ2 keeps B, though it's closed from 2027-01-06 10:00 (fuel spill).
    MED3 keeps C, though it's fixed to A.
    LH2 is taken to wait 18 min for D.
    LH2 has arrived, but can't keep D.

## Fixed flights
A flight that needs one particular stand names it in the `fixed` column, which is blank for the rest:

    flight,aircraft,wingspan,arrives,departs,preferred,fixed
    MED2,A320,35.80,2027-01-06 10:10,2027-01-06 11:10,,A3

- `plan` and `replan` put it on that stand, and never choose another for it. Other flights give way, even
  if that places fewer or moves more. An unknown stand, or more than one, is bad input.
- It earns preference points as usual. A move or a loss that a fix forces counts like any other,
  including the fixed flight's own move from its saved stand.
- Fixes are read from flights.csv on every run, and aren't saved with the plan. So you can add, change or
  blank one during the day.
- **A fix doesn't override a limit.** The flight is left out and explained if its stand is too small or
  barred, or if an aircraft that has parked by `--now` is in the way. Of fixed flights that are in each
  other's way, the search places as many as it can, and the rest are left out. Such a clash isn't bad
  input, since a delay can cause one.
- An aircraft that has parked by `--now` keeps its saved stand, even if it's fixed to another. The report
  names it, but that doesn't change the exit code.

If any flight is fixed, the summary has a line such as `Fixed flights on their stands: 2 of 2.` A fixed
flight's explanation gives only the fix for its other stands:

    A1, A2, B1, B2, R1: the flight is fixed to A3
    A3: taken by GOV1 from 09:00 to 13:00

### Waiting aircraft give way
Once the waits are worked out, an aircraft that's still waiting at `--now` isn't held if:
- it's fixed to another stand, or
- there, it would be in the way of any other fixed flight on that flight's fixed stand, by overlap or as a
  neighbor. That goes by both flights' times after their waits.

It then keeps its wait, and is planned like a flight that hasn't arrived. So restrictions apply, a move or
a loss counts as usual, and it may still end up on its saved stand.

**The waits aren't worked out again once an aircraft has given way.** So a fixed flight that has arrived,
and gave up waiting because of that aircraft, gets no wait and may be left out. The way round this is to
enter the fixed flight's wait as an arrival delay.

For example, LH2 arrives at 10:15 and MED3 at 10:16. Both are saved on A, and MED3 is fixed to it, but the
aircraft before them left late, so neither can have A until 10:33. A repair at 10:20 gives A to LH2, and
leaves MED3 out. If the delays give MED3 an arrival delay of 17 minutes, it gets A, and LH2 is moved.

## What "best" means
The best plan meets these goals, in this order. It:
1. has the most fixed flights on their stands;
2. places the most flights;
3. in a repair, takes a stand away from the fewest, and then moves the fewest;
4. has the most preference points: 2 for a flight's first preferred stand, and 1 for any other.

That's among the plans that obey the restrictions, give way to the fixed flights and, with `--now`,
leave the held aircraft alone, including those that wait, are on barred stands or are fixed to others.
A verdict that doesn't mention fixed flights is about the plans that have as many on their stands.

When no flight is fixed, `plan` is never worse by these goals than the *plan by hand*, at any effort. That
takes the flights in order of arrival, ties in file order, gives each the first stand in stands.csv that's
open to it, and leaves out any that has none. If it beats the search, expect few preference points.
A repair, or a day with any fixed flight, isn't compared with it, and may place fewer.

If the search can't rule out a better plan, the report says so, and how much better one could be.
Days of 50 flights were proven best in under a second in our trials. Larger ones often aren't: 620
flights on 80 stands took 8 s, and 1,400 on 160 took 22 s, and each came within 0.5% of the ceiling on
flights placed. A week of 8,400 flights took about 2.5 minutes, and came within 2%. The search does
worse when the stands are all alike: 610 flights on 60 such stands took about 20 s, and it placed 554
where 556 fit. If any fixes clash, even on a small day, the search may use all its effort, and the gap
that's printed can be far wider than the real one.

## What's proved, and what's only tested
Two limits apply to all the proofs:
- They start from the stands, flights and limits as they were read, and end before anything is printed.
  So they can't catch a misspelled aircraft type, or a `fixed` column or a restrictions.csv that's
  ignored because its name is misspelled. Check that the summary counts your fixes and restrictions.
- They're about runs that give a plan. They don't show that the program finishes, or never panics.

### Proved
Here *held* and *parked* are as in "Aircraft that have arrived", and tow buffers always count as part of a
flight's time on a stand. These are proved for every plan, first or repaired, of any size:
- No aircraft has a stand that's too small for it. In no minute do two aircraft hold one stand, or
  incompatible ones hold neighboring stands (src/plan.stet).
- In no minute does a flight hold a barred stand, unless it's held there (src/solve.stet, src/plan.stet).
- A fixed flight is never on another stand, unless it's parked. At any effort, it's only left out if its
  stand is too small or barred, or if a parked aircraft or another fixed flight is in the way. Where fixes
  clash, the search may meet fewer than it could, but then the verdict says that another plan might meet
  more (src/solve.stet, src/fixes.stet).
- A flight is only left out if every stand is ruled out. Each stand's reason is true, and is the first of
  these that applies: a fix to another stand, its size, all the restrictions that bar the flight, or all
  the flights that are in the way (src/plan.stet).
- If a plan is "proven best", no other is better, among the plans that the section above allows.
  Otherwise the verdict names a goal and a gap. None of those plans is better in the earlier goals, and
  none that ties in them is ahead by more than the gap (src/solve.stet, src/verdict.stet).
- With `--now`, aircraft wait, park and are held just as the sections above say, so no restriction or
  fix moves a parked one. One that has arrived only loses its saved stand if that's too small, if it's
  still waiting and goes against a fix, or if another in its way departs after `--now` or isn't clear
  before its own departure. That other has arrived too, and keeps its saved stand unless it goes against a
  fix while still waiting (src/solve.stet, src/waits.stet, src/fixes.stet).
- A repair never takes a flight off a stand that it could go back to without moving another
  (src/solve.stet, src/moves.stet).
- The report is given a notice of each wait and its length, each held aircraft that's on a barred stand
  or is fixed to another, and each arrived aircraft that loses its saved stand. Every notice is true, and
  one about a barred stand has just the restrictions that bar the flight (src/solve.stet,
  src/notices.stet).
- A repair starts from the stands in the saved plan. Each flight has its delay from the new list, or
  else from the saved plan, and its times differ from its schedule by just that delay and its reported
  wait. A flight that's missing from the saved plan counts as new (src/main.stet, src/delays.stet,
  src/solve.stet).
- The stands, flights, limits and `--now` that were read are the ones that are planned with, and the plan
  that's found is the one that's handed over to be saved and reported (src/main.stet).
- No plan is made with a `--now` that's more than 12 hours before the first arrival or after the last
  departure, and the check for that refuses no other (src/main.stet, src/now_limit.stet).
- The exit code is never 0 if the plan leaves a flight out, or has an aircraft on a barred stand that
  departs after `--now`. It can be 0 while a parked aircraft is off its fixed stand (src/main.stet).
- Once a delay has been read and its flight found, it's only refused if the flight wouldn't depart
  after it arrives, or would be outside the years 0 to 9999 (src/airport.stet).

### Checked on every run
The search for good plans isn't proved, so each stand that it proposes is checked against the limits and
the held aircraft. If one fails, the program stops without a plan. The exception is when the search has
left out a fixed flight that could have its stand. That flight is then placed, and any proposal that fails
is just dropped. The stands of held aircraft, and of fixed flights that are placed before the search, are
checked too.

### Only tested
- It's only tested that the plans are good and the gaps are small. Hundreds of small days are compared
  with trying every plan.
- It's only tested that `plan` is never worse than the plan by hand, on random days that are mixed,
  restricted or tightly packed.
- Reading the options and the files is only tested. That covers splitting them into rows and cells with no
  row lost, making stands and flights of those, with their fixes, giving each stand the restrictions that
  name it, and accepting every valid list of delays.
- So is writing the plan, its delays, the totals, the changes, the notices, the verdict and the reasons as
  text, including the order of an explanation's rows and "too close for towing".

Scripts try the built program too. test/readme.py runs the two examples at the top of this page.
test/busy_day.py checks a busy day's plans and explanations against the input files, and
slow/hub_day.sh does so for a hub. test/true_best.py also checks the printed notices, and the verdict
against the true best, for 300 flights on 4 stands through two repairs, and
test/true_best_restricted.sh does that with stands closed and reserved. test/true_best_fixed.sh adds
fixes, and changes them during the day.
