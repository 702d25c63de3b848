#!/usr/bin/env python3
"""Plans and repairs a large airport's day with the built program, and checks all that it writes
against the input files: the saved plan, the printed table and each explanation."""
import sys

sys.dont_write_bytecode = True
from checks import Day, rows, run_and_check
from make_day import add_restrictions, make_day, set_fixes

# The size of the day, the fewest flights to place, and the most that the repair may change. On the
# default day, taking the best choices in turn places 545, and no plan places more than 613.
stand_count, flight_count, least_placed, most_changed = map(int, sys.argv[1:] or [80, 620, 605, 90])
make_day("day", stand_count, flight_count, days=1, seed=1)
first, summary = run_and_check(Day([]), ["plan", "day"], "first.csv")
assert sum(map(bool, first.values())) >= least_placed, summary

repair = ["replan", "day", "first.csv", "day/delays.csv"]
second, summary = run_and_check(Day(rows("day/delays.csv")), repair, "second.csv")
changes = [second[flight] for flight, stand in first.items() if stand and second[flight] != stand]
moved = sum(map(bool, changes))
assert f"{moved} moved to another stand, {len(changes) - moved} lost a stand" in summary, summary
assert len(changes) <= most_changed, summary

# Then stands are closed and reserved under that plan, and a repair has to clear them.
add_restrictions("day", row_count=stand_count // 2, days=1, seed=1)
day = Day(rows("day/delays.csv"))
assert any(stand and day.barring(flight, stand) for flight, stand in second.items())
repair = ["replan", "day", "second.csv", "day/delays.csv", "--effort", "2"]
_, summary = run_and_check(day, repair, "third.csv")
assert f"\nRestrictions read: {stand_count // 2 + 1}.\n" in summary, summary

# Then a third of the flights are fixed, with no care for the rows or for each other.
set_fixes("day", share=1 / 3, seed=1)
repair = ["replan", "day", "third.csv", "day/delays.csv", "--effort", "2"]
_, summary = run_and_check(Day(rows("day/delays.csv")), repair, "fourth.csv")
assert "\nFixed flights on their stands: " in summary, summary
