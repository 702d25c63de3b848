#!/usr/bin/env python3
"""Compares the printed verdict with the true best, for a plan of 300 flights and two repairs of it.
With only four stands, a sweep through time can find the true best, and needs no ceilings."""
import collections
import functools
import re
import sys

sys.dont_write_bytecode = True
from checks import Day, rows, run_and_check
from make_day import add_restrictions, clock, make_day, set_fixes, write

is_restricted, has_fixes = "--restricted" in sys.argv, "--fixed" in sys.argv

LONGEST_TOW = 20
# How a verdict gives its gap, for each goal in order.
DOUBTS = [r"put up to (\d+) more fixed", r"place up to (\d+) more", r"take a stand from up to (\d+) fewer",
          r"move up to (\d+) fewer", r"have up to (\d+) more preference"]


class Job:
    def __init__(self, day, before, now):
        self.day, self.before = day, before
        self.arrived = [flight for flight, row in day.flights.items()
                        if now is not None and row["times"][0] <= now and before[flight]]
        self.waits = self.add_waits(now)
        self.held = {flight: before[flight] for flight in self.waits
                     if self.has_parked(flight, now) or not self.goes_against_fix(flight, before[flight])}
        self.in_order = sorted(day.flights, key=lambda flight: day.flights[flight]["times"][0])

    def add_waits(self, now):
        """Tries each arrived aircraft in each minute of its stay, and adds its wait to the day.
        Returns the wait, which may be 0, of each that gets its saved stand."""
        day, holder, waits = self.day, {}, {}
        tries = [(at, flight) for flight in self.arrived for at in range(*day.flights[flight]["times"])]
        for at, flight in sorted(tries, key=lambda pair: pair[0]):
            stand, times = self.before[flight], day.flights[flight]["times"]
            if flight in waits or not day.fits(flight, stand):
                continue
            if any(day.flights[other]["times"][1] > now for other in day.in_the_way(holder, flight, stand)):
                continue
            arrives, times[0] = times[0], at
            if day.in_the_way(holder, flight, stand):
                times[0] = arrives
                continue
            waits[flight] = at - arrives
            holder.update({(stand, minute): flight for minute in day.minutes(flight, stand)})
        return waits

    def has_parked(self, flight, now):
        return self.day.flights[flight]["times"][0] <= now

    def goes_against_fix(self, flight, stand):
        fixes = [(other, row["fixed"]) for other, row in self.day.flights.items()
                 if row.get("fixed") and other != flight]
        return self.day.fixed_elsewhere(flight, stand) or any(self.clash(flight, stand, *fix) for fix in fixes)

    def notices(self, plan):
        for flight in self.in_order:
            if self.waits.get(flight):
                yield f"{flight} is taken to wait {self.waits[flight]} min for {self.before[flight]}."
            if flight in self.arrived and plan[flight] != self.before[flight]:
                yield f"{flight} has arrived, but can't keep {self.before[flight]}."
            if flight in self.held and (barring := self.day.barring(flight, self.held[flight])):
                yield f"{flight} keeps {self.held[flight]}, though it's {barring}."
            if flight in self.held and (own := self.day.fixed_elsewhere(flight, self.held[flight])):
                yield f"{flight} keeps {self.held[flight]}, though it's fixed to {own}."

    @functools.cache
    def clash(self, flight, stand, other, others_stand):
        holder = {(others_stand, at): other for at in self.day.minutes(other, others_stand)}
        return bool(self.day.in_the_way(holder, flight, stand))

    @functools.cache
    def may_use(self, flight, stand):
        is_ruled_out = self.day.barring(flight, stand) or self.day.fixed_elsewhere(flight, stand)
        return self.day.fits(flight, stand) and (not is_ruled_out or self.held.get(flight) == stand)

    def is_open(self, flight, stand, placed):
        return self.may_use(flight, stand) and not any(self.clash(flight, stand, *p) for p in placed)

    def points(self, flight, stand):
        preferred, was = self.day.flights[flight]["preferred"].split(), self.before.get(flight)
        is_fixed = self.day.flights[flight].get("fixed") == stand
        return is_fixed, 1, bool(was), was == stand, (stand in preferred) + (stand in preferred[:1])

    def score(self, plan):
        return add(*(self.points(flight, stand) for flight, stand in plan.items() if stand))

    def best_score(self):
        """Keeps the best score for each way to place the flights that could still be in the way."""
        best = {(): (0, 0, 0, 0, 0)}
        for flight in self.in_order:
            gone_by = self.day.flights[flight]["times"][0] - 2 * LONGEST_TOW
            scores = collections.defaultdict(list)
            for placed, score in best.items():
                there = tuple(p for p in placed if self.day.flights[p[0]]["times"][1] > gone_by)
                if flight not in self.held:
                    scores[there].append(score)
                for stand in [self.held[flight]] if flight in self.held else self.day.stands:
                    if self.is_open(flight, stand, there):
                        scores[(*there, (flight, stand))].append(add(score, self.points(flight, stand)))
            best = {placed: max(found) for placed, found in scores.items()}
        return max(best.values())


def add(*scores):
    return tuple(map(sum, zip(*scores)))


def check_verdict(summary, score, best):
    """Returns whether the plan was called proven best."""
    assert f"Preference points: {score[4]} " in summary and score <= best, (summary, score, best)
    if "This plan is proven best." in summary:
        assert score == best, (summary, score, best)
        return True
    [(goal, gap)] = [(g, int(n)) for g, doubt in enumerate(DOUBTS) for n in re.findall(doubt, summary)]
    assert score[:goal] == best[:goal] and best[goal] <= score[goal] + gap, (summary, score, best)
    return False


def check_job(job, arguments, out):
    best = job.best_score()
    for effort in ["0", "10"]:
        plan, summary = run_and_check(job.day, [*arguments, "--effort", effort], out, job.held)
        were_proven.add(check_verdict(summary, job.score(plan), best))
        assert job.held.items() <= plan.items()
        assert re.findall(r"^F\d+ .*", summary, re.MULTILINE) == list(job.notices(plan)), summary
        for flight, stand in job.before.items():
            if stand and plan[flight] != stand:
                others = [(other, at) for other, at in plan.items() if at and other != flight]
                assert not job.is_open(flight, stand, others), flight
    return plan


were_proven = set()
make_day("day", stand_count=4, flights_per_day=25, days=12, seed=1)
if is_restricted:
    add_restrictions("day", row_count=40, days=12, seed=3)
if has_fixes:
    set_fixes("day", share=0.2, seed=1)
first = check_job(Job(Day([]), {}, None), ["plan", "day"], "first.csv")

delays = rows("day/delays.csv")
repair = ["replan", "day", "first.csv", "day/delays.csv"]
second = check_job(Job(Day(delays), first, None), repair, "second.csv")

# The next list replaces some of those delays, and the saved plan has to remember the rest.
later = [(f"F{f}", -10, 25) for f in range(0, 300, 7)]
write(".", "later.csv", "flight arrival_delay departure_delay", later)
latest = {row["flight"]: row for row in delays + rows("later.csv")}
now = 4 * 1440 + 9 * 60
if is_restricted:
    with open("day/restrictions.csv", "a") as file:
        file.write(f"S0 S1,{clock(now - 1440)},{clock(now + 240)},,fuel spill\n")
if has_fixes:
    set_fixes("day", share=0.2, seed=2)
repair = ["replan", "day", "second.csv", "later.csv", "--now", clock(now)]
job = Job(Day(latest.values()), second, now)
third = check_job(job, repair, "third.csv")
assert any(job.waits.values()), "some aircraft have to wait"
kept = [notice for notice in job.notices(third) if " keeps " in notice]
assert any(" fixed to " not in notice for notice in kept) == is_restricted
assert any(" fixed to " in notice for notice in kept) == has_fixes
assert were_proven == {True, False}, "both kinds of verdict have to be tried"
