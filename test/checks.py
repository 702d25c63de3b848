"""Runs the built program, and checks all that it writes against the input files in day/."""
import collections
import csv
import datetime
import decimal
import os
import re
import subprocess

from make_day import START


def rows(path):
    with open(path, newline="") as file:
        return list(csv.DictReader(file))


def minute(text):
    return (datetime.datetime.fromisoformat(text) - START) // datetime.timedelta(minutes=1)


class Day:
    def __init__(self, delays):
        self.stands = {row["stand"]: row for row in rows("day/stands.csv")}
        self.flights = {row["flight"]: row for row in rows("day/flights.csv")}
        self.incompatible = {frozenset(row.values()) for row in rows("day/incompatible.csv")}
        self.restrictions = collections.defaultdict(list)
        for row in rows("day/restrictions.csv") if os.path.exists("day/restrictions.csv") else []:
            for stand in row["stand"].split():
                self.restrictions[stand].append(row)
        self.neighbors = collections.defaultdict(set)
        for name, stand in self.stands.items():
            for other in stand["neighbors"].split():
                self.neighbors[name].add(other)
                self.neighbors[other].add(name)
        for flight in self.flights.values():
            flight["times"] = [minute(flight["arrives"]), minute(flight["departs"])]
        for delay in delays:
            times = self.flights[delay["flight"]]["times"]
            times[0] += int(delay["arrival_delay"])
            times[1] += int(delay["departure_delay"])

    def minutes(self, flight, stand):
        arrives, departs = self.flights[flight]["times"]
        tow = self.stands[stand]
        return range(arrives - int(tow["tow_on"]), departs + int(tow["tow_off"]))

    def fits(self, flight, stand):
        span, room = self.flights[flight]["wingspan"], self.stands[stand]["max_wingspan"]
        return decimal.Decimal(span) <= decimal.Decimal(room)

    def fixed_elsewhere(self, flight, stand):
        """The stand that the flight is fixed to, unless it's this one."""
        own = self.flights[flight].get("fixed")
        return own if own and own != stand else None

    def barring(self, flight, stand):
        """The rows that bar the flight from the stand, in the report's words."""
        found = []
        for row in self.restrictions[stand]:
            kinds, hold = row["only"].upper().split(), self.minutes(flight, stand)
            start = minute(row["from"]) if row["from"] else hold.start
            end = minute(row["until"]) if row["until"] else hold.stop
            shared = {at for at in hold if start <= at < end}
            if not shared or self.flights[flight]["traffic"].upper() in kinds:
                continue
            text = "only for " + " or ".join(kinds) if kinds else "closed"
            for column, words in [("from", " from {}"), ("until", " until {}"), ("reason", " ({})")]:
                text += words.format(row[column]) if row[column] else ""
            is_towing = shared.isdisjoint(range(*self.flights[flight]["times"]))
            found.append(text + (", too close for towing" if is_towing else ""))
        return "; ".join(found)

    def in_the_way(self, holder, flight, stand):
        """The flights that keep this one off the stand, given who holds what in each minute."""
        found = set()
        for at in self.minutes(flight, stand):
            found.add(holder.get((stand, at)))
            for neighbor in self.neighbors[stand]:
                other = holder.get((neighbor, at))
                if other and self.are_incompatible(flight, other):
                    found.add(other)
        return found - {None}

    def are_incompatible(self, *flights):
        return frozenset(self.flights[f]["aircraft"] for f in flights) in self.incompatible


def run_and_check(day, arguments, out, held=()):
    command = [os.environ["PROGRAM"], *arguments, "--out", out]
    run = subprocess.run(command, capture_output=True, text=True)
    assert run.returncode == 1, run.stderr
    summary, table, *explanations = run.stdout.split("\n\n")

    plan = {row["flight"]: row["stand"] for row in rows(out)}
    assert plan.keys() == day.flights.keys()
    for row in rows(out):
        assert [minute(row["arrives"]), minute(row["departs"])] == day.flights[row["flight"]]["times"], row
    printed = {cells[0]: cells[6] for cells in map(str.split, table.splitlines()[1:])}
    assert printed == {flight: stand or "(none)" for flight, stand in plan.items()}

    holder = {}
    for flight, stand in plan.items():
        if stand:
            assert day.fits(flight, stand) and not day.in_the_way(holder, flight, stand), flight
            assert flight in held or not day.barring(flight, stand), flight
            assert flight in held or not day.fixed_elsewhere(flight, stand), flight
            holder.update({(stand, at): flight for at in day.minutes(flight, stand)})

    explained = [check_explanation(day, holder, text) for text in explanations]
    assert sorted(explained) == sorted(flight for flight in plan if not plan[flight])
    assert f"Placed {len(plan) - len(explained):,} of" in summary
    check_fixes(day, holder, plan, summary, held)
    return plan, summary


def check_fixes(day, holder, plan, summary, held):
    fixed = {flight: row["fixed"] for flight, row in day.flights.items() if row.get("fixed")}
    for flight, stand in fixed.items():
        if not plan[flight] and day.fits(flight, stand) and not day.barring(flight, stand):
            assert any(other in fixed or other in held for other in day.in_the_way(holder, flight, stand)), flight
    met = sum(plan[flight] == stand for flight, stand in fixed.items())
    expected = [f"{met:,} of {len(fixed):,}."] if fixed else []
    assert re.findall(r"Fixed flights on their stands: (.*)", summary) == expected, summary


def check_explanation(day, holder, text):
    heading, *lines = text.splitlines()
    flight, covered = heading.split()[0], []
    for line in lines:
        stands, reason = line.strip().split(": ")
        for stand in stands.split(", "):
            covered.append(stand)
            if own := day.fixed_elsewhere(flight, stand):
                assert reason == f"the flight is fixed to {own}", text
            elif not day.fits(flight, stand):
                assert reason.startswith("too small"), text
            elif barring := day.barring(flight, stand):
                assert reason == barring, text
            else:
                named = set(re.findall(r"(?:taken by|next to) (F\d+)", reason))
                assert named and named == day.in_the_way(holder, flight, stand), text
    assert sorted(covered) == sorted(day.stands), text
    return flight
