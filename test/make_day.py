"""Writes a made-up airport with morning and evening peaks.

usage: python3 make_day.py FOLDER STANDS FLIGHTS_PER_DAY DAYS SEED
"""
import csv
import datetime
import os
import random
import sys

START = datetime.datetime(2027, 1, 6)
PIER_SIZE = 8
# name, wingspan, share of the flights, shortest and longest stay
AIRCRAFT = [
    ("E190", 28.72, 12, 30, 60), ("A320", 35.8, 35, 40, 90), ("B738", 35.79, 25, 40, 90),
    ("B789", 60.12, 10, 90, 200), ("B77W", 64.8, 8, 90, 240), ("A359", 64.75, 7, 90, 240),
    ("A388", 79.75, 3, 120, 240),
]
INCOMPATIBLE = [("A388", "A388"), ("A388", "B77W"), ("A388", "A359"), ("B77W", "B77W"),
                ("B77W", "E190")]
TRAFFIC = ["DOM", "int", "Cargo"]


def read(folder, name):
    with open(os.path.join(folder, name), newline="") as file:
        return list(csv.reader(file))


def write(folder, name, header, rows):
    with open(os.path.join(folder, name), "w", newline="") as file:
        csv.writer(file).writerows([header.split(), *rows])


def clock(minute):
    return (START + datetime.timedelta(minutes=minute)).strftime("%Y-%m-%d %H:%M")


def make_day(folder, stand_count, flights_per_day, days, seed):
    rng = random.Random(seed)
    stands = []
    for s in range(stand_count):
        is_last = s % PIER_SIZE == PIER_SIZE - 1 or s == stand_count - 1
        tow_on, tow_off = rng.choice([(10, 5), (10, 5), (15, 10), (20, 20)])
        size = [80, 65, 36, 65, 65, 36, 36, 36][s % PIER_SIZE]
        stands.append((f"S{s}", size, tow_on, tow_off, "" if is_last else f"S{s + 1}"))

    flights = []
    for f in range(flights_per_day * days):
        aircraft, span, _, shortest, longest = rng.choices(AIRCRAFT, [a[2] for a in AIRCRAFT])[0]
        hour = rng.choice([rng.gauss(8, 1.5), rng.gauss(18, 2), rng.uniform(5, 23), rng.uniform(5, 23)])
        arrives = f // flights_per_day * 1440 + int(hour * 12) * 5
        departs = arrives + rng.randrange(shortest, longest, 5)
        pier = rng.randrange(0, stand_count, PIER_SIZE)
        fitting = [s[0] for s in stands[pier:pier + PIER_SIZE] if s[1] >= span]
        preferred = " ".join(rng.sample(fitting, min(3, len(fitting))))
        flights.append((f"F{f}", aircraft, span, clock(arrives), clock(departs), preferred))

    delays = []
    for flight in rng.sample(flights, len(flights) // 10):
        late = rng.randrange(5, 60)
        delays.append((flight[0], late, late + rng.choice([0, 0, 15])))

    os.makedirs(folder, exist_ok=True)
    write(folder, "stands.csv", "stand max_wingspan tow_on tow_off neighbors", stands)
    write(folder, "incompatible.csv", "aircraft beside", INCOMPATIBLE)
    write(folder, "flights.csv", "flight aircraft wingspan arrives departs preferred", flights)
    write(folder, "delays.csv", "flight arrival_delay departure_delay", delays)


def add_restrictions(folder, row_count, days, seed):
    """Gives a made-up day's flights their traffic, and closes or reserves stands for some hours."""
    rng = random.Random(seed)
    header, *flights = read(folder, "flights.csv")
    with_traffic = [[*flight, rng.choice(["", *TRAFFIC, *TRAFFIC])] for flight in flights]
    write(folder, "flights.csv", " ".join([*header, "traffic"]), with_traffic)

    names = [stand[0] for stand in read(folder, "stands.csv")[1:]]
    restrictions = []
    for r in range(row_count):
        start = rng.randrange(0, days * 1440, 5)
        end = start + rng.randrange(30, 480, 5)
        stands, only = rng.sample(names, rng.randint(1, 3)), rng.sample(TRAFFIC, rng.randrange(3))
        reason = rng.choice(["", f"job {r}"])
        restrictions.append((" ".join(stands), clock(start), clock(end), " ".join(only), reason))
    restrictions.append((" ".join(names[3::PIER_SIZE]), "", "", "DOM cargo", "no passport control"))
    write(folder, "restrictions.csv", "stand from until only reason", restrictions)


def set_fixes(folder, share, seed):
    """Fixes about this share of the flights to their first choices, in place of any earlier fixes."""
    rng = random.Random(seed)
    header, *flights = read(folder, "flights.csv")
    if "fixed" not in header:
        header, flights = [*header, "fixed"], [[*flight, ""] for flight in flights]
    fixed, preferred = header.index("fixed"), header.index("preferred")
    for flight in flights:
        first_choice = flight[preferred].partition(" ")[0]
        flight[fixed] = first_choice if rng.random() < share else ""
    write(folder, "flights.csv", " ".join(header), flights)


if __name__ == "__main__":
    make_day(sys.argv[1], *map(int, sys.argv[2:]))
