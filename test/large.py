#!/usr/bin/env python3
"""Runs each command on two years of a busy chain, and checks every night's rooms.

HOTELS in the environment sets the size of the chain. Each hotel has 300 rooms.
"""
import collections
import csv
import datetime
import io
import math
import os
import random
import re
import subprocess
import time

HOTELS = int(os.environ.get("HOTELS", 5))
TODAY = datetime.date(2027, 1, 8).toordinal()
YEAR = 364
DAYS_SEEN = (TODAY, TODAY - 7, TODAY - YEAR, TODAY - YEAR - 7)
COLUMNS = "hotel,id,changed_at,status,arrival,departure,rooms,rate,customer_type,group"
DATES = {day: datetime.date.fromordinal(day).isoformat() for day in range(TODAY - 999, TODAY + 999)}

rng = random.Random(1)
booked = collections.Counter()  # by (hotel, night, day seen)
for_groups = collections.Counter()  # the part of `booked` that's group rooms


def write_reservation(out, hotel, number, arrival):
    made = arrival - min(int(rng.expovariate(1 / 40)), 360)
    if made > TODAY:
        return
    kind = rng.choice(["leisure", "business", "agency", "crew"])
    changes = [(made, arrival + rng.randint(1, 4))]
    if rng.random() < 0.4:
        departure = rng.choice([None, arrival + rng.randint(1, 4)])
        changes.append((rng.randint(made, min(arrival, TODAY)), departure))

    for hour, (day, departure) in enumerate(changes, 10):
        start = f"{hotel},R{number},{DATES[day]} {hour}:00"
        if departure is None:
            out.write(f"{start},canceled,,,,,,\n")
        else:
            rate = rng.randint(80, 240)
            out.write(f"{start},booked,{DATES[arrival]},{DATES[departure]},1,{rate}.50,{kind},\n")

    for seen in DAYS_SEEN:
        known = [departure for day, departure in changes if day <= seen]
        if known and known[-1] is not None:
            booked.update((hotel, night, seen) for night in range(arrival, known[-1]))


def write_group(reservations, holds, hotel, night):
    """A hold of 30 rooms, of which 20 are taken. It counts as 30 until the night itself."""
    made = night - 120
    if made > TODAY:
        return
    start = f"{hotel},G{night},{DATES[made]},booked,{DATES[night]},{DATES[night + 1]}"
    holds.write(f"{start},30,99.00,group,G{night},\n")
    reservations.write(f"{start},20,99.00,group,G{night}\n")
    for seen in DAYS_SEEN:
        if made <= seen:
            booked[hotel, night, seen] += 30
            for_groups[hotel, night, seen] += 30


def write_chain():
    names = [f"Hotel {number:03}" for number in range(HOTELS)]
    with open("rooms.csv", "w") as out:
        out.write("hotel,first_night,rooms,changed_on\n")
        out.writelines(f"{name},2020-01-01,300,\n" for name in names)
    with open("events.csv", "w") as out:
        out.write("event,first_night,last_night,movable,hotel\n")
    with open("reservations.csv", "w") as reservations, open("holds.csv", "w") as holds:
        reservations.write(f"{COLUMNS}\n")
        holds.write(f"{COLUMNS},release_on\n")
        for hotel in names:
            for arrival in range(TODAY - 600, TODAY + YEAR + 1):
                for guest in range(120):
                    write_reservation(reservations, hotel, arrival * 1000 + guest, arrival)
                if arrival % 5 == 0:
                    write_group(reservations, holds, hotel, arrival)


def run(*arguments, timeout=None):
    started = time.monotonic()
    command = [os.environ["PROGRAM"], *arguments, "--as-of", DATES[TODAY]]
    output = subprocess.check_output(command, text=True, timeout=timeout)
    print(f"{arguments[0]}: {time.monotonic() - started:.1f} s")
    return output


def score(rooms, last_year):
    gap = rooms - last_year
    size = math.isqrt(10_000 * gap * gap // (rooms + last_year)) if gap else 0
    return f"{'-' if gap < 0 else ''}{size // 100}.{size % 100:02}"


write_chain()
last_night = DATES[TODAY + YEAR]

rows = list(csv.DictReader(io.StringIO(run("export", ".", "--to", last_night))))
assert len(rows) == HOTELS * YEAR
for row in rows:
    night = datetime.date.fromisoformat(row["night"]).toordinal()
    assert int(row["rooms"]) == booked[row["hotel"], night, TODAY], row
    assert int(row["last_year_rooms"]) == booked[row["hotel"], night - YEAR, TODAY - YEAR], row
    assert 0 <= int(row["projected_rooms"]) <= 300, row

report = run("report", ".", "--to", last_night, "--by-type")
assert report.count(", by night ==") == HOTELS
ranked = [line.split() for line in report.splitlines() if re.match(r"Hotel \d", line)]
assert len(ranked) == 20
for _, number, _, date, _, was, *_ in ranked:
    hotel, night = f"Hotel {number}", datetime.date.fromisoformat(date).toordinal()
    then = booked[hotel, night, TODAY - 7], booked[hotel, night - YEAR, TODAY - YEAR - 7]
    assert was == score(*then), (hotel, date, was)

assert len(run("curve", ".", "Hotel 000", DATES[TODAY + 30], "--days", "365").splitlines()) == 370

others = booked - for_groups
rows = list(csv.DictReader(io.StringIO(run("export", ".", "--to", last_night, "--no-groups"))))
assert len(rows) == HOTELS * YEAR
for row in rows:
    night = datetime.date.fromisoformat(row["night"]).toordinal()
    assert int(row["rooms"]) == others[row["hotel"], night, TODAY], row
    assert int(row["last_year_rooms"]) == others[row["hotel"], night - YEAR, TODAY - YEAR], row
    limit = max(300 - for_groups[row["hotel"], night, TODAY], int(row["rooms"]))
    assert 0 <= int(row["projected_rooms"]) <= min(limit, 300), row

# Each group has one night, and no release_on.
groups = sorted((night, hotel) for hotel, night, seen in for_groups if seen == TODAY < night)
lines = run("groups", ".", "--to", last_night).splitlines()[4:]
assert len(lines) == len(groups) > 0
for line, (night, hotel) in zip(lines, groups):
    day = datetime.date.fromordinal(night).strftime("%a %Y-%m-%d")
    gain = "+20" if night - 120 > TODAY - 7 else "0"
    expected = f"{hotel} G{night} {day} {day} 30 20 10 66.7% {gain} {day}"
    assert line.split() == expected.split(), line

# Nights with no groups take no time. Visiting each of them would take over a minute for each hotel.
assert run("groups", ".", "--to", "9999-12-31", timeout=6 * HOTELS).splitlines()[4:] == lines
