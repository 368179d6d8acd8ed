#!/usr/bin/env python3
# Runs the built program, $PROGRAM, on 100,000 slots and as many bookings outside the racks. It
# compares processor times with a run that has none, so it doesn't depend on the machine's speed.
import csv
import os
import resource
import subprocess

SIZE = 100_000
PLACES = [f"LANE-{n}" for n in range(1000)]
TIME = "2027-01-06 09:00:00"


def write(name, header, rows):
    with open(name, "w", newline="") as file:
        csv.writer(file).writerows([header.split(","), *rows])


def run(bookings, places, *options):
    write("records.csv", "pallet,slot,height_mm,weight_kg",
          [(pallet, place, 1000, 400) for pallet, place in bookings])
    command = [os.environ["PROGRAM"], "slots.csv", "records.csv", "scan.csv", "--show", "csv"]
    command += [*options, *(word for place in places for word in ("--outside", place))]
    before = resource.getrusage(resource.RUSAGE_CHILDREN).ru_utime
    done = subprocess.run(command, capture_output=True, text=True, timeout=120)
    seconds = resource.getrusage(resource.RUSAGE_CHILDREN).ru_utime - before
    rows = done.stdout.splitlines()[1:]
    assert not done.stderr and done.returncode == (1 if rows else 0), done.stderr
    return rows, seconds


def try_count(name, bookings, expected, *options):
    rows, seconds = run(bookings, PLACES, *options)
    print(f"{name}: {seconds:.2f} s, against {plain:.2f} s")
    assert rows == expected, (name, rows[:10])
    assert seconds <= 10 * plain + 1, name


write("slots.csv", "slot,aisle,side,bay,level,max_height_mm,max_weight_kg",
      [(n, n // 1000, "LR"[n // 500 % 2], n // 5 % 100, n % 5, 2000, 1200) for n in range(SIZE)])
write("scan.csv", "slot,pallet,time", [(n, f"P{n}", TIME) for n in range(SIZE)])
write("log.csv", "time,pallet,from,to", [(TIME, f"Q{n}", PLACES[1], PLACES[0]) for n in range(SIZE)])

in_racks = [(f"P{n}", n) for n in range(SIZE)]
_, plain = run(in_racks, [])

try_count("as many again were moved to one place",
          in_racks + [(f"Q{n}", PLACES[0]) for n in range(SIZE)], [], "--movements", "log.csv")

put_away = [(f"P{n}", PLACES[n % len(PLACES)]) for n in range(SIZE)]
try_count("every pallet in the racks is still booked outside them", put_away,
          [f"unbook,{place},{pallet}," for pallet, place in put_away]
          + [f"book,{slot},{pallet}," for pallet, slot in in_racks])
