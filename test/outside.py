#!/usr/bin/env python3
# Runs the built program, $PROGRAM, on 100,000 slots and as many bookings outside the racks. It
# compares processor times with a run that has none, so it doesn't depend on the machine's speed.
from common import timed_run, write, write_numbered_slots, write_records

SIZE = 100_000
PLACES = [f"LANE-{n}" for n in range(1000)]
TIME = "2027-01-06 09:00:00"


def run(bookings, places, *options):
    write_records([(pallet, place, 1000, 400) for pallet, place in bookings])
    outside = [word for place in places for word in ("--outside", place)]
    done, seconds = timed_run("--show", "csv", *options, *outside)
    rows = done.stdout.splitlines()[1:]
    assert done.returncode == (1 if rows else 0), done.returncode
    return rows, seconds


def try_count(name, bookings, expected, *options):
    rows, seconds = run(bookings, PLACES, *options)
    print(f"{name}: {seconds:.2f} s, against {plain:.2f} s")
    assert rows == expected, (name, rows[:10])
    assert seconds <= 10 * plain + 1, name


write_numbered_slots([(2000, 1200)] * SIZE)
write("scan.csv", "slot,pallet,time", [(n, f"P{n}", TIME) for n in range(SIZE)])
write("log.csv", "time,pallet,from,to", [(TIME, f"Q{n}", PLACES[1], PLACES[0]) for n in range(SIZE)])

in_racks = [(f"P{n}", n) for n in range(SIZE)]
_, plain = run(in_racks, [])

try_count("as many again were moved to one place",
          in_racks + [(f"Q{n}", PLACES[0]) for n in range(SIZE)], [], "--movements", "log.csv")

put_away = [(f"P{n}", PLACES[n % len(PLACES)]) for n in range(SIZE)]
try_count("every pallet in the racks is still booked outside them", put_away,
          [f"unbook,{place},{pallet}," for pallet, place in put_away]
          + [f"book,{slot},{pallet}," for pallet, slot in in_racks])
