#!/usr/bin/env python3
# Runs the built program, $PROGRAM, on counts of 100,000 slots with as many movements. It compares
# processor times with a run that has no log, so it doesn't depend on the machine's speed or load.
import datetime
import random

from common import timed_run, write, write_numbered_slots, write_records

SIZE = 100_000
rng = random.Random(1)


def at(second):
    return datetime.datetime(2026, 12, 31) + datetime.timedelta(seconds=second)


def try_count(name, booked, scan, log, overtaken, exit_code):
    write_records([(pallet, slot, 1000, 400) for slot, pallet in booked.items()])
    write("scan.csv", "slot,pallet,time", rng.sample(scan, len(scan)))
    write("log.csv", "time,pallet,from,to", rng.sample(log, len(log)))
    _, plain = timed_run()
    done, seconds = timed_run("--movements", "log.csv")
    print(f"{name}: {seconds:.2f} s, against {plain:.2f} s")
    assert done.returncode == exit_code, done.stdout[:1000]
    assert done.stdout.splitlines()[1] == f"Movements overtook the scan of {overtaken:,} slots."
    assert seconds <= 10 * plain + 1, name


def faultless():
    racks = {slot: f"P{slot}" for slot in range(SIZE) if rng.random() < 0.8}
    scan, log, overtaken = [], [], set()
    for slot in range(SIZE):
        scan.append((slot, racks.get(slot, "EMPTY"), at(2 * slot)))
        start, end = rng.randrange(SIZE), rng.randrange(SIZE)
        if start not in racks:
            start = None
        pallet = racks.pop(start, f"N{slot}")
        if end in racks:
            end = None
        else:
            racks[end] = pallet
        log.append((at(2 * slot + 1), pallet, start, end))
        overtaken.update(named for named in (start, end) if named is not None and named <= slot)

    return racks, scan, log, len(overtaken)


write_numbered_slots([(2000, 1200)] * SIZE)

try_count("nobody makes a mistake", *faultless(), exit_code=0)
try_count("one label in every reading and movement", {},
          scan=[(n, "P", at(n)) for n in range(SIZE)],
          log=[(at(n), "P", n, None) for n in range(SIZE)],
          overtaken=SIZE, exit_code=0)
try_count("one slot in every reading, half of them overtaken", {},
          scan=[(0, f"P{n}", at(n)) for n in range(SIZE)],
          log=[(at(n), f"P{n - n % 2}", 1, 1) for n in range(SIZE)],
          overtaken=0, exit_code=1)
