#!/usr/bin/env python3
# Checks that awkward files don't take the built program, $PROGRAM, much longer than plain ones of
# the same size. It compares processor times, so it doesn't depend on the machine's speed or load.
import csv
import os
import resource
import subprocess

LEVELS = [(2000, 1200), (1800, 1000), (1500, 800), (1500, 600), (1200, 500)]


def write(name, header, rows):
    with open(name, "w", newline="") as file:
        csv.writer(file).writerows([header.split(","), *rows])


# Slots are numbered from 0, and `limits` has the height and the weight that each allows.
def seconds(limits, records, scan):
    write("slots.csv", "slot,aisle,side,bay,level,max_height_mm,max_weight_kg",
          [(n, n // 1000, "LR"[n // 500 % 2], n // 5 % 100, n % 5, *limit)
           for n, limit in enumerate(limits)])
    write("records.csv", "pallet,slot,height_mm,weight_kg", records)
    write("scan.csv", "slot,pallet", scan)

    before = resource.getrusage(resource.RUSAGE_CHILDREN).ru_utime
    command = [os.environ["PROGRAM"], "slots.csv", "records.csv", "scan.csv"]
    done = subprocess.run(command, capture_output=True, text=True, timeout=120)
    assert done.returncode == 1 and not done.stderr, (done.returncode, done.stderr)
    return resource.getrusage(resource.RUSAGE_CHILDREN).ru_utime - before


def compare(name, awkward, plain):
    print(f"{name}: {awkward:.2f} s, against {plain:.2f} s")
    assert awkward <= 5 * plain + 0.5, name


def all_missing(label_of):
    limits = LEVELS * 20_000
    slots = range(len(limits))
    return seconds(limits, [(label_of(n), n, 1000, 400) for n in slots], [(n, "EMPTY") for n in slots])


compare("one label in every slot", all_missing(lambda _: "RESERVED"), all_missing(lambda n: f"P{n}"))
