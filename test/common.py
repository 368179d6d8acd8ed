# What the scripts share. They run the built program, $PROGRAM, on files in the working folder.
import csv
import os
import resource
import subprocess

# The height and the weight that a slot allows, on each level of an ordinary rack.
LEVELS = [(2000, 1200), (1800, 1000), (1500, 800), (1500, 600), (1200, 500)]


def write(name, header, rows):
    with open(name, "w", newline="") as file:
        csv.writer(file).writerows([header.split(","), *rows])


def write_slots(rows):
    write("slots.csv", "slot,aisle,side,bay,level,max_height_mm,max_weight_kg", rows)


# Slots are numbered from 0, and `limits` has the height and the weight that each allows. An aisle
# has two sides of 100 bays and 5 levels.
def write_numbered_slots(limits):
    write_slots((n, n // 1000, "LR"[n // 500 % 2], n // 5 % 100, n % 5, *limit)
                for n, limit in enumerate(limits))


def write_records(rows):
    write("records.csv", "pallet,slot,height_mm,weight_kg", rows)


# Returns the finished run, and its processor time, which doesn't depend on the machine's load.
def timed_run(*options, timeout=120):
    command = [os.environ["PROGRAM"], "slots.csv", "records.csv", "scan.csv", *options]
    before = resource.getrusage(resource.RUSAGE_CHILDREN).ru_utime
    done = subprocess.run(command, capture_output=True, text=True, timeout=timeout)
    assert not done.stderr, (done.returncode, done.stderr)
    return done, resource.getrusage(resource.RUSAGE_CHILDREN).ru_utime - before
