#!/usr/bin/env python3
# Runs the built program, $PROGRAM, on large warehouses. It then carries out the printed moves and
# posts the printed CSV, and checks the outcome. An argument sets the number of aisles.
import csv
import random
import re
import sys

from common import LEVELS, timed_run, write, write_records, write_slots

AISLES = int(sys.argv[1]) if len(sys.argv) > 1 else 20
rng = random.Random(1)


def run(view):
    done, seconds = timed_run("--show", view, timeout=None)
    assert done.returncode == 1, done.returncode
    return done.stdout.splitlines()[1:], seconds


def try_warehouse(name, filled, shuffled, scanned, derated=0):
    slots = {
        f"{aisle}{side}-{bay}-{level}": (aisle, side, bay, level, *limits)
        for aisle in range(AISLES)
        for side in "LR"
        for bay in range(100)
        for level, limits in enumerate(LEVELS)
    }
    booked = {slot: f"P{n}" for n, slot in enumerate(slots) if rng.random() < filled}
    loads = {
        pallet: (rng.randint(600, slots[slot][4]), rng.randint(100, slots[slot][5]))
        for slot, pallet in booked.items()
    }
    mixed = [slot for slot in slots if rng.random() < shuffled]
    source = dict(zip(mixed, rng.sample(mixed, len(mixed))))
    racks = {slot: booked.get(source.get(slot, slot)) for slot in slots if rng.random() < scanned}

    for slot in rng.sample(list(slots), int(derated * len(slots))):
        slots[slot] = (*slots[slot][:5], 500)

    def holds(slot, pallet):
        return loads[pallet][0] <= slots[slot][4] and loads[pallet][1] <= slots[slot][5]

    write_slots([(slot, *facts) for slot, facts in slots.items()])
    write_records([(pallet, slot, *loads[pallet]) for slot, pallet in booked.items()])
    write("scan.csv", "slot,pallet", [(slot, pallet or "EMPTY") for slot, pallet in racks.items()])

    moves, seconds = run("drivers")

    overloaded = {pallet for slot, pallet in racks.items() if pallet and not holds(slot, pallet)}
    floor = set()
    for line in moves:
        pallet, start, end = re.match(
            r" *\d+\. +(\S+) +from (the floor|\S+) +to (the floor|\S+)", line).groups()
        if start == "the floor":
            floor.remove(pallet)
        else:
            assert racks[start] == pallet, line
            racks[start] = None
        if end == "the floor":
            floor.add(pallet)
        else:
            assert racks[end] is None and holds(end, pallet), line
            racks[end] = pallet

    assert floor or not derated, "the lowered limits should leave some pallets with no room"
    for slot, pallet in booked.items():
        assert not (pallet in floor and holds(slot, pallet) and racks.get(slot) in overloaded), slot

    postings, _ = run("csv")
    blocked = set()
    for action, slot, pallet, _ in csv.reader(postings):
        if action == "block":
            blocked.add(slot)
        elif action == "unbook":
            assert booked.pop(slot) == pallet and (slot in racks or slot in blocked), slot
        else:
            assert action == "book" and slot not in booked and racks[slot] == pallet, slot
            booked[slot] = pallet

    assert len(set(booked.values())) == len(booked) and floor.isdisjoint(booked.values())
    for slot, pallet in racks.items():
        assert booked.get(slot) == pallet and (pallet is None or holds(slot, pallet)), slot

    print(f"{name}: {len(slots)} slots, {len(moves)} moves, {len(floor)} left out, {seconds:.1f} s")


try_warehouse("an ordinary count", filled=0.9, shuffled=0.02, scanned=0.95)
try_warehouse("half empty and all mixed up", filled=0.5, shuffled=1, scanned=0.9)
try_warehouse("full and all mixed up", filled=1, shuffled=1, scanned=1)
try_warehouse("the same, with lowered limits", filled=1, shuffled=1, scanned=1, derated=0.8)
