#!/usr/bin/env python3
# Checks that awkward files don't take the built program, $PROGRAM, much longer than plain ones of
# the same size. It compares processor times, so it doesn't depend on the machine's speed or load.
import random

from common import LEVELS, timed_run, write, write_numbered_slots, write_records


def seconds(limits, records, scan):
    write_numbered_slots(limits)
    write_records(records)
    write("scan.csv", "slot,pallet", scan)
    done, taken = timed_run()
    assert done.returncode == 1, done.returncode
    return taken


def compare(name, awkward, plain):
    print(f"{name}: {awkward:.2f} s, against {plain:.2f} s")
    assert awkward <= 5 * plain + 0.5, name


def all_missing(label_of):
    limits = LEVELS * 20_000
    slots = range(len(limits))
    return seconds(limits, [(label_of(n), n, 1000, 400) for n in slots], [(n, "EMPTY") for n in slots])


compare("one label in every slot", all_missing(lambda _: "RESERVED"), all_missing(lambda n: f"P{n}"))


# Fills 20,000 slots with pallets that fit them, and then shuffles three in ten of the pallets.
def full_and_mixed(sizes, load_for):
    rng = random.Random(1)
    limits = [sizes[n % len(sizes)] for n in range(20_000)]
    mixed = rng.sample(range(len(limits)), 6000)
    source = dict(zip(mixed, rng.sample(mixed, len(mixed))))
    records = [(f"P{n}", n, *load_for(*limit, rng)) for n, limit in enumerate(limits)]
    return seconds(limits, records, [(n, f"P{source.get(n, n)}") for n in range(len(limits))])


def unrelated(height, weight, rng):
    return height - rng.randint(0, 500), weight - rng.randint(0, 400)


def taller_is_lighter(height, weight, rng):
    spare = rng.randint(0, 500)
    return height - spare, weight - (500 - spare) * 4 // 5


compare("tall light and short heavy pallets",
        full_and_mixed(LEVELS, taller_is_lighter), full_and_mixed(LEVELS, unrelated))


def taller_is_heavier(height, weight, rng):
    spare = rng.randint(0, 400)
    return height - spare, weight - spare


# Gives each pallet the measures of the first one that fits just the same slots.
def alike(sizes, load_for):
    first = {}

    def load(height, weight, rng):
        own = load_for(height, weight, rng)
        return first.setdefault(tuple(own[0] <= size[0] and own[1] <= size[1] for size in sizes), own)

    return load


# The work depends on which slots each pallet fits, and not on how finely it was measured.
draw = random.Random(2)
for count in [3, 6, 12]:
    sizes = [(draw.randint(1200, 2000), draw.randint(500, 1200)) for _ in range(count)]
    for shape in [unrelated, taller_is_heavier, taller_is_lighter]:
        compare(f"{count} sizes of slot, {shape.__name__}",
                full_and_mixed(sizes, shape), full_and_mixed(sizes, alike(sizes, shape)))
