#!/usr/bin/env python3
# Draws large layouts of many kinds. The search for recipes must stay affordable in all of them.
import random
from layouts import grid, linked, run, scattered, stripe, window


def sparse_codes(count):
    rack_count = random.randint(15, 30)
    return [
        window(count, random.randint(3, 6), rack_count),
        scattered(count, random.randint(count // 2, count), rack_count),
    ]


def check_memory(lines):
    """However deep the search goes, it needs little more memory than the equations themselves."""
    none, many = (run(lines, "d0", "--max-racks", 0, "--tries", tries) for tries in [0, 100_000])
    assert many.megabytes < 3 * none.megabytes, (none.megabytes, many.megabytes)


def check_time(lines):
    """However wide the stripe, and however many blocks it lost, its searches take only seconds."""
    none, many = (run(lines, "r0", "--max-racks", 0, "--tries", tries) for tries in [0, 20_000])
    assert many.seconds < 10 + 2 * none.seconds, (none.seconds, many.seconds)


def check_many_stripes():
    """However the stripes differ, the search doesn't cost --tries for each of them."""
    data_count, width = random.randint(12, 16), random.randint(22, 26)
    lines = []
    for number in range(1500):
        homes = random.sample(range(width), width)
        lines += stripe(number, data_count, homes, lambda i, j: random.randrange(257))

    few, many = (run(lines, "r0", "--max-racks", 0, "--tries", tries) for tries in [1000, 20_000])
    assert many.seconds < 1 + 4 * few.seconds, (few.seconds, many.seconds)
    assert len(many.recipes) == 1500 and many.traffic <= few.traffic


random.seed(1)

# These go first, since a child's peak includes whatever this script had when it started the child.
for code in sparse_codes(random.randint(300, 400)):
    check_memory(code)

for code in sparse_codes(random.randint(500, 700)):
    check_time(code)

check_time(grid(random.randint(30, 40), random.randint(41, 60)))
check_time(linked(80, random.randint(8, 12), lambda _: random.sample(range(20), 16)))

for _ in range(3):
    check_many_stripes()
