#!/usr/bin/env python3
# Draws large layouts of many kinds, and runs each with few tries and with many. A limit on what
# more tries may cost in any layout goes here. One for a particular layout goes in known_codes.py.
import random
from layouts import grid, layout_file, linked, scattered, shuffled, stripe, window
from program import first_repair, run


def run_with_each(limits, blocks, down):
    layout = layout_file(blocks, f=down)
    return [run(layout, "--max-racks", 0, "--tries", tries) for tries in limits]


def sparse_codes(count):
    rack_count = random.randint(15, 30)
    return [
        window(count, random.randint(3, 6), rack_count),
        scattered(count, random.randint(count // 2, count), rack_count),
    ]


def check_memory(blocks):
    """However deep the search goes, it needs little more memory than the equations themselves."""
    none, many = run_with_each([0, 100_000], blocks, "d0")
    assert many.megabytes < 3 * none.megabytes, (none.megabytes, many.megabytes)


def check_time(blocks):
    """However wide the stripe, and however many blocks it lost, its searches take only seconds."""
    none, many = run_with_each([0, 20_000], blocks, "r0")
    assert many.seconds < 10 + 2 * none.seconds, (none.seconds, many.seconds)


def check_many_stripes():
    """However the stripes differ, the search doesn't cost --tries for each of them."""
    data_count, width = random.randint(12, 16), random.randint(22, 26)
    blocks = []
    for number in range(1500):
        homes = random.sample(range(width), width)
        blocks += stripe(f"s{number}", data_count, homes, lambda i, j: random.randrange(257))

    few, many = run_with_each([1000, 20_000], blocks, "r0")
    assert many.seconds < 1 + 4 * few.seconds, (few.seconds, many.seconds)
    assert len(first_repair(many).recipes) == 1500
    assert first_repair(many).traffic <= first_repair(few).traffic


random.seed(1)

# Memory goes first, for the reason in program.py.
for code in sparse_codes(random.randint(300, 400)):
    check_memory(code)

for code in sparse_codes(random.randint(500, 700)):
    check_time(code)

check_time(grid(random.randint(30, 40), random.randint(41, 60)))
check_time(linked(80, random.randint(8, 12), shuffled(16, 20)))

for _ in range(3):
    check_many_stripes()
