#!/usr/bin/env python3
# Draws large layouts of many kinds. The search for recipes must stay affordable in all of them.
import random
from layouts import run, stripe


def check_many_stripes():
    """However the stripes differ, the search doesn't cost --tries for each of them."""
    data_count, width = random.randint(12, 16), random.randint(22, 26)
    lines = []
    for number in range(1500):
        homes = random.sample(range(width), width)
        lines += stripe(number, data_count, homes, lambda i, j: random.randrange(257))

    few, many = (run(lines, "r0", "--max-racks", 0, "--tries", tries) for tries in [1000, 20_000])
    assert many.seconds < 1 + 4 * few.seconds, (few.seconds, many.seconds)
    assert len(many.recipes) == 1500 and many.traffic <= few.traffic


random.seed(1)
for _ in range(3):
    check_many_stripes()
