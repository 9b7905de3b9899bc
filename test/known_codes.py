#!/usr/bin/env python3
# Fixed limits on the time, memory and traffic of particular layouts. A limit that's a number goes
# here. One that compares two runs of any layout goes in random_codes.py.
import random
import re
from layouts import (
    grid, joined, layout_file, linked, local_groups, rotated, shuffled, stripes, two_level, window,
)
from program import first_repair, run

# README.md says that each layout that's timed here takes a few seconds.
MAX_SECONDS = 20

# The least traffic that the search has found for one block and rack r1 of local_groups. It needs
# nearly all of the default tries: with 96,000 it brings 187 blocks.
LOCAL_GROUPS_TRAFFIC = 118


def check_window(count, max_megabytes):
    """A sliding window's block is rebuilt from three others, in modest memory."""
    done = run(layout_file(window(count), prime=2, f="d0"))
    recipes = first_repair(done).recipes
    assert len(recipes) == 1 and recipes[0].count("+") == 2, recipes
    assert done.megabytes < max_megabytes, done.megabytes
    return done


def check_wide(blocks, recipe_count, max_traffic):
    """Rack r0 of a wide code is rebuilt in seconds, with the least traffic yet found, or less."""
    done = run(layout_file(blocks, f="r0"))
    repair = first_repair(done)
    assert len(repair.recipes) == recipe_count, len(repair.recipes)
    assert repair.traffic <= max_traffic, repair.traffic
    assert done.seconds < MAX_SECONDS, done.seconds


def check_local_groups_alone():
    traffic = first_repair(run(layout_file(local_groups("a"), f="ad0 r1"))).traffic
    assert traffic <= LOCAL_GROUPS_TRAFFIC, traffic


def check_local_groups_in_a_crowd(count):
    """The code is no dearer for being one of many, or for coming after a crowd of other stripes."""
    prefixes = [f"a{at}" for at in range(count)]
    crowd = stripes(count, 16, lambda _: random.choices(range(35), k=24))
    down = " ".join(f"{prefix}d0" for prefix in prefixes) + " r1"
    done = run(layout_file(crowd + joined(map(local_groups, prefixes)), f=down), "--max-racks", 0)

    # Each copy loses its first block, and the three in r1.
    assert sum(recipe.startswith("a") for recipe in first_repair(done).recipes) == count * 4
    fetched = ", ".join(re.findall(r"\d+\. a\w+ = .*\n.*fetches (a.*)", done.output)).split(", ")
    assert len(fetched) <= count * LOCAL_GROUPS_TRAFFIC, len(fetched)


def check_16_plus_8(count, homes_for):
    """Each stripe has one block in r0, and fetches 16 for it."""
    done = run(layout_file(stripes(count, 16, homes_for), f="r0"))
    repair = first_repair(done)
    assert (len(repair.recipes), repair.traffic) == (count, count * 16)
    assert done.seconds < MAX_SECONDS, done.seconds


random.seed(1)

# Memory goes with the square of the width. README.md gives about 50 MB and 180 MB for these.
assert check_window(1000, max_megabytes=300).seconds < MAX_SECONDS
check_window(2000, max_megabytes=1000)

check_wide(linked(100, 10, rotated(14, 20)), recipe_count=70, max_traffic=700)
check_wide(grid(30, 40), recipe_count=24, max_traffic=657)
check_wide(joined(map(two_level, range(10))), recipe_count=200, max_traffic=1700)

check_local_groups_alone()
check_local_groups_in_a_crowd(200)

check_16_plus_8(10_000, rotated(24, 24))
check_16_plus_8(10_000, shuffled(24, 24))
