#!/usr/bin/env python3
# How many tries a search takes, going by whether its recipe is marked as having run out. A test of
# how tries are counted goes here, and a limit on time, memory or traffic in known_codes.py.
from math import comb
from layouts import layout_file, linked, rotated, stripe
from program import first_repair, run


def marks(layout, tries, *options):
    return first_repair(run(layout, "--tries", tries, *options)).marks


def check_each_step_is_one_try(data_count):
    """A Reed-Solomon stripe of 20 blocks loses one, and any `data_count` of the other 19 would do.

    They all cost the same, so the search starts with one such choice, and takes a step to each of
    the others. For 10 + 10 that's 92,377 steps, which is the most, and just within the default.
    """
    steps = comb(19, data_count) - 1
    layout = layout_file(stripe("", data_count, range(20)), f="r0")
    assert marks(layout, steps - 1) == 1, f"{steps - 1} tries finished {steps} steps"
    assert marks(layout, steps) == 0, f"{steps} tries didn't finish {steps} steps"


def check_the_default_is_enough():
    """A search in 14 + 6 blocks, two to a rack, takes tens of thousands of tries."""
    layout = layout_file(stripe("", 14, [at % 10 for at in range(20)]), disk="d3", row="r0 r1")
    few, default = run(layout, "--tries", 10_000).output, run(layout).output
    assert "more --tries" in few and "more --tries" not in default
    assert "LOSES DATA" not in few + default


def check_enough_tries_finish_a_wide_search():
    """In a wide stripe a step is several tries, so 1,000 run out, but enough don't."""
    layout = layout_file(linked(100, 10, rotated(14, 20)), f="s0d1")
    assert marks(layout, 1000, "--max-racks", 0) == 1
    assert marks(layout, 2**63 - 1, "--max-racks", 0) == 0


for data_count in [2, 4, 10, 18]:
    check_each_step_is_one_try(data_count)

check_the_default_is_enough()
check_enough_tries_finish_a_wide_search()
