#!/usr/bin/env python3
# The memory, time and traffic of codes whose parities join hundreds of blocks into one stripe.
from layouts import grid, linked, rotated, run, two_level, window

for count, megabytes in [(1000, 300), (2000, 1000)]:
    sliding = run(window(count), "d0", prime=2)
    assert len(sliding.recipes) == 1 and sliding.recipes[0].count("+") == 2
    assert sliding.megabytes < megabytes, sliding.megabytes
    assert count > 1000 or sliding.seconds < 20, sliding.seconds

for lines, recipe_count, traffic in [
    (linked(100, 10, rotated(14, 20)), 70, 700),
    (grid(30, 40), 24, 657),
    (sum(map(two_level, range(10)), []), 200, 1700),
]:
    done = run(lines, "r0")
    assert len(done.recipes) == recipe_count and done.traffic <= traffic, done.traffic
    assert done.seconds < 20, done.seconds
