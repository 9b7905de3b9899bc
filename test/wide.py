#!/usr/bin/env python3
# The memory, time and traffic of codes whose parities join hundreds of blocks into one stripe.
from layouts import run, window

for count, megabytes in [(1000, 300), (2000, 1000)]:
    sliding = run(window(count), "d0", prime=2)
    assert len(sliding.recipes) == 1 and sliding.recipes[0].count("+") == 2
    assert sliding.megabytes < megabytes, sliding.megabytes
