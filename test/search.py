#!/usr/bin/env python3
# What the search for recipes has to find in some well-known codes, and what it may cost.
import random
import re
from layouts import linked, local_groups, rotated, run, stripe, stripes

random.seed(1)

# This needs nearly all of the default tries: with 96,000 it brings 187 blocks.
assert run(local_groups("a"), "a0 r1").traffic <= 118

# It's no dearer for being one of many, or for coming after a crowd of other stripes.
names = [f"a{at}_" for at in range(200)]
lines = stripes(200, 16, lambda _: random.choices(range(35), k=24))
failure = " ".join(f"{name}0" for name in names) + " r1"
together = run(lines + sum(map(local_groups, names), []), failure, "--max-racks", 0)
fetched = re.findall(r"\d+\. a\w+ = .*\n.*fetches (a.*)", together.report)
assert sum(recipe.startswith("a") for recipe in together.recipes) == 200 * 4
assert len(", ".join(fetched).split(", ")) <= 200 * 118

# In a stripe of 20 blocks, each step of the search is one try.
for data_count, steps in [(2, 170), (4, 3875), (10, 92377), (18, 18)]:
    lines = stripe(0, data_count, range(20))
    assert [run(lines, "r0", "--tries", tries).marks for tries in [steps - 1, steps]] == [1, 0]

# In a wide stripe it's several, and enough tries still finish the search.
lines = linked(100, 10, rotated(14, 20))
limits = [1000, 2**63 - 1]
assert [run(lines, "d0_1", "--max-racks", 0, "--tries", n).marks for n in limits] == [1, 0]

for homes_of in [rotated(24, 24), lambda _: random.sample(range(24), 24)]:
    plain = run(stripes(10_000, 16, homes_of), "r0")
    assert (len(plain.recipes), plain.traffic) == (10_000, 160_000) and plain.seconds < 20
