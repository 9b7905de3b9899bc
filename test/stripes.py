#!/usr/bin/env python3
# Runs the built program on layouts of many stripes, which are groups of blocks that share no sum.
import random
import re
from collections import Counter
from layouts import Block, homes_of, joined, layout_file, plain, stripe
from program import run, sections


def lose_r0(blocks, rack_count, max_racks, *options, full=()):
    """Runs the program on these blocks and the loss of rack r0, which has to take only seconds."""
    layout = layout_file(blocks, rack_count=rack_count, full=full, power="r0")
    return run(layout, "--max-racks", max_racks, *options, timeout=20)


def random_stripe(number, data_count, parity_count, rack_count):
    """Each of its blocks is in a different rack."""
    homes = random.sample(range(rack_count), data_count + parity_count)
    return stripe(f"s{number}", data_count, homes)


def report_for(count, data_count, parity_count, rack_count, max_racks):
    codes = [random_stripe(at, data_count, parity_count, rack_count) for at in range(count)]
    return lose_r0(joined(codes), rack_count, max_racks).output


def blocks_rebuilt(done):
    return sorted(re.findall(r"\d+\. (\w+ = .*)\n(.*)", sections(done)[1]))


def check_mix():
    """Together, stripes get the recipes that they get alone, in about the same time."""
    rack_count = random.choice([16, 40, 150])
    min_parities = random.randint(1, 4)
    stripes = [
        random_stripe(at, random.randint(1, 12), random.randint(min_parities, 4), rack_count)
        for at in range(random.randint(100, 300))
    ]

    alone = [lose_r0(blocks, rack_count, max_racks=5) for blocks in stripes]

    # A stripe's lines needn't be next to each other.
    mixed = [blocks[at] for at in range(16) for blocks in stripes if at < len(blocks)]
    together = lose_r0(mixed, rack_count, max_racks=5)
    assert together.seconds < 2 + 5 * sum(done.seconds for done in alone)
    assert blocks_rebuilt(together) == sorted(joined(map(blocks_rebuilt, alone)))
    assert f"any {min_parities} of the {rack_count} racks" in together.output


def check_all_lost(count):
    """Two racks take all the data of every stripe, and each stripe gets its own evidence."""
    blocks, lost, sets = [], [], ["every block = 0"]
    for n in range(1, count + 1):
        data = [f"{letter}{n}" for letter in "abcd"]
        blocks += [Block(name, rack) for name, rack in zip(data, [0, 0, 1, 1])]
        blocks += [Block(f"p{n}", 2, plain(data)), Block(f"q{n}", 2, list(enumerate(data, 1)))]
        lost += data
        sets.append(f"a{n} = 1, b{n} = 255, c{n} = 1, every other block = 0")
        sets.append(f"a{n} = 2, b{n} = 254, d{n} = 1, every other block = 0")

    assert sections(lose_r0(blocks, rack_count=3, max_racks=2))[2].splitlines() == [
        "Smallest fatal combination (racks r0, r1): LOSES DATA",
        f"  Lost: {', '.join(lost)}",
        "  The survivors can't tell these data sets apart:",
        *(f"    {each}" for each in sets),
    ]


def check_moves(count, full=()):
    """The report and the printed layout both give the homes that the counts call for."""
    stripes = [random_stripe(at, 10, 4, rack_count=20) for at in range(count)]
    blocks = joined(stripes)
    homes, moves = homes_of(blocks), {}
    up, in_all = [f"r{rack}" for rack in range(1, 20)], Counter(homes.values())
    choices = [rack for rack in up if rack not in full] or up
    for placed in map(homes_of, stripes):
        for name in [name for name in placed if placed[name] == "r0"]:
            in_stripe = Counter(placed.values())
            home = min(choices, key=lambda rack: (in_stripe[rack], in_all[rack]))
            moves[name] = placed[name] = home
            in_all[home] += 1

    report = lose_r0(blocks, 20, 2, "--move", full=full).output
    assert dict(re.findall(r"\d+\. (\w+) = .*\n +in rack (\w+) instead of r0,", report)) == moves
    assert "safe        after power, any 2 of the 19 racks left" in report

    printed = lose_r0(blocks, 20, 2, "--layout-after", "power", full=full).output
    assert dict(re.findall(r"(?m)^(?:data|parity) (\w+) in (\w+)", printed)) == {**homes, **moves}
    assert re.findall(r"(?m)^full.*", printed) == ([f"full {' '.join(full)}"] if full else [])


random.seed(1)
for _ in range(8):
    check_mix()

assert "Traffic: 1,000 blocks across" in report_for(100, 10, 4, rack_count=14, max_racks=2)
assert "Traffic: 1,000 blocks across" in report_for(1000, 1, 2, rack_count=3, max_racks=2)
assert "any 4 of the 100 racks" in report_for(100, 10, 4, rack_count=100, max_racks=4)
assert "any 4 of the 300 racks" in report_for(1, 10, 4, rack_count=300, max_racks=5)

check_all_lost(10_000)
no_parity = lose_r0([Block(f"d{n}", 0) for n in range(40_000)], rack_count=1, max_racks=0).output
assert re.findall(r"d(\d+) = 1, every other", no_parity) == [str(n) for n in range(40_000)]

check_moves(10_000)
check_moves(10_000, full=["r1", "r7", "r19"])
