#!/usr/bin/env python3
# Runs the built program on layouts of many stripes, which are groups of blocks that share no sum.
import os
import random
import re
import subprocess
from collections import Counter


def make_stripe(name, data_count, parity_count, rack_count):
    """The lines for a Reed-Solomon stripe, with each block in a different rack."""
    homes = random.sample(range(rack_count), data_count + parity_count)
    lines = [f"data {name}d{i} in r{homes.pop()}" for i in range(data_count)]
    for j in range(parity_count):
        terms = [f"{pow(i + j + 1, -1, 257)}*{name}d{i}" for i in range(data_count)]
        lines.append(f"parity {name}p{j} in r{homes.pop()} = {' + '.join(terms)}")
    return lines


def run(lines, rack_count, max_racks, *options):
    """The report for these blocks and the loss of rack r0, which has to come within seconds."""
    racks = " ".join(f"r{rack}" for rack in range(rack_count))
    text = "\n".join(["prime 257", f"racks {racks}", *lines, "failure power = r0", ""])
    command = [os.environ["PROGRAM"], "-", "--max-racks", str(max_racks), *options]
    done = subprocess.run(command, input=text, capture_output=True, text=True, timeout=20)
    assert done.returncode == int("LOSES DATA" in done.stdout), done.stderr
    return done.stdout


def run_alike(count, data_count, parity_count, rack_count, max_racks):
    stripes = [make_stripe(f"s{at}", data_count, parity_count, rack_count) for at in range(count)]
    return run(sum(stripes, []), rack_count, max_racks)


def blocks_rebuilt(report):
    return sorted(re.findall(r"\d+\. (\w+ = .*)\n(.*)", report.split("\n\n")[1]))


def processor_time():
    times = os.times()
    return times.children_user + times.children_system


def check_mix():
    """Together, stripes get the recipes that they get alone, in about the same time."""
    rack_count = random.choice([16, 40, 150])
    min_parities = random.randint(1, 4)
    stripes = [
        make_stripe(f"s{at}", random.randint(1, 12), random.randint(min_parities, 4), rack_count)
        for at in range(random.randint(100, 300))
    ]

    start = processor_time()
    alone = [blocks_rebuilt(run(lines, rack_count, max_racks=5)) for lines in stripes]
    budget = 2 + 5 * (processor_time() - start)

    # A stripe's lines needn't be next to each other.
    mixed = [lines[at] for at in range(16) for lines in stripes if at < len(lines)]
    start = processor_time()
    together = run(mixed, rack_count, max_racks=5)
    assert processor_time() - start < budget
    assert blocks_rebuilt(together) == sorted(sum(alone, []))
    assert f"any {min_parities} of the {rack_count} racks" in together


def check_all_lost(count):
    """Two racks take all the data of every stripe, and each stripe gets its own evidence."""
    lines, lost, sets = [], [], ["every block = 0"]
    for n in range(1, count + 1):
        lines += [
            f"data a{n} b{n} in r0",
            f"data c{n} d{n} in r1",
            f"parity p{n} in r2 = a{n} + b{n} + c{n} + d{n}",
            f"parity q{n} in r2 = a{n} + 2*b{n} + 3*c{n} + 4*d{n}",
        ]
        lost += [f"{name}{n}" for name in "abcd"]
        sets.append(f"a{n} = 1, b{n} = 255, c{n} = 1, every other block = 0")
        sets.append(f"a{n} = 2, b{n} = 254, d{n} = 1, every other block = 0")

    assert run(lines, rack_count=3, max_racks=2).split("\n\n")[2].splitlines() == [
        "Smallest fatal combination (racks r0, r1): LOSES DATA",
        f"  Lost: {', '.join(lost)}",
        "  The survivors can't tell these data sets apart:",
        *(f"    {each}" for each in sets),
    ]


def homes_in(lines):
    return dict(re.findall(r"^(?:data|parity) (\w+) in (\w+)", "\n".join(lines), re.MULTILINE))


def check_moves(count, full=()):
    """The report and the printed layout both give the homes that the counts call for."""
    stripes = [make_stripe(f"s{at}", 10, 4, rack_count=20) for at in range(count)]
    marks = [f"full {' '.join(full)}"] if full else []
    lines = sum(stripes, []) + marks
    homes, moves = homes_in(lines), {}
    up, in_all = [f"r{rack}" for rack in range(1, 20)], Counter(homes.values())
    choices = [rack for rack in up if rack not in full] or up
    for stripe in map(homes_in, stripes):
        for name in [name for name in stripe if stripe[name] == "r0"]:
            in_stripe = Counter(stripe.values())
            home = min(choices, key=lambda rack: (in_stripe[rack], in_all[rack]))
            moves[name] = stripe[name] = home
            in_all[home] += 1

    report = run(lines, 20, 2, "--move")
    assert dict(re.findall(r"\d+\. (\w+) = .*\n +in rack (\w+) instead of r0,", report)) == moves
    assert "safe        after power, any 2 of the 19 racks left" in report
    printed = run(lines, 20, 2, "--layout-after", "power").splitlines()
    assert homes_in(printed) == {**homes, **moves}
    assert [line for line in printed if line.startswith("full")] == marks


random.seed(1)
for _ in range(8):
    check_mix()

assert "Traffic: 1,000 blocks across" in run_alike(100, 10, 4, rack_count=14, max_racks=2)
assert "Traffic: 1,000 blocks across" in run_alike(1000, 1, 2, rack_count=3, max_racks=2)
assert "any 4 of the 100 racks" in run_alike(100, 10, 4, rack_count=100, max_racks=4)
assert "any 4 of the 300 racks" in run_alike(1, 10, 4, rack_count=300, max_racks=5)

check_all_lost(10_000)
no_parity = run([f"data d{n} in r0" for n in range(40_000)], rack_count=1, max_racks=0)
assert re.findall(r"d(\d+) = 1, every other", no_parity) == [str(n) for n in range(40_000)]

check_moves(10_000)
check_moves(10_000, full=["r1", "r7", "r19"])
