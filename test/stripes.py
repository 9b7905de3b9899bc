#!/usr/bin/env python3
# Runs the built program on layouts of many stripes, which are groups of blocks that share no sum.
import os
import random
import subprocess


def make_stripe(name, data_count, parity_count, rack_count):
    """The lines for a Reed-Solomon stripe, with each block in a different rack."""
    homes = random.sample(range(rack_count), data_count + parity_count)
    lines = [f"data {name}d{i} in r{homes.pop()}" for i in range(data_count)]
    for j in range(parity_count):
        terms = [f"{pow(i + j + 1, -1, 257)}*{name}d{i}" for i in range(data_count)]
        lines.append(f"parity {name}p{j} in r{homes.pop()} = {' + '.join(terms)}")
    return lines


def run(lines, rack_count, max_racks):
    """The report for these blocks and the loss of rack r0, which has to come within seconds."""
    racks = " ".join(f"r{rack}" for rack in range(rack_count))
    text = "\n".join(["prime 257", f"racks {racks}", *lines, "failure power = r0"])
    command = [os.environ["PROGRAM"], "-", "--max-racks", str(max_racks)]
    done = subprocess.run(command, input=text, capture_output=True, text=True, timeout=20)
    assert done.returncode == int("LOSES DATA" in done.stdout), done.stderr
    return done.stdout


def run_alike(count, data_count, parity_count, rack_count, max_racks):
    stripes = [make_stripe(f"s{at}", data_count, parity_count, rack_count) for at in range(count)]
    return run(sum(stripes, []), rack_count, max_racks)


random.seed(1)
assert "Traffic: 1,000 blocks across" in run_alike(100, 10, 4, rack_count=14, max_racks=2)
assert "Traffic: 1,000 blocks across" in run_alike(1000, 1, 2, rack_count=3, max_racks=2)
assert "any 4 of the 100 racks" in run_alike(100, 10, 4, rack_count=100, max_racks=4)
assert "any 4 of the 300 racks" in run_alike(1, 10, 4, rack_count=300, max_racks=5)
