# Makes large layouts for the scripts beside it, and measures the built program on them.
import os
import random
import re
import subprocess
import threading
from collections import namedtuple

Run = namedtuple("Run", "report recipes marks traffic seconds megabytes")


def run(lines, failure, *options, prime=257):
    """The counts are for the failure. The time is the processor's, since scripts run side by side."""
    blocks = "\n".join(lines)
    rack_count = 1 + max(map(int, re.findall(r" in r(\d+)", blocks)))
    racks = " ".join(f"r{rack}" for rack in range(rack_count))
    with open("layout", "w") as file:
        file.write(f"prime {prime}\nracks {racks}\n{blocks}\nfailure f = {failure}\n")

    command = [os.environ["PROGRAM"], "layout", *map(str, options)]
    child = subprocess.Popen(command, stdout=subprocess.PIPE, text=True)
    watchdog = threading.Timer(60, child.kill)
    watchdog.start()
    report = child.stdout.read()
    watchdog.cancel()
    _, _, usage = os.wait4(child.pid, 0)
    assert "\nSummary\n" in report, "the report wasn't finished within a minute"

    section = report.split("\n\n")[1]
    return Run(
        report,
        recipes=re.findall(r"\d+\. (\w+ = .*)", section),
        marks=section.count("more --tries"),
        traffic=int(re.search(r"Traffic: ([\d,]+)", section)[1].replace(",", "")),
        seconds=usage.ru_utime + usage.ru_stime,
        megabytes=usage.ru_maxrss / 1000,
    )


def cauchy(i, j):
    return pow(i + j + 1, -1, 257)


def parity(name, rack, terms):
    return f"parity {name} in r{rack} = {' + '.join(terms)}"


def stripe(number, data_count, homes, weight=cauchy):
    """A Reed-Solomon stripe, with a block for each of the homes."""
    data = [f"d{number}_{i}" for i in range(data_count)]
    return [f"data {name} in r{rack}" for name, rack in zip(data, homes)] + [
        parity(f"p{number}_{j}", rack, (f"{weight(i, j)}*{name}" for i, name in enumerate(data)))
        for j, rack in enumerate(homes[data_count:])
    ]


def stripes(count, data_count, homes_of):
    return [line for at in range(count) for line in stripe(at, data_count, homes_of(at))]


def rotated(width, rack_count):
    return lambda number: [(number + at) % rack_count for at in range(width)]


def local_groups(name):
    """96 data blocks, a plain sum for each 24, and 5 parities over them all, three to a rack."""
    data = [f"{name}{i}" for i in range(96)]
    sums = [data[at:at + 24] for at in range(0, 96, 24)]
    sums += [[f"{cauchy(i, j)}*{block}" for i, block in enumerate(data)] for j in range(5)]
    return [f"data {block} in r{at // 3}" for at, block in enumerate(data)] + [
        parity(f"{name}{at}", at // 3, terms) for at, terms in enumerate(sums, 96)
    ]


def window(count, width=3, rack_count=20):
    """A sliding-window code, in which each parity sums a few neighbors."""
    return [f"data d{i} in r{i % rack_count}" for i in range(count)] + [
        parity(f"p{i}", (i + 10) % rack_count, (f"d{(i + k) % count}" for k in range(width)))
        for i in range(count)
    ]


def scattered(data_count, parity_count, rack_count):
    """A sparse code, with each data block in three sums that are drawn at random."""
    sums = [[] for _ in range(parity_count)]
    for i in range(data_count):
        for terms in random.sample(sums, 3):
            terms.append(f"d{i}")
    return [f"data d{i} in r{i % rack_count}" for i in range(data_count)] + [
        parity(f"p{j}", j % rack_count, terms) for j, terms in enumerate(sums) if terms
    ]


def linked(count, data_count, homes_of):
    """Stripes, and one more parity over the first block of each."""
    across = parity("x", 1, (f"d{number}_0" for number in range(count)))
    return stripes(count, data_count, homes_of) + [across]


def grid(side, rack_count):
    """A square of data, with a sum for each row and each column."""
    data = [f"d{at}" for at in range(side * side)]
    sums = [data[at * side:][:side] for at in range(side)] + [data[at::side] for at in range(side)]
    return [f"data {name} in r{at % rack_count}" for at, name in enumerate(data)] + [
        parity(f"p{at}", at % rack_count, terms) for at, terms in enumerate(sums, len(data))
    ]


def two_level(group):
    """17 + 3 inside each rack, and 10 + 2 across 12 racks."""
    lines = []
    for row in range(12):
        for at in range(20):
            name, rack = f"b{group}_{row}_{at}", (group + row) % 12
            if row >= 10:
                terms = (f"{cauchy(i, row - 10)}*b{group}_{i}_{at}" for i in range(10))
                lines.append(parity(name, rack, terms))
            elif at >= 17:
                terms = (f"{cauchy(i, at - 17)}*b{group}_{row}_{i}" for i in range(17))
                lines.append(parity(name, rack, terms))
            else:
                lines.append(f"data {name} in r{rack}")
    return lines
