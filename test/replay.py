#!/usr/bin/env python3
# Runs the built program on wide layouts, and tries what it prints on data of this script's own.
import random
import re
from collections import Counter
from layouts import cauchy, group_sums, homes_of, layout_file, stripe
from program import run, sections


def make_code(prime, data_count, global_count, group_count, rack_count):
    """A Reed-Solomon stripe, and a plain sum for each group of its data."""
    width = data_count + global_count
    homes = [at % rack_count for at in range(width + group_count)]
    blocks = stripe("", data_count, homes[:width], cauchy(prime))
    return blocks + group_sums("", blocks[:data_count], homes[width:])


def run_on(prime, blocks, *options):
    return run(layout_file(blocks, prime=prime, disk="d3", row="r0 r1"), *options)


def total(terms, values, prime):
    return sum(weight * values[name] for weight, name in terms) % prime


def rehome(homes, down, lost):
    """These layouts are one stripe, so its blocks in a rack are all of that rack's."""
    moved = dict(homes)
    up = sorted(set(homes.values()) - set(down), key=lambda rack: int(rack[1:]))
    for name in homes:
        if homes[name] in down and name not in lost:
            moved[name] = min(up, key=Counter(moved.values()).get)
    return moved


def replay(section, move, prime, blocks, homes):
    """Returns the blocks' homes once the recipes have run."""
    sums = {name: terms for name, _, terms in blocks if terms}
    truth = {name: random.randrange(prime) for name, _, terms in blocks if not terms}
    for name, terms in sums.items():
        truth[name] = total(terms, truth, prime)

    down = re.findall(r"[rd]\d+", section.splitlines()[0])
    stored = {name: truth[name] for name in truth if name not in down and homes[name] not in down}
    old_homes = homes
    if move:
        homes = rehome(homes, down, re.findall(r"\w+", "".join(re.findall(r"Lost: (.*)", section))))

    held, flows, local_reads = set(homes.items()), Counter(), 0
    recipes = re.findall(r"\d+\. (\w+) = (.*)\n +in rack (\w+)(.*), which fetches (.*)", section)
    for name, written, rack, instead, fetched in recipes:
        parts = re.findall(r"(-?) ?(?:(\d+)\*)?([a-z]\d+)", written)
        terms = [(int(sign + (weight or "1")), block) for sign, weight, block in parts]
        assert name not in stored and rack == homes[name]
        assert instead == ("" if rack == old_homes[name] else f" instead of {old_homes[name]}")
        stored[name] = total(terms, stored, prime)
        assert stored[name] == truth[name]

        needed = [block for _, block in terms if (block, rack) not in held]
        assert fetched == (", ".join(needed) or "nothing")
        held |= {(block, rack) for block in needed}
        flows.update((homes[block], rack) for block in needed)
        local_reads += len(terms) - len(needed)
    totals = f"Traffic: {sum(flows.values()):,} blocks? across racks, {local_reads:,} reads? within"
    assert bool(re.search(totals, section)) == bool(recipes)
    printed_flows = re.findall(r"(\w+) -> (\w+): (\d+)", section)
    assert sorted(printed_flows) == sorted((*racks, str(count)) for racks, count in flows.items())

    lost = [name for name in truth if name not in stored]
    assert bool(lost) == ("LOSES DATA" in section)
    if not lost:
        return homes

    assert f"  Lost: {', '.join(lost)}\n" in section
    zeros, *others = section.split("apart:\n")[1].splitlines()
    assert zeros.strip() == "every block = 0"
    changed = set()
    for line in others:
        values = dict.fromkeys(truth, 0)
        values.update((name, int(value)) for name, value in re.findall(r"([a-z]\d+) = (\d+)", line))
        assert all(values[name] == total(terms, values, prime) for name, terms in sums.items())
        changed |= {name for name in values if values[name] % prime != 0}
    assert changed == set(lost)
    return homes


def check(prime, data_count, global_count, group_count, rack_count, safe_size):
    blocks = make_code(prime, data_count, global_count, group_count, rack_count)
    done = run_on(prime, blocks, "--max-racks", 9, "--tries", 1000)
    _, disk, row, fatal, summary = sections(done)
    for section in [disk, row, fatal]:
        replay(section, False, prime, blocks, homes_of(blocks))
    assert "LOSES DATA" in fatal
    assert f"any {safe_size} of the {rack_count} racks" in summary, summary


def check_moves(prime, data_count, global_count, group_count, rack_count):
    blocks = make_code(prime, data_count, global_count, group_count, rack_count)
    done = run_on(prime, blocks, "--move", "--max-racks", 9, "--tries", 1000)
    _, disk, row, after_row, fatal, _ = sections(done)
    for section in [disk, fatal]:
        replay(section, True, prime, blocks, homes_of(blocks))
    left = replay(row, True, prime, blocks, homes_of(blocks))
    replay(after_row, True, prime, blocks, left)
    assert "LOSES DATA" in fatal


random.seed(1)
check(257, data_count=10, global_count=4, group_count=0, rack_count=7, safe_size=2)
check(2**63 - 25, data_count=96, global_count=4, group_count=0, rack_count=100, safe_size=4)
check(65537, data_count=96, global_count=5, group_count=4, rack_count=35, safe_size=2)
check(65537, data_count=1000, global_count=4, group_count=100, rack_count=50, safe_size=1)
check_moves(257, data_count=10, global_count=4, group_count=0, rack_count=7)
check_moves(65537, data_count=96, global_count=5, group_count=4, rack_count=35)
