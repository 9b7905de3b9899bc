# Makes large layouts for the scripts beside it. A code is a list of blocks, in numbered racks.
import random
from collections import namedtuple

# A parity's terms are pairs of a weight and a name. A data block has none.
Block = namedtuple("Block", "name rack terms", defaults=[None])


def layout_file(blocks, *, prime=257, rack_count=None, full=(), **failures):
    """Each other keyword lists a failure, as in storm="r0 r1"."""
    rack_count = rack_count or 1 + max(block.rack for block in blocks)
    lines = [f"prime {prime}", "racks " + " ".join(f"r{rack}" for rack in range(rack_count))]
    for name, rack, terms in blocks:
        if terms is None:
            lines.append(f"data {name} in r{rack}")
        else:
            written = " + ".join(f"{weight}*{block}" for weight, block in terms)
            lines.append(f"parity {name} in r{rack} = {written}")
    if full:
        lines.append(f"full {' '.join(full)}")
    lines += [f"failure {name} = {down}" for name, down in failures.items()]
    return "\n".join(lines) + "\n"


def homes_of(blocks):
    return {block.name: f"r{block.rack}" for block in blocks}


def cauchy(prime=257):
    """The weight of data block i in parity j, such that any parity can stand in for any block."""
    return lambda i, j: pow(i + j + 1, -1, prime)


def weighted(names, j, weight=cauchy()):
    return [(weight(i, j), name) for i, name in enumerate(names)]


def plain(names):
    return [(1, name) for name in names]


def stripe(prefix, data_count, homes, weight=cauchy()):
    """A Reed-Solomon stripe, with a block for each of the homes: d0, d1 and so on, and then p0."""
    data = [f"{prefix}d{i}" for i in range(data_count)]
    return [Block(name, rack) for name, rack in zip(data, homes)] + [
        Block(f"{prefix}p{j}", rack, weighted(data, j, weight))
        for j, rack in enumerate(homes[data_count:])
    ]


def joined(codes):
    return [block for code in codes for block in code]


def stripes(count, data_count, homes_for):
    return joined(stripe(f"s{at}", data_count, homes_for(at)) for at in range(count))


def rotated(width, rack_count):
    return lambda number: [(number + at) % rack_count for at in range(width)]


def shuffled(width, rack_count):
    return lambda _: random.sample(range(rack_count), width)


def group_sums(prefix, data, homes):
    """Splits the data into a group for each of the homes, and gives each group a plain sum."""
    names = [block.name for block in data]
    size = len(names) // len(homes) if homes else 0
    return [
        Block(f"{prefix}l{j}", rack, plain(names[j * size:][:size])) for j, rack in enumerate(homes)
    ]


def local_groups(prefix):
    """96 data blocks, a plain sum for each 24, and 5 parities over them all, three to a rack."""
    homes = [at // 3 for at in range(96 + 4 + 5)]
    blocks = stripe(prefix, 96, homes[:96] + homes[100:])
    return blocks[:96] + group_sums(prefix, blocks[:96], homes[96:100]) + blocks[96:]


def spread_data(count, rack_count):
    return [Block(f"d{i}", i % rack_count) for i in range(count)]


def window(count, width=3, rack_count=20):
    """A sliding-window code, in which each parity sums a few neighbors."""
    return spread_data(count, rack_count) + [
        Block(f"p{i}", (i + 10) % rack_count, plain(f"d{(i + k) % count}" for k in range(width)))
        for i in range(count)
    ]


def scattered(data_count, parity_count, rack_count):
    """A sparse code, with each data block in three sums that are drawn at random."""
    sums = [[] for _ in range(parity_count)]
    for i in range(data_count):
        for names in random.sample(sums, 3):
            names.append(f"d{i}")
    return spread_data(data_count, rack_count) + [
        Block(f"p{j}", j % rack_count, plain(names)) for j, names in enumerate(sums) if names
    ]


def linked(count, data_count, homes_for):
    """Stripes, and one more parity over the first block of each."""
    across = Block("x", 1, plain(f"s{at}d0" for at in range(count)))
    return stripes(count, data_count, homes_for) + [across]


def grid(side, rack_count):
    """A square of data, with a sum for each row and each column."""
    data = [f"d{at}" for at in range(side * side)]
    sums = [data[at * side:][:side] for at in range(side)] + [data[at::side] for at in range(side)]
    return spread_data(len(data), rack_count) + [
        Block(f"p{at}", at % rack_count, plain(names)) for at, names in enumerate(sums, len(data))
    ]


def two_level(group):
    """17 + 3 inside each rack, and 10 + 2 across 12 racks."""
    rows = [stripe(f"g{group}r{row}", 17, [(group + row) % 12] * 20) for row in range(10)]
    columns = [[block.name for block in column] for column in zip(*rows)]
    return joined(rows) + [
        Block(f"g{group}x{j}_{at}", (group + 10 + j) % 12, weighted(column, j))
        for j in range(2)
        for at, column in enumerate(columns)
    ]
