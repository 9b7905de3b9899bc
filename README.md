# rackcheck

Says which failures lose data. Give it a storage layout's parity equations, where each block lives and the failures that you fear. It prints a recipe for each block that can be rebuilt, the traffic that those need, evidence for each block that can't, and the smallest fatal combination of racks.

    stet build -o tmp/rackcheck
    tmp/rackcheck examples/local-groups.layout

That file is:

    # Six data blocks in two groups. Each group has a local parity, and two more parities cover it all.
    prime 257
    racks r1 r2 r3 r4

    data a b in r1
    data c d in r2
    data e f in r3

    parity abc in r3 = a + b + c
    parity def in r1 = d + e + f
    parity g1 in r4 = a + 2*b + 3*c + 4*d + 5*e + 6*f
    parity g2 in r4 = a + 4*b + 9*c + 16*d + 25*e + 36*f

    failure power-cut = r2

And the report is:

    6 data blocks and 4 parity blocks in 4 racks. All sums are modulo 257.

    Failure power-cut (rack r2): loses nothing
      1. c = -a - b + abc
         in rack r2, which fetches a, b, abc
      2. d = -e - f + def
         in rack r2, which fetches e, f, def
      Traffic: 6 blocks across racks, 0 reads within a rack
        r1 -> r2: 3
        r3 -> r2: 3

    Smallest fatal combination (racks r1, r2): LOSES DATA
      1. b = 5*e + 12*f - 3*abc + 4*g1 - g2
         in rack r1, which fetches e, f, abc, g1, g2
      Traffic: 5 blocks across racks, 0 reads within a rack
        r3 -> r1: 3
        r4 -> r1: 2
      Lost: a, c, d, def
      The survivors can't tell these data sets apart:
        every block = 0
        a = 2, c = 255, d = 1, def = 1, every other block = 0

    Summary
      safe        failure power-cut
      safe        any 1 of the 4 racks
      LOSES DATA  racks r1, r2
    Nothing is claimed about any other failure.

## Options

    rackcheck LAYOUT [--max-racks N] [--tries N]

- `LAYOUT` is a file, or `-` for standard input.
- `--max-racks` (2) checks every combination of up to N racks, smallest first, and stops at the first fatal one. With 0, only the file's failures are checked.
- `--tries` (100000) limits the search for each block's cheapest recipe. It changes the time taken and the traffic, but never what can be rebuilt.

It exits with 0 if nothing that it checked loses data, 1 if something does, 2 for bad input or options, and 3 if the report couldn't be written.

## The layout file

| Line | Meaning |
|-|-|
| `prime 257` | All sums are modulo this prime. |
| `racks east west` | Declares racks. |
| `data a b in east` | Declares data blocks. |
| `parity p in west = a - 2*b` | Declares a parity, as a sum of data blocks or other parities. |
| `failure storm = west a` | Racks and single blocks that go down together. |

Declare a name above the lines that use it. A name is an ASCII letter, and then letters, digits, `_`, `.` or `-`, so put a space before a minus. Numbers are below 2^63. `#` starts a comment.

## Recipes and traffic

Run the recipes in order, since a later one may read what an earlier one rebuilt. A block is rebuilt in its own rack, which fetches whole blocks from other racks, and keeps them for its later recipes. Traffic is counted in blocks.

At its turn, each recipe fetches as few blocks as it can, and then reads as few as it can. If its search ran out of tries, the report says that there may be a cheaper one. Blocks that are cheap to rebuild go first, which doesn't always give the least traffic in total.

A code of 10 + 4 blocks takes milliseconds, and all four million combinations of 4 racks in 100 take about 5 seconds. Recipes for very wide codes are slower: a rack of a 200 + 50 code takes half a minute, unless you lower `--tries`.

## How far to trust it

**Proved,** for every layout and all data, of the results before they're printed:
- Every recipe gives exactly what the missing block held.
- Every recipe reads only blocks that survived, or that an earlier recipe rebuilt.
- Every combination of racks that's smaller than the fatal one leaves enough to tell any two data sets apart. If none is fatal, so does every combination up to `--max-racks`.

**Checked on every run,** which stops with a panic rather than print a wrong answer:
- Every missing block that has no recipe is declared lost, with data sets that satisfy the parities, agree on every survivor and disagree on that block. The check itself is proved.
- The combination that's called fatal has such a block.

**Only tested:** reading the file, the test for a prime, that a recipe is the cheapest, the traffic, the report's text and summary, the exit code, and that the checks above never fail. The tests compare small random layouts with a model that lists every possible data set, and replay the printed reports for layouts of up to 1,104 blocks.
