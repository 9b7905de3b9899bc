# Reviews

## 2027-01-08, at 67b8705

One bug, in the time that a run takes. No wrong answer or panic was seen.

### What was tried
- About 63,000 random layouts of up to 11 blocks and 7 racks against a separate model: plain, with `--move` and with `--layout-after`, whose output was piped back in. That compared recipes, their cost and order, traffic, evidence, homes, summaries and exit codes. The layouts had full racks, names such as `full` and `in-a`, weights of 0 and 2^63 - 1, and primes from 2 to 2^63 - 25. All agreed.
- Bad lines and options, odd line breaks and bytes, pseudoprimes, links, pipes, a closed output and a file cut short.
- Up to 100,000 stripes, 1,000 racks and 500 failures, and wide, product and two-level codes. Times are from four runs at once on four cores.

### Bug: a parity across stripes turns a check of under a second into many minutes
The input is 100 stripes of 10 + 4 in 20 racks, and one more parity over a block of each, with the default options:

    python3 - > linked.layout <<'END'
    print("prime 257\nracks", *(f"r{r}" for r in range(20)))
    for s in range(100):
        for i in range(10):
            print(f"data d{s}_{i} in r{(s + i) % 20}")
        for j in range(4):
            terms = (f"{pow(i + j + 1, -1, 257)}*d{s}_{i}" for i in range(10))
            print(f"parity p{s}_{j} in r{(s + 10 + j) % 20} =", " + ".join(terms))
    print("parity x in r1 =", " + ".join(f"d{s}_0" for s in range(100)))
    print("failure f = r0")
    END
    tmp/main linked.layout

**The right answer** is 70 recipes, 700 blocks across racks and exit code 0, within seconds. Without the line for `x`, the same traffic takes 0.01 s. With it, `--tries 0` takes 0.3 s, and finds the same recipes as `--tries 10000`.

**What it did:** it printed the heading, and nothing more until it was stopped after 580 s. `--tries 100` takes 6 s, 1,000 takes 52 s and 10,000 takes 315 s, all for the same 700 blocks. README.md warns that wide stripes are slow unless you lower `--tries`, but its worst case is half a minute.

Other codes with parities across stripes are slow too, for one rack's failure and the default options:

| Layout | Blocks | Time | With fewer tries, for the same traffic |
|-|-|-|-|
| Ten groups, each with 17 + 3 inside a rack and 10 + 2 across 12 racks | 2,400 | 186 s | 0.4 s with 100 |
| A 30 by 30 grid in 40 racks, with a sum for each row and each column | 960 | 122 s | 0.01 s with 0 |

### For the owner to decide
README.md or NOTES.md names each of these, so none is counted as a bug.

1. **Should `--layout-after` warn when its homes leave data one rack from being lost?** This layout survives any one rack:

       prime 5
       racks r1 r2 r3 r4
       data a b in r2
       data c in r1
       parity p in r3 = a
       parity q in r3 = b
       parity s in r4 = b + c
       failure f = r1

   `c` moves to r4, beside its only parity, so losing r4 then loses data. In r2 it would have survived any one rack. `--move` reports the danger, but `--layout-after f` prints the layout and exits with 0. A `full` line can do the same, by sending a block to the rack of its only copy.
2. **Should there be a warning when a full rack takes a block?** With `a` in r1, its copy in r2, and `full r2 r3`, a failure of r1 puts `a` in r3. `--move` and `--layout-after` both exit with 0, and neither says that a full rack was used. This is the open question in NOTES.md.
3. **Should a file whose last line has no line end get a warning?** A file that ends `failure f = r1 r10` loses data, if those racks hold a block and its only copy. Cut two bytes short, it ends `r1 r1`, and with `--max-racks 1` the summary says `safe  failure f`.

README.md also says that a low `--tries` can cost traffic with no recipe marked. A search of small random layouts found no case of that.
