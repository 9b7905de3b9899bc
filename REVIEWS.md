# Reviews

## 2027-01-08, at 67b8705

One bug, in the time that a run takes. No wrong answer or panic was seen.

### What was tried
- About 63,000 random layouts of up to 11 blocks and 7 racks against a separate model: plain, with `--move` and with `--layout-after`, whose output was piped back in. That compared recipes, their cost and order, traffic, evidence, homes, summaries and exit codes. The layouts had full racks, names such as `full` and `in-a`, weights of 0 and 2^63 - 1, and primes from 2 to 2^63 - 25. All agreed.
- Bad lines and options, odd line breaks and bytes, pseudoprimes, links, pipes, a closed output and a file cut short.
- Up to 100,000 stripes, 1,000 racks and 500 failures, and wide, product and two-level codes. Times are from four runs at once on four cores.

### Bug: a parity across stripes turns a check of under a second into many minutes
The input is 100 stripes of 10 + 4 in 20 racks, and one more parity over a block of each, with the default options:

    python3 - > linked.layout <<'END'
    print("prime 257\nracks", *(f"r{r}" for r in range(20)))
    for s in range(100):
        for i in range(10):
            print(f"data d{s}_{i} in r{(s + i) % 20}")
        for j in range(4):
            terms = (f"{pow(i + j + 1, -1, 257)}*d{s}_{i}" for i in range(10))
            print(f"parity p{s}_{j} in r{(s + 10 + j) % 20} =", " + ".join(terms))
    print("parity x in r1 =", " + ".join(f"d{s}_0" for s in range(100)))
    print("failure f = r0")
    END
    tmp/main linked.layout

**The right answer** is 70 recipes, 700 blocks across racks and exit code 0, within seconds. Without the line for `x`, the same traffic takes 0.01 s. With it, `--tries 0` takes 0.3 s, and finds the same recipes as `--tries 10000`.

**What it did:** it printed the heading, and nothing more until it was stopped after 580 s. `--tries 100` takes 6 s, 1,000 takes 52 s and 10,000 takes 315 s, all for the same 700 blocks. README.md warns that wide stripes are slow unless you lower `--tries`, but its worst case is half a minute.

Other codes with parities across stripes are slow too, for one rack's failure and the default options:

| Layout | Blocks | Time | With fewer tries, for the same traffic |
|-|-|-|-|
| Ten groups, each with 17 + 3 inside a rack and 10 + 2 across 12 racks | 2,400 | 186 s | 0.4 s with 100 |
| A 30 by 30 grid in 40 racks, with a sum for each row and each column | 960 | 122 s | 0.01 s with 0 |

### For the owner to decide
README.md or NOTES.md names each of these, so none is counted as a bug.

1. **Should `--layout-after` warn when its homes leave data one rack from being lost?** This layout survives any one rack:

       prime 5
       racks r1 r2 r3 r4
       data a b in r2
       data c in r1
       parity p in r3 = a
       parity q in r3 = b
       parity s in r4 = b + c
       failure f = r1

   `c` moves to r4, beside its only parity, so losing r4 then loses data. In r2 it would have survived any one rack. `--move` reports the danger, but `--layout-after f` prints the layout and exits with 0. A `full` line can do the same, by sending a block to the rack of its only copy.
2. **Should there be a warning when a full rack takes a block?** With `a` in r1, its copy in r2, and `full r2 r3`, a failure of r1 puts `a` in r3. `--move` and `--layout-after` both exit with 0, and neither says that a full rack was used. This is the open question in NOTES.md.
3. **Should a file whose last line has no line end get a warning?** A file that ends `failure f = r1 r10` loses data, if those racks hold a block and its only copy. Cut two bytes short, it ends `r1 r1`, and with `--max-racks 1` the summary says `safe  failure f`.

README.md also says that a low `--tries` can cost traffic with no recipe marked. A search of small random layouts found no case of that.

## 2027-01-08, at 7c93e03

Two bugs, in the memory and the time that a run takes. No wrong answer or panic was seen. The code is the same as at the review above, so its bug and its questions still stand.

### What was tried
- 20,000 random layouts with local groups, global parities and up to 16 data blocks, half with `--move`, each at six values of `--tries` from 0 to 10^7. A separate model checked every printed recipe, its fetches, the total traffic, which blocks were left without a recipe, and the exit code. All agreed.
- Repeated, shortened and odd options, odd file names, UTF-16, pipes that don't block, a closed input, a full disk, and a file given twice over.
- Codes from 10 + 4 to 29 + 51, sparse codes of up to 4,000 blocks in one stripe, up to 5,000 racks, and a failure that lists 70,000 single blocks. That last takes 42 s among 100,000 stripes, against 28 s for their rack. `--max-racks 4` for 10,000 stripes of 10 + 4 takes 8 s in 20 racks, 25 s in 1,000 and 87 s in 5,000.

### Bug 1: one failed block takes gigabytes of memory in a sparse code
The input is a sliding-window code, in which each parity sums three neighbors. One block fails, and the options are the defaults. It needs 8 GB free:

    python3 - > window.layout <<'END'
    n = 1000
    print("prime 2\nracks", *(f"r{r}" for r in range(20)))
    for i in range(n):
        print(f"data d{i} in r{i % 20}")
    for i in range(n):
        print(f"parity p{i} in r{(i + 10) % 20} = d{i} + d{(i + 1) % n} + d{(i + 2) % n}")
    print("failure f = d0")
    END
    tmp/main window.layout

**The right answer** is one recipe of three blocks, such as `d0 = d1 + d2 + p0`, and exit code 0, in modest memory. `--tries 0` gives just that, in 0.5 s and 44 MB.

**What it did:** it took 7.7 GB for the same traffic. Twice the blocks take eight times the memory:

| `n` | Default options | `--tries 0` |
|-|-|-|
| 250 | 122 MB, 2.5 s | |
| 500 | 977 MB, 7 s | |
| 1,000 | 7,672 MB, 32 s | 44 MB, 0.5 s |
| 2,000 | passed 12 GB in 3 s, and was stopped | 176 MB, 3 s |

At that rate, 2,000 needs about 60 GB. Even `--tries 1000` takes the whole 7.7 GB for 1,000. A random sparse code of 1,000 + 500, with each data block in three sums, takes 1.4 GB for one failed block. Rule 10 isn't broken, since this is one wide stripe. But README.md warns only that wide stripes take time, and the largest memory that it names is 85 MB.

### Bug 2: ordinary 16 + 8 stripes take nine minutes where three seconds would do
Unlike the first review's bug, no parity joins these stripes, and each has just 24 blocks, one to a rack:

    python3 - > plain.layout <<'END'
    print("prime 257\nracks", *(f"r{r}" for r in range(24)))
    for s in range(10000):
        for i in range(16):
            print(f"data d{s}_{i} in r{(s + i) % 24}")
        for j in range(8):
            terms = (f"{pow(i + j + 1, -1, 257)}*d{s}_{i}" for i in range(16))
            print(f"parity p{s}_{j} in r{(s + 16 + j) % 24} =", " + ".join(terms))
    print("failure f = r0")
    END
    tmp/main plain.layout

**The right answer** is 10,000 recipes, 160,000 blocks across racks and exit code 0, within seconds. No recipe in this code can read fewer than 16 blocks, and `--tries 0` gets that traffic in 2.6 s.

**What it did:** it took 550 s for the same traffic, and still marked every recipe "more --tries may find a cheaper one". 1,000 stripes take 55 s, and a stripe of 20 + 10 costs about the same. README.md says that 10,000 stripes of 10 + 4 take a few seconds, and that the time goes to wide stripes, but its examples of those have 100 and 250 blocks.

### For the owner to decide
README.md names both of these, so neither is counted as a bug.

1. **Should the report say that its total traffic may not be the least?** More tries can give more traffic, with nothing marked. Here the default options bring 5 blocks across racks, in the order `c`, `b`, `s`, and mark no recipe. `--tries 0` brings 4, in the order `c`, `s`, `b`, and marks all three as perhaps not the cheapest.

       prime 5
       racks r1 r2 r3
       data a in r3
       data b c in r1
       parity p in r3 = 2*c
       parity q in r3 = a + 2*b + c
       parity s in r2 = b + c
       parity t in r3 = a + b + c
       failure f = r1 r2

   `--tries 0` beat the default in 48 of the 20,000 random layouts. In one, a code of 12 + 2 + 2, it brought 18 blocks against 22.
2. **Should the report say when the search for the order ran out?** The first review found no case where a low `--tries` costs traffic with no recipe marked, but here is one. `--tries 2` brings 4 blocks across racks and marks nothing, where the default brings 3.

       prime 5
       racks r1 r2 r3
       data a in r1
       data b in r3
       parity p in r2 = a
       parity q in r3 = 2*a + b
       parity s in r2 = 2*a + 2*b
       parity t in r3 = 2*a + 2*b
       failure f = r1 r2

   Among the 20,000 it happened 8 times, with up to 300 tries, and never with the default.
