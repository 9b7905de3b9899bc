# rackcheck

rackcheck tells you which failures would lose data in a storage system, and how to rebuild what the others take out.

The system keeps its data in blocks, which live in racks. Beside the data blocks it keeps *parities*. A parity is a block that holds a weighted sum of other blocks, modulo a prime. If `p = a + b` and `a` is destroyed, then `a = p - b` brings it back. With many parities spread over many racks, it's hard to see which losses can be undone like this.

You describe the parities, where each block lives and the failures that you fear in a *layout file*. For each failure, rackcheck prints a *recipe* for every block that can be rebuilt, the traffic between racks that the recipes need, and evidence for every block that can't. It also looks for the smallest combination of racks whose failure loses data.

## An example

Run these commands from the top of the project, to build the program and check a small layout:

    stet build -o tmp/rackcheck
    tmp/rackcheck examples/local-groups.layout

That file is:

    # Six data blocks in two groups. Each group has a local parity, and two more parities cover it all.
    prime 257
    racks r1 r2 r3 r4

    data a b in r1
    data c d in r2
    data e f in r3

    parity abc in r3 = a + b + c
    parity def in r1 = d + e + f
    parity g1 in r4 = a + 2*b + 3*c + 4*d + 5*e + 6*f
    parity g2 in r4 = a + 4*b + 9*c + 16*d + 25*e + 36*f

    failure power-cut = r2

And the report is:

    6 data blocks and 4 parity blocks in 4 racks. All sums are modulo 257.

    Failure power-cut (rack r2): loses nothing
      1. c = -a - b + abc
         in rack r2, which fetches a, b, abc
      2. d = -e - f + def
         in rack r2, which fetches e, f, def
      Traffic: 6 blocks across racks, 0 reads within a rack
        r1 -> r2: 3
        r3 -> r2: 3

    Smallest fatal combination (racks r1, r2): LOSES DATA
      1. b = 5*e + 12*f - 3*abc + 4*g1 - g2
         in rack r1, which fetches e, f, abc, g1, g2
      Traffic: 5 blocks across racks, 0 reads within a rack
        r3 -> r1: 3
        r4 -> r1: 2
      Lost: a, c, d, def
      The survivors can't tell these data sets apart:
        every block = 0
        a = 2, c = 255, d = 1, def = 1, every other block = 0

    Summary
      safe        failure power-cut
      safe        any 1 of the 4 racks
      LOSES DATA  racks r1, r2
    Nothing is claimed about any other failure.

The report has three parts after its first line.

1. **The failure that the file lists.** The power cut takes out rack r2, and with it `c` and `d`. The numbered recipes rebuild both from blocks that survive. To run them, r2 has to fetch six blocks, three from r1 and three from r3.
2. **The smallest fatal combination.** If r1 and r2 fail together, `b` can still be rebuilt, but `a`, `c`, `d` and `def` can't. The evidence is two *data sets*, each of which gives a value to every block. Both satisfy all the parities, and they differ only in the lost blocks, so nothing that survives could tell you which one you had.
3. **The summary.** The layout survives the power cut and the loss of any one rack, but not the loss of r1 and r2. Since something that was checked loses data, the command exits with 1.

## Options

    rackcheck LAYOUT [--max-racks N] [--tries N] [--move] [--layout-after NAME]

- `LAYOUT` is a file, or `-` for standard input.
- `--max-racks N` checks every combination of up to N racks, smallest first, and stops at the first fatal one. The default is 2. With 0, only the file's failures are checked.
- `--tries N` limits the search for each block's cheapest recipe, and the default is 100,000. It changes the time taken and the traffic, but never what can be rebuilt. See [Tries](#tries).
- `--move` says that failed racks stay down, so their blocks are rebuilt in the others, and the next failure is checked too. See [Racks that stay down](#racks-that-stay-down).
- `--layout-after NAME` prints the layout that one listed failure leaves, in place of the report.

The command exits with 0 if nothing that it checked loses data, 1 if something does, 2 for bad input or options, and 3 if the report, the layout, its warning or the help couldn't be written.

## The layout file

| Line | Meaning |
|-|-|
| `prime 257` | All sums are modulo this prime. |
| `racks east west` | Declares racks. |
| `full east west` | Marks racks as [full](#full-racks), so that they're passed over when blocks move. |
| `data a b in east` | Declares data blocks. |
| `parity p in west = a - 2*b` | Declares a parity, as a sum of data blocks or other parities. |
| `failure storm = west a` | Lists a failure, in which these racks and single blocks go down together. |

Declare a name above the lines that use it, so parities can't be defined in a circle. A name is an ASCII letter, and then letters, digits, `_`, `.` or `-`, so put a space before a minus. Numbers are below 2^63. `#` starts a comment. Lines end with LF or CR LF, and any other line break between two pieces of text is refused, even in a comment.

The last line needs a line end too, even if it's a comment or only spaces. A file whose last byte isn't LF may be cut short, so it's refused. **A cut between lines still can't be seen,** since the file has no end marker, and the lines that are left are checked as they stand.

A *stripe* is a group of blocks that share no sum with any other, and each is checked by itself. A stripe of "10 + 4" has 10 data blocks and 4 parities. The example is one stripe, and a real system may have thousands.

## Recipes and traffic

Run the recipes in order, since a later one may read what an earlier one rebuilt. A block is rebuilt in its own rack, or with `--move` in its new home. That rack fetches whole blocks from other racks, and holds them for its later recipes. Traffic is counted in blocks.

At its turn, each recipe fetches as few blocks as it can, and then reads as few as it can, so one fetch outweighs any number of reads within a rack. If its search ran out of tries, the report says that there may be a cheaper one. It has no mark for these two limits:
- **The order of repair.** Blocks that are cheap to rebuild go first. The search for which goes next can run out of tries too, so a low `--tries` can cost traffic even where no recipe is marked.
- **The total traffic.** Cheapest first doesn't always give the least in total, so more tries can even give more traffic.

## Racks that stay down

Ordinarily a block is rebuilt in its own rack, as if the rack came back empty. With `--move`, a failed rack stays down.

`--move` applies to each listed failure separately, and to every fatal combination that's shown. Each block of a down rack that can be rebuilt gets a new home, in the order that the blocks were declared. Of the racks that are still up and aren't [full](#full-racks), even empty ones, it goes to the one with the fewest blocks of its stripe, then the fewest blocks in all, then the first declared. Both counts include every block that the layout puts there, failed or not, and those moved there so far. A lost block gets no home, a failed block whose rack is up stays there, and if no rack is up, nothing moves.

**Homes go by these counts, and aren't always the safest.** The counts don't look at which blocks can stand in for which, so other homes might survive a next failure that these don't.

A moved block is rebuilt in its new home, and later recipes read it from there. With `--move`, the example's first recipe is:

      1. d = -e - f + def
         in rack r1 instead of r2, which fetches e, f

If a listed failure takes down a rack and loses nothing, the layout that it leaves is checked against combinations of up to `--max-racks` of the racks left. The smallest fatal one gets a section, with its own moves, and the results count toward the exit code:

      safe        failure power-cut
      safe        after power-cut, any 1 of the 3 racks left
      LOSES DATA  after power-cut, racks r1, r3

`--layout-after power-cut` prints that layout as a layout file: everything rebuilt, moved blocks in their new homes, and the down racks gone. It has a line for each block, and then the other failures, without the down racks or any failure that this leaves empty. Of the listed failures, only the named one is checked, and the other options change nothing. If it loses data, nothing is printed and the exit code is 1. If there's no such failure, it's 2.

If one rack's failure would lose data in the printed layout, even if that was so before, a line on standard error names the first declared such rack. The exit code is still 0.

    warning: in this layout, losing rack r4 loses data

### Full racks

    full r3 r4

This marks racks that are as full as you want them, however few of this layout's blocks they hold. It names one or more racks that are declared above it. There may be several such lines, and naming a rack twice is the same as once. A rack, block or failure can still be named `full`.

Full racks are passed over whenever new homes are chosen: for listed failures, fatal combinations, the next failure and `--layout-after`. **But if every rack that's up is full, they take the blocks anyway,** by the usual counts, since a block can't be rebuilt in a rack that stays down. That alone gets no warning.

In every other way a full rack is like the rest. It can fail, it counts in combinations, recipes read from it, and if it's up, its own failed blocks are rebuilt there. Without `--move` or `--layout-after`, the marks change nothing.

`--layout-after` prints one `full` line straight after the `racks` line, with the full racks that are still up, in the order that the racks were declared. If there are none, the line is left out.

## How far to trust it

### What is proved

These statements are proved for every layout and all data. The proofs start from the layout as it was read, and stop at the results, before they're put into words.
- Every recipe gives exactly what the missing block held, and reads only blocks that survived, or that an earlier recipe rebuilt.
- Every missing block that can be worked out from the survivors gets one recipe. Every other one is declared lost, with data sets that satisfy the parities, agree on every survivor and disagree on that block. A parity is never lost without some data.
- Unless it's marked as having run out of tries, a recipe is the cheapest at its turn: nothing could rebuild its block with fewer fetches, or with as many fetches and fewer reads. It fetches only the blocks that it reads and its rack doesn't yet hold. The repair as a whole may not be the cheapest.
- The combination of racks that's called fatal loses data, and no smaller one does. If none is called fatal, no combination up to `--max-racks` loses any.
- With `--move`, all of that holds in the new homes, and a failure loses the same blocks as without it. While any rack is up, each block of a down rack that can be rebuilt moves to a rack that's up, no other block moves, and no recipe runs in a down rack or reads from one.
- No block moves to a full rack while a rack that isn't full is up. Without `--move`, marking racks as full can't turn exit code 0 into 1, or 1 into 0.
- A failure that loses nothing leaves a layout, and one that loses data leaves none. That layout has the same blocks and sums, and only the racks that are still up. Those racks keep their blocks, and are marked full if and only if they were before. `--move` checks the next failure in the same layout that `--layout-after` prints.
- `--layout-after` prints a layout that one rack would break only after it has written to standard error. What it writes there is only tested.
- The summary has a true verdict for each of the file's failures, and for combinations of racks up to `--max-racks` or the first fatal one. With `--move`, it also has true verdicts for the racks that are left after each failure that takes down a rack and loses nothing. It has no other verdicts.
- Exit code 0 means that every verdict in the summary is safe, and 1 that at least one loses data. With `--layout-after`, those codes speak only for the named failure, and not for how safe the printed layout is. `--help` exits with 0 and checks nothing.
- Text that doesn't end with LF gets no report and no printed layout.
- Planning a repair and looking for the fatal combination always end with an answer, as long as the file's prime really is prime, and memory and the stack don't run out. No limit on the time is proved, and a wide stripe can take many minutes.

The proofs take the claims of Stet's own libraries as given.

One rule is checked on every run, and not proved: a parity sums only blocks that were declared before it.

### What is only tested

- Reading the options and the file is only tested, and so are turning its bytes into text and the test for a prime. That includes reading the names on a `failure` line, though it's proved that none is dropped once it's been read.
- Only tests check that good input is accepted, and when the exit code is 2 or 3.
- The order of repair is only tested, and so is which of several smallest fatal combinations is shown.
- Only tests check which of the allowed racks a block moves to, that `--move` and `--layout-after` choose the same one, and that choosing always ends with an answer.
- Only tests check the other failures in the file that `--layout-after` prints, and that its text, including the `full` line, reads back as the same layout.
- The warning's words are only tested. Tests also check that it names the first declared rack that would lose data, and that a layout that survives any one rack gets none.
- Only tests check that without `--move`, marking racks as full changes nothing in the report.
- Only tests check how tries are counted and shared, that a search with enough tries isn't marked as having run out, and the time and memory that a run takes.
- Adding up the traffic is only tested.
- The report's text is only tested, including the summary's, and so is whether all of it is printed.

The tests compare small random layouts with a model that lists every possible data set, from the file's text through to the printed verdicts and the exit code. Others compare the new homes with the model's, and check the printed layout to see that it gets the report of the next failure. Some count the bytes that are allocated as the stripes double. Scripts run the built program on large layouts. They replay the printed recipes for layouts of up to 1,104 blocks, check the report and the homes for 10,000 stripes, and hold the search to limits on time, memory and traffic.

## Tries

Finding the very cheapest recipe can take a long time, so `--tries` limits the search. A step of the search finds a way to do without one of a recipe's reads. It counts as one try for each full 400 weights that it works through, and as at least one. So a try takes roughly a microsecond in any stripe, and in a stripe of up to 20 blocks every step is one try.

For each recipe, a stripe's missing blocks first share `--tries` to settle which goes next. That block then gets as many again for itself.

Stripes of the same shape are searched only once. That means the same sums in the same order, the same blocks missing, and the same blocks together in a rack, whichever racks those are.

Within one failure, stripes with the same number of blocks share a budget. Each time that their searches have used 40 times `--tries`, the limit for their later recipes falls to a tenth, though never to below 1,000. Stripes are searched in the order that they were declared. So 10,000 stripes of 16 + 8 that all have different weights take about 20 seconds, and most of them get 1,000 tries.

The same input always gives the same report, and enough tries finish any search.

## Time and memory

One stripe of 10 + 4 blocks takes milliseconds, and 10,000 of them, or of 16 + 8, a few seconds. The time goes to wide stripes: all four million combinations of 4 racks for a 96 + 4 code in 100 racks take about 5 seconds, and so do a rack's recipes for a 200 + 50 code, for a 30 by 30 grid, or for 100 stripes of 10 + 4 that one more parity joins into one.

For stripes of a given width, memory grows in step with their number, however many are lost. Losing 10,000 stripes of 4 + 2 blocks takes about 22 MB, and 10,000 of 10 + 4 about 85 MB. Within a stripe, it grows with the square of the width, whatever `--tries` is. A sliding-window code of 1,000 + 1,000 blocks takes about 50 MB, and twice the blocks about 180 MB.

One rack's failure among 10,000 stripes of 10 + 4 in 20 racks takes under 2 seconds and about 70 MB with `--move`, and less with `--layout-after`.

## Working on it

`stet prove --thorough` checks the proofs, and `stet test --thorough --scripts` runs the tests. The scripts need python3.

A module's own tests are beside it in src/, and the tests of the whole command are in src/command_tests/, with a file for each subject. Most claims are on the function that they describe, and those that belong to no one function are in src/guarantees.stet. Each script in test/ begins by saying what it checks.
