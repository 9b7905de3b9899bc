# Notes

## Open questions
- What if the warning of rule 18 can't be written, as when standard error is on a full disk? The layout and exit code 0 were to stay as they are, but that would print a risky layout with no warning. So in just that case nothing is printed, and the exit code is 3. Is that right?

## Rules that must always hold
1. A recipe gives me back exactly the block that I lost, whatever my data was.
2. A recipe reads only blocks that survived, or that an earlier recipe rebuilt.
3. I'm told that a block is lost only with two different data sets that disagree on it, and that the survivors can't tell apart.
4. Every block that a failure takes out is either rebuilt or declared lost, and never both.
5. I'm told that I'm safe only from failures that were checked, and those really lose nothing.
6. The fatal combination of racks that I'm shown does lose data, and no smaller one does.
7. A recipe doesn't bring more blocks across racks than it has to, unless I'm told that its search stopped early.
8. A failure is checked with every rack and block that I listed for it.
9. A check ends with exit code 0 only if nothing that I asked about loses data.
10. For stripes of a given width, memory grows in step with their number, however many are lost.
11. With `--move`, while any rack is up, no recipe runs in a down rack or fetches from one.
12. Moving never changes which blocks a failure loses, and the rules above hold for the new homes too.
13. What I'm told about the next failure is true of the layout that `--layout-after` prints, which has the same blocks and equations as mine.
14. A layout with no `full` line gets the same report and printed layout as it did before racks could be full, except where a search runs out of tries in a layout of more than 20 blocks.
15. Without `--move` or `--layout-after`, marking racks as full changes nothing in the report or the exit code.
16. A full rack that's still up is still marked full in the layout that `--layout-after` prints.
17. A file that's cut in the middle of a line never gets a verdict or a printed layout.
18. `--layout-after` prints a layout with no warning only if it survives any one rack.
19. The same input always gets the same report, and enough tries finish any search.
20. By default, a layout of up to 20 blocks gets the same report as it did when each step of a search was one try, and every recipe had 100,000.

## Other rules
- A missing last line end is reported only if there's no other reason for exit code 2, such as a mistake in the file, nothing to check, or an unknown name after `--layout-after`.
- Of several smallest fatal combinations, the first in the order that the racks were declared is shown.
- The block that's cheapest to rebuild goes next, and of those that cost the same, the one that was declared first. There's no search over orders. The blocks of a stripe share one recipe's tries to find their costs, so if that runs out, the order follows the cheapest recipes found by then, and the report has no mark for that.
- A recipe's weights are printed as the values nearest to 0, so 256 modulo 257 is -1. A data set's values run from 0 to one below the prime.
- The evidence of a loss starts with the all-zero data set. Each later set changes just one stripe, and a lost block that no earlier set did. Fewer sets might have been enough.
- A block that's named twice in a sum has its weights added, and a weight may be 0 or above the prime.
- A rack and a block can't share a name, and nothing can be named `in`. A rack may be empty, and still counts in combinations.
- A layout needs a data block. A run that would check nothing (no failures, and `--max-racks 0`) is refused, so that it can't pass for a safe one.
- With `--move`, each block of a down rack that can be rebuilt gets a new home, in the order of declaration: the rack that's up with the fewest blocks of its stripe, then the fewest in all, then the first declared. Full racks are passed over, unless every rack that's up is full. The counts include failed blocks, and those moved so far. No other block moves, and none does if no rack is up.
- A term puts its block in the parity's stripe even if its weight is 0, so it counts when homes are chosen.
- With `--move`, a listed failure that takes down a rack, even an empty one, and loses nothing is followed by a check of the racks that are left, which counts toward the exit code.
- `--layout-after` checks only the failure that it names, and then each rack that's left, whatever the other options are. It exits with 1 if the named failure loses data, and with 2 if there's none of that name. After a failure of single blocks, nothing has moved.
- In a printed `failure` line, the racks, and then the blocks, stay in the order that the line first named them.
