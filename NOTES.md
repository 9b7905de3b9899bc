# Notes

## Rules that must always hold
1. A recipe gives me back exactly the block that I lost, whatever my data was, and reads only blocks that survived, or that an earlier recipe rebuilt.
2. Every block that a failure takes out is either rebuilt or declared lost, and never both. It's declared lost only with two data sets that disagree on it, and that the survivors can't tell apart.
3. I'm told that I'm safe, in the report or by a check's exit code 0, only if all that I asked about was checked, and really loses nothing. A failure is checked with every rack and block that I listed for it.
4. The fatal combination of racks that I'm shown does lose data, and no smaller one does.
5. A recipe doesn't bring more blocks across racks than it has to, unless I'm told that its search stopped early.
6. The same input always gets the same report, and enough tries finish any search.
7. For stripes of a given width, memory grows in step with their number, however many are lost.
8. A file that's cut in the middle of a line never gets a verdict or a printed layout.
9. Moving never changes which blocks a failure loses, and the rules above hold for the new homes too. With `--move`, while any rack is up, no recipe runs in a down rack or fetches from one.
10. What I'm told about the next failure is true of the layout that `--layout-after` prints. That has the same blocks and equations as mine, and a full rack that's still up is still marked full.
11. `--layout-after` prints a layout with no warning only if it survives any one rack. So if the warning can't be written, no layout is printed, and the exit code is 3.
12. Without `--move` or `--layout-after`, marking racks as full changes nothing in the report or the exit code.

## Other rules
- A layout needs a data block. A run that would check nothing (no failures, and `--max-racks 0`) is refused, so that it can't pass for a safe one.
- A missing last line end is reported only if there's no other reason for exit code 2, such as a mistake in the file, nothing to check, or an unknown name after `--layout-after`.
- A rack and a block can't share a name, and nothing can be named `in`.
- A rack may be empty. It still counts in combinations, and with `--move`, its failure is still followed by a check of the racks that are left.
- A block that's named twice in a sum has its weights added, and a weight may be 0 or above the prime. Even a weight of 0 puts its block in the parity's stripe, so it counts when homes are chosen.
- Of several smallest fatal combinations, the first in the order that the racks were declared is shown.
- Of the blocks that cost the same to rebuild, the one that was declared first goes next. If the search for which goes next runs out of tries, it goes by the cheapest recipes that it has found by then.
- A recipe's weights are printed as the values nearest to 0, so 256 modulo 257 is -1. A data set's values run from 0 to one below the prime.
- The evidence of a loss starts with the all-zero data set. Each later set changes just one stripe, and a lost block that no earlier set did. Fewer sets might have been enough.
- In a printed `failure` line, the racks, and then the blocks, stay in the order that the line first named them.
