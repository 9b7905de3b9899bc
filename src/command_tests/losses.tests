// The evidence that a report gives for lost blocks.
import server/scenarios { CommandResult, run_command }
import ../main { pair, small_stripes, with_tool }

test "a failure that loses data gets its evidence, and exit code 1" with scenarios {
  stdout = """
    2 data blocks and 2 parity blocks in 3 racks. All sums are modulo 7.

    Failure flood (rack east, block q): LOSES DATA
      Lost: a, b, q
      The survivors can't tell these data sets apart:
        every block = 0
        a = 6, b = 1, q = 1, every other block = 0

    Summary
      LOSES DATA  failure flood
    Nothing is claimed about any other failure.

    """
  with_tool(files: [("harsh", pair + "failure flood = east q\n")], () => {
    expect run_command("harsh --max-racks 0") == CommandResult { exit_code: 1, stdout }
  })
}

test "the smallest fatal combination comes with its evidence" with scenarios {
  stdout = """
    2 data blocks and 2 parity blocks in 3 racks. All sums are modulo 7.

    Smallest fatal combination (racks east, west): LOSES DATA
      Lost: a, b, p
      The survivors can't tell these data sets apart:
        every block = 0
        a = 2, b = 6, p = 1, every other block = 0

    Summary
      safe        any 1 of the 3 racks
      LOSES DATA  racks east, west
    Nothing is claimed about any other failure.

    """
  arguments = each("-", "- --max-racks 2", "- --max-racks 9223372036854775807")
  with_tool(() => {
    expect run_command(arguments, input: pair) == CommandResult { exit_code: 1, stdout }
  })
}

test "a rack that's fatal by itself still gets recipes for what can be saved" with scenarios {
  input = "prime 2\nracks east west\ndata a b in east\nparity mirror in west = a\n"
  stdout = """
    2 data blocks and 1 parity block in 2 racks. All sums are modulo 2.

    Smallest fatal combination (rack east): LOSES DATA
      1. a = mirror
         in rack east, which fetches mirror
      Traffic: 1 block across racks, 0 reads within a rack
        west -> east: 1
      Lost: b
      The survivors can't tell these data sets apart:
        every block = 0
        b = 1, every other block = 0

    Summary
      LOSES DATA  rack east
    Nothing is claimed about any other failure.

    """
  with_tool(() => {
    expect run_command("-", input: input) == CommandResult { exit_code: 1, stdout }
  })
}

test "each stripe that's lost has its own data sets" with scenarios {
  input = small_stripes(2)
  stdout = """
    8 data blocks and 4 parity blocks in 3 racks. All sums are modulo 257.

    Smallest fatal combination (racks r1, r2): LOSES DATA
      Lost: a1, b1, c1, d1, a2, b2, c2, d2
      The survivors can't tell these data sets apart:
        every block = 0
        a1 = 1, b1 = 255, c1 = 1, every other block = 0
        a1 = 2, b1 = 254, d1 = 1, every other block = 0
        a2 = 1, b2 = 255, c2 = 1, every other block = 0
        a2 = 2, b2 = 254, d2 = 1, every other block = 0

    Summary
      safe        any 1 of the 3 racks
      LOSES DATA  racks r1, r2
    Nothing is claimed about any other failure.

    """
  with_tool(() => {
    expect run_command("-", input: input) == CommandResult { exit_code: 1, stdout }
  })
}

test "data sets go stripe by stripe, and lost blocks in the order that they were declared"
    with scenarios {
  input = """
    prime 7
    racks east west
    data a x b y c in east
    parity q in west = x + 2*y
    parity p in west = a + b + c

    """
  stdout = """
    5 data blocks and 2 parity blocks in 2 racks. All sums are modulo 7.

    Smallest fatal combination (rack east): LOSES DATA
      Lost: a, x, b, y, c
      The survivors can't tell these data sets apart:
        every block = 0
        a = 6, b = 1, every other block = 0
        a = 6, c = 1, every other block = 0
        x = 5, y = 1, every other block = 0

    Summary
      LOSES DATA  rack east
    Nothing is claimed about any other failure.

    """
  with_tool(() => {
    expect run_command("-", input: input) == CommandResult { exit_code: 1, stdout }
  })
}

test "one stripe is lost while another is rebuilt, and a third is untouched" with scenarios {
  input = """
    prime 5
    racks r1 r2 r3
    data a b in r1
    data c in r3
    parity pa in r2 = 2*a
    parity pb in r2 = b
    parity pc in r2 = c
    failure storm = r1 pb

    """
  stdout = """
    3 data blocks and 3 parity blocks in 3 racks. All sums are modulo 5.

    Failure storm (rack r1, block pb): LOSES DATA
      1. a = -2*pa
         in rack r1, which fetches pa
      Traffic: 1 block across racks, 0 reads within a rack
        r2 -> r1: 1
      Lost: b, pb
      The survivors can't tell these data sets apart:
        every block = 0
        b = 1, pb = 1, every other block = 0

    Summary
      LOSES DATA  failure storm
    Nothing is claimed about any other failure.

    """
  with_tool(() => {
    expect run_command("- --max-racks 0", input: input) == CommandResult { exit_code: 1, stdout }
  })
}

test "a data set that changes every block says nothing of any other" with scenarios {
  input = """
    prime 2
    racks east west
    data a in east
    parity p in west = a

    """
  stdout = """
    1 data block and 1 parity block in 2 racks. All sums are modulo 2.

    Smallest fatal combination (racks east, west): LOSES DATA
      Lost: a, p
      The survivors can't tell these data sets apart:
        every block = 0
        a = 1, p = 1

    Summary
      safe        any 1 of the 2 racks
      LOSES DATA  racks east, west
    Nothing is claimed about any other failure.

    """
  with_tool(() => {
    expect run_command("-", input: input) == CommandResult { exit_code: 1, stdout }
  })
}

test "data with no parity has a data set for each block" with scenarios {
  input = """
    prime 3
    racks spare full
    data a b c in full

    """
  stdout = """
    3 data blocks and 0 parity blocks in 2 racks. All sums are modulo 3.

    Smallest fatal combination (rack full): LOSES DATA
      Lost: a, b, c
      The survivors can't tell these data sets apart:
        every block = 0
        a = 1, every other block = 0
        b = 1, every other block = 0
        c = 1, every other block = 0

    Summary
      LOSES DATA  rack full
    Nothing is claimed about any other failure.

    """
  with_tool(() => {
    expect run_command("-", input: input) == CommandResult { exit_code: 1, stdout }
  })
}
