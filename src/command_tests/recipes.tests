// The recipes and traffic in a report.
import server/scenarios { CommandResult, run_command }
import ../main { pair, with_tool }

test "a failure that loses nothing gets its recipes" with scenarios {
  stdout = """
    2 data blocks and 2 parity blocks in 3 racks. All sums are modulo 7.

    Failure power (rack east): loses nothing
      1. a = 2*p - q
         in rack east, which fetches p, q
      2. b = -a + p
         in rack east, which fetches nothing
      Traffic: 2 blocks across racks, 2 reads within a rack
        west -> east: 1
        north -> east: 1

    Summary
      safe        failure power
    Nothing is claimed about any other failure.

    """
  with_tool(files: [("mild", pair + "failure power = east\n")], () => {
    expect run_command("mild --max-racks 0") == CommandResult { stdout }
  })
}

test "a search that stops early says so" with scenarios {
  input = pair + "failure disk = a\n"
  with_tool(() => {
    expect run_command("- --tries 0", input: input).stdout.contains("more --tries may find")
    expect not run_command("-", input: input).stdout.contains("--tries")
  })
}

test "with no tries, a recipe is still exact, and is marked" with scenarios {
  input = """
    prime 7
    racks r1 r2 r3
    data a in r1
    data b in r2
    parity p in r3 = a + b
    parity q in r3 = a + 2*b
    failure f = r1

    """
  stdout = """
    2 data blocks and 2 parity blocks in 3 racks. All sums are modulo 7.

    Failure f (rack r1): loses nothing
      1. a = -b + p
         in rack r1, which fetches b, p
         (exact, but more --tries may find a cheaper one)
      Traffic: 2 blocks across racks, 0 reads within a rack
        r2 -> r1: 1
        r3 -> r1: 1

    Summary
      safe        failure f
    Nothing is claimed about any other failure.

    """
  with_tool(() => {
    expect run_command("- --tries 0 --max-racks 0", input: input) == CommandResult { stdout }
  })
}

test "the cheapest recipe goes next, whichever stripe it's in" with scenarios {
  input = """
    prime 5
    racks r1 r2 r3
    data a in r1
    parity a1 in r2 = a
    parity a2 in r3 = a
    data b in r2
    parity b1 in r3 = b
    parity b2 in r2 = b
    data c in r3
    parity c1 in r1 = c
    parity c2 in r3 = c
    failure f = c b a a2

    """
  stdout = """
    3 data blocks and 6 parity blocks in 3 racks. All sums are modulo 5.

    Failure f (block c, block b, block a, block a2): loses nothing
      1. b = b2
         in rack r2, which fetches nothing
      2. c = c2
         in rack r3, which fetches nothing
      3. a = a1
         in rack r1, which fetches a1
      4. a2 = a
         in rack r3, which fetches a
      Traffic: 2 blocks across racks, 2 reads within a rack
        r2 -> r1: 1
        r1 -> r3: 1

    Summary
      safe        failure f
    Nothing is claimed about any other failure.

    """
  with_tool(() => {
    expect run_command("- --max-racks 0", input: input) == CommandResult { stdout }
  })
}

test "a sliding-window code is rebuilt from the window that needs the fewest fetches"
    with scenarios {
  input = """
    prime 2
    racks r0 r1 r2 r3
    data d0 in r0
    data d1 in r0
    data d2 in r0
    data d3 in r1
    data d4 in r1
    data d5 in r1
    data d6 in r2
    data d7 in r2
    parity p0 in r3 = d0 + d1 + d2
    parity p1 in r3 = d1 + d2 + d3
    parity p2 in r3 = d2 + d3 + d4
    parity p3 in r3 = d3 + d4 + d5
    parity p4 in r3 = d4 + d5 + d6
    parity p5 in r3 = d5 + d6 + d7
    parity p6 in r3 = d6 + d7 + d0
    parity p7 in r3 = d7 + d0 + d1
    failure f = d0

    """
  stdout = """
    8 data blocks and 8 parity blocks in 4 racks. All sums are modulo 2.

    Failure f (block d0): loses nothing
      1. d0 = d1 + d2 + p0
         in rack r0, which fetches p0
      Traffic: 1 block across racks, 2 reads within a rack
        r3 -> r0: 1

    Summary
      safe        failure f
    Nothing is claimed about any other failure.

    """
  with_tool(() => {
    expect run_command("- --max-racks 0", input: input) == CommandResult { stdout }
  })
}

test "a parity across stripes is used if it's the cheapest" with scenarios {
  input = """
    prime 7
    racks r1 r2 r3
    data a in r1
    data b in r2
    parity p in r3 = a + b
    data c in r2
    data d in r3
    parity q in r1 = c + d
    parity x in r1 = a + c
    failure f = a

    """
  stdout = """
    4 data blocks and 3 parity blocks in 3 racks. All sums are modulo 7.

    Failure f (block a): loses nothing
      1. a = -c + x
         in rack r1, which fetches c
      Traffic: 1 block across racks, 1 read within a rack
        r2 -> r1: 1

    Summary
      safe        failure f
      safe        any 1 of the 3 racks
    Nothing is claimed about any other failure.

    """
  with_tool(() => {
    expect run_command("- --max-racks 1", input: input) == CommandResult { stdout }
  })
}

test "a rack and a failure can be named full" with scenarios {
  input = """
    prime 7
    racks r1 full
    full full
    data a in full
    parity m in r1 = 2*a
    failure full = full

    """
  stdout = """
    1 data block and 1 parity block in 2 racks. All sums are modulo 7.

    Failure full (rack full): loses nothing
      1. a = -3*m
         in rack full, which fetches m
      Traffic: 1 block across racks, 0 reads within a rack
        r1 -> full: 1

    Summary
      safe        failure full
      safe        any 1 of the 2 racks
    Nothing is claimed about any other failure.

    """
  with_tool(() => {
    expect run_command("- --max-racks 1", input: input) == CommandResult { stdout }
  })
}

test "a file may have a byte-order mark, CR LF and the largest prime" with scenarios {
  lines = [
    "\u{FEFF}prime 9223372036854775783",
    "racks r1 r2",
    "data a in r1 # the only data",
    "parity m in r2 = 2*a",
    "failure f = r1",
  ]
  stdout = """
    1 data block and 1 parity block in 2 racks. All sums are modulo 9223372036854775783.

    Failure f (rack r1): loses nothing
      1. a = -4611686018427387891*m
         in rack r1, which fetches m
      Traffic: 1 block across racks, 0 reads within a rack
        r2 -> r1: 1

    Summary
      safe        failure f
      safe        any 1 of the 2 racks
    Nothing is claimed about any other failure.

    """
  with_tool(files: [("saved.layout", lines.join("\r\n") + "\r\n")], () => {
    expect run_command("saved.layout --max-racks 1") == CommandResult { stdout }
  })
}
