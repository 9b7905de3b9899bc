// These tests run the real main on a simulated machine.
import server/scenarios { CommandResult, run_command, start_command }

const pair = """
  prime 7
  racks east west north
  data a b in east
  parity p in west = a + b
  parity q in north = a + 2*b

  """

fn with_tool(scene: fn()) {
  mild = pair + "failure power = east"
  harsh = pair + "failure flood = east q"
  scenarios.run(main, autostart: false, files: [("mild", mild), ("harsh", harsh)], scene)
}

test "a failure that loses nothing gets its recipes" with scenarios {
  stdout = """
    2 data blocks and 2 parity blocks in 3 racks. All sums are modulo 7.

    Failure power (rack east): loses nothing
      1. a = 2*p - q
         in rack east, which fetches p, q
      2. b = -a + p
         in rack east, which fetches nothing
      Traffic: 2 blocks across racks, 2 reads within a rack
        west -> east: 1
        north -> east: 1

    Summary
      safe        failure power
    Nothing is claimed about any other failure.

    """
  with_tool(() => {
    expect run_command("mild --max-racks 0") == CommandResult { stdout }
  })
}

test "a failure that loses data gets its evidence, and exit code 1" with scenarios {
  stdout = """
    2 data blocks and 2 parity blocks in 3 racks. All sums are modulo 7.

    Failure flood (rack east, block q): LOSES DATA
      Lost: a, b, q
      The survivors can't tell these data sets apart:
        every block = 0
        a = 6, b = 1, q = 1, every other block = 0

    Summary
      LOSES DATA  failure flood
    Nothing is claimed about any other failure.

    """
  with_tool(() => {
    expect run_command("harsh --max-racks 0") == CommandResult { exit_code: 1, stdout }
  })
}

test "the smallest fatal combination comes with its evidence" with scenarios {
  stdout = """
    2 data blocks and 2 parity blocks in 3 racks. All sums are modulo 7.

    Smallest fatal combination (racks east, west): LOSES DATA
      Lost: a, b, p
      The survivors can't tell these data sets apart:
        every block = 0
        a = 2, b = 6, p = 1, every other block = 0

    Summary
      safe        any 1 of the 3 racks
      LOSES DATA  racks east, west
    Nothing is claimed about any other failure.

    """
  arguments = each("-", "- --max-racks 2", "- --max-racks 9223372036854775807")
  with_tool(() => {
    expect run_command(arguments, input: pair) == CommandResult { exit_code: 1, stdout }
  })
}

test "safety is claimed only up to the size that was checked" with scenarios {
  stdout = """
    2 data blocks and 2 parity blocks in 3 racks. All sums are modulo 7.

    Summary
      safe        any 1 of the 3 racks
    Nothing is claimed about any other failure.

    """
  with_tool(() => {
    expect run_command("- --max-racks 1", input: pair) == CommandResult { stdout }
  })
}

test "a rack that's fatal by itself still gets recipes for what can be saved" with scenarios {
  input = "prime 2\nracks east west\ndata a b in east\nparity mirror in west = a"
  stdout = """
    2 data blocks and 1 parity block in 2 racks. All sums are modulo 2.

    Smallest fatal combination (rack east): LOSES DATA
      1. a = mirror
         in rack east, which fetches mirror
      Traffic: 1 block across racks, 0 reads within a rack
        west -> east: 1
      Lost: b
      The survivors can't tell these data sets apart:
        every block = 0
        b = 1, every other block = 0

    Summary
      LOSES DATA  rack east
    Nothing is claimed about any other failure.

    """
  with_tool(() => {
    expect run_command("-", input: input) == CommandResult { exit_code: 1, stdout }
  })
}

test "a search that stops early says so" with scenarios {
  input = pair + "failure disk = a"
  with_tool(() => {
    expect run_command("- --tries 0", input: input).stdout.contains("more --tries may find")
    expect not run_command("-", input: input).stdout.contains("--tries")
  })
}

test "the options' defaults are those in README.md" with scenarios {
  with_tool(() => {
    help = run_command("--help").stdout
    (option, value) = each(("--max-racks", 2), ("--tries", 100_000))
    expect help.lines()
      .any(line => line.contains(option) and line.ends_with("({value} by default)"))
  })
}

test "input that can't be used gets exit code 2, and no report" with scenarios {
  with_tool(() => {
    expect run_command("x")
      == CommandResult { exit_code: 2, stderr: "rackcheck: \"x\": no such file or folder\n" }
    expect run_command("-", input: "prime 9")
      == CommandResult { exit_code: 2, stderr: "rackcheck: line 1, column 7: 9 isn't a prime\n" }
    expect run_command("").exit_code == 2
    expect run_command("mild --max-racks -1").exit_code == 2

    stderr = "rackcheck: nothing to check: the layout lists no failure, and --max-racks is 0\n"
    expect run_command("- --max-racks 0", input: pair) == CommandResult { exit_code: 2, stderr }
  })
}

test "a report that can't be written gets exit code 3" with scenarios {
  with_tool(() => {
    process = start_command("mild")
    process.close_output()
    expect process.wait_for_exit(1m) == 3
  })
}
