// These tests run the real main on a simulated machine.
import server/scenarios { CommandResult, run_command, start_command }

const pair = """
  prime 7
  racks east west north
  data a b in east
  parity p in west = a + b
  parity q in north = a + 2*b

  """

fn with_tool(scene: fn()) {
  mild = pair + "failure power = east"
  harsh = pair + "failure flood = east q"
  scenarios.run(main, autostart: false, files: [("mild", mild), ("harsh", harsh)], scene)
}

test "a failure that loses nothing gets its recipes" with scenarios {
  stdout = """
    2 data blocks and 2 parity blocks in 3 racks. All sums are modulo 7.

    Failure power (rack east): loses nothing
      1. a = 2*p - q
         in rack east, which fetches p, q
      2. b = -a + p
         in rack east, which fetches nothing
      Traffic: 2 blocks across racks, 2 reads within a rack
        west -> east: 1
        north -> east: 1

    Summary
      safe        failure power
    Nothing is claimed about any other failure.

    """
  with_tool(() => { expect run_command("mild") == CommandResult { stdout } })
}

test "a failure that loses data gets its evidence, and exit code 1" with scenarios {
  stdout = """
    2 data blocks and 2 parity blocks in 3 racks. All sums are modulo 7.

    Failure flood (rack east, block q): LOSES DATA
      Lost: a, b, q
      The survivors can't tell these data sets apart:
        every block = 0
        a = 6, b = 1, q = 1, every other block = 0

    Summary
      LOSES DATA  failure flood
    Nothing is claimed about any other failure.

    """
  with_tool(() => {
    expect run_command("harsh") == CommandResult { exit_code: 1, stdout }
  })
}

test "a search that stops early says so" with scenarios {
  input = pair + "failure disk = a"
  with_tool(() => {
    expect run_command("- --tries 0", input: input).stdout.contains("more --tries may find")
    expect not run_command("-", input: input).stdout.contains("--tries")
  })
}

test "input that can't be used gets exit code 2, and no report" with scenarios {
  with_tool(() => {
    expect run_command("x")
      == CommandResult { exit_code: 2, stderr: "rackcheck: \"x\": no such file or folder\n" }
    expect run_command("-", input: "prime 9")
      == CommandResult { exit_code: 2, stderr: "rackcheck: line 1, column 7: 9 isn't a prime\n" }
    expect run_command("").exit_code == 2
  })
}

test "a report that can't be written gets exit code 3" with scenarios {
  with_tool(() => {
    process = start_command("mild")
    process.close_output()
    expect process.wait_for_exit(1m) == 3
  })
}
