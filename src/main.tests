// Runs the real main on a simulated machine. This file has the shared helpers, and the tests of the
// help and of lost output. Each other subject has a file in command_tests/.
import server/scenarios { CommandResult, run_command, start_command }

pub const pair = """
  prime 7
  racks east west north
  data a b in east
  parity p in west = a + b
  parity q in north = a + 2*b

  """

pub fn with_tool(files: [(Str, [u8])] = [], scene: fn()) {
  scenarios.run(main, autostart: false, files: files, scene)
}

// Stripes of 4 + 2 blocks, which survive any one rack, and are all lost with r1 and r2.
pub fn small_stripes(count: Int) -> Text {
  var file = "prime 257\nracks r1 r2 r3\n"
  for n in 1..=count {
    file.add("data a{n} b{n} in r1\ndata c{n} d{n} in r2\n")
    file.add("parity p{n} in r3 = a{n} + b{n} + c{n} + d{n}\n")
    file.add("parity q{n} in r3 = a{n} + 2*b{n} + 3*c{n} + 4*d{n}\n")
  }

  file
}

pub fn summary_in(stdout: Str) -> Text {
  (_, some(summary)) = stdout.cut_text("\nSummary\n") else panic("there's no summary")
  summary.trim_suffix("Nothing is claimed about any other failure.\n")
}

test "the help is printed in full, with exit code 0" with scenarios {
  stdout = """
    usage: rackcheck [options] LAYOUT
    Checks a storage layout against failures, and prints how to rebuild each block that can be.
    Exits with 1 if a failure that it checked loses data.
    A try is one step of the search for a cheaper recipe, and a large step counts as several.
    Once a failure has had many long searches, its later ones get fewer tries.
      --max-racks N        check every combination of up to N racks (at least 0) (2 by default)
      --tries N            how many tries the search for each recipe may take (at least 0) (100000 by default)
      --move               failed racks stay down, so rebuild their blocks in the others
      --layout-after NAME  print the layout that this failure leaves, in place of the report
      -h, --help

    """
  with_tool(files: [("mild", pair + "failure power = east\n")], () => {
    expect run_command(each("--help", "-h", "mild --help")) == CommandResult { stdout }
  })
}

test "a report or help that can't be written gets exit code 3" with scenarios {
  with_tool(files: [("mild", pair + "failure power = east\n")], () => {
    process =
      start_command(each("mild", "mild --layout-after power", "--help", "-h", "mild --help"))
    process.close_output()
    expect process.wait_for_exit(1m) == 3
  })
}
