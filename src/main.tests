// These tests run the real main on a simulated machine.
import random
import sim
import server/scenarios { CommandResult, run_command, start_command }
import ./model

pub const pair = """
  prime 7
  racks east west north
  data a b in east
  parity p in west = a + b
  parity q in north = a + 2*b

  """

pub fn with_tool(files: [(Str, [u8])] = [], scene: fn()) {
  scenarios.run(main, autostart: false, files: files, scene)
}

test "a failure that loses nothing gets its recipes" with scenarios {
  stdout = """
    2 data blocks and 2 parity blocks in 3 racks. All sums are modulo 7.

    Failure power (rack east): loses nothing
      1. a = 2*p - q
         in rack east, which fetches p, q
      2. b = -a + p
         in rack east, which fetches nothing
      Traffic: 2 blocks across racks, 2 reads within a rack
        west -> east: 1
        north -> east: 1

    Summary
      safe        failure power
    Nothing is claimed about any other failure.

    """
  with_tool(files: [("mild", pair + "failure power = east\n")], () => {
    expect run_command("mild --max-racks 0") == CommandResult { stdout }
  })
}

test "safety is claimed only up to the size that was checked" with scenarios {
  stdout = """
    2 data blocks and 2 parity blocks in 3 racks. All sums are modulo 7.

    Summary
      safe        any 1 of the 3 racks
    Nothing is claimed about any other failure.

    """
  with_tool(() => {
    expect run_command("- --max-racks 1", input: pair) == CommandResult { stdout }
  })
}

// Stripes of 4 + 2 blocks, which survive any one rack, and are all lost with r1 and r2.
pub fn small_stripes(count: Int) -> Text {
  var file = "prime 257\nracks r1 r2 r3\n"
  for n in 1..=count {
    file.add("data a{n} b{n} in r1\ndata c{n} d{n} in r2\n")
    file.add("parity p{n} in r3 = a{n} + b{n} + c{n} + d{n}\n")
    file.add("parity q{n} in r3 = a{n} + 2*b{n} + 3*c{n} + 4*d{n}\n")
  }

  file
}

pub fn summary_in(stdout: Str) -> Text {
  (_, some(summary)) = stdout.cut_text("\nSummary\n") else panic("there's no summary")
  summary.trim_suffix("Nothing is claimed about any other failure.\n")
}

test "one fatal failure gives exit code 1, wherever it's listed" with scenarios {
  fatal = each(0..4)
  var input: Text = pair, summary = ""
  for at in 0..4 {
    input.add(if at == fatal { "failure f{at} = p q a\n" } else { "failure f{at} = p q\n" })
    summary.add(
      if at == fatal { "  LOSES DATA  failure f{at}\n" } else { "  safe        failure f{at}\n" }
    )
  }

  with_tool(() => {
    run = run_command("- --max-racks 1", input: input)
    expect summary_in(run.stdout) == summary + "  safe        any 1 of the 3 racks\n"
    expect run.exit_code == 1
  })
}

test "the printed verdicts and the exit code agree with the model" (seed: u64) with scenarios {
  var rng = random.new(seed)
  layout = model.random_layout(edit rng)
  failures =
    List.filled_by(rng.between(1, 5), at => model.random_failure(edit rng, layout, "f{at}"))
  max_racks = rng.below(4)
  move = each(false, true)
  (titles, summary) = model.verdicts(layout, failures, max_racks, move)

  arguments = "- --max-racks {max_racks} --tries {each(0, 1000)}{if move { " --move" } else { "" }}"
  with_tool(() => {
    run = run_command(arguments, input: model.file_for(layout, failures))
    expect run.stdout.lines().filter(line => line.contains("): ")).join("\n") == titles.join("\n")
    expect summary_in(run.stdout) == summary
    expect run.exit_code == if summary.contains("LOSES DATA") { 1 } else { 0 }
    expect run.stderr == ""
  })
}

test "a search that stops early says so" with scenarios {
  input = pair + "failure disk = a\n"
  with_tool(() => {
    expect run_command("- --tries 0", input: input).stdout.contains("more --tries may find")
    expect not run_command("-", input: input).stdout.contains("--tries")
  })
}

test "the help is printed in full, with exit code 0" with scenarios {
  stdout = """
    usage: rackcheck [options] LAYOUT
    Checks a storage layout against failures, and prints how to rebuild each block that can be.
    Exits with 1 if a failure that it checked loses data.
    A try is one step of the search for a cheaper recipe, and a large step counts as several.
    Once a failure has had many long searches, its later ones get fewer tries.
      --max-racks N        check every combination of up to N racks (at least 0) (2 by default)
      --tries N            how many tries the search for each recipe may take (at least 0) (100000 by default)
      --move               failed racks stay down, so rebuild their blocks in the others
      --layout-after NAME  print the layout that this failure leaves, in place of the report
      -h, --help

    """
  with_tool(files: [("mild", pair + "failure power = east\n")], () => {
    expect run_command(each("--help", "-h", "mild --help")) == CommandResult { stdout }
  })
}

test "a report or help that can't be written gets exit code 3" with scenarios {
  with_tool(files: [("mild", pair + "failure power = east\n")], () => {
    process =
      start_command(each("mild", "mild --layout-after power", "--help", "-h", "mild --help"))
    process.close_output()
    expect process.wait_for_exit(1m) == 3
  })
}

test "a rack and a failure can be named full" with scenarios {
  input = """
    prime 7
    racks r1 full
    full full
    data a in full
    parity m in r1 = 2*a
    failure full = full

    """
  stdout = """
    1 data block and 1 parity block in 2 racks. All sums are modulo 7.

    Failure full (rack full): loses nothing
      1. a = -3*m
         in rack full, which fetches m
      Traffic: 1 block across racks, 0 reads within a rack
        r1 -> full: 1

    Summary
      safe        failure full
      safe        any 1 of the 2 racks
    Nothing is claimed about any other failure.

    """
  with_tool(() => {
    expect run_command("- --max-racks 1", input: input) == CommandResult { stdout }
  })
}

test "a sliding-window code is rebuilt from the window that's most at hand" with scenarios {
  input = """
    prime 2
    racks r0 r1 r2 r3
    data d0 in r0
    data d1 in r0
    data d2 in r0
    data d3 in r1
    data d4 in r1
    data d5 in r1
    data d6 in r2
    data d7 in r2
    parity p0 in r3 = d0 + d1 + d2
    parity p1 in r3 = d1 + d2 + d3
    parity p2 in r3 = d2 + d3 + d4
    parity p3 in r3 = d3 + d4 + d5
    parity p4 in r3 = d4 + d5 + d6
    parity p5 in r3 = d5 + d6 + d7
    parity p6 in r3 = d6 + d7 + d0
    parity p7 in r3 = d7 + d0 + d1
    failure f = d0

    """
  stdout = """
    8 data blocks and 8 parity blocks in 4 racks. All sums are modulo 2.

    Failure f (block d0): loses nothing
      1. d0 = d1 + d2 + p0
         in rack r0, which fetches p0
      Traffic: 1 block across racks, 2 reads within a rack
        r3 -> r0: 1

    Summary
      safe        failure f
    Nothing is claimed about any other failure.

    """
  with_tool(() => {
    expect run_command("- --max-racks 0", input: input) == CommandResult { stdout }
  })
}

test "a parity across stripes is used if it's the cheapest" with scenarios {
  input = """
    prime 7
    racks r1 r2 r3
    data a in r1
    data b in r2
    parity p in r3 = a + b
    data c in r2
    data d in r3
    parity q in r1 = c + d
    parity x in r1 = a + c
    failure f = a

    """
  stdout = """
    4 data blocks and 3 parity blocks in 3 racks. All sums are modulo 7.

    Failure f (block a): loses nothing
      1. a = -c + x
         in rack r1, which fetches c
      Traffic: 1 block across racks, 1 read within a rack
        r2 -> r1: 1

    Summary
      safe        failure f
      safe        any 1 of the 3 racks
    Nothing is claimed about any other failure.

    """
  with_tool(() => {
    expect run_command("- --max-racks 1", input: input) == CommandResult { stdout }
  })
}
