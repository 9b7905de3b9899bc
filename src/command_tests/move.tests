// What --move does: new homes, then the check of the next failure, and then full racks.
import random
import server/scenarios { CommandResult, run_command }
import ../main { summary_in, with_tool }
import ../model

fn sections_in(stdout: Str, opening: Str) -> List<Text> {
  stdout.split_text("\n\n").filter_map(part => part.strip_prefix(opening)).map(rest => "{rest}")
}

test "each move counts toward the next block's home" with scenarios {
  input = """
    prime 7
    racks r1 r2 r3 r4
    data a b c in r1
    parity a2 in r2 = a
    parity b2 in r2 = 2*b
    parity c2 in r3 = c
    failure storm = r1

    """
  stdout = """
    3 data blocks and 3 parity blocks in 4 racks. All sums are modulo 7.

    Failure storm (rack r1): loses nothing
      1. a = a2
         in rack r4 instead of r1, which fetches a2
      2. b = -3*b2
         in rack r3 instead of r1, which fetches b2
      3. c = c2
         in rack r4 instead of r1, which fetches c2
      Traffic: 3 blocks across racks, 0 reads within a rack
        r2 -> r3: 1
        r2 -> r4: 1
        r3 -> r4: 1

    Summary
      safe        failure storm
    Nothing is claimed about any other failure.

    """
  with_tool(() => {
    expect run_command("- --move --max-racks 0", input: input) == CommandResult { stdout }
  })
}

test "a later recipe fetches a moved block from its new home" with scenarios {
  input = """
    prime 11
    racks r1 r2 r3 r4
    data a b in r1
    data c in r2
    parity p in r2 = a + c
    parity q in r3 = a + b
    failure storm = r1

    """
  stdout = """
    3 data blocks and 2 parity blocks in 4 racks. All sums are modulo 11.

    Failure storm (rack r1): loses nothing
      1. a = -c + p
         in rack r4 instead of r1, which fetches c, p
      2. b = -a + q
         in rack r3 instead of r1, which fetches a
      Traffic: 3 blocks across racks, 1 read within a rack
        r4 -> r3: 1
        r2 -> r4: 2

    Summary
      safe        failure storm
    Nothing is claimed about any other failure.

    """
  with_tool(() => {
    expect run_command("- --move --max-racks 0", input: input) == CommandResult { stdout }
  })
}

test "a lost block gets no home, and a failed block whose rack is up stays there" with scenarios {
  input = """
    prime 5
    racks r1 r2 r3 r4
    data b a in r1
    data c in r2
    parity pa in r2 = 2*a
    parity pb in r2 = b
    parity pc in r3 = c
    failure storm = r1 pb c

    """
  stdout = """
    3 data blocks and 3 parity blocks in 4 racks. All sums are modulo 5.

    Failure storm (rack r1, block pb, block c): LOSES DATA
      1. a = -2*pa
         in rack r4 instead of r1, which fetches pa
      2. c = pc
         in rack r2, which fetches pc
      Traffic: 2 blocks across racks, 0 reads within a rack
        r3 -> r2: 1
        r2 -> r4: 1
      Lost: b, pb
      The survivors can't tell these data sets apart:
        every block = 0
        b = 1, pb = 1, every other block = 0

    Summary
      LOSES DATA  failure storm
    Nothing is claimed about any other failure.

    """
  with_tool(() => {
    expect run_command("- --move --max-racks 0", input: input)
      == CommandResult { exit_code: 1, stdout }
  })
}

test "a fatal combination moves its blocks, unless no rack is up" with scenarios {
  (racks, place) = each(("east", "east"), ("east west", "west instead of east"))
  input = "prime 3\nracks {racks}\ndata a in east\nparity zero in east = 3*a\n"
  stdout = """
    Smallest fatal combination (rack east): LOSES DATA
      1. zero = 0
         in rack {place}, which fetches nothing
      Traffic: 0 blocks across racks, 0 reads within a rack
      Lost: a
    """
  with_tool(() => {
    run = run_command("- --move", input: input)
    expect run.stdout.contains(stdout) and run.exit_code == 1
  })
}

test "a listed failure of every rack moves nothing" with scenarios {
  input = """
    prime 3
    racks r1 r2
    data a in r1
    parity z in r2 = a + 2*a
    failure f = r2 r1

    """
  stdout = """
    1 data block and 1 parity block in 2 racks. All sums are modulo 3.

    Failure f (rack r2, rack r1): LOSES DATA
      1. z = 0
         in rack r2, which fetches nothing
      Traffic: 0 blocks across racks, 0 reads within a rack
      Lost: a
      The survivors can't tell these data sets apart:
        every block = 0
        a = 1, every other block = 0

    Summary
      LOSES DATA  failure f
    Nothing is claimed about any other failure.

    """
  with_tool(() => {
    expect run_command("- --move --max-racks 0", input: input)
      == CommandResult { exit_code: 1, stdout }
  })
}

test "the next failure is checked after a rack's, but not after a block's" with scenarios {
  input = """
    prime 257
    racks r1 r2 r3 spare
    data a in r1
    data b in r2
    parity p in r3 = a + b
    failure storm = r2
    failure disk = a

    """
  stdout = """
    2 data blocks and 1 parity block in 4 racks. All sums are modulo 257.

    Failure storm (rack r2): loses nothing
      1. b = -a + p
         in rack spare instead of r2, which fetches a, p
      Traffic: 2 blocks across racks, 0 reads within a rack
        r1 -> spare: 1
        r3 -> spare: 1

    Failure disk (block a): loses nothing
      1. a = -b + p
         in rack r1, which fetches b, p
      Traffic: 2 blocks across racks, 0 reads within a rack
        r2 -> r1: 1
        r3 -> r1: 1

    Summary
      safe        failure storm
      safe        after storm, any 1 of the 3 racks left
      safe        failure disk
      safe        any 1 of the 4 racks
    Nothing is claimed about any other failure.

    """
  with_tool(() => {
    expect run_command("- --move --max-racks 1", input: input) == CommandResult { stdout }
  })
}

test "the next fatal combination gets a section, with its own moves" with scenarios {
  input = """
    prime 257
    racks r1 r2 r3
    data a in r1
    data b in r2
    parity p in r3 = a + b
    data c in r1
    parity m in r3 = c
    failure storm = r2

    """
  stdout = """
    3 data blocks and 2 parity blocks in 3 racks. All sums are modulo 257.

    Failure storm (rack r2): loses nothing
      1. b = -a + p
         in rack r1 instead of r2, which fetches p
      Traffic: 1 block across racks, 1 read within a rack
        r3 -> r1: 1

    After storm, smallest fatal combination (rack r1): LOSES DATA
      1. c = m
         in rack r3 instead of r1, which fetches nothing
      Traffic: 0 blocks across racks, 1 read within a rack
      Lost: a, b
      The survivors can't tell these data sets apart:
        every block = 0
        a = 256, b = 1, every other block = 0

    Smallest fatal combination (racks r1, r2): LOSES DATA
      1. c = m
         in rack r3 instead of r1, which fetches nothing
      Traffic: 0 blocks across racks, 1 read within a rack
      Lost: a, b
      The survivors can't tell these data sets apart:
        every block = 0
        a = 256, b = 1, every other block = 0

    Summary
      safe        failure storm
      LOSES DATA  after storm, rack r1
      safe        any 1 of the 3 racks
      LOSES DATA  racks r1, r2
    Nothing is claimed about any other failure.

    """
  with_tool(() => {
    expect run_command("- --move", input: input) == CommandResult { exit_code: 1, stdout }
  })
}

test "a next failure that loses data is enough for exit code 1" with scenarios {
  input = "prime 2\nracks east west\ndata a in east\nparity p in west = a\nfailure storm = east\n"
  summary = """
      safe        failure storm
      LOSES DATA  after storm, rack west
      safe        any 1 of the 2 racks

    """
  with_tool(() => {
    run = run_command("- --move --max-racks 1", input: input)
    expect summary_in(run.stdout) == summary and run.exit_code == 1
    expect run_command("- --max-racks 1", input: input).exit_code == 0
  })
}

test "what's said of the next failure is what a check of the printed layout says" (seed: u64)
    with scenarios {
  var rng = random.new(seed)
  (layout, storm) = model.random_outage(edit rng)
  input = model.file_for(layout, [model.listed("storm", storm)])
  arguments = "- --move --max-racks {rng.between(1, 4)}"

  with_tool(() => {
    told = run_command(arguments, input: input).stdout
    left = run_command("- --layout-after storm", input: input)
    if storm.racks.is_empty() or left.exit_code == 1 {
      expect not told.lower_ascii().contains("after storm")
      return
    }

    checked = run_command(arguments, input: left.stdout).stdout
    expect sections_in(told, "After storm, smallest") == sections_in(checked, "Smallest")

    rows = summary_in(told).lines().filter(row => row.contains("after storm, "))
    expect rows.map(row => row.replace("after storm, ", "").replace(" left", "") + "\n").join("")
      == summary_in(checked)
  })
}

test "a full rack gets no new block, but is read from and rebuilds its own" with scenarios {
  input = """
    prime 257
    racks r1 r2 r3 old spare
    full old r1
    data a in r1
    data b in r2
    parity p in r3 = a + b
    failure storm = r2
    failure disk = a

    """
  stdout = """
    2 data blocks and 1 parity block in 5 racks. All sums are modulo 257.

    Failure storm (rack r2): loses nothing
      1. b = -a + p
         in rack spare instead of r2, which fetches a, p
      Traffic: 2 blocks across racks, 0 reads within a rack
        r1 -> spare: 1
        r3 -> spare: 1

    Failure disk (block a): loses nothing
      1. a = -b + p
         in rack r1, which fetches b, p
      Traffic: 2 blocks across racks, 0 reads within a rack
        r2 -> r1: 1
        r3 -> r1: 1

    Summary
      safe        failure storm
      safe        after storm, any 1 of the 4 racks left
      safe        failure disk
      safe        any 1 of the 5 racks
    Nothing is claimed about any other failure.

    """
  with_tool(() => {
    expect run_command("- --move --max-racks 1", input: input) == CommandResult { stdout }
  })
}

test "a fatal combination's blocks pass over a full rack" with scenarios {
  input = "prime 3\nracks r1 r2 r3\nfull r3\ndata a b in r1\nparity m in r2 = a\n"
  stdout = """
    Smallest fatal combination (rack r1): LOSES DATA
      1. a = m
         in rack r2 instead of r1, which fetches nothing
    """
  with_tool(() => {
    run = run_command("- --move", input: input)
    expect run.stdout.contains(stdout) and run.exit_code == 1
  })
}

test "if every rack that's up is full, blocks still leave the down rack" with scenarios {
  input = """
    prime 7
    racks r1 r2 r3
    full r2 r3
    data a in r1
    parity m in r2 = a
    failure storm = r1

    """
  stdout = """
    prime 7
    racks r2 r3
    full r2 r3
    data a in r3
    parity m in r2 = a

    """
  with_tool(() => {
    run = run_command("- --move --max-racks 1", input: input)
    expect run.stdout.contains("in rack r3 instead of r1, which fetches m") and run.exit_code == 0
    expect run_command("- --layout-after storm", input: input) == CommandResult { stdout }
  })
}

test "a full rack is passed over after the next failure too, and counts in combinations"
    with scenarios {
  input = """
    prime 257
    racks r1 r2 r3 old
    data a in r1
    data b in r2
    parity p in r3 = a + b
    data c in r1
    parity m in r3 = c
    failure storm = r2
    full old

    """
  stdout = """
    3 data blocks and 2 parity blocks in 4 racks. All sums are modulo 257.

    Failure storm (rack r2): loses nothing
      1. b = -a + p
         in rack r1 instead of r2, which fetches p
      Traffic: 1 block across racks, 1 read within a rack
        r3 -> r1: 1

    After storm, smallest fatal combination (rack r1): LOSES DATA
      1. c = m
         in rack r3 instead of r1, which fetches nothing
      Traffic: 0 blocks across racks, 1 read within a rack
      Lost: a, b
      The survivors can't tell these data sets apart:
        every block = 0
        a = 256, b = 1, every other block = 0

    Summary
      safe        failure storm
      LOSES DATA  after storm, rack r1
      safe        any 1 of the 4 racks
    Nothing is claimed about any other failure.

    """
  with_tool(() => {
    expect run_command("- --move --max-racks 1", input: input)
      == CommandResult { exit_code: 1, stdout }
  })
}

test "without --move, marking racks as full changes nothing" (seed: u64) with scenarios {
  var rng = random.new(seed)
  (layout, storm) = model.random_outage(edit rng)
  marked = model.file_for(layout, [model.listed("storm", storm)])
    + "full r{rng.below(layout.racks.size)}\n"
  unmarked = marked.lines().filter(line => not line.starts_with("full ")).join("\n") + "\n"
  arguments = "- --max-racks {rng.below(4)}"

  with_tool(() => {
    run = run_command(arguments, input: marked)
    expect run.exit_code <= 1 and run == run_command(arguments, input: unmarked)
  })
}
