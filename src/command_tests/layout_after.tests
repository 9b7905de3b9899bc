// The layout that --layout-after prints, and its warning.
import random
import server/scenarios { CommandResult, run_command }
import ../main { pair, with_tool }
import ../model
import ../parser

fn warning_about(rack: Str) -> Text { "warning: in this layout, losing rack {rack} loses data\n" }

test "the layout after a failure is printed as a file, whatever the other options" with scenarios {
  input = """
    # Two stripes.
    prime 257
    racks r1 r2
    racks r3 r4
    data a b in r1
    data c in r2
    parity p in r3 = 256*a + 2*c + a + a
    parity q in r2 = 258*b + 0*b
    failure storm = r1
    failure flood = q r1 r3 r3
    failure again = r1

    """
  stdout = """
    prime 257
    racks r2 r3 r4
    data a in r4
    data b in r3
    data c in r2
    parity p in r3 = -a + 2*c + a + a
    parity q in r2 = b + 0*b
    failure flood = r3 q

    """
  with_tool(() => {
    expect run_command(
      "- --layout-after storm" + each("", " --move", " --max-racks 0 --tries 0"),
      input: input,
    ) == CommandResult { stdout }
  })
}

test "after a failure of single blocks, the layout is as it was" with scenarios {
  input = pair + "failure disk = b\nfailure flood = q north a east q\n"
  stdout = """
    prime 7
    racks east west north
    data a in east
    data b in east
    parity p in west = a + b
    parity q in north = a + 2*b
    failure flood = north east q a

    """
  with_tool(() => {
    expect run_command("- --layout-after disk", input: input) == CommandResult { stdout }
  })
}

test "there's no layout after a failure that loses data, or that isn't listed" with scenarios {
  input = """
    prime 257
    racks r1 r2 r3
    data a in r1
    data b in r2
    parity p in r3 = a + b
    failure storm = r2
    failure flood = r1 r2

    """
  lost = CommandResult {
    exit_code: 1,
    stderr: "rackcheck: failure flood loses data, so it leaves no layout\n",
  }

  unknown = CommandResult { exit_code: 2, stderr: "rackcheck: there's no failure named quake\n" }
  with_tool(() => {
    expect run_command("- --layout-after flood", input: input) == lost
    expect run_command("- --layout-after quake", input: input) == unknown
    expect run_command("- --layout-after quake --max-racks 0", input: pair) == unknown
  })
}

test "the printed layout reads back as the model's" (seed: u64) with scenarios {
  var rng = random.new(seed)
  (layout, storm) = model.random_outage(edit rng)
  others = model.random_listed(edit rng, layout, rng.below(4))
  input = model.file_for(layout, others + [model.listed("storm", storm)])

  with_tool(() => {
    run = run_command("- --layout-after storm", input: input)
    if model.loses_data(layout, model.all_data_sets(layout), storm) {
      expect run.exit_code == 1 and run.stdout == ""
      return
    }

    printed = parser.parse(run.stdout)
    expect run.exit_code == 0
    expect model.reduced(printed.layout) == model.reduced(model.left_by(layout, storm))

    // No combination is fatal before this one, by size and then by the order of the racks.
    fatal = model.fatal_combinations(printed.layout)[0]
    expect run.stderr
      == if fatal is [rack] { warning_about(printed.layout.racks[rack].name) } else { "" }

    down = storm.racks.map(rack => layout.racks[rack].name)
    expected = others
      .map(
        other => (
          other.name,
          model.names_in(layout, other.failure).filter(name => not down.has(name)),
        )
      )
      .filter(((_, names)) => not names.is_empty())
    expect printed.failures.map(
      other => (other.name, model.names_in(printed.layout, other.failure))
    ) == expected
  })
}

test "the printed layout passes over the full racks, and has one line for those that are up"
    with scenarios {
  input = """
    prime 7
    racks r1 r2 r3 r4 r5
    full r5 r1
    data a b in r1
    parity pa in r2 = a
    parity pb in r2 = 2*b
    full r3 r5
    failure storm = r1
    failure flood = pb r5 r1 a r2

    """
  stdout = """
    prime 7
    racks r2 r3 r4 r5
    full r3 r5
    data a in r4
    data b in r4
    parity pa in r2 = a
    parity pb in r2 = 2*b
    failure flood = r5 r2 pb a

    """
  with_tool(() => {
    expect run_command("- --layout-after storm", input: input) == CommandResult { stdout }
  })
}

test "if every rack that's left is full, the usual counts choose among them" with scenarios {
  input = """
    prime 7
    racks r1 r2 r3 r4
    full r4 r3 r2
    data a in r1
    parity m in r2 = a
    data b in r3
    parity n in r2 = b
    failure f = r1

    """
  stdout = """
    prime 7
    racks r2 r3 r4
    full r2 r3 r4
    data a in r4
    parity m in r2 = a
    data b in r3
    parity n in r2 = b

    """
  with_tool(() => {
    expect run_command("- --layout-after f", input: input) == CommandResult { stdout }
  })
}

test "no full line is printed once the full racks are down" with scenarios {
  input = """
    prime 7
    racks r1 r2 r3
    full r1
    data a in r1
    parity m in r3 = a
    failure storm = r1

    """
  stdout = """
    prime 7
    racks r2 r3
    data a in r2
    parity m in r3 = a

    """
  with_tool(() => {
    expect run_command("- --layout-after storm", input: input) == CommandResult { stdout }
  })
}

test "a move that puts a block beside its only parity gets a warning" with scenarios {
  input = """
    prime 5
    racks r1 r2 r3 r4
    data a in r2
    data b in r2
    data c in r1
    parity p in r3 = a
    parity q in r3 = b
    parity s in r4 = b + c
    failure f = r1

    """
  stdout = """
    prime 5
    racks r2 r3 r4
    data a in r2
    data b in r2
    data c in r4
    parity p in r3 = a
    parity q in r3 = b
    parity s in r4 = b + c

    """
  with_tool(() => {
    expect run_command("- --layout-after f", input: input)
      == CommandResult { stdout, stderr: warning_about("r4") }
  })
}

test "the warning names the first declared rack, whatever --max-racks is" with scenarios {
  input = """
    prime 5
    racks r1 west east
    full east
    data z in east
    data a in r1
    parity m in west = a
    failure f = r1

    """
  stdout = """
    prime 5
    racks west east
    full east
    data z in east
    data a in west
    parity m in west = a

    """
  with_tool(() => {
    expect run_command("- --layout-after f --max-racks 0", input: input)
      == CommandResult { stdout, stderr: warning_about("west") }
  })
}
