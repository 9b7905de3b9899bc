// Input that gets exit code 2, and no report or layout.
import random
import server/scenarios { CommandResult, run_command }
import ../main { pair, with_tool }
import ../model

fn cut_short_at(line: Int) -> CommandResult {
  advice = "so the file may be cut short. If it's whole, add a line end."
  CommandResult { exit_code: 2, stderr: "rackcheck: line {line} has no line end, {advice}\n" }
}

test "input that can't be used gets exit code 2, and no report" with scenarios {
  with_tool(files: [("mild", pair + "failure power = east\n")], () => {
    expect run_command("x")
      == CommandResult { exit_code: 2, stderr: "rackcheck: \"x\": no such file or folder\n" }
    expect run_command("-", input: "prime 9")
      == CommandResult { exit_code: 2, stderr: "rackcheck: line 1, column 7: 9 isn't a prime\n" }
    expect run_command("").exit_code == 2
    expect run_command("mild --max-racks -1").exit_code == 2

    stderr = "rackcheck: nothing to check: the layout lists no failure, and --max-racks is 0\n"
    expect run_command("- --max-racks 0", input: pair) == CommandResult { exit_code: 2, stderr }
  })
}

test "a mirror is refused with nothing to check, an unknown name or a false prime" with scenarios {
  mirror = "racks r1 r2\ndata a in r1\nparity m in r2 = a\n"
  (arguments, input, message) = each(
    (
      "- --max-racks 0",
      "prime 5\n{mirror}",
      "nothing to check: the layout lists no failure, and --max-racks is 0",
    ),
    ("- --layout-after quake", "prime 5\n{mirror}failure f = r1", "there's no failure named quake"),
    ("-", "prime 561\n{mirror}", "line 1, column 7: 561 isn't a prime"),
  )
  with_tool(() => {
    expect run_command(arguments, input: input)
      == CommandResult { exit_code: 2, stderr: "rackcheck: {message}\n" }
  })
}

test "a failure after a comment that ends with a lone CR isn't passed over" with scenarios {
  input = pair + "# The worst case:\rfailure flood = east west\n"
  stderr = "rackcheck: line 6, column 18: a line has to end with LF or CR LF\n"
  with_tool(() => {
    expect run_command("- --max-racks 1", input: input) == CommandResult { exit_code: 2, stderr }
  })
}

test "a full line has to name racks that are declared above it" with scenarios {
  (arguments, lines, message) = each(
    (
      "- --move",
      "data a in r1\nparity m in r2 = a\nfull m\n",
      "line 5, column 6: expected a rack, not a block",
    ),
    (
      "-",
      "full r3\nracks r3\ndata a in r1\nparity m in r2 = a\n",
      "line 3, column 6: r3 isn't declared above",
    ),
    (
      "-",
      "data a in r1\nfull # none yet\nparity m in r2 = a\n",
      "line 4, column 16: expected a name that starts with a letter",
    ),
  )
  with_tool(() => {
    expect run_command(arguments, input: "prime 7\nracks r1 r2\n{lines}")
      == CommandResult { exit_code: 2, stderr: "rackcheck: {message}\n" }
  })
}

test "a file whose last byte isn't LF is refused" with scenarios {
  mirror = "prime 5\nracks r1 r10\ndata a in r1\nparity m in r10 = a\n"
  (arguments, input, line) = each(
    ("- --max-racks 1", mirror + "failure f = r1 r1", 5),
    ("- --layout-after f", mirror + "failure f = r1\n# The second str", 6),
    ("- --layout-after f", mirror + "failure f = r1 r10", 5),
    ("- --move --max-racks 1", mirror.replace("\n", "\r\n") + "failure f = r1\r", 5),
    ("-", mirror + "\n  ", 6),
    ("-", mirror + "\r", 5),
  )
  with_tool(() => {
    expect run_command(arguments, input: input) == cut_short_at(line)
  })
}

test "with its last two bytes, the file that was cut short loses data" with scenarios {
  input = "prime 5\nracks r1 r10\ndata a in r1\nparity m in r10 = a\nfailure f = r1 r10\n"
  stdout = """
    1 data block and 1 parity block in 2 racks. All sums are modulo 5.

    Failure f (rack r1, rack r10): LOSES DATA
      Lost: a, m
      The survivors can't tell these data sets apart:
        every block = 0
        a = 1, m = 1

    Summary
      LOSES DATA  failure f
      safe        any 1 of the 2 racks
    Nothing is claimed about any other failure.

    """
  with_tool(() => {
    expect run_command("- --max-racks 1", input: input) == CommandResult { exit_code: 1, stdout }
  })
}

test "any other reason to refuse a file comes before its missing line end" with scenarios {
  (arguments, last_line, message) = each(
    ("-", "failure f = ea", "line 6, column 13: ea isn't declared above"),
    ("- --layout-after quake", "failure f = east", "there's no failure named quake"),
    (
      "- --max-racks 0",
      "# ",
      "nothing to check: the layout lists no failure, and --max-racks is 0",
    ),
  )
  with_tool(() => {
    expect run_command(arguments, input: pair + last_line)
      == CommandResult { exit_code: 2, stderr: "rackcheck: {message}\n" }
  })
}

test "wherever a line is cut, the file gets no verdict and no layout" (seed: u64) with scenarios {
  var rng = random.new(seed)
  (layout, storm) = model.random_outage(edit rng)
  endings: List<Text> = ["\n", "\r\n", " # Café ☕\n", "\n \t\n"]
  flood = model.random_failure(edit rng, layout)
  file = model.file_for(layout, [model.listed("storm", storm), model.listed("flood", flood)])
    .lines()
    .map(line => "{line}{endings[rng.below(endings.size)]}")
    .join("")
  arguments = each("-", "- --move", "- --layout-after storm")

  with_tool(() => {
    expect run_command(arguments, input: file).exit_code <= 1
    for _ in 0..10 {
      cut = file.bytes[..rng.below(file.size)]
      if cut.ends_with("\n") { continue }

      run = run_command(arguments, input: cut)
      expect run.exit_code == 2 and run.stdout == ""
      if run_command(arguments, input: concat([cut, "\n"])).exit_code <= 1 {
        expect run == cut_short_at(cut.count(byte => byte == '\n') + 1)
      }
    }
  })
}
