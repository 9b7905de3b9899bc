// A report's verdicts, and the exit code that they give.
import random
import server/scenarios { CommandResult, run_command }
import ../main { pair, summary_in, with_tool }
import ../model

test "safety is claimed only up to the size that was checked" with scenarios {
  stdout = """
    2 data blocks and 2 parity blocks in 3 racks. All sums are modulo 7.

    Summary
      safe        any 1 of the 3 racks
    Nothing is claimed about any other failure.

    """
  with_tool(() => {
    expect run_command("- --max-racks 1", input: pair) == CommandResult { stdout }
  })
}

test "one fatal failure gives exit code 1, wherever it's listed" with scenarios {
  fatal = each(0..4)
  var input: Text = pair, summary = ""
  for at in 0..4 {
    input.add(if at == fatal { "failure f{at} = p q a\n" } else { "failure f{at} = p q\n" })
    summary.add(
      if at == fatal { "  LOSES DATA  failure f{at}\n" } else { "  safe        failure f{at}\n" }
    )
  }

  with_tool(() => {
    run = run_command("- --max-racks 1", input: input)
    expect summary_in(run.stdout) == summary + "  safe        any 1 of the 3 racks\n"
    expect run.exit_code == 1
  })
}

test "the printed verdicts and the exit code agree with the model" (seed: u64) with scenarios {
  var rng = random.new(seed)
  layout = model.random_layout(edit rng)
  failures = model.random_listed(edit rng, layout, rng.between(1, 5))
  max_racks = rng.below(4)
  move = each(false, true)
  (titles, summary) = model.verdicts(layout, failures, max_racks, move)

  arguments = "- --max-racks {max_racks} --tries {each(0, 1000)}{if move { " --move" } else { "" }}"
  with_tool(() => {
    run = run_command(arguments, input: model.file_for(layout, failures))
    expect run.stdout.lines().filter(line => line.contains("): ")).join("\n") == titles.join("\n")
    expect summary_in(run.stdout) == summary
    expect run.exit_code == if summary.contains("LOSES DATA") { 1 } else { 0 }
    expect run.stderr == ""
  })
}
