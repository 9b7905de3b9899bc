import cli
import io
import system
import ./layout { Failure, Layout, ListedFailure }
import ./moves { Rehoming }
import ./parser { Description, Mistake }
import ./repair
import ./report
import ./sweep
import ./verdict {
  FailureVerdict, NextFailure, RacksVerdict, Scope, are_verdicts_on_racks, is_all_safe, is_safe,
  is_summary, is_verdict_on, stays_safe,
}

// Checks a storage layout against failures, and prints how to rebuild each block that can be.
// Exits with 1 if a failure that it checked loses data.
// A try is one step of the search for a cheaper recipe, and a large step counts as several.
// Once a failure has had many long searches, its later ones get fewer tries.
data Options {
  layout: cli.FileOrDash,
  max_racks: Count = 2,    // check every combination of up to N racks
  tries: Count = 100_000,  // how many tries the search for each recipe may take
  move: Bool,              // failed racks stay down, so rebuild their blocks in the others
  layout_after: Text?,     // print the layout that this failure leaves, in place of the report
}

type Count = Int where it >= 0

Options is cli.Cli { layout as "LAYOUT", layout_after as "--layout-after NAME" }

// The claims below write these out as numbers, so that a slip here can't change them too.
const exit_ok: u8 = 0
const exit_loses_data: u8 = 1
const exit_refused: u8 = 2
const exit_output_lost: u8 = 3

spec fn Options.scope(self) -> Scope { Scope { max_racks: @max_racks, move: @move } }

// With --move, the down racks' blocks have new homes. Without it, every block is where it was.
spec fn is_placed_as_asked(
  layout: Layout,
  failure: Failure,
  options: Options,
  moved: Layout,
) -> Bool {
  if options.move { moves.is_moved(layout, failure, moved) } else { moved == layout }
}

fn read_description(file: cli.FileOrDash) -> Description {
  // Bytes that aren't UTF-8 are harmless in a comment, and the parser refuses them elsewhere.
  parser.parse(io.reader_or_stdin(file.path()).read_all().utf8_lossy())
}

// What a run is to print.
type Job = report | layout_after(ListedFailure)

// Why a file that reads as a layout still can't be checked.
data Refusal { message: Text }

fn choose_job(description: Description, options: Options) -> Job {
  var job = Job.report
  if options.layout_after is some(name) {
    listed = description.failures.first_where(each => each.name == name)
      else fail Refusal { message: "there's no failure named {name}" }
    job = :layout_after(listed)
  } else if description.failures.is_empty() and options.max_racks == 0 {
    fail Refusal { message: "nothing to check: the layout lists no failure, and --max-racks is 0" }
  }

  // A missing line end is reported only if nothing else is wrong. The two refusals above depend on
  // the options, which the parser doesn't see, so a cut file is refused here and not there.
  if description.unended_line is some(line) {
    advice = "so the file may be cut short. If it's whole, add a line end."
    fail Refusal { message: "line {line} has no line end, {advice}" }
  }

  job
}

// Prints each result as soon as it's known, and returns whether anything loses data.
fn check_and_print(description: Description, options: Options) -> Bool {
  proved require description.unended_line is none
  claim before report.summary(shown, on_failures, on_racks) {
    shown == description.layout
      and is_summary(shown, description.failures, options.scope(), on_failures, on_racks)
  }

  claim if succeeds {
    result == not is_all_safe(description.layout, description.failures, options.scope())
  }

  layout = description.layout
  io.write_stdout(report.heading(layout))

  var on_failures = List<FailureVerdict>()
  for at, listed in description.failures {
    invariant on_failures.size == at and every done, verdict in on_failures {
      is_verdict_on(layout, description.failures[done], options.scope(), verdict)
    }

    on_failures.push(check_failure(layout, listed, options))
  }

  on_racks = check_racks(layout, options)
  io.write_stdout(report.summary(layout, on_failures, on_racks))
  not on_failures.all(each => each.is_all_safe()) or on_racks.any(each => each.loses_data())
}

fn check_failure(layout: Layout, listed: ListedFailure, options: Options) -> FailureVerdict {
  claim before report.of_failure(shown, named, moved, _) {
    shown == layout
      and named == listed
      and is_placed_as_asked(layout, listed.failure, options, moved)
  }

  claim if succeeds { is_verdict_on(layout, listed, options.scope(), result) }
  claim if succeeds {
    result.is_all_safe() == stays_safe(layout, listed.failure, options.scope())
  }

  outcome = print_repair(layout, :listed(listed), options)
  var next: NextFailure? = none
  if outcome.left is some(left) {
    next = NextFailure {
      racks: left.racks,
      on_racks: check_racks(left, options, after: listed.name),
    }
  }

  FailureVerdict { listed, loses_data: outcome.loses_data, next }
}

// `after` names the failure that left this layout, if it isn't the file's own.
fn check_racks(layout: Layout, options: Options, after: Text? = none) -> List<RacksVerdict> {
  claim before report.of_smallest_fatal(shown, _, racks, moved, _) {
    shown == layout and is_placed_as_asked(layout, Failure { racks }, options, moved)
  }

  claim if succeeds { are_verdicts_on_racks(layout, options.max_racks, result) }
  claim if succeeds {
    result.any(each => each.loses_data()) == not sweep.is_safe_up_to(layout, options.max_racks)
  }

  fatal = sweep.smallest_fatal(layout, options.max_racks)
  safe_size = if fatal is some(racks) { racks.size - 1 } else { options.max_racks }

  var verdicts = List<RacksVerdict>()
  if safe_size > 0 { verdicts.push(:safe_racks(safe_size)) }
  if fatal is some(racks) {
    _ = print_repair(layout, :smallest_fatal(racks, after), options)
    verdicts.push(:fatal_racks(racks))
  }

  verdicts
}

// What a section of the report is about.
type Section = listed(ListedFailure) | smallest_fatal(racks: List<Size>, after: Text?)

fn Section.failure(self) -> Failure {
  match self {
    :listed(listed) => listed.failure
    :smallest_fatal(racks, _) => Failure { racks }
  }
}

// `left` is the layout that the failure leaves, if the next failure is to be checked in it.
data Outcome { loses_data: Bool, left: Layout? }

// Chooses the homes, plans the repair and prints its section.
fn print_repair(layout: Layout, section: Section, options: Options) -> Outcome {
  proved require if section is :smallest_fatal(racks, _) { sweep.is_fatal(layout, racks) }

  failure = section.failure()
  rehoming: Rehoming? = if options.move { moves.rehome(layout, failure) } else { none }
  moved = rehoming?.moved else layout
  plan = repair.plan(moved, layout.missing_after(failure), options.tries)
  io.write_stdout(match section {
    :listed(listed) => report.of_failure(layout, listed, moved, plan)
    :smallest_fatal(racks, after) => report.of_smallest_fatal(layout, after, racks, moved, plan)
  })

  var left: Layout? = none
  if rehoming is some(homes) and not failure.racks.is_empty() {
    left = moves.layout_left(layout, failure, homes)
  }

  Outcome { loses_data: plan.loses_data(), left }
}

// Returns the exit code.
fn print_layout_after(description: Description, listed: ListedFailure) -> u8 {
  proved require description.unended_line is none
  proved require description.failures.first_where(each => each.name == listed.name) == listed
  claim before report.layout_file(shown, _) {
    moves.layout_after(description.layout, listed.failure) == shown
  }

  // A layout that one rack would break is printed only after a warning has been written.
  claim before report.layout_file(shown, _) {
    sweep.is_safe_up_to(shown, 1) or Stderr.write returned :done
  }

  claim if result <= 1 { (result == 0) == is_safe(description.layout, listed.failure) }

  left = moves.layout_after(description.layout, listed.failure) else {
    message = "failure {listed.name} loses data, so it leaves no layout"
    return report_error(exit_loses_data, message)
  }

  if sweep.smallest_fatal(left, 1) is some(fatal) {
    warning = "warning: in this layout, losing rack {left.racks[fatal[0]].name} loses data\n"
    if Stderr.write(warning) is not :done { return exit_output_lost }
  }

  others = moves.failures_after(description.layout, listed, description.failures)
  io.write_stdout(report.layout_file(left, others)) catch e { return report_lost_output(e) }
  exit_ok
}

fn report_error(exit_code: u8, message: Str) -> u8 {
  io.report(exit_code, "rackcheck: {system.unquoted_line(message)}")
}

fn report_lost_output(reason: io.Error) -> u8 {
  report_error(exit_output_lost, "the output is incomplete: {reason}")
}

// If cli printed the help and that failed, the exit code wouldn't be ours to choose.
fn print_help(lines: [LogLine]) -> u8 {
  io.write_stdout(lines.map(line => "{line}\n").join("")) catch e { return report_lost_output(e) }
  exit_ok
}

spec fn is_safe_as_asked(file: Description, asked: Options) -> Bool {
  match asked.layout_after {
    some(name) => file.failures.first_where(each => each.name == name) is some(listed)
      and is_safe(file.layout, listed.failure)
    none => is_all_safe(file.layout, file.failures, asked.scope())
  }
}

fn main() -> u8 {
  // Once the file is read, 0 means that all that was asked about is safe, and 1 that it isn't.
  claim every cli.read<Options>(_, _, _, _, _) returned asked {
    every read_description(_) returned file {
      if result <= 1 { (result == 0) == is_safe_as_asked(file, asked) }
    }
  }

  // Only --help gives one of those codes without the file being read.
  claim result > 1 or read_description returned _ or cli.read<Options> failed _
  claim if check_and_print returned _ { result <= 1 }
  claim if read_description failed _ { result == 2 }

  options = cli.read<Options>("rackcheck", prints_help: false) catch e {
    return if e.reason is :help { print_help(e.help) } else { cli.report(e) }
  }

  description = read_description(options.layout) catch e {
    return match e {
      Mistake(mistake) => report_error(exit_refused, mistake.message)
      io.Error(reason) => report_error(exit_refused, "{reason}")
    }
  }

  job = choose_job(description, options) catch e { return report_error(exit_refused, e.message) }
  match job {
    :layout_after(listed) => print_layout_after(description, listed)
    :report => {
      loses_data = check_and_print(description, options) catch e { return report_lost_output(e) }
      if loses_data { exit_loses_data } else { exit_ok }
    }
  }
}
