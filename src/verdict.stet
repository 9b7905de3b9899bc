// The lines of the summary, and what it takes for them to be true.
import ./layout { Failure, Layout, ListedFailure, Rack, can_spare, taken_out }
import ./moves
import ./sweep { is_fatal, is_safe_up_to }

// What was found for one of the file's failures.
pub data FailureVerdict { listed: ListedFailure, loses_data: Bool, next: NextFailure? }

// What was found in the racks that a failure left, which these verdicts number afresh.
pub data NextFailure { racks: Frozen<List<Rack>>, on_racks: List<RacksVerdict> }

pub fn FailureVerdict.is_all_safe(self) -> Bool {
  not @loses_data and not (@next is some(next) and next.on_racks.any(each => each.loses_data()))
}

// What was found for combinations of racks.
pub type RacksVerdict = safe_racks(size: Int) | fatal_racks(racks: List<Size>)

pub fn RacksVerdict.loses_data(self) -> Bool { self is :fatal_racks(_) }

// The options that decide what's checked.
pub spec data Scope { max_racks: Int, move: Bool }

pub spec fn is_safe(layout: Layout, failure: Failure) -> Bool {
  can_spare(layout, taken_out(layout, failure))
}

spec fn is_true(layout: Layout, verdict: RacksVerdict) -> Bool {
  match verdict {
    :safe_racks(size) => is_safe_up_to(layout, size)
    :fatal_racks(racks) => is_fatal(layout, racks) and is_safe_up_to(layout, racks.size - 1)
  }
}

// The verdicts go as far as `max_racks` or a fatal combination, and no further.
spec fn cover_racks(verdicts: [RacksVerdict], max_racks: Int) -> Bool {
  match verdicts {
    [] => max_racks == 0
    [:safe_racks(size)] => 0 < size == max_racks
    [:fatal_racks(racks)] => 1 == racks.size <= max_racks
    [:safe_racks(size), :fatal_racks(racks)] => 0 < size < max_racks and racks.size == size + 1
    else => false
  }
}

pub spec fn are_verdicts_on_racks(
  layout: Layout,
  max_racks: Int,
  verdicts: [RacksVerdict],
) -> Bool {
  cover_racks(verdicts, max_racks) and every verdict in verdicts { is_true(layout, verdict) }
}

// The layout in which the next failure is checked, if it is.
pub spec fn next_layout(layout: Layout, failure: Failure, scope: Scope) -> Layout? {
  if scope.move and not failure.racks.is_empty() {
    moves.layout_after(layout, failure)
  } else {
    none
  }
}

pub spec fn is_verdict_on(
  layout: Layout,
  listed: ListedFailure,
  scope: Scope,
  verdict: FailureVerdict,
) -> Bool {
  verdict.listed == listed
    and verdict.loses_data == not is_safe(layout, listed.failure)
    and match next_layout(layout, listed.failure, scope) {
      some(left) => verdict.next is some(next)
        and next.racks == left.racks
        and are_verdicts_on_racks(left, scope.max_racks, next.on_racks)
      none => verdict.next is none
    }
}

// There's a true verdict for each failure in turn, and then those for the racks.
pub spec fn is_summary(
  layout: Layout,
  failures: [ListedFailure],
  scope: Scope,
  on_failures: [FailureVerdict],
  on_racks: [RacksVerdict],
) -> Bool {
  on_failures.size == failures.size
    and (every at, listed in failures { is_verdict_on(layout, listed, scope, on_failures[at]) })
    and are_verdicts_on_racks(layout, scope.max_racks, on_racks)
}

pub spec fn stays_safe(layout: Layout, failure: Failure, scope: Scope) -> Bool {
  is_safe(layout, failure)
    and if next_layout(layout, failure, scope) is some(left) {
      is_safe_up_to(left, scope.max_racks)
    }
}

pub spec fn is_all_safe(layout: Layout, failures: [ListedFailure], scope: Scope) -> Bool {
  is_safe_up_to(layout, scope.max_racks)
    and every listed in failures { stays_safe(layout, listed.failure, scope) }
}
