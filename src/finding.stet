// The lines of the summary, and what it takes for them to be true.
import ./layout { Failure, Layout, can_spare, taken_out }
import ./sweep { is_fatal, is_safe_up_to }

// What was found for one of the file's failures.
pub data Verdict { failure: Failure, loses_data: Bool }

// What was found for combinations of racks.
pub type Finding = safe_racks(size: Int) | fatal_racks(racks: List<Size>)

pub fn Finding.loses_data(self) -> Bool { self is :fatal_racks(_) }

pub spec fn is_safe(layout: Layout, failure: Failure) -> Bool {
  can_spare(layout, taken_out(layout, failure))
}

spec fn is_true(layout: Layout, finding: Finding) -> Bool {
  match finding {
    :safe_racks(size) => is_safe_up_to(layout, size)
    :fatal_racks(racks) => is_fatal(layout, racks) and is_safe_up_to(layout, racks.size - 1)
  }
}

// The findings go as far as `max_racks` or a fatal combination, and no further.
spec fn cover_racks(findings: [Finding], max_racks: Int) -> Bool {
  match findings {
    [] => max_racks == 0
    [:safe_racks(size)] => 0 < size == max_racks
    [:fatal_racks(racks)] => 1 == racks.size <= max_racks
    [:safe_racks(size), :fatal_racks(racks)] => 0 < size < max_racks and racks.size == size + 1
    else => false
  }
}

pub spec fn are_findings(layout: Layout, max_racks: Int, findings: [Finding]) -> Bool {
  cover_racks(findings, max_racks) and every finding in findings { is_true(layout, finding) }
}

pub spec fn is_verdict_on(layout: Layout, failure: Failure, verdict: Verdict) -> Bool {
  verdict.failure == failure and verdict.loses_data == not is_safe(layout, failure)
}

// There's a true verdict for each failure in turn, and then the findings for the racks.
pub spec fn is_summary(
  layout: Layout,
  failures: [Failure],
  max_racks: Int,
  verdicts: [Verdict],
  findings: [Finding],
) -> Bool {
  verdicts.size == failures.size
    and (every at, failure in failures { is_verdict_on(layout, failure, verdicts[at]) })
    and are_findings(layout, max_racks, findings)
}

pub spec fn is_all_safe(layout: Layout, failures: [Failure], max_racks: Int) -> Bool {
  is_safe_up_to(layout, max_racks) and every failure in failures { is_safe(layout, failure) }
}
