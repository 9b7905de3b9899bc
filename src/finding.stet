// The lines of the summary, and what it takes for them to be true.
import ./layout { Failure, Layout, can_spare, taken_out }
import ./sweep { is_fatal, is_safe_up_to }

// What was found for one of the things that were checked.
pub type Finding =
  | listed(failure: Failure, loses_data: Bool)
  | safe_racks(size: Int)
  | fatal_racks(racks: List<Size>)

pub fn Finding.loses_data(self) -> Bool {
  match self {
    :listed(_, loses_data) => loses_data
    :safe_racks(_) => false
    :fatal_racks(_) => true
  }
}

pub spec fn is_safe(layout: Layout, failure: Failure) -> Bool {
  can_spare(layout, taken_out(layout, failure))
}

pub spec fn is_true(layout: Layout, finding: Finding) -> Bool {
  match finding {
    :listed(failure, loses_data) => loses_data == not is_safe(layout, failure)
    :safe_racks(size) => is_safe_up_to(layout, size)
    :fatal_racks(racks) => is_fatal(layout, racks) and is_safe_up_to(layout, racks.size - 1)
  }
}

// The findings go as far as `max_racks` or a fatal combination, and no further.
pub spec fn cover_racks(findings: [Finding], max_racks: Int) -> Bool {
  match findings {
    [] => max_racks == 0
    [:safe_racks(size)] => 0 < size == max_racks
    [:fatal_racks(racks)] => 1 == racks.size <= max_racks
    [:safe_racks(size), :fatal_racks(racks)] => 0 < size < max_racks and racks.size == size + 1
    else => false
  }
}

// There's a true finding for each failure in turn, and then for the combinations of racks.
pub spec fn is_summary(
  layout: Layout,
  failures: [Failure],
  max_racks: Int,
  findings: [Finding],
) -> Bool {
  (every finding in findings { is_true(layout, finding) })
    and failures.size <= findings.size
    and (every at, failure in failures { findings[at] is :listed(found, _) and found == failure })
    and cover_racks(findings[failures.size..], max_racks)
}

pub spec fn is_all_safe(layout: Layout, failures: [Failure], max_racks: Int) -> Bool {
  is_safe_up_to(layout, max_racks) and every failure in failures { is_safe(layout, failure) }
}
