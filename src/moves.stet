// Finds new homes for the blocks of racks that stay down.
import ./layout {
  Failure, Layout, ListedFailure, can_spare, has_same_equations, is_determined, taken_out,
}
import ./repair
import ./stripes

pub spec fn is_up(layout: Layout, failure: Failure, rack: Int) -> Bool {
  0 <= rack < layout.racks.size and not failure.racks.has(rack)
}

pub spec fn is_any_up(layout: Layout, failure: Failure) -> Bool {
  any rack in 0..layout.racks.size { is_up(layout, failure, rack) }
}

pub spec fn has_room(layout: Layout, failure: Failure, rack: Int) -> Bool {
  is_up(layout, failure, rack) and not layout.racks[rack].is_full
}

pub spec fn is_any_room(layout: Layout, failure: Failure) -> Bool {
  any rack in 0..layout.racks.size { has_room(layout, failure, rack) }
}

// Each block of a down rack that can be rebuilt is now in a rack that's up, if there is one, and
// that isn't full, unless they all are. Nothing else has changed.
pub spec fn is_moved(layout: Layout, failure: Failure, moved: Layout) -> Bool {
  has_same_equations(layout, moved)
    and moved.racks == layout.racks
    and every at, block in layout.blocks {
      if failure.racks.has(block.rack)
          and is_determined(layout, taken_out(layout, failure), at)
          and is_any_up(layout, failure) {
        is_up(layout, failure, moved.blocks[at].rack)
          and if is_any_room(layout, failure) { has_room(layout, failure, moved.blocks[at].rack) }
      } else {
        moved.blocks[at].rack == block.rack
      }
    }
}

// `moved` has those blocks in their new homes. It still has the down racks, and any lost blocks are
// still in them.
pub data Rehoming { moved: Layout, loses_data: Bool }

pub spec fn is_rehoming(layout: Layout, failure: Failure, rehoming: Rehoming) -> Bool {
  is_moved(layout, failure, rehoming.moved)
    and rehoming.loses_data == not can_spare(layout, taken_out(layout, failure))
}

pub fn rehome(layout: Layout, failure: Failure) -> Rehoming {
  claim is_rehoming(layout, failure, result)

  split = stripes.split(layout)
  is_saved = repair.recoverable(layout, split, layout.missing_after(failure))
  choices = possible_homes(layout, failure)
  var homes = layout.blocks.map(block => block.rack)
  var in_all = count_by_rack(layout, homes)
  for at, block in layout.blocks {
    if not (is_saved[at] and failure.racks.has(block.rack)) { continue }

    stripe = split.stripes[split.places[at].stripe]
    in_stripe = count_by_rack(layout, stripe.blocks.map(each => homes[each]))
    home = choices.min_by(rack => (in_stripe[rack], in_all[rack], rack)) else continue
    homes[at] = home
    in_all[home] += 1
  }

  Rehoming { moved: layout.rearranged(layout.racks, homes), loses_data: is_saved.has(false) }
}

// If every rack that's up is full, they take the blocks anyway. Passing over them all would leave
// recipes to run in a down rack.
fn possible_homes(layout: Layout, failure: Failure) -> List<Size> {
  claim result.is_empty() == not is_any_up(layout, failure)
  claim every rack in result {
    is_up(layout, failure, rack)
      and if is_any_room(layout, failure) { has_room(layout, failure, rack) }
  }

  up = racks_up(layout, failure)
  with_room = up.filter(rack => not layout.racks[rack].is_full)
  if with_room.is_empty() { up } else { with_room }
}

pub spec fn up_until(layout: Layout, failure: Failure, end: Int) -> [Int] {
  range_list(0, end).filter(rack => is_up(layout, failure, rack))
}

// It has the same blocks and sums, in just the racks that are up, which keep their names and marks.
// No full rack has gained a block, unless they're all full.
pub spec fn is_left_by(layout: Layout, failure: Failure, left: Layout) -> Bool {
  up = up_until(layout, failure, layout.racks.size)
  has_same_equations(layout, left)
    and left.racks.size == up.size
    and (every number, rack in up { layout.racks.get(rack) == left.racks[number] })
    and every at, block in layout.blocks {
      up.get(left.blocks[at].rack) is some(home)
        and (home == block.rack or failure.racks.has(block.rack))
        and if home != block.rack and is_any_room(layout, failure) {
          has_room(layout, failure, home)
        }
    }
}

// The layout once everything is rebuilt and the down racks are gone, or none if data is lost.
pub fn layout_left(layout: Layout, failure: Failure, rehoming: Rehoming) -> Layout? {
  proved require is_rehoming(layout, failure, rehoming)

  if rehoming.loses_data { return none }

  numbers = numbers_after(layout, failure)
  homes = rehoming.moved.blocks.map(block => {
    numbers[block.rack] else panic("no data survives the loss of every rack")
  })

  layout.rearranged(Frozen.of(racks_up(layout, failure).map(rack => layout.racks[rack])), homes)
}

// The same, for a caller that has no other use for the homes.
pub fn layout_after(layout: Layout, failure: Failure) -> Layout? {
  claim (result is not none) == can_spare(layout, taken_out(layout, failure))
  claim if result is some(left) { is_left_by(layout, failure, left) }

  layout_left(layout, failure, rehome(layout, failure))
}

// The failures that can follow this one, in the numbers of the layout that it leaves.
pub fn failures_after(
  layout: Layout,
  first: ListedFailure,
  all: [ListedFailure],
) -> List<ListedFailure> {
  numbers = numbers_after(layout, first.failure)
  var later = List<ListedFailure>()
  for other in all {
    failure = Failure {
      ..other.failure,
      racks: other.failure.racks.filter_map(rack => numbers[rack]),
    }

    if other.name == first.name or (failure.racks.is_empty() and failure.blocks.is_empty()) {
      continue
    }

    later.push(ListedFailure { name: other.name, failure })
  }

  later
}

// Each rack's number once the down racks are gone, or none if it's one of them.
fn numbers_after(layout: Layout, failure: Failure) -> List<Size?> {
  claim every rack, found in result {
    if found is some(number) {
      up_until(layout, failure, layout.racks.size).get(number) == rack
    }
  }

  var numbers = List<Size?>.filled(layout.racks.size, none)
  for number, rack in racks_up(layout, failure) { numbers[rack] = number }
  numbers
}

fn racks_up(layout: Layout, failure: Failure) -> List<Size> {
  claim result == up_until(layout, failure, layout.racks.size)

  var up = List<Size>()
  for rack in 0..layout.racks.size {
    if not failure.racks.has(rack) { up.push(rack) }
  }

  up
}

fn count_by_rack(layout: Layout, homes: [Size]) -> List<Int> {
  var counts = List.filled(layout.racks.size, 0)
  for home in homes { counts[home] += 1 }
  counts
}
