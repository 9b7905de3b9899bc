// A slow model for tests. It does no algebra: it lists all that a small layout could store, and
// compares.
import random { Rng }
import ./layout { Block, Failure, Layout, ListedFailure, Rack, Term }

// A layout of up to 4 data and 4 parity blocks. Its sums may repeat a block, cancel out, or have
// weights that the prime divides, and its racks may be empty.
pub fn random_layout(edit rng: Rng) -> Layout {
  prime = [2, 3, 5][rng.below(3)]
  racks = random_racks(edit rng, at_least: 1)
  var data_left = rng.between(1, if prime == 5 { 3 } else { 4 }), parities_left = rng.between(0, 4)
  var blocks = List<Block>()
  while data_left + parities_left > 0 {
    var sum: List<Term>? = none
    if data_left > 0 and (blocks.is_empty() or parities_left == 0 or rng.chance(0.8)) {
      data_left -= 1
    } else {
      parities_left -= 1
      sum = List.filled_by(rng.between(1, 7), _ => {
        Term { weight: rng.between(-7, 7), block: rng.below(blocks.size) }
      })
    }

    blocks.push(Block { name: "b{blocks.size}", rack: rng.below(racks.size), sum })
  }

  Layout { prime, racks: Frozen.of(racks), blocks }
}

// A layout whose blocks are dealt out to three groups, and whose sums stay within a group.
pub fn random_stripes(edit rng: Rng, block_count: Size) -> Layout {
  racks = random_racks(edit rng, at_least: 3)
  var groups = List.filled(3, List<Size>()), blocks = List<Block>()
  for at in 0..block_count {
    edit group = groups[rng.below(3)]
    var sum: List<Term>? = none
    if not group.is_empty() and rng.chance(0.75) {
      sum = List.filled_by(rng.between(1, 4), _ => {
        Term { weight: rng.between(-7, 7), block: group[rng.below(group.size)] }
      })
    }

    group.push(at)
    blocks.push(Block { name: "b{at}", rack: rng.below(racks.size), sum })
  }

  Layout { prime: [2, 3][rng.below(2)], racks: Frozen.of(racks), blocks }
}

// Up to 6 racks, of which none, some or nearly all are full.
fn random_racks(edit rng: Rng, at_least: Size) -> List<Rack> {
  share = [0.0, 0.4, 0.9][rng.below(3)]
  List.filled_by(rng.between(at_least, 6), at => Rack { name: "r{at}", is_full: rng.chance(share) })
}

// From one rack or block up to all of them, in any order.
pub fn random_failure(edit rng: Rng, layout: Layout) -> Failure {
  share = [0.1, 0.3, 0.9][rng.below(3)]
  racks = random_positions(edit rng, layout.racks.size, share)
  var blocks = random_positions(edit rng, layout.blocks.size, share)
  if racks.is_empty() and blocks.is_empty() { blocks.push(rng.below(layout.blocks.size)) }
  Failure { racks, blocks }
}

pub fn listed(name: Str, failure: Failure) -> ListedFailure { ListedFailure { name, failure } }

// Failures named f0, f1 and so on.
pub fn random_listed(edit rng: Rng, layout: Layout, count: Size) -> List<ListedFailure> {
  List.filled_by(count, at => listed("f{at}", random_failure(edit rng, layout)))
}

// A layout and a failure. Half are the loss of one rack, which is the likeliest to leave blocks to
// move.
pub fn random_outage(edit rng: Rng) -> (Layout, Failure) {
  layout = if rng.chance(0.5) { random_stripes(edit rng, 10) } else { random_layout(edit rng) }
  failure = random_failure(edit rng, layout)
  if rng.chance(0.5) { return (layout, failure) }
  (layout, Failure { racks: [rng.below(layout.racks.size)] })
}

fn random_positions(edit rng: Rng, count: Size, share: F64) -> List<Size> {
  var positions = List<Size>()
  for at in 0..count {
    if rng.chance(share) { positions.push(at) }
  }

  rng.shuffle(edit positions)
  positions
}

// Many copies of a layout in the same racks, and a failure that does the same to each. The copies
// either follow one another, or take turns to declare a block.
pub fn copies(
  layout: Layout,
  failure: Failure,
  count: Size,
  take_turns: Bool,
) -> (Layout, Failure) {
  (copy_step, block_step) = if take_turns { (1, count) } else { (layout.blocks.size, 1) }
  var blocks = List.filled(count * layout.blocks.size, layout.blocks[0]), failed = List<Size>()
  for number in 0..count {
    places = List.filled_by(layout.blocks.size, at => Size(number * copy_step + at * block_step))
    for at, block in layout.blocks {
      sum = block.sum.map(terms => terms.map(term => Term { ..term, block: places[term.block] }))
      blocks[places[at]] = Block { name: "{block.name}.{number}", rack: block.rack, sum }
    }

    failed += failure.blocks.map(block => places[block])
  }

  (Layout { ..layout, blocks }, Failure { ..failure, blocks: failed })
}

// The layout file that a user would write.
pub fn file_for(layout: Layout, failures: [ListedFailure]) -> Text {
  var out = "prime {layout.prime}\nracks {layout.racks.map(rack => rack.name).join(" ")}\n"
  for rack in reverse layout.racks {
    if rack.is_full { out.add("full {rack.name}\n") }
  }

  for block in layout.blocks {
    place = "{block.name} in {layout.racks[block.rack].name}"
    if block.sum is some(terms) {
      parts = terms.map(term => {
        sign = if term.weight < 0 { "-" } else { "+" }
        "{sign} {term.weight.abs()}*{layout.blocks[term.block].name}"
      })

      out.add("parity {place} = {parts.join(" ")}\n")
    } else {
      out.add("data {place}\n")
    }
  }

  for each in failures {
    out.add("failure {each.name} = {names_in(layout, each.failure).join(" ")}\n")
  }

  out
}

pub fn names_in(layout: Layout, failure: Failure) -> List<Text> {
  failure.racks.map(rack => layout.racks[rack].name)
    + failure.blocks.map(block => layout.blocks[block].name)
}

pub fn total(terms: [Term], values: [Int], prime: Int) -> Int {
  terms.sum(term => term.weight * values[term.block]).floor_mod(prime)
}

pub fn all_data_sets(layout: Layout) -> List<List<Int>> {
  var sets: List<List<Int>> = [[]]
  for block in layout.blocks {
    var longer = List<List<Int>>()
    for values in sets {
      if block.sum is some(terms) {
        longer.push(values + [total(terms, values, layout.prime)])
      } else {
        for value in 0..layout.prime { longer.push(values + [value]) }
      }
    }

    sets = longer
  }

  sets
}

// Whether any two data sets that agree on the blocks that are read also agree on this block.
pub fn determines(sets: [List<Int>], is_read: [Bool], block: Size) -> Bool {
  var seen = Map<List<Int>, Int>()
  for values in sets {
    view = List.filled_by(values.size, at => if is_read[at] { values[at] } else { -1 })
    if seen.get_or_insert(view, values[block]) != values[block] { return false }
  }

  true
}

// Every way to pick some of `count` things, as a flag for each.
pub fn all_subsets(count: Size) -> List<List<Bool>> {
  List.filled_by(1 << count, bits => List.filled_by(count, at => (bits >> at) % 2 == 1))
}

// Whether some data block can't be told from what's left.
pub fn loses_data(layout: Layout, sets: [List<Int>], failure: Failure) -> Bool {
  var survives = layout.blocks.map(block => not failure.racks.has(block.rack))
  for block in failure.blocks { survives[block] = false }
  any at, block in layout.blocks { block.sum is none and not determines(sets, survives, at) }
}

// The smallest come first, and then those with the earliest racks.
pub fn fatal_combinations(layout: Layout) -> List<List<Size>> {
  sets = all_data_sets(layout)
  var fatal = List<List<Size>>()
  for is_down in all_subsets(layout.racks.size) {
    racks = List.filled_by(is_down.size, rack => Size(rack)).filter(rack => is_down[rack])
    if loses_data(layout, sets, Failure { racks }) { fatal.push(racks) }
  }

  fatal.sorted_by(racks => (racks.size, racks))
}

// The blocks that a chain of sums links to this one.
fn stripe_of(layout: Layout, start: Size) -> Set<Size> {
  var stripe = Set.of([start])
  for _ in layout.blocks {
    for at, block in layout.blocks {
      some(terms) = block.sum else continue
      linked = terms.map(term => term.block) + [at]
      if linked.any(each => stripe.has(each)) { stripe.extend(linked) }
    }
  }

  stripe
}

// The layout once the blocks of the down racks have their new homes. A full rack is the last
// resort.
pub fn moved(layout: Layout, failure: Failure) -> Layout {
  sets = all_data_sets(layout)
  var survives = layout.blocks.map(block => not failure.racks.has(block.rack))
  for block in failure.blocks { survives[block] = false }

  var blocks = copy layout.blocks
  for at, block in layout.blocks {
    if not failure.racks.has(block.rack) or not determines(sets, survives, at) { continue }

    stripe = stripe_of(layout, at)
    var offers = List<(Bool, Int, Int, Size)>()
    for rack in 0..layout.racks.size {
      if failure.racks.has(rack) { continue }
      of_stripe = stripe.count(each => blocks[each].rack == rack)
      in_all = blocks.count(each => each.rack == rack)
      offers.push((layout.racks[rack].is_full, of_stripe, in_all, rack))
    }

    if offers.min() is some((_, _, _, home)) { blocks[at].rack = home }
  }

  Layout { ..layout, blocks }
}

// The layout after a failure that loses nothing, without the down racks.
pub fn left_by(layout: Layout, failure: Failure) -> Layout {
  var racks = List<Rack>()
  for at, rack in layout.racks {
    if not failure.racks.has(at) { racks.push(rack) }
  }

  blocks = moved(layout, failure).blocks.map(block => {
    Block { ..block, rack: block.rack - failure.racks.count(down => down < block.rack) }
  })

  Layout { prime: layout.prime, racks: Frozen.of(racks), blocks }
}

// The same layout, with each weight from 0 to one below the prime.
pub fn reduced(layout: Layout) -> Layout {
  blocks = layout.blocks.map(block => {
    sum = block.sum.map(terms => {
      terms.map(term => Term { ..term, weight: term.weight.floor_mod(layout.prime) })
    })

    Block { ..block, sum }
  })

  Layout { ..layout, blocks }
}

// The first line of each section of a report, and the rows of its summary.
pub fn verdicts(
  layout: Layout,
  failures: [ListedFailure],
  max_racks: Int,
  move: Bool,
) -> (List<Text>, Text) {
  sets = all_data_sets(layout)
  var titles = List<Text>(), summary = ""
  for each in failures {
    ListedFailure { name, failure } = each
    is_fatal = loses_data(layout, sets, failure)
    parts =
      failure.racks.map(rack => "rack r{rack}") + failure.blocks.map(block => "block b{block}")
    verdict = if is_fatal { "LOSES DATA" } else { "loses nothing" }
    titles.push("Failure {name} ({parts.join(", ")}): {verdict}")
    summary.add(if is_fatal { "  LOSES DATA  " } else { "  safe        " })
    summary.add("failure {name}\n")
    if move and not is_fatal and not failure.racks.is_empty() {
      (title, rows) = verdicts_on_racks(left_by(layout, failure), max_racks, follows: name)
      titles += title
      summary += rows
    }
  }

  (title, rows) = verdicts_on_racks(layout, max_racks)
  (titles + title, summary + rows)
}

// The same for combinations of racks. `follows` names the failure that left this layout, if any.
fn verdicts_on_racks(layout: Layout, max_racks: Int, follows: Str? = none) -> (List<Text>, Text) {
  opening: Text = if follows is some(name) { "After {name}, smallest" } else { "Smallest" }
  after: Text = if follows is some(name) { "after {name}, " } else { "" }
  left = if follows is none { "" } else { " left" }

  var titles = List<Text>(), summary = ""
  fatal = fatal_combinations(layout)[0]
  safe_size = min(max_racks, fatal.size - 1)
  if safe_size > 0 {
    summary.add("  safe        {after}any {safe_size} of the {layout.racks.size} racks{left}\n")
  }

  if fatal.size <= max_racks {
    noun = if fatal.size == 1 { "rack" } else { "racks" }
    racks = "{noun} {fatal.map(rack => layout.racks[rack].name).join(", ")}"
    titles.push("{opening} fatal combination ({racks}): LOSES DATA")
    summary.add("  LOSES DATA  {after}{racks}\n")
  }

  (titles, summary)
}
