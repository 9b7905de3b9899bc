// Words the results.
import ./layout { Layout, ListedFailure, Rack, Term, has_same_equations, taken_out }
import ./loss { Loss }
import ./plan { Plan, is_plan_for }
import ./recipe { Recipe }
import ./sparse { Entry }
import ./sweep { blocks_in }
import ./traffic
import ./verdict { FailureVerdict, RacksVerdict }

pub fn heading(layout: Layout) -> Text {
  data_blocks = layout.blocks.count(block => block.sum is none).with_noun("data block")
  parities = layout.blocks.count(block => block.sum is not none).with_noun("parity block")
  racks = layout.racks.size.with_noun("rack")
  "{data_blocks} and {parities} in {racks}. All sums are modulo {layout.prime}.\n"
}

// `moved` is the layout with each block in the rack where it's rebuilt.
pub fn of_failure(layout: Layout, listed: ListedFailure, moved: Layout, plan: Plan) -> Text {
  proved require has_same_equations(layout, moved)
  proved require is_plan_for(moved, taken_out(layout, listed.failure), plan)

  parts = listed.failure.racks.map(rack => "rack {layout.racks[rack].name}")
    + listed.failure.blocks.map(block => "block {layout.blocks[block].name}")
  "\nFailure {listed.name} ({parts.join(", ")}): " + of_plan(layout, moved, plan)
}

pub fn of_smallest_fatal(
  layout: Layout,
  after: Str?,
  racks: [Size],
  moved: Layout,
  plan: Plan,
) -> Text {
  proved require has_same_equations(layout, moved)
  proved require is_plan_for(moved, blocks_in(layout, racks), plan) and plan.loses_data()

  opening: Text = if after is some(name) { "After {name}, smallest" } else { "Smallest" }
  "\n{opening} fatal combination ({rack_names(layout.racks, racks)}): "
    + of_plan(layout, moved, plan)
}

fn of_plan(layout: Layout, moved: Layout, plan: Plan) -> Text {
  var out: Text = if plan.loses_data() { "LOSES DATA\n" } else { "loses nothing\n" }
  fetches = traffic.fetches(moved, plan.recipes)
  for step, recipe in plan.recipes {
    out.add(of_recipe(layout, moved, step, recipe, fetches[step]))
  }

  if not plan.recipes.is_empty() { out.add(of_traffic(moved, plan.recipes)) }
  if plan.loses_data() { out.add(of_loss(layout, plan.loss)) }
  out
}

fn of_recipe(layout: Layout, moved: Layout, step: Size, recipe: Recipe, fetches: [Size]) -> Text {
  block = layout.blocks[recipe.block]
  fetched: Text = if fetches.is_empty() { "nothing" } else { block_names(layout, fetches) }
  var out = "  {step + 1}. {block.name} = {of_sum(layout, recipe.terms)}\n"
  home = moved.blocks[recipe.block].rack
  out.add("     in rack {layout.racks[home].name}")
  if home != block.rack { out.add(" instead of {layout.racks[block.rack].name}") }
  out.add(", which fetches {fetched}\n")
  if not recipe.is_cheapest {
    out.add("     (exact, but more --tries may find a cheaper one)\n")
  }

  out
}

fn of_traffic(layout: Layout, recipes: [Recipe]) -> Text {
  flows = traffic.flows(layout, recipes)
  across = flows.sum(flow => flow.blocks)
  within = recipes.sum(recipe => recipe.terms.size) - across
  var out = "  Traffic: {across.with_noun("block")} across racks, {within.with_noun("read")} within a rack\n"
  for flow in flows {
    out.add("    {layout.racks[flow.from].name} -> {layout.racks[flow.to].name}: {flow.blocks}\n")
  }

  out
}

// Writes each weight as whichever of its values is nearest to 0, so that 256*a modulo 257 is -a.
fn of_sum(layout: Layout, terms: [Term]) -> Text {
  if terms.is_empty() { return "0" }

  var out = ""
  for index, term in terms {
    weight = term.weight.floor_mod(layout.prime)
    is_negative = weight > layout.prime / 2
    if index > 0 {
      out.add(if is_negative { " - " } else { " + " })
    }

    if index == 0 and is_negative { out.add("-") }

    size = if is_negative { layout.prime - weight } else { weight }
    if size != 1 { out.add("{size}*") }
    out.add(layout.blocks[term.block].name)
  }

  out
}

fn of_loss(layout: Layout, loss: Loss) -> Text {
  var out = "  Lost: {block_names(layout, loss.blocks)}\n"
  out.add("  The survivors can't tell these data sets apart:\n")
  for set in loss.lookalikes { out.add("    {of_data_set(layout, set)}\n") }
  out
}

fn of_data_set(layout: Layout, entries: [Entry]) -> Text {
  if entries.is_empty() { return "every block = 0" }

  var parts = entries.map(entry => "{layout.blocks[entry.block].name} = {entry.value}")
  if parts.size < layout.blocks.size { parts.push("every other block = 0") }
  parts.join(", ")
}

fn block_names(layout: Layout, blocks: [Size]) -> Text {
  blocks.map(block => layout.blocks[block].name).join(", ")
}

fn rack_names(all: [Rack], racks: [Size]) -> Text {
  noun = if racks.size == 1 { "rack" } else { "racks" }
  "{noun} {racks.map(rack => all[rack].name).join(", ")}"
}

pub fn summary(layout: Layout, on_failures: [FailureVerdict], on_racks: [RacksVerdict]) -> Text {
  var out = "\nSummary\n"
  for verdict in on_failures {
    name = verdict.listed.name
    out.add(row(verdict.loses_data, "failure {name}"))
    next = verdict.next else continue
    for later in next.on_racks {
      subject = subject_of(next.racks, "racks left", later)
      out.add(row(later.loses_data(), "after {name}, {subject}"))
    }
  }

  for verdict in on_racks {
    out.add(row(verdict.loses_data(), subject_of(layout.racks, "racks", verdict)))
  }

  out + "Nothing is claimed about any other failure.\n"
}

fn row(loses_data: Bool, subject: Str) -> Text {
  label = if loses_data { "LOSES DATA" } else { "safe" }
  "  {label.pad_end(10)}  {subject}\n"
}

fn subject_of(all: [Rack], noun: Str, verdict: RacksVerdict) -> Text {
  match verdict {
    :safe_racks(size) => "any {size} of the {all.size} {noun}"
    :fatal_racks(racks) => rack_names(all, racks)
  }
}

// A layout file, with a line for each block.
pub fn layout_file(layout: Layout, failures: [ListedFailure]) -> Text {
  var out = "prime {layout.prime}\nracks {layout.racks.map(rack => rack.name).join(" ")}\n"
  full = layout.racks.filter(rack => rack.is_full).map(rack => rack.name)
  if not full.is_empty() { out.add("full {full.join(" ")}\n") }

  for block in layout.blocks {
    place = "{block.name} in {layout.racks[block.rack].name}"
    out.add(match block.sum {
      some(terms) => "parity {place} = {of_sum(layout, terms)}\n"
      none => "data {place}\n"
    })
  }

  for listed in failures {
    names = listed.failure.racks.map(rack => layout.racks[rack].name)
      + listed.failure.blocks.map(block => layout.blocks[block].name)
    out.add("failure {listed.name} = {names.join(" ")}\n")
  }

  out
}
