part of repair

spec fn the_known_are_determined(layout: Layout, missing: [Bool], unknown: [Bool]) -> Bool {
  unknown.size == layout.blocks.size and every block, is_unknown in unknown {
    if is_unknown { missing.get(block) == true } else { is_determined(layout, missing, block) }
  }
}

proof fn a_recipe_determines_its_block(layout: Layout, missing: [Bool], step: Recipe) {
  require is_exact(layout, step)
  require every term in step.terms { is_determined(layout, missing, term.block) }
  claim is_determined(layout, missing, step.block)

  prove every one: List<Int> {
    every other: List<Int> {
      if look_alike(layout, missing, one, other) { one.get(step.block) == other.get(step.block) }
    }
  } by {
    sum_same(step.terms, term => term_value(term, one), term => term_value(term, other))
  }
}

proof fn the_rest_is_beyond_repair(layout: Layout, missing: [Bool], unknown: [Bool], lost: Loss) {
  require the_known_are_determined(layout, missing, unknown), loss.is_shown(layout, lost)
  require every block: Size { lost.blocks.has(block) == (unknown.get(block) == true) }
  claim every block, is_unknown in unknown {
    is_determined(layout, missing, block) == not is_unknown
  }

  claim can_spare(layout, missing) == lost.blocks.is_empty()

  prove every values in lost.lookalikes { look_alike(layout, missing, values, lost.lookalikes[0]) }
  prove every block, is_unknown in unknown {
    is_determined(layout, missing, block) == not is_unknown
  }

  if lost.blocks.size > 0 { prove unknown.get(lost.blocks[0]) == true }
}
