// All that a stripe's plan depends on. Stripes of the same shape need only one search between them.
import ./layout { Layout, Term, is_data_set }
import ./plan { Plan, is_plan_for }
import ./recipe { are_for }
import ./stripes { Split, flags_in, is_split }

data Shape {
  sums: List<List<Term>?>,
  first_in_rack: List<Size>,  // for each block, the first one that's in the same rack
  missing: List<Bool>,
}

spec fn has_shape(layout: Layout, shape: Shape) -> Bool {
  shape.sums.size == layout.blocks.size
    and shape.first_in_rack.size == layout.blocks.size
    and every at, block in layout.blocks {
      shape.sums[at] == block.sum and every other, each in layout.blocks {
        (shape.first_in_rack[at] == shape.first_in_rack[other]) == (block.rack == each.rack)
      }
    }
}

fn Shape.new(layout: Layout, missing: [Bool]) -> Shape {
  claim has_shape(layout, result) and result.missing == missing

  var firsts = Map<Size, Size>(), first_in_rack = List<Size>()
  for at, block in layout.blocks {
    invariant every rack, first in firsts { layout.blocks.get(first)?.rack == rack }
    invariant first_in_rack.size == at
      and every done, first in first_in_rack { firsts.get(layout.blocks[done].rack) == first }

    first_in_rack.push(firsts.get_or_insert(block.rack, at))
  }

  Shape { sums: layout.blocks.map(block => block.sum), first_in_rack, missing }
}

// They have the same sums, and the same blocks together in a rack, whichever racks those are.
pub spec fn are_twins(one: Layout, other: Layout) -> Bool {
  one.prime == other.prime
    and one.blocks.size == other.blocks.size
    and every at, block in one.blocks {
      other.blocks[at].sum == block.sum and every second, each in one.blocks {
        (other.blocks[at].rack == other.blocks[second].rack) == (block.rack == each.rack)
      }
    }
}

// For each stripe, the first one that has its shape, or none if it's the first itself.
pub fn earlier_twins(layout: Layout, split: Split, missing: [Bool]) -> List<Size?> {
  proved require missing.size == layout.blocks.size and is_split(layout, split)
  claim result.size == split.stripes.size and every number, found in result {
    if found is some(twin) {
      twin < number
        and are_twins(split.stripes[twin].layout, split.stripes[number].layout)
        and flags_in(split.stripes[twin], missing) == flags_in(split.stripes[number], missing)
    }
  }

  var twins = List<Size?>(), first_of_shape = Map<Shape, Size>()
  for number, stripe in split.stripes {
    invariant every seen, first in first_of_shape {
      first < number
        and has_shape(split.stripes[first].layout, seen)
        and seen.missing == flags_in(split.stripes[first], missing)
    }

    shape = Shape(stripe.layout, stripe.part_of(missing))
    twin: Size? = first_of_shape.get(shape)
    if twin is none { first_of_shape[shape] = number }
    twins.push(twin)
  }

  twins
}

pub proof fn one_plan_does_for_both(one: Layout, other: Layout, missing: [Bool], plan: Plan) {
  require are_twins(one, other), is_plan_for(one, missing, plan), are_for(one, plan.recipes)
  claim is_plan_for(other, missing, plan) and are_for(other, plan.recipes)

  prove every values: List<Int> { is_data_set(one, values) == is_data_set(other, values) }
}
