// All that a stripe's plan depends on. Stripes of the same shape need only one search between them.
import ./layout { Layout, Term, is_data_set }
import ./plan { Plan, is_plan_for }
import ./recipe { are_for }

pub data Shape {
  sums: List<List<Term>?>,
  first_in_rack: List<Size>,  // for each block, the first one that's in the same rack
  missing: List<Bool>,
}

pub spec fn has_shape(layout: Layout, shape: Shape) -> Bool {
  shape.sums.size == layout.blocks.size
    and shape.first_in_rack.size == layout.blocks.size
    and every at, block in layout.blocks {
      shape.sums[at] == block.sum and every other, each in layout.blocks {
        (shape.first_in_rack[at] == shape.first_in_rack[other]) == (block.rack == each.rack)
      }
    }
}

pub fn Shape.new(layout: Layout, missing: [Bool]) -> Shape {
  claim has_shape(layout, result) and result.missing == missing

  var firsts = Map<Size, Size>(), first_in_rack = List<Size>()
  for at, block in layout.blocks {
    invariant every rack, first in firsts { layout.blocks.get(first)?.rack == rack }
    invariant first_in_rack.size == at
      and every done, first in first_in_rack { firsts.get(layout.blocks[done].rack) == first }

    first_in_rack.push(firsts.get_or_insert(block.rack, at))
  }

  Shape { sums: layout.blocks.map(block => block.sum), first_in_rack, missing }
}

pub proof fn one_plan_does_for_both(one: Layout, other: Layout, shape: Shape, plan: Plan) {
  require one.prime == other.prime, has_shape(one, shape), has_shape(other, shape)
  require is_plan_for(one, shape.missing, plan), are_for(one, plan.recipes)
  claim is_plan_for(other, shape.missing, plan) and are_for(other, plan.recipes)

  prove every values: List<Int> { is_data_set(one, values) == is_data_set(other, values) }
}
