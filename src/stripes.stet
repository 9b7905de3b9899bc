// Splits a layout into stripes: groups of blocks that share no sum with any other. Nothing in one
// stripe says anything about another, so each can be checked as a small layout of its own.
import graph { UnionFind }
import ./layout {
  Block, Layout, Term, can_spare, is_data_set, is_determined, look_alike, weighted_sum, zeros,
}

part proofs/stripes

// A stripe's layout numbers its blocks afresh, and `blocks` has their numbers in the whole one.
pub data Stripe { layout: Layout, blocks: List<Size> }

// Which stripe a block is in, and its number there.
pub data Place { stripe: Size, block: Size }

pub data Split { stripes: List<Stripe>, places: List<Place> }

pub spec fn flags_in(stripe: Stripe, flags: [Bool]) -> [Bool] {
  stripe.blocks.map(block => flags.get(block) == true)
}

pub fn Stripe.part_of(self, flags: [Bool]) -> List<Bool> {
  proved require every block in @blocks { block < flags.size }
  claim result == flags_in(self, flags)

  @blocks.map(block => flags[block])
}

pub spec fn values_in(stripe: Stripe, values: [Int]) -> [Int] {
  stripe.blocks.map(block => values.get(block) else 0)
}

// The values of the whole layout that has these in one stripe, and 0 in the others.
pub spec fn among_zeros(split: Split, stripe: Int, values: [Int]) -> [Int] {
  split.places.map(place => if place.stripe == stripe { values.get(place.block) else 0 } else { 0 })
}

// They're the same sum, in the numbers of a stripe with these blocks and in those of the whole.
pub spec fn is_same_sum(blocks: [Size], inside: [Term], whole: [Term]) -> Bool {
  inside.size == whole.size and every at in 0..inside.size {
    inside[at].weight == whole[at].weight and blocks.get(inside[at].block) == whole[at].block
  }
}

spec fn is_same_block(blocks: [Size], inside: Block, whole: Block) -> Bool {
  inside.rack == whole.rack and match inside.sum {
    some(terms) => whole.sum is some(original) and is_same_sum(blocks, terms, original)
    none => whole.sum is none
  }
}

pub spec fn is_rising(numbers: [Size]) -> Bool {
  every later in 0..numbers.size {
    every earlier in 0..later { numbers[earlier] < numbers[later] }
  }
}

pub spec fn is_stripe_of(layout: Layout, stripe: Stripe) -> Bool {
  stripe.layout.prime == layout.prime
    and stripe.layout.racks.size == layout.racks.size
    and stripe.layout.blocks.size == stripe.blocks.size
    and is_rising(stripe.blocks)
    and every at, block in stripe.blocks {
      block < layout.blocks.size
        and is_same_block(stripe.blocks, stripe.layout.blocks[at], layout.blocks[block])
    }
}

// Each block is in just one of the stripes, at its place.
pub spec fn is_split(layout: Layout, split: Split) -> Bool {
  split.places.size == layout.blocks.size
    and (every stripe in split.stripes { is_stripe_of(layout, stripe) })
    and (every block, place in split.places {
      place.stripe < split.stripes.size
        and split.stripes[place.stripe].blocks.get(place.block) == block
    })
    and every number, stripe in split.stripes {
      every at, block in stripe.blocks {
        split.places[block].stripe == number and split.places[block].block == at
      }
    }
}

// The stripes are in the order of their first blocks.
pub fn split(layout: Layout) -> Split {
  claim is_split(layout, result)

  var members = List<List<Size>>(), places = List<Place>()
  firsts = first_blocks(layout)
  for block, first in firsts {
    invariant places.size == block and are_placed(members, places)
    invariant every done in 0..block { places[done].stripe == places[firsts[done]].stripe }

    if first == block { members.push([]) }
    stripe = if first == block { members.size - 1 } else { places[first].stripe }
    places.push(Place { stripe, block: members[stripe].size })
    members[stripe].push(block)
  }

  var stripes = List<Stripe>()
  for number, blocks in members {
    invariant stripes.size == number and every done, stripe in stripes {
      is_stripe_of(layout, stripe) and stripe.blocks == members[done]
    }

    stripes.push(cut_out(layout, places, blocks))
  }

  Split { stripes, places }
}

// For each block, the first block of its stripe.
fn first_blocks(layout: Layout) -> List<Size> {
  claim result.size == layout.blocks.size and every block, first in result { first <= block }
  claim every at, block in layout.blocks {
    if block.sum is some(terms) {
      every term in terms { result[term.block] == result[at] }
    }
  }

  var linked = UnionFind.new()
  for at, block in layout.blocks {
    if block.sum is some(terms) {
      for done, term in terms {
        invariant are_linked(layout, linked, at) and every each in 0..done {
          linked.smallest_in_set(terms[each].block) == linked.smallest_in_set(at)
        }

        _ = linked.union(at, term.block)
      }
    }
  }

  linked.labels(layout.blocks.size)
}

fn cut_out(layout: Layout, places: [Place], blocks: [Size]) -> Stripe {
  proved require places.size == layout.blocks.size and is_rising(blocks)
  proved require every block in blocks {
    block < layout.blocks.size
      and if layout.blocks[block].sum is some(terms) {
        every term in terms { blocks.get(places[term.block].block) == term.block }
      }
  }

  claim never panics
  claim is_stripe_of(layout, result) and result.blocks == blocks

  proof rising_numbers_fit(blocks, layout.blocks.size)
  inside = blocks.map(block => renumbered(layout.blocks[block], places))
  prove every at, block in inside { is_same_block(blocks, block, layout.blocks[blocks[at]]) }
  prove every at, block in inside {
    if block.sum is some(terms) {
      every term in terms { term.block < at }
    }
  }

  Stripe { layout: Layout { prime: layout.prime, racks: layout.racks, blocks: inside }, blocks }
}

fn renumbered(block: Block, places: [Place]) -> Block {
  sum = block.sum.map(terms => terms.map(term => Term { ..term, block: places[term.block].block }))
  Block { name: block.name, rack: block.rack, sum }
}
