// A value for each block, where only those that aren't 0 take up memory.
import ./layout { Layout }

pub data Entry { block: Size, value: Int }

// Every block that has no entry is 0.
pub type Sparse = List<Entry>

// The entries are for different blocks of the layout, in their order, and none is 0.
pub spec fn is_tidy(layout: Layout, entries: [Entry]) -> Bool {
  (every entry in entries { entry.block < layout.blocks.size and entry.value != 0 })
    and every later in 0..entries.size {
      every earlier in 0..later { entries[earlier].block < entries[later].block }
    }
}

pub spec fn value_at(entries: [Entry], block: Int) -> Int {
  entries.first_where(entry => entry.block == block)?.value else 0
}

pub spec fn in_full(layout: Layout, entries: [Entry]) -> [Int] {
  range_list(0, layout.blocks.size).map(block => value_at(entries, block))
}

pub fn of(layout: Layout, values: [Int]) -> Sparse {
  proved require values.size == layout.blocks.size
  claim is_tidy(layout, result) and in_full(layout, result) == values

  var entries = List<Entry>()
  for block, value in values {
    invariant is_tidy(layout, entries) and every entry in entries { entry.block < block }
    invariant every at in 0..block { value_at(entries, at) == values[at] }

    if value != 0 { entries.push(Entry { block, value }) }
  }

  entries
}
