import random
import ./model

const opening = "prime 7\nracks east west\ndata a b in east\n"

fn mistake_in(text: Str) -> Text? {
  _ = parse(text) catch e { return e.message }
  none
}

test "reads every kind of line" {
  description = parse("""
    # A comment, and then a blank line.

    prime 7
    racks east rack-2.b
    full rack-2.b
    data a b in east  # Two at once.
    parity p in rack-2.b = a+2*b
    parity q in east = -3 * p - a
    failure storm = rack-2.b a a
    """)

  p: List<Term> = [Term { weight: 1, block: 0 }, Term { weight: 2, block: 1 }]
  q: List<Term> = [Term { weight: -3, block: 2 }, Term { weight: -1, block: 0 }]
  blocks: List<Block> = [
    Block { name: "a", rack: 0, sum: none },
    Block { name: "b", rack: 0, sum: none },
    Block { name: "p", rack: 1, sum: p },
    Block { name: "q", rack: 0, sum: q },
  ]
  racks: List<Rack> = [Rack { name: "east" }, Rack { name: "rack-2.b", is_full: true }]
  expect description.layout == Layout { prime: 7, racks: Frozen.of(racks), blocks }
  expect description.failures
    == [ListedFailure { name: "storm", failure: Failure { racks: [1], blocks: [0] } }]
}

test "a layout and its failures read back as they were written" (seed: u64) {
  var rng = random.new(seed)
  layout = model.random_layout(edit rng)
  failures = model.random_listed(edit rng, layout, rng.below(6))
  expect parse(model.file_for(layout, failures)) == Description { layout, failures }
}

test "a long failure keeps every rack and block, however they're mixed or repeated" {
  all = List.filled_by(300, at => Size(at))
  racks = all.map(at => "r{at}").join(" ")
  blocks = all.map(at => "b{at}").join(" ")
  mixed = all.map(at => "b{at} r0\tr{at} b0").join("  ")
  description = parse("prime 2\nracks {racks}\ndata {blocks} in r0\nfailure all = {mixed}")
  expect description.failures
    == [ListedFailure { name: "all", failure: Failure { racks: all, blocks: all } }]
}

test "full lines add up, and naming a rack twice is the same as once" {
  marks = each("full east north", "full north\nfull east", "full north east north\nfull east")
  racks = parse(opening + "racks north\n{marks}\nracks south").layout.racks
  expect racks.map(rack => rack.is_full) == [true, false, true, false]
}

test "a block can be named full" {
  layout = parse(opening + "data full in east\nparity p in west = full").layout
  expect layout.blocks[2].name == "full" and not layout.racks.any(rack => rack.is_full)
}

test "a file that was saved on Windows reads the same" {
  expect parse("\u{FEFF}" + opening.replace("\n", "\r\n")) == parse(opening)
}

test "a stray CR that hides nothing is only a space" {
  text = (opening + "# The end.\n").replace("\n", each("\r\r\n", "\n\r"))
  expect Description { ..parse(text), unended_line: none } == parse(opening)
}

// All that Unicode counts as the end of a line.
const line_ends: List<Text> = [
  "\n",
  "\r\n",
  "\r",
  "\u{B}",
  "\u{C}",
  "\u{85}",
  "\u{2028}",
  "\u{2029}",
]

test "however its lines end, a file is read in full or refused" (seed: u64) {
  var rng = random.new(seed)
  layout = model.random_layout(edit rng)
  failures = model.random_listed(edit rng, layout, rng.below(6))

  var text = "", is_plain = true
  for line in model.file_for(layout, failures).lines() {
    end = line_ends[rng.below(if rng.chance(0.2) { line_ends.size } else { 2 })]
    text.add("{line}{if rng.chance(0.5) { " # A comment." } else { "" }}{end}")
    is_plain = is_plain and end.ends_with("\n")
  }

  description = parse(text) catch _ {
    expect not is_plain
    return
  }

  expect description.layout == layout and description.failures == failures
}

test "a mistake is reported where it is" {
  (line, column, message) = each(
    ("disk c", 1, "expected prime, racks, full, data, parity or failure"),
    ("prime 7", 7, "the prime is already given"),
    ("racks", 6, "expected a name that starts with a letter"),
    ("racks north\rracks south", 12, "a line has to end with LF or CR LF"),
    ("racks a", 7, "a is already declared"),
    ("full", 5, "expected a name that starts with a letter"),
    ("full east north", 11, "north isn't declared above"),
    ("full east a", 11, "expected a rack, not a block"),
    ("full east, west", 10, "expected a name that starts with a letter"),
    ("data c c in east", 8, "c is already declared"),
    ("data in east", 6, "`in` can't be a name"),
    ("data c", 7, "expected `in` and a rack"),
    ("data c in eest", 11, "eest isn't declared above"),
    ("data c in a", 11, "expected a rack, not a block"),
    ("data c in east west", 16, "expected the end of the line"),
    ("parity p = a", 10, "expected `in` and a rack"),
    ("parity p in west", 17, "expected `=` and a sum"),
    ("parity p in west = a b", 22, "expected `+` or `-`"),
    ("parity p in west = a +", 23, "expected a name that starts with a letter"),
    ("parity p in west = a + 1", 25, "expected `*` and a block"),
    ("parity p in west = a + p", 24, "a parity can't be part of its own sum"),
    ("parity p in west = east", 20, "expected a block, not a rack"),
    ("parity p in west = 9223372036854775808*a", 20, "a number has to be below 2^63"),
    ("failure east", 13, "expected `=` and the racks or blocks that fail"),
    ("failure storm =", 16, "expected a name that starts with a letter"),
    ("failure storm = east, west", 21, "expected a name that starts with a letter"),
    ("failure storm = east west a b north", 31, "north isn't declared above"),
    ("failure storm = north", 17, "north isn't declared above"),
  )
  expect mistake_in(opening + line) == "line 4, column {column}: {message}"
}

expect mistake_in("prime 256") == "line 1, column 7: 256 isn't a prime"
expect mistake_in("prime 1") == "line 1, column 7: 1 isn't a prime"
expect mistake_in("prime -7") == "line 1, column 7: expected a number"
expect mistake_in("") == "there's no line such as `prime 257`"
expect mistake_in("prime 2") == "there are no data blocks"

expect mistake_in(opening + "failure f = a\nfailure f = b")
  == "line 5, column 9: there's already a failure named f"

test "a damaged file is refused, or names only what it declared" (position: u16, byte: u8?) {
  var bytes = concat([opening, "parity p in west = a - 2*b # sum\nfailure f = west a\n"])
  at = Int(position) % bytes.size
  if byte is some(new) { bytes[at] = new } else { bytes.truncate(at) }

  layout = parse(bytes.utf8_lossy()).layout catch _ { return }
  for index, block in layout.blocks {
    expect block.rack < layout.racks.size
    if block.sum is some(terms) { expect terms.all(term => term.block < index) }
  }
}
