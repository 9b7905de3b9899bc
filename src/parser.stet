// Reads a layout file, whose format is in README.md.
import scan { Scanner }
import ./layout { Block, Failure, Layout, ListedFailure, Rack, Term }
import ./modular { Modulus }

pub data Description {
  layout: Layout,
  failures: List<ListedFailure>,

  // The last line's number, if it doesn't end with LF. Such a file may be cut short, but it's main
  // that refuses it, since the refusals that depend on the options have to come first.
  unended_line: Int? = none,
}

// A mistake in the file. The message says where it is, if it's in one place.
pub data Mistake { message: Text }

pub fn parse(text: Str) -> Description {
  claim if succeeds { (result.unended_line is none) == text.ends_with("\n") }

  var draft = Draft {}
  for index, line in text.trim_prefix("\u{FEFF}").lines() {
    var scanner = scan.new(line, scan.Comments { line: "#" })
    draft.read_line(edit scanner) catch e {
      fail Mistake { message: "line {index + 1}, column {e.column}: {e.message}" }
    }
  }

  prime = draft.prime else fail Mistake { message: "there's no line such as `prime 257`" }
  if draft.blocks.is_empty() { fail Mistake { message: "there are no data blocks" } }

  layout = Layout { prime, racks: Frozen.of(draft.racks), blocks: draft.blocks }
  unended_line: Int? = if text.ends_with("\n") { none } else { text.count("\n") + 1 }
  Description { layout, failures: draft.failures, unended_line }
}

// Racks and blocks share their names, since a failure may list either.
type Named = rack(Size) | block(Size)

// What the lines so far have declared.
type Draft {
  prime: Modulus? = none,
  racks: List<Rack> = [],
  blocks: List<Block> = [],
  failures: List<ListedFailure> = [],
  names: Map<Text, Named> = Map(),
  failure_names: Set<Text> = Set(),
}

fn Draft.read_line(edit self, edit line: Scanner) {
  require_one_line(line.text)
  if line.skip_to_token() is none { return }

  start = line.offset()
  match line.eat_word(name_bytes) {
    "prime" => @read_prime(edit line)
    "racks" => @read_racks(edit line)
    "full" => @read_full(edit line)
    "data" => @read_data(edit line)
    "parity" => @read_parity(edit line)
    "failure" => @read_failure(edit line)
    else => fail line.error_at(start, "expected prime, racks, full, data, parity or failure")
  }

  if line.skip_to_token() is not none { fail line.error("expected the end of the line") }
}

// Editors disagree on whether these characters end a line. Either guess about the text after one
// could have us check something other than what the user sees.
fn require_one_line(text: Str) {
  var line = scan.new(text)
  _ = line.skip_to_token()
  _ = line.eat_chars_while(
    c => c is not '\r' | '\u{B}' | '\u{C}' | '\u{85}' | '\u{2028}' | '\u{2029}'
  )
  end = line.offset()
  if line.next() is not none and not line.rest.is_blank() {
    fail line.error_at(end, "a line has to end with LF or CR LF")
  }
}

// prime 257
fn Draft.read_prime(edit self, edit line: Scanner) {
  start = token_start(edit line)
  if @prime is not none { fail line.error("the prime is already given") }

  number = read_number(edit line)
  if number < 2 or not modular.is_prime(number) {
    fail line.error_at(start, "{number} isn't a prime")
  }

  @prime = number
}

// racks east west
fn Draft.read_racks(edit self, edit line: Scanner) {
  loop {
    name = @declare(edit line, :rack(@racks.size))
    @racks.push(Rack { name })
    if line.skip_to_token() is none { break }
  }
}

// full east west
fn Draft.read_full(edit self, edit line: Scanner) {
  loop {
    rack = @read_rack(edit line)
    @racks[rack].is_full = true
    if line.skip_to_token() is none { break }
  }
}

// data a b in east
fn Draft.read_data(edit self, edit line: Scanner) {
  var names = List<Text>()
  loop {
    names.push(@declare(edit line, :block(@blocks.size + names.size)))
    if line.eat_keyword("in", name_bytes) { break }
    if line.skip_to_token() is none { fail line.error("expected `in` and a rack") }
  }

  rack = @read_rack(edit line)
  for name in names { @blocks.push(Block { name, rack, sum: none }) }
}

// parity p in west = a - 2*b
fn Draft.read_parity(edit self, edit line: Scanner) {
  name = @declare(edit line, :block(@blocks.size))
  if not line.eat_keyword("in", name_bytes) { fail line.error("expected `in` and a rack") }
  rack = @read_rack(edit line)
  if not line.eat_token("=") { fail line.error("expected `=` and a sum") }

  var terms = List<Term>(), sign = read_sign(edit line) else 1
  loop {
    terms.push(@read_term(edit line, sign))
    if line.skip_to_token() is none { break }
    sign = read_sign(edit line) else fail line.error("expected `+` or `-`")
  }

  @blocks.push(Block { name, rack, sum: terms })
}

// failure storm = east b
fn Draft.read_failure(edit self, edit line: Scanner) {
  // It adds one failure, which has every rack and block whose name was read.
  claim if succeeds {
    @failures.last() is some(added)
      and @failures == old @failures + [added]
      and every Draft.look_up(_, _) returned named { is_part_of(added.failure, named) }
  }

  start = token_start(edit line)
  name = read_name(edit line)
  if @failure_names.has(name) {
    fail line.error_at(start, "there's already a failure named {name}")
  }

  if not line.eat_token("=") {
    fail line.error("expected `=` and the racks or blocks that fail")
  }

  var failure = Failure { racks: [] }
  loop {
    match @look_up(edit line) {
      :rack(rack) => failure.racks.push_unique(rack)
      :block(block) => failure.blocks.push_unique(block)
    }

    if line.skip_to_token() is none { break }
  }

  @failure_names.add(name)
  @failures.push(ListedFailure { name, failure })
}

spec fn is_part_of(failure: Failure, named: Named) -> Bool {
  match named {
    :rack(rack) => failure.racks.has(rack)
    :block(block) => failure.blocks.has(block)
  }
}

fn Draft.read_term(self, edit line: Scanner, sign: Int) -> Term {
  var weight = sign
  if line.skip_to_token() is some('0'..='9') {
    weight *= read_number(edit line)
    if not line.eat_token("*") { fail line.error("expected `*` and a block") }
  }

  start = token_start(edit line)
  :block(block) = @look_up(edit line) else fail line.error_at(start, "expected a block, not a rack")
  if block == @blocks.size {
    fail line.error_at(start, "a parity can't be part of its own sum")
  }

  Term { weight, block }
}

fn Draft.read_rack(self, edit line: Scanner) -> Size {
  start = token_start(edit line)
  :rack(rack) = @look_up(edit line) else fail line.error_at(start, "expected a rack, not a block")
  rack
}

fn Draft.declare(edit self, edit line: Scanner, named: Named) -> Text {
  start = token_start(edit line)
  name = read_name(edit line)
  if @names.has(name) { fail line.error_at(start, "{name} is already declared") }
  @names[name] = named
  name
}

fn Draft.look_up(self, edit line: Scanner) -> Named {
  start = token_start(edit line)
  name = read_name(edit line)
  @names.get(name) else fail line.error_at(start, "{name} isn't declared above")
}

const name_bytes = ascii_set_where(c => c is 'a'..='z' | 'A'..='Z' | '0'..='9' | '_' | '-' | '.')
const digits = ascii_set("0123456789")

fn read_name(edit line: Scanner) -> Text {
  if line.skip_to_token() is not some('a'..='z' | 'A'..='Z') {
    fail line.error("expected a name that starts with a letter")
  }

  start = line.offset()
  name: Text = line.eat_word(name_bytes)
  if name == "in" { fail line.error_at(start, "`in` can't be a name") }
  name
}

fn read_number(edit line: Scanner) -> Int {
  if line.skip_to_token() is not some('0'..='9') { fail line.error("expected a number") }

  start = line.offset()
  line.eat_word(digits).to_int() else fail line.error_at(start, "a number has to be below 2^63")
}

fn read_sign(edit line: Scanner) -> Int? {
  if line.eat_token("+") { 1 } else if line.eat_token("-") { -1 } else { none }
}

fn token_start(edit line: Scanner) -> Size {
  _ = line.skip_to_token()
  line.offset()
}
