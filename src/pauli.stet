// Patterns of the letters I, X, Y and Z, one for each position. Errors, checks and corrections are
// all such patterns. Signs and phases are ignored, since no parity depends on them.
part proofs/pauli

pub const max_positions = 10  // This limit comes from the spec.

pub type Positions = Int where 1 <= it <= max_positions

// Each letter takes two bits, with I = 0, X = 1, Y = 2 and Z = 3. The first position has the
// highest bits, so numeric order is alphabetical order.
pub type Pauli = Int where 0 <= it < 1 << (2 * max_positions)

// A number of patterns for each weight, from 0 up.
pub type Counts = [Int; max_positions + 1]

pub const no_counts: Counts = [0; max_positions + 1]

// The pattern that is I everywhere, and so changes nothing.
pub const identity: Pauli = 0

const letters = "IXYZ"
const low_bits = 0x5_5555  // The lower bit of every letter.

// The patterns on this many positions are the numbers below this one.
pub fn pattern_count(positions: Positions) -> Int {
  claim result == 4.power(positions)

  1 << (2 * positions)
}

// Counts from the last position.
spec fn letter_at(pattern: Pauli, place: Int) -> Int {
  require 0 <= place < max_positions

  (pattern >> (2 * place)) & 3
}

// I changes nothing, equal letters cancel, and two of X, Y and Z make the third.
spec fn letter_product(a: Int, b: Int) -> Int {
  if a == 0 { b } else if b == 0 { a } else if a == b { 0 } else { (1 + 2 + 3) - a - b }
}

// Applies one pattern after the other.
pub fn product(a: Pauli, b: Pauli) -> Pauli {
  claim every place in 0..max_positions {
    letter_at(result, place) == letter_product(letter_at(a, place), letter_at(b, place))
  }

  a ^ b
}

// Returns the size of an error: the number of positions that aren't I.
pub fn weight(pattern: Pauli) -> Int {
  claim result == range_list(0, max_positions).count(place => letter_at(pattern, place) != 0)

  ((pattern | (pattern >> 1)) & low_bits).count_ones()
}

// Returns the number of positions that hold this letter, which is 1, 2 or 3 for X, Y or Z.
pub fn letter_count(pattern: Pauli, letter: Int) -> Int {
  require 1 <= letter <= 3
  claim result == range_list(0, max_positions).count(place => letter_at(pattern, place) == letter)

  max_positions - weight(pattern ^ (letter * low_bits))
}

spec fn letters_clash(a: Int, b: Int) -> Bool { a != 0 and b != 0 and a != b }

// Whether the patterns hold different letters, neither of them I, at an odd number of positions.
// That's when two checks conflict, and when an error trips a check.
pub fn conflicts(a: Pauli, b: Pauli) -> Bool {
  claim result
    == (range_list(0, max_positions)
          .count(place => letters_clash(letter_at(a, place), letter_at(b, place)))
        % 2
      == 1)

  clashes = ((a >> 1) & b) ^ (a & (b >> 1))
  (clashes & low_bits).count_ones() % 2 == 1
}

spec fn letter_number(letter: u8) -> Int? {
  match letter {
    'I' => 0
    'X' => 1
    'Y' => 2
    'Z' => 3
    else => none
  }
}

pub spec fn is_well_written(written: [u8]) -> Bool {
  written.size <= max_positions and every letter in written { letter_number(letter) is not none }
}

// Whether `written` has the pattern's letters, from the first position to the last.
pub spec fn spells(written: [u8], pattern: Pauli) -> Bool {
  written.size <= max_positions
    and pattern < 1 << (2 * written.size)
    and every at, letter in written {
      letter_number(letter) == letter_at(pattern, written.size - 1 - at)
    }
}

spec fn clash_at(a: [u8], b: [u8], at: Int) -> Bool {
  a.get(at) is some(ours)
    and b.get(at) is some(theirs)
    and ours != 'I'
    and theirs != 'I'
    and ours != theirs
}

// The rule for a conflict, as a reader would apply it to two lines of letters.
pub spec fn conflict_as_written(a: [u8], b: [u8]) -> Bool {
  range_list(0, a.size).count(at => clash_at(a, b, at)) % 2 == 1
}

pub type ParseError = not_a_letter(position: Int) | too_long(positions: Int)

pub fn parse(text: [u8]) -> Pauli {
  claim succeeds == is_well_written(text)
  claim if succeeds { spells(text, result) }

  if text.find_where(letter => not letters.has(letter)) is some(index) {
    fail ParseError.not_a_letter(index + 1)
  }

  if text.size > max_positions { fail ParseError.too_long(text.size) }
  var pattern = identity
  for at, letter in text {
    invariant spells(text[..at], pattern)

    number = letters.find(letter) else panic("the letters were checked")
    proof one_more_letter(text[..at], pattern, letter, number)
    pattern = pattern * 4 + number
  }

  pattern
}

pub fn text(pattern: Pauli, positions: Positions) -> Text {
  require pattern < pattern_count(positions)
  claim result.size == positions and spells(result, pattern)

  var written = ""
  for place in reverse 0..positions {
    invariant written.size == positions - place

    written.push(letters[(pattern >> (2 * place)) & 3])
  }

  written
}

// The laws that proofs in other modules rely on.
pub proof fn product_laws(a: Pauli, b: Pauli, c: Pauli) {
  claim product(a, identity) == a and product(a, a) == identity
  claim product(a, b) == product(b, a)
  claim product(product(a, b), b) == a
  claim product(product(a, b), c) == product(a, product(b, c))
  claim product(product(a, b), c) == product(product(a, c), b)
}

pub proof fn width_laws(a: Pauli, b: Pauli, positions: Positions) {
  require a < pattern_count(positions), b < pattern_count(positions)
  claim product(a, b) < pattern_count(positions)
  claim weight(a) <= positions
  claim (weight(product(a, b)) == 0) == (a == b)
}

pub proof fn letters_add_up(pattern: Pauli) {
  claim letter_count(pattern, 1) + letter_count(pattern, 2) + letter_count(pattern, 3)
    == weight(pattern) by bits
}

pub proof fn conflict_laws(a: Pauli, b: Pauli, c: Pauli) {
  claim not conflicts(a, a) and not conflicts(a, identity)
  claim conflicts(a, b) == conflicts(b, a)
  claim conflicts(a, product(b, c)) == (conflicts(a, b) != conflicts(a, c))
}

pub proof fn conflicts_are_as_written(a: Pauli, b: Pauli, a_written: [u8], b_written: [u8]) {
  require spells(a_written, a), spells(b_written, b), a_written.size == b_written.size
  claim conflicts(a, b) == conflict_as_written(a_written, b_written)

  clashes_from_the_end(a, b, a_written, b_written, max_positions)
}
