part of pauli

proof fn one_more_letter(written: [u8], pattern: Pauli, letter: u8, number: Int) {
  require spells(written, pattern), written.size < max_positions, letter_number(letter) == number
  claim pattern * 4 + number < 1 << (2 * max_positions)
    and spells(written + [letter], pattern * 4 + number)

  prove 0 <= number <= 3
}

// The last few places of two patterns clash as often as the last few of their letters.
proof fn clashes_from_the_end(a: Pauli, b: Pauli, a_written: [u8], b_written: [u8], places: Int) {
  spec size = a_written.size

  require spells(a_written, a), spells(b_written, b), size == b_written.size
  require 0 <= places <= max_positions

  claim range_list(0, places)
      .count(place => letters_clash(letter_at(a, place), letter_at(b, place)))
    == range_list(max(size - places, 0), size).count(at => clash_at(a_written, b_written, at))

  decreases places

  if places > 0 {
    clashes_from_the_end(a, b, a_written, b_written, places - 1)
    if places <= size {
      prove letter_number(a_written[size - places]) == letter_at(a, places - 1)
      prove letter_number(b_written[size - places]) == letter_at(b, places - 1)
    }
  }
}
