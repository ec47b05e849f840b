expect weight(parse("IXIYZ")) == 3
expect weight(parse("YYYYYYYYYY")) == 10
expect text(product(parse("IXXXYZ"), parse("YXYZZI")), 6) == "YIZYXZ"

expect [1, 2, 3].map(letter => letter_count(parse("ZXIYZZY"), letter)) == [1, 2, 3]
expect [1, 2, 3].map(letter => letter_count(parse("YYYYYYYYYY"), letter)) == [0, 10, 0]

expect conflicts(parse("XI"), parse("ZI"))
expect not conflicts(parse("XX"), parse("ZZ"))
expect not conflicts(parse("XI"), parse("XZ"))
expect conflicts(parse("YIIIIIIIIX"), parse("ZIIIIIIIIX"))

expect parse("XzZ") fails :not_a_letter(2)
expect parse("XXXXXXXXXXX") fails :too_long(11)

test "a pattern reads back from its text" (pattern: Pauli) {
  expect parse(text(pattern, max_positions)) == pattern
}

test "numeric order is alphabetical order" (a: Pauli, b: Pauli) {
  expect (a < b) == (text(a, max_positions) < text(b, max_positions))
}
