import ./known_codes { bit_flip, code_of }

fn written(leaders: [Pauli]) -> Text { leaders.map(leader => pauli.text(leader, 3)).join(" ") }

test "with no key, all of a signal's groups are listed, lightest first and then alphabetically" {
  listed = leaders_by<Int>(code_of(bit_flip), _ => none)
  expect listed.map(leaders => written(leaders))
    == ["III IIZ XXX XXY", "IIX IIY XXI XYI", "XII YII IXX IXY", "IXI IYI XIX XIY"]
}

test "of a signal's groups that have one key, only the first is listed" {
  listed = leaders_by(code_of(bit_flip), leader => some(weight(leader)))
  expect listed.map(leaders => written(leaders)) == ["III IIZ XXX", "IIX XXI", "XII IXX", "IXI XIX"]
}
