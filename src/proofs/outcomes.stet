part of outcomes

pub proof fn one_more_listed(table: Table, error: Pauli, outcome: Bool) {
  claim errors_below(table, error + 1, outcome)
    == if is_undone(table, error) == outcome {
      errors_below(table, error, outcome) + [error]
    } else {
      errors_below(table, error, outcome)
    }
}

proof fn listed_alike(table: Table, other: Table, end: Int, outcome: Bool) {
  require correct_alike(table, other), 0 <= end <= pattern_count(table.code.positions)
  claim errors_below(table, end, outcome) == errors_below(other, end, outcome)
  decreases end

  if end > 0 {
    listed_alike(table, other, end - 1, outcome)
    one_more_listed(table, end - 1, outcome)
    one_more_listed(other, end - 1, outcome)
  }
}
