part of tally

proof fn one_more_error(table: Table, bias: Bias, error: Pauli, outcome: Bool) {
  claim every size in 0..=max_positions {
    bias.odds_of_size(errors_below(table, error + 1, outcome), size)
      == bias.odds_of_size(errors_below(table, error, outcome), size)
        + if is_undone(table, error) == outcome and weight(error) == size {
          bias.odds(error)
        } else {
          0
        }
  }

  bias.one_more_error(errors_below(table, error, outcome), error)
}

proof fn listed_as_counted(table: Table, end: Int, size: Int, outcome: Bool) {
  require 0 <= end <= pattern_count(table.code.positions)
  claim errors_below(table, end, outcome).count(error => weight(error) == size)
    == count_below(table, end, size, outcome)
  decreases end

  if end > 0 {
    listed_as_counted(table, end - 1, size, outcome)
    one_more_listed(table, end - 1, outcome)
  }
}
