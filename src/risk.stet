// How often a table fails under one mix.
import big { Integer }
import ./bias { Bias, Mix }
import ./chance { Chance }
import ./corrections { Table }
import ./odds { are_odds_of }
import ./outcomes { failure_mass, failures, odds_give_the_outcome, successes }
import ./polynomial { mass_at }
import ./tally { Tally, Weighed }

pub data Risk {
  mix: Mix,
  odds: Weighed,
  by_size: List<Chance>,        // given that just this many positions are hit
  coefficients: List<Integer>,  // of the failure polynomial
}

// The failures' part of the odds of all the errors that have this size.
spec fn is_failure_at_size(failure: Chance, table: Table, bias: Bias, size: Int) -> Bool {
  failed = bias.odds_of_size(failures(table), size)
  failure.numerator.value() == failed
    and failure.denominator.value() == failed + bias.odds_of_size(successes(table), size)
}

pub spec fn Risk.is_of(self, table: Table) -> Bool {
  are_odds_of(@odds.corrected, successes(table), @mix.bias)
    and are_odds_of(@odds.failed, failures(table), @mix.bias)
    and @by_size.size == table.code.positions + 1
    and (every size, failure in @by_size { is_failure_at_size(failure, table, @mix.bias, size) })
    and @coefficients.size == table.code.positions + 1
    and every rate: Chance {
      mass_at(@coefficients, rate, @mix.bias) == failure_mass(table, rate, @mix.bias)
    }
}

pub fn Risk.new(table: Table, tally: Tally, mix: Mix) -> Risk {
  proved require tally.is_count_of(table)
  claim result.mix == mix and result.is_of(table)

  Weighed { corrected, failed } = tally.weigh(table, mix.bias)
  by_size = List.filled_by(table.code.positions + 1, size => Chance {
    numerator: failed[size],
    denominator: failed[size].add(corrected[size]),
  })

  coefficients = polynomial.expand(failed, mix.bias, table.code.positions)
  prove every rate: Chance {
    mass_at(coefficients, rate, mix.bias) == failure_mass(table, rate, mix.bias)
  } by {
    odds_give_the_outcome(failed, table, false, rate, mix.bias)
  }

  Risk { mix, odds: Weighed { corrected, failed }, by_size, coefficients }
}
