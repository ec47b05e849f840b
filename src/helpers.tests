// Turns what a test writes, or draws, into the program's exact numbers.
import big { Nat }
import ./bias { Bias }
import ./chance { Chance }
import ./judge { Goal }
import ./model { Shares }
import ./model_output { Twentieths }
import ./odds
import ./pauli

pub fn exactly(text: Str) -> Chance { chance.parse(text) else panic("not a chance") }

// The rates from 0/20 to 20/20.
pub fn every_twentieth() -> List<Chance> { List.filled_by(21, hits => exactly("{hits}/20")) }

pub fn goal_of(tune: Twentieths?) -> Goal {
  rate = tune else return :low_noise
  :at_rate(exactly("{rate}/20"))
}

// Reads a mix as the command does, into lowest terms.
pub fn read_bias(mix: Str) -> Bias { bias.parse(mix) else panic("not a mix") }

// Keeps the shares as they are, and not in lowest terms.
pub fn bias_of(shares: Shares) -> Bias {
  exact = shares.map(share => Nat.from_u64(u64(share)))
  Bias { x: exact[0], y: exact[1], z: exact[2] }
}

// Adds up the odds of these errors for each size.
pub fn odds_of(errors: [pauli.Pauli], shares: Bias) -> odds.Odds {
  by_kind = odds.odds_by_kind(shares, pauli.max_positions)
  var totals = odds.even_odds(pauli.no_counts)
  for error in errors {
    size = pauli.weight(error)
    totals[size] = totals[size].add(by_kind[odds.kind_of(error)])
  }

  totals
}
