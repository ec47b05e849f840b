// How much the best table for each of many rates corrects.
part proofs/tuning

import big { Nat }
import ./bias { Bias }
import ./chance { Chance }
import ./code { Code, signal_of }
import ./contenders { Contenders, has_contender }
import ./corrections { Table, is_a_table }
import ./groups { always_tie, are_filed_right, group_of, groups_fit }
import ./noise { mass_by_size, size_mass }
import ./optimality { groups_give_the_success }
import ./outcomes { success_mass }
import ./pauli { Pauli, pattern_count }
import ./sweep { Best, Sweep, group_mass }

// Some table for the code corrects errors of this total mass, and none corrects more.
pub spec fn is_most_corrected(mass: Int, code: Code, rate: Chance, bias: Bias) -> Bool {
  (any table: Table {
    identical(table.code, code) and success_mass(table, rate, bias) == mass
  })
    and every table: Table {
      if identical(table.code, code) { success_mass(table, rate, bias) <= mass }
    }
}

// The best corrections at one rate for the first signals, and the mass that they correct.
data Tuned { by_signal: List<Pauli>, corrected: Nat }

spec fn Tuned.is_best_of(
  self,
  listed: [List<Pauli>],
  code: Code,
  rate: Chance,
  bias: Bias,
) -> Bool {
  @by_signal.size == listed.size
    and @corrected.value() == @by_signal.sum(correction => group_mass(code, rate, bias, correction))
    and every signal, correction in @by_signal {
      listed[signal].has(correction) and every leader in listed[signal] {
        group_mass(code, rate, bias, leader) <= group_mass(code, rate, bias, correction)
      }
    }
}

// However many rates there are, this goes through the errors only once.
pub fn most_corrected(contenders: Contenders, bias: Bias, rates: [Chance]) -> List<Nat> {
  claim result.size == rates.size
  claim every at, rate in rates {
    is_most_corrected(result[at].value(), contenders.code, rate, bias)
  }

  sweep = Sweep(contenders.code, bias, rates)
  listed = contenders.by_signal(bias, :many_rates)
  var tuned = List.filled(rates.size, Tuned { by_signal: [], corrected: Nat.zero() })
  for signal, leaders in listed {
    invariant every at, rate in rates {
      tuned[at].is_best_of(listed[..signal], contenders.code, rate, bias)
    }

    bests = sweep.best_at_each_rate(leaders)
    for at, best in bests {
      invariant every other, rate in rates {
        if other < at {
          tuned[other].is_best_of(listed[..signal + 1], contenders.code, rate, bias)
        } else {
          tuned[other].is_best_of(listed[..signal], contenders.code, rate, bias)
        }
      }

      spec before = tuned[at]
      tuned[at].by_signal.push(best.leader)
      tuned[at].corrected = tuned[at].corrected.add(best.mass)
      proof one_more_signal(before, tuned[at], listed, signal, sweep, rates[at], best)
    }
  }

  prove every at, rate in rates {
    is_most_corrected(tuned[at].corrected.value(), contenders.code, rate, bias)
  } by {
    best_groups_correct_most(tuned[at], listed, contenders.code, rate, bias)
  }

  tuned.map(table => table.corrected)
}
