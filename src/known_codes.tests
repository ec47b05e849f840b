// Codes from the literature, and a way to generate others, for the tests of every module.
import big { Nat }
import ./bias { Bias }
import ./chance
import ./code { Code }
import ./judge { Goal }
import ./model_output { Twentieths }
import ./odds
import ./pauli

pub const bit_flip = "ZZI IZZ"
pub const four_qubit = "XXXX ZZZZ"
pub const five_qubit = "XZZXI IXZZX XIXZZ ZXIXZ"
pub const steane = "IIIXXXX IXXIIXX XIXIXIX IIIZZZZ IZZIIZZ ZIZIZIZ"
pub const shor = "ZZIIIIIII IZZIIIIII IIIZZIIII IIIIZZIII IIIIIIZZI IIIIIIIZZ XXXXXXIII IIIXXXXXX"

// Builds a code from checks with a space between them.
pub fn code_of(checks: Str) -> Code {
  var built = Code.new(checks.find_or_end(' '))
  for check in checks.words() { built.add(pauli.parse(check)) }
  built
}

// Keeps the shares as they are, and not in lowest terms.
pub fn bias_of(shares: [Int; 3]) -> Bias {
  exact = shares.map(share => Nat.from_u64(u64(share)))
  Bias { x: exact[0], y: exact[1], z: exact[2] }
}

pub fn goal_of(tune: Twentieths?) -> Goal {
  rate = tune else return :low_noise
  :at_rate(chance.parse("{rate}/20") else panic("not a chance"))
}

// Adds up the odds of these errors for each size.
pub fn odds_of(errors: [pauli.Pauli], shares: Bias) -> odds.Odds {
  by_kind = odds.odds_by_kind(shares, pauli.max_positions)
  var totals = odds.even_odds(pauli.no_counts)
  for error in errors {
    size = pauli.weight(error)
    totals[size] = totals[size].add(by_kind[odds.kind_of(error)])
  }

  totals
}
