// The odds of errors under a bias. Errors are of one kind if they have as many Xs, as many Ys and
// as many Zs, which makes them equally likely, so the odds are worked out once for each kind.
import big { Nat }
import ./bias { Bias }
import ./pauli { Counts, Pauli, Positions, letter_count, max_positions, pattern_count, weight }

const radix = max_positions + 1
pub const kind_count = radix * radix * radix

// The numbers of Xs, Ys and Zs are this number's three digits. It's a u16 because a sweep holds the
// kinds of up to a million errors at once.
pub type Kind = u16 where it < kind_count

fn xs(kind: Kind) -> Size { kind / (radix * radix) }
fn ys(kind: Kind) -> Size { kind / radix % radix }
fn zs(kind: Kind) -> Size { kind % radix }

pub fn kind_size(kind: Kind) -> Size { xs(kind) + ys(kind) + zs(kind) }

pub fn kind_of(error: Pauli) -> Kind {
  claim kind_size(result) == weight(error)
  claim xs(result) == letter_count(error, 1)
    and ys(result) == letter_count(error, 2)
    and zs(result) == letter_count(error, 3)

  proof pauli.letters_add_up(error)
  u16((letter_count(error, 1) * radix + letter_count(error, 2)) * radix + letter_count(error, 3))
}

// The library states its powers with a function of its own.
pub proof fn powers_agree(base: Int, exponent: Int) {
  claim big.power(base, exponent) == base.power(exponent)
}

pub spec fn exact_odds(kind: Kind, bias: Bias) -> Int {
  bias.x.value().power(xs(kind)) * bias.y.value().power(ys(kind)) * bias.z.value().power(zs(kind))
}

fn kind_odds(kind: Kind, bias: Bias) -> Nat {
  claim result.value() == exact_odds(kind, bias)

  // Each factor is one of `exact_odds`'s.
  proof powers_agree(bias.x.value(), xs(kind))
  proof powers_agree(bias.y.value(), ys(kind))
  proof powers_agree(bias.z.value(), zs(kind))
  bias.x.pow(xs(kind)).mul(bias.y.pow(ys(kind))).mul(bias.z.pow(zs(kind)))
}

pub proof fn kind_gives_the_odds(error: Pauli, bias: Bias) {
  claim exact_odds(kind_of(error), bias) == bias.odds(error)
}

pub spec fn lists_odds(by_kind: [Nat], bias: Bias, positions: Positions) -> Bool {
  by_kind.size == kind_count and every error in 0..pattern_count(positions) {
    by_kind[kind_of(error)].value() == bias.odds(error)
  }
}

// Returns the odds of one error of each kind, or zero for a kind that doesn't fit the positions.
pub fn odds_by_kind(bias: Bias, positions: Positions) -> List<Nat> {
  claim lists_odds(result, bias, positions) by {
    prove every error in 0..pattern_count(positions) {
      result[kind_of(error)].value() == bias.odds(error)
    } by {
      pauli.width_laws(error, error, positions)
      kind_gives_the_odds(error, bias)
    }
  }

  List.filled_by(kind_count, kind => if kind_size(u16(kind)) <= positions {
    kind_odds(u16(kind), bias)
  } else {
    Nat.zero()
  })
}

// The total odds of some errors for each size, from 0 up.
pub type Odds = [Nat; max_positions + 1]

pub spec fn are_odds_of(odds: Odds, errors: [Pauli], bias: Bias) -> Bool {
  every size in 0..=max_positions { odds[size].value() == bias.odds_of_size(errors, size) }
}

// With even shares, each error has the odds 1.
pub fn even_odds(counts: Counts) -> Odds {
  claim every size in 0..=max_positions { result[size].value() == counts[size] }

  var odds: Odds = [Nat.zero(); max_positions + 1]
  for size, count in counts { odds[size] = Nat.from_u64(u64(count)) }

  odds
}
