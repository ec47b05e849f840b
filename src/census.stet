// Counts errors by kind. Errors are of one kind if they have as many Xs, as many Ys and as many Zs,
// which makes them equally likely under every bias.
import arrays
import big { Nat }
import ./bias { Bias }
import ./pauli { Counts, Pauli, letter_count, max_positions, weight }

const radix = max_positions + 1
pub const kind_count = radix * radix * radix

// The numbers of Xs, Ys and Zs are this number's three digits.
pub type Kind = Int where 0 <= it < kind_count

fn xs(kind: Kind) -> Size { kind / (radix * radix) }
fn ys(kind: Kind) -> Size { kind / radix % radix }
fn zs(kind: Kind) -> Size { kind % radix }

pub fn kind_size(kind: Kind) -> Size { xs(kind) + ys(kind) + zs(kind) }

pub fn kind_of(error: Pauli) -> Kind {
  claim kind_size(result) == weight(error)
  claim xs(result) == letter_count(error, 1)
    and ys(result) == letter_count(error, 2)
    and zs(result) == letter_count(error, 3)

  (letter_count(error, 1) * radix + letter_count(error, 2)) * radix + letter_count(error, 3)
}

// The odds of one error of this kind.
pub fn kind_odds(kind: Kind, bias: Bias) -> Nat {
  claim every error: Pauli {
    if kind_of(error) == kind { result.value() == bias.odds(error) }
  }

  bias.x.pow(xs(kind)).mul(bias.y.pow(ys(kind))).mul(bias.z.pow(zs(kind)))
}

// The total odds of some errors for each size, from 0 up.
pub type Odds = [Nat; max_positions + 1]

pub spec fn are_odds_of(odds: Odds, errors: [Pauli], bias: Bias) -> Bool {
  every size in 0..=max_positions { odds[size].value() == bias.odds_of_size(errors, size) }
}

// With even shares, each error has the odds 1.
pub fn even_odds(counts: Counts) -> Odds {
  claim every size in 0..=max_positions { result[size].value() == counts[size] }

  arrays.map(counts, count => Nat.from_u64(u64(count)))
}

pub type Census { by_kind: List<Size> } where by_kind.size == kind_count

pub spec fn Census.is_of(self, errors: [Pauli]) -> Bool {
  every kind in 0..kind_count {
    @by_kind[kind] == errors.count(error => kind_of(error) == kind)
  }
}

pub fn Census.new() -> Census { Census { by_kind: List.filled(kind_count, 0) } }

pub fn Census.add(edit self, error: Pauli) { @by_kind[kind_of(error)] += 1 }

pub fn Census.weigh(self, bias: Bias) -> Odds {
  claim every errors: List<Pauli> {
    if @is_of(errors) { are_odds_of(result, errors, bias) }
  }

  var odds: Odds = [Nat.zero(); max_positions + 1]
  for kind, count in @by_kind {
    if count == 0 { continue }
    size = kind_size(kind)
    odds[size] = odds[size].add(kind_odds(kind, bias).mul(Nat.from_u64(u64(count))))
  }

  odds
}
