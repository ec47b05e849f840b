// Sorts all of a code's errors into groups. Two errors are in one group if they differ by a product
// of checks: they then give the same signal, and have the same effect on the stored information. A
// correction undoes its own group, and no other.
import ./code { Code }
import ./pauli { Counts, Pauli, no_counts, pattern_count, product, weight }

// The groups of one signal: how many errors of each weight a group has, and its lightest error.
// Groups with equal counts are equally likely at every noise rate, so only the first is kept.
pub type Candidates = Map<Counts, Pauli>

pub type Groups { pub readonly code: Code, pub readonly by_signal: List<Candidates> }

// Lists every error, lightest first and then alphabetically, which is the order that breaks ties.
fn lightest_first(code: Code) -> List<Pauli> {
  var errors: List<Pauli> = List.filled_by(pattern_count(code.positions), error => error)
  errors.sort_by_int(error => weight(error))
  errors
}

// Counts the errors of each weight in the group of `error`.
fn count_group(products: [Pauli], error: Pauli) -> Counts {
  var counts = no_counts
  for factor in products { counts[weight(product(error, factor))] += 1 }
  counts
}

pub fn Groups.new(take code: Code) -> Groups {
  products = code.products.keys()
  var by_signal = List.filled(code.signal_count(), Candidates())
  var is_grouped = List.filled(pattern_count(code.positions), false)
  for error in lightest_first(code) {
    if is_grouped[error] { continue }
    for factor in products { is_grouped[product(error, factor)] = true }
    _ = by_signal[code.signal(error)].get_or_insert(count_group(products, error), error)
  }

  Groups { code, by_signal }
}

// The weight of the lightest error that trips no check and yet changes the stored information. A
// code that stores nothing has no such error.
pub fn Groups.distance(self) -> Int? {
  unnoticed = @by_signal[0].values().filter(error => not @code.products.has(error))
  unnoticed.map(error => weight(error)).min()
}
