// Puts chances in order by their exact values.
part proofs/ranking

import ./chance { Chance }

// The lesser chance comes first, and of two that are equal, the one that was given first.
spec fn comes_first(chances: [Chance], a: Int, b: Int) -> Bool {
  0 <= a < chances.size
    and 0 <= b < chances.size
    and if a < b { not chances[b].is_below(chances[a]) } else { chances[a].is_below(chances[b]) }
}

// `order` has the index of each chance once, from the least chance to the greatest.
pub spec fn is_ranking(order: [Int], chances: [Chance]) -> Bool {
  is_permutation(order, range_list(0, chances.size)) and is_in_order(order, chances)
}

spec fn is_in_order(order: [Int], chances: [Chance]) -> Bool {
  every later in 0..order.size {
    every earlier in 0..later { comes_first(chances, order[earlier], order[later]) }
  }
}

// This inserts by binary search. `sort_with` is only proved for a comparison that's sure to
// return, and comparing chances allocates.
pub fn least_first(chances: [Chance]) -> List<Int> {
  claim is_ranking(result, chances)

  var order = List<Int>()
  for index, next in chances {
    invariant is_permutation(order, range_list(0, index))
    invariant is_in_order(order, chances)  // The chances before this one are ranked.

    at = order.partition_point(placed => chances[placed].compare(next) <= 0)

    // The search compared it with both of its neighbors.
    prove at == 0 or comes_first(chances, order[at - 1], index)
    prove at == order.size or comes_first(chances, index, order[at])
    proof inserting(order, chances, at, index)
    order.insert(at, index)
  }

  order
}
