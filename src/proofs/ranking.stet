part of ranking

// A chance that fits between its neighbors is in order with all the others.
proof fn inserting(order: [Int], chances: [Chance], at: Int, index: Int) {
  require is_in_order(order, chances), 0 <= at <= order.size
  require at == 0 or comes_first(chances, order[at - 1], index)
  require at == order.size or comes_first(chances, index, order[at])
  claim is_in_order(order[..at] + [index] + order[at..], chances)

  prove every earlier in 0..at { comes_first(chances, order[earlier], index) } by {
    if earlier < at - 1 {
      order_is_transitive(chances, order[earlier], order[at - 1], index)
    }
  }

  // The same goes for those after it.
  prove every later in at..order.size { comes_first(chances, index, order[later]) } by {
    if later > at { order_is_transitive(chances, index, order[at], order[later]) }
  }
}

proof fn order_is_transitive(chances: [Chance], a: Int, b: Int, c: Int) {
  require comes_first(chances, a, b), comes_first(chances, b, c)
  claim comes_first(chances, a, c)
}
