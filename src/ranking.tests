import ./helpers { exactly }

fn order_of(written: Str) -> List<Int> { least_first(written.words().map(word => exactly(word))) }

expect order_of("").is_empty()
expect order_of("1 1/3 0.33333333333333333333 0 1e-999") == [3, 4, 2, 1, 0]

test "equal chances stay in the order given, however they're written" {
  expect order_of("2/4 0.5 0.1 1/2 1/10") == [2, 4, 0, 1, 3]
}
