test "the odd paisa isn't lost" {
  expect share_out(100, [500, 500, 500]) == [33, 33, 34]
  expect share_out(2, [1, 1, 1]) == [0, 1, 1]
}

test "a line with nothing left gets no share" {
  expect share_out(5, [0, 3, 0, 4, 0]) == [0, 2, 0, 3, 0]
}

test "the largest amounts are shared exactly" {
  half = Int.max_value() / 2
  expect share_out(2 * half - 1, [half, half]) == [half - 1, half]
}

test "any fraction of a rupee is rounded up, even less than a paisa" {
  expect rounded_up_fraction_of(100_000, 1, 10) == 10_000
  expect rounded_up_fraction_of(100_001, 1, 10) == 10_100
  expect rounded_up_fraction_of(100_001, 0, 10) == 0
}

test "rounding up stops at the amount, even the largest" {
  amount = each(0, 1, 4950, Int.max_value())
  expect rounded_up_fraction_of(amount, 10, 10) == amount
}
