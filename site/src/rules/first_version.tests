import ./helpers { curve_of }

test "only what the first version could have carried over is taken for a curve" {
  carried = curve_of([(0, 0), (120, 50), (200, 100)])
  expect standard_of("0, 0\n120, 50\n200, 100", 200) == :carried(carried)
  typed = each("", "120, 50", "0, 0\n120, 50", "0, 0\n120,50\n200, 100")
  expect standard_of(typed, 200) == :typed(typed)
}
