import ./helpers { curve_of }

test "only what the first version could have carried over is taken for a curve" {
  carried = curve_of([(0, 0), (120, 50), (200, 100)])
  expect Standard.of_first_version("0, 0\n120, 50\n200, 100", 200) == :carried(carried)
  typed = each("", "120, 50", "0, 0\n120, 50", "0, 0\n120,50\n200, 100")
  expect Standard.of_first_version(typed, 200) == :typed(typed)
}

test "a carried curve isn't used for an exam that's too short for it" {
  expect Standard.carried(Curve.percentages(60)).curve(50) fails table_text.TableError.bad_row(52)
}
