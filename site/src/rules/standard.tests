test "a carried curve isn't used for an exam that's too short for it" {
  expect Standard.carried(Curve.percentages(60)).curve(50) fails table_text.TableError.bad_row(52)
}
