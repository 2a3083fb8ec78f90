import ./helpers { curve_of }

test "the ends are filled in" {
  expect read(" \n", 60) == Curve.percentages(60)
  expect read("33, 50", 60) == curve_of([(0, 0), (33, 50), (60, 100)])
}

test "a table may have headings and more columns, and may run downward" {
  expect read("Mark\tScore\tLevel\n2\t90\tTop\n1\t60\tPass\n0\t5\tFail", 2).scores() == [5, 60, 90]
}

test "a table that can't be right is refused" {
  expect read("10, 20\n{each("61, 90", "30, 101", "30", "pass, 50")}", 60) fails TableError.bad_row(
    2
  )
  expect read("33 50", 60) fails TableError.bad_row(1)
  expect read(each("10, 20\n11, 19", "10, 20\n10, 21"), 60) fails TableError.not_rising
}

test "any curve reads back as it was written" (pulls: List<Handle>) {
  var curve = Curve.percentages(500)
  for to in pulls { curve = curve.pulled(to) }
  expect read(write(curve), 500) == curve
}
