import ./helpers { curve_of }

fn misses_on(curve: Curve) -> List<Text> {
  List
    .filled_by(curve.full_marks() + 1, mark => near_miss(mark, curve, Levels.usual()))
    .filter_map(found => found.map(it => "{it.mark} + {it.marks_short}: {it.level} {it.score}"))
}

test "the two marks below each level are near misses" {
  expect misses_on(Curve.percentages(60)) == [
    "28 + 2: Pass 50",
    "29 + 1: Pass 50",
    "40 + 2: Merit 70",
    "41 + 1: Merit 70",
    "49 + 2: Distinction 85",
    "50 + 1: Distinction 85",
  ]
}

test "the level just above is named, even if the next mark skips it" {
  expect misses_on(Curve.percentages(1)) == ["0 + 1: Pass 50"]
  expect misses_on(Curve.percentages(2)) == ["0 + 1: Pass 50", "1 + 1: Merit 70"]
}

test "nobody just misses a level that full marks doesn't earn" {
  expect misses_on(curve_of([(0, 70), (60, 84)])).is_empty()
  expect misses_on(curve_of([(0, 70), (59, 84), (60, 85)]))
    == ["58 + 2: Distinction 85", "59 + 1: Distinction 85"]
}
