import ./helpers { curve_of }

fn levels_of(rows: [(Str, Int)]) -> Levels {
  Levels(rows.map(((name, from)) => Level { name, from }))
}

test "a level begins exactly at its score" {
  ranks = [0, 49, 50, 69, 70, 84, 85, 100].map(score => Levels.usual().rank(score))
  expect ranks == [0, 0, 1, 1, 2, 2, 3, 3]
}

test "a level that the curve never reaches has no cut mark" {
  curve = curve_of([(0, 0), (10, 80)])
  expect Levels.usual().all.map(level => level.cut_mark(curve)) == [some(0), some(7), some(9), none]
}

test "levels that can't be told apart are refused" {
  expect levels_of([("Fail", 0), ("Pass", 1)]).all.size == 2
  expect levels_of([("Fail", 0)]) fails LevelsError.wrong_count
  expect levels_of([("Fail", 0), (" ", 50)]) fails LevelsError.unnamed
  expect levels_of([("Écrit", 0), ("écrit", 50)]) fails LevelsError.repeated_name
  expect levels_of([("Fail", 0), ("Pass", 50), ("Merit", 50)]) fails LevelsError.not_rising
  expect levels_of([("Fail", 10), ("Pass", 50)]) fails LevelsError.not_rising
}
