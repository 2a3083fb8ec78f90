import ./helpers { group_of, simulated_group }

const pairs: List<(Int, Int)> = [(8, 2), (11, 4), (14, 3), (15, 5), (19, 6), (24, 8)]

test "the same results on both exams make each mark its own equivalent" {
  group = group_of(30, 10, pairs)
  for mark, equivalent in equivalent_marks(group, group) {
    expect (equivalent - F64(mark)).abs() < 0.001
  }
}

test "if equally able learners all lost four marks, each mark is worth four more" {
  harder = group_of(30, 10, pairs.map(((mark, shared)) => (mark - 4, shared)))
  for mark, equivalent in equivalent_marks(harder, group_of(30, 10, pairs)) {
    expect (equivalent - F64(min(mark + 4, 30))).abs() < 0.001
  }
}

test "the exams can be out of different totals" {
  longer = group_of(60, 10, pairs.map(((mark, shared)) => (2 * mark, shared)))
  for mark, equivalent in equivalent_marks(group_of(30, 10, pairs), longer) {
    expect (equivalent - F64(2 * mark)).abs() < 0.001
  }
}

test "a weaker group isn't mistaken for a harder exam, and a stronger one doesn't hide one" {
  (ability, handicap) = each((47.0, 0.0), (63.0, 8.0), (50.0, -5.0))
  this = simulated_group(1, 3000, ability, handicap)
  equivalents = equivalent_marks(this, simulated_group(2, 3000, 55.0, 0.0))
  for mark in 35..=70 {
    expect (equivalents[mark] - F64(mark) - handicap).abs() < 1.0
  }
}

fn small_group(first: (u8, u8), rest: [(u8, u8)]) -> Group {
  group_of(255, 15, ([first] + rest).map(((mark, shared)) => (Int(mark), Int(shared) % 16)))
}

test "equivalents never fall or leave the paper" (
  a: (u8, u8),
  b: (u8, u8),
  this: List<(u8, u8)>,
  last: List<(u8, u8)>,
) {
  equivalents = equivalent_marks(small_group(a, this), small_group(b, last))
  for mark in 1..=255 {
    expect 0.0 <= equivalents[mark - 1] <= equivalents[mark] <= 255.0
  }
}
