import ./helpers { group_of }

// On a paper out of 40, a learner supports two marks on each side.
fn thin(this: [Int], last: [Int], shift: Int = 0) -> List<Text> {
  this_group = group_of(40, 10, this.map(mark => (mark, 1)))
  last_group = group_of(40, 10, last.map(mark => (mark, 1)))
  equivalents = List.filled_by(41, mark => Mark(min(mark + shift, 40)))
  thin_stretches(this_group, last_group, equivalents).map(stretch => stretch.text())
}

test "five learners support the marks near theirs, and four don't" {
  expect thin([20; 5], [20; 5]) == ["0–17", "23–40"]
  expect thin([20; 4], [20; 5]) == ["0–40"]
  expect thin([20; 5], [20; 4]) == ["0–40"]
}

test "last term's learners are counted near the equivalent mark" {
  expect thin([20; 5], [30; 5], shift: 10) == ["0–17", "23–40"]
  expect thin([20; 5], [20; 5], shift: 10) == ["0–40"]
}

test "a gap in the middle is flagged too" {
  marks = [10, 10, 10, 10, 10, 16, 16, 16, 16, 16]
  expect thin(marks, marks) == ["0–7", "13", "19–40"]
}
