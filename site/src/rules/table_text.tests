import random
import ./helpers { curve_of }

test "the ends are filled in" {
  expect read(" \n", 500).scores() == Curve.percentages(500).scores()
  expect read("33, 50", 60).scores() == curve_of([(0, 0), (33, 50), (60, 100)]).scores()
}

test "the mark that's given for a score is the first to earn it" {
  text = each("120, 50", "0, 0\n120, 50\n200, 100")
  expect read(text, 200).scores()[116..=121] == [48, 49, 49, 49, 50, 51]
  expect read("10, 50\n20, 50\n30, 51", 200).scores()[9..=30] == [45][..] + [50; 20] + [51]
}

test "any pass mark on any exam is accepted, and is the first to pass" (
  full_marks: FullMarks,
  mark: Mark,
) {
  pass_mark = mark % (full_marks + 1)
  expect read("{pass_mark}, 50", full_marks).scores().find_where(score => score >= 50) == pass_mark
}

test "a table may have headings and more columns, and may run downward" {
  expect read("Mark\tScore\tLevel\n2\t90\tTop\n1\t60\tPass\n0\t5\tFail", 2).scores() == [5, 60, 90]
}

test "a table that can't be right is refused" {
  expect read(
    "10, 20\n{each("61, 90", "30, 101", "30", "pass, 50", "pass, fifty")}",
    60,
  ) fails TableError.bad_row(2)
  expect read("33 50", 60) fails TableError.bad_row(1)
  expect read(each("10, 20\n11, 19", "10, 20\n10, 21"), 60) fails TableError.not_rising
}

test "any curve reads back as it was written" (pulls: List<Handle>) {
  var curve = Curve.percentages(500)
  for to in pulls { curve = curve.pulled(to) }
  expect read(write(curve), 500).scores() == curve.scores()
}

test "a table whose scores may not be in its second column is refused" {
  text = each("Score,Mark\n50,24", "Mark,Percent,Score\n24,40,50", "24, 50, 36, 70", "24,5,50")
  expect read(text, 60) fails TableError.unclear_columns
}

test "a raw score is a mark, and a downloaded level may be a number" {
  text = each("Raw score,Reported score\n24,50", "Mark,Score,Level,Note\n24,50,2,")
  expect read(text, 60).score(24) == 50
}

test "however its columns are laid out, a table sets its own pass mark or is refused" (seed: Int) {
  var rng = random.new(seed)
  var others: List<(Text, Text)> = [("Percent", "40"), ("Level", "Pass"), ("Learners", "3")]
  rng.shuffle(edit others)
  var columns: List<(Text, Text)> = [
    (each("Mark", "Raw score", "Points"), "24"),
    (each("Score", "Reported score"), "50"),
  ]
  columns.extend(others[..rng.below(4)])
  rng.shuffle(edit columns)
  text = "{columns.map(it => it.0).join(",")}\n{columns.map(it => it.1).join(",")}"
  curve = read(text, 60) catch _ { return }
  expect curve.scores().find_where(score => score >= 50) == 24
}
