import random

// The heading of the totals, and each learner's name and total, when read question by question.
fn found_in(text: Str) -> (Text, List<Text>)? {
  layout = Layout.of(text, :by_question)
  :headings(headings, columns) = layout.basis else return none
  rows = layout.learners.map(row => "{name_in(row, layout.names)} {row.cell(columns.total)}")
  (Text(headings.cell(columns.total)), rows)
}

test "question by question, names and totals are found with or without a Shared column" {
  text = each(
    "Name,Total,Q1,Q2\nAnn,34,1,2",
    "Q1,Q2,Total,Student\n1,2,34,Ann",
    "Name,1,2,Total\nAnn,1,2,34",
    ",1,2,Total\nAnn,1,2,34",
    "Name,Q1 mark,Q2 mark,Total %,Total\nAnn,1,2,57,34",
    "Name,Shared total,Q1,Total\nAnn,12,1,34",
    "Name,Reading subtotal,7,Total\nAnn,12,1,34",
    "Name,Anchor 1,Anchor 2,Total\nAnn,1,2,34",
  )
  expect found_in(text) == ("Total", ["Ann 34"])
}

test "a sheet of questions needn't have names, and a learner may be called Mark" {
  expect found_in("Total,Q1,Q2\n34,1,2") == ("Total", ["Unnamed 34"])
  expect found_in("Name,Q1,Mark\nMark,1,34\nMark,1,?") == ("Mark", ["Mark 34", "Mark ?"])
}

test "question by question, nothing is read by position, or from a doubtful total" {
  text = each(
    "Ann,34,1,2",
    "Mark,34,1,2\nAnn,34,1,2",
    "Name,Result,Q1\nAnn,34,1",
    "Name,Q1,Subtotal\nAnn,1,12",
    "Name,Total %,Q1\nAnn,57,1",
    "Name,Reading total,Q1\nAnn,19,1",
    "Spring exam,,\nName,Total,Q1\nAnn,34,1",
  )
  expect Layout.of(text, :by_question).basis is :doubt(_)
}

test "a second class's headings leave a doubt, unless they're just like the first's" {
  first = "Name,Total,1,2\nAnn,34,1,2"
  other = each("Name,Total,2,1", "Name,1,2,Total", "Name,Mark,2,1", "Name,Total %,1,2")
  expect found_in("{first}\n{other}\nBo,20,2,1") is none
  expect found_in("{first}\nname,TOTAL,1,2,\nBo,20,2,1") is not none
}

test "a summary row changes nothing that's read from a sheet of questions" (seed: Int) {
  var rng = random.new(seed)
  (text, name_column) = each(
    ("Name,Total,Q1,Q2\nAnn,34,1,2", 0),
    ("Name;1;2;Total\nLee, Ann;1;2;34", 0),
    ("No.\tName\tQ1\tMark\n1\tAnn\t1\t34", 1),
    ("Total,Q1,Learner\n34,1,Ann", 2),
  )
  fillings = ["60", "5", "0", "25.5", "", "absent", "43%", "Total %", "#DIV/0!"]
  var cells = List.filled_by(name_column + rng.below(5), _ => fillings[rng.below(fillings.size)])
  cells.insert(name_column, summary_names[rng.below(summary_names.size)])
  var lines = text.lines().map(line => Text(line))
  lines.insert(rng.below(3), cells.join([",", ";", "\t"][rng.below(3)]))
  expect found_in(text) is not none and found_in(lines.join("\n")) == found_in(text)
}
