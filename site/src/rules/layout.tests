import random
import ./helpers { entries_in, found_in }

const summary_labels: List<Text> = [
  "Average", "Class average", "Mean", "Median", "Total", "Totals", "Sum", "Out of", "Full marks",
  "Max marks", "Maximum", "Minimum", "Highest", "Lowest",
]

// Each has its name in `name_column`. One is headless, and two need their own separator.
data Sample { text: Text, name_column: Size = 0 }

const samples: List<Sample> = [
  Sample { text: "Ann,34,12\nAnn,0,0\nBo,abs\nCy,99,1" },
  Sample { text: "Name,Shared,Total\nAnn,12,34\nBo,7,20" },
  Sample { text: "Name,Notes,Total,Shared\nAnn,Good; keep going,34,12" },
  Sample { text: "Name;Total;Shared\nLee, Ann;34,0;12" },
  Sample { text: "No.\tName\tSpring total\tShared\tNotes\n1\tAnn\t34\t12\t", name_column: 1 },
  Sample { text: "Total,Shared,Learner\n34,12,Ann", name_column: 2 },
  Sample { text: "Name,Total %,Shared\nAnn,57,12" },
]

test "summary rows change nothing that's read, wherever they are and whatever they hold" (
  seed: Int,
) {
  var rng = random.new(seed)
  sample = samples[each(0..samples.size)]
  var lines = sample.text.lines().map(line => Text(line))
  for _ in 0..=rng.below(3) {
    at = rng.below(lines.size + 1)
    var fillings: List<Text> = ["60", "20", "0", "25.5", "", "absent", "43%", "Total %", "#DIV/0!"]

    // Above the first row, this word could make it a row of headings.
    if lines[..at].has(sample.text.lines()[0]) { fillings.push("Shared") }
    var cells =
      List.filled_by(sample.name_column + rng.below(5), _ => fillings[rng.below(fillings.size)])
    label = summary_labels[rng.below(summary_labels.size)]
    spelling = [label, label.upper_ascii(), label.lower_ascii()][rng.below(3)]
    cells.insert(sample.name_column, spelling + ["", ":", "."][rng.below(3)])
    lines.insert(at, cells.join([",", ";", "\t"][rng.below(3)]))
  }

  expect entries_in(lines.join("\n")) == entries_in(sample.text)
}

test "a summary row changes nothing that's read from a sheet of questions" (seed: Int) {
  var rng = random.new(seed)
  (text, name_column) = each(
    ("Name,Total,Q1,Q2\nAnn,34,1,2", 0),
    ("Name;1;2;Total\nLee, Ann;1;2;34", 0),
    ("No.\tName\tQ1\tMark\n1\tAnn\t1\t34", 1),
    ("Total,Q1,Learner\n34,1,Ann", 2),
  )
  fillings = ["60", "5", "0", "25.5", "", "absent", "43%", "Total %", "#DIV/0!"]
  var cells = List.filled_by(name_column + rng.below(5), _ => fillings[rng.below(fillings.size)])
  cells.insert(name_column, summary_names[rng.below(summary_names.size)])
  var lines = text.lines().map(line => Text(line))
  lines.insert(rng.below(3), cells.join([",", ";", "\t"][rng.below(3)]))
  expect found_in(text) is not none and found_in(lines.join("\n")) == found_in(text)
}

test "a summary row above the headings isn't taken for them, and needn't follow them" {
  above = each("Out of, Shared 20, Total 60", "Out of, 60, 20", "Out of, 60, 20\nMean;;25,5;9,5")
  expect entries_in("{above}\nNo.;Name;Total;Shared\n1;Lee, Ann;34;12")
    == [("Lee, Ann", :sat(34, :counted(12)))]
}

test "a summary's name is its whole name, from the columns that have the learners' names" {
  text = "First name,Surname,Total,Shared,Notes\nClass,average,26,10\n,Mean :,26,10\nJoy,Mean,25,9,Average"
  expect entries_in(text) == [("Joy Mean", :sat(25, :counted(9)))]
}

test "a name that's only like a summary's is a learner's" {
  name = each("Max", "Min", "Max.", "Joy Mean", "Sum Lee", "Averages", "Total::", ":Total")
  expect entries_in("{name},28,12") == [(Text(name), :sat(28, :counted(12)))]
}
