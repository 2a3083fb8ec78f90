import random
import ./helpers { learners_in }
import ./pasted

fn entries(text: Str) -> List<(Text, Entry)> {
  learners_in(text).map(learner => (learner.name, learner.entry))
}

test "tabs, commas and semicolons can be mixed, and a name can hold a comma" {
  text = "Lee, Ann\t34\t12\r\n\"Roy, Bo\", 20 ,7\nCy;41,0;15\n\"Di\" Wu\t9\t3"
  expect entries(text) == [
    ("Lee, Ann", :sat(34, :counted(12))), ("Roy, Bo", :sat(20, :counted(7))),
    ("Cy", :sat(41, :counted(15))), ("\"Di\" Wu", :sat(9, :counted(3))),
  ]
}

test "headings say which column is which" {
  text = "\u{feff}First name,Surname,Shared total,Reading total,Total\nAnn,Lee,12,19,34"
  expect entries(text) == [("Ann Lee", :sat(34, :counted(12)))]
  expect entries("Learner\tAnchor\tRaw mark\nAnn\t12\t34") == [("Ann", :sat(34, :counted(12)))]
}

test "the raw mark is found among percentages, and Total among parts of the exam, in any order" {
  total = each("Total", "Raw mark", "Marks (out of 60)")
  other = each("Total %", "Percent score", "Reading total", "Remarks", "Shared %")
  columns = [("Name", "Ana"), (other, "57"), (total, "34"), ("Shared", "12")]
  (start, step) = (each(0..4), each(1, 3))
  order = List.filled_by(4, at => columns[(start + step * at) % 4])
  text = "{order.map(it => it.0).join(",")}\n{order.map(it => it.1).join(",")}"
  if other == "Reading total" and total != "Total" {
    expect entries(text)[1..] == [("Ana", :unreadable(:unclear_headings))]
  } else {
    expect entries(text) == [("Ana", :sat(34, :counted(12)))]
  }
}

test "a raw mark isn't preferred to a total, or a mark to a score" {
  expect entries("Name,{each("Total,Raw mark", "Score,Mark")},Shared\nAna,57,34,12")[1..]
    == [("Ana", :unreadable(:unclear_headings))]
}

test "headings that leave the total in doubt aren't trusted" {
  text = each(
    "Name,Reading total,Writing total,Shared\nAnn,19,15,12",
    "Name,Reading total,Writing total,Shared\nAnn,19,15,",
    "Name,Reading total,Writing score,Shared\nAnn,19,15,12",
    "Name,Total %,Shared\nAnn,57,12",
    "Name,Total,Shared (percent)\nAnn,34,15",
    "Name,Shared,Result\nAnn,12,12",
  )
  expect entries(text)[1] == ("Ann", :unreadable(:unclear_headings))
}

test "a first learner isn't mistaken for headings" {
  expect entries("Mark Commons,34,12") == [("Mark Commons", :sat(34, :counted(12)))]
  first = each("Bo,55%,60%", "Bo,absent,,missed the exam", "Bo,lost exam,", "Nom,Note,Commun")
  expect entries("{first}\nAnn,34,12")[1] == ("Ann", :sat(34, :counted(12)))
}

test "empty rows are skipped, and the others keep their line numbers" {
  expect entries("").is_empty()
  expect learners_in("\nAnn,34,12\n\t\t\nBo\t\t\n").map(learner => learner.line) == [2, 4]
}

test "a name with empty cells is absent, but a row with no columns is a fault" {
  expect entries("Bo\t\t") == [("Bo", :absent)]
  expect entries("Ann 34 12") == [("Ann 34 12", :unreadable(:no_columns))]
}

test "a decimal comma doesn't shift the columns" {
  expect entries("Ann,34,5,12") == [("Ann", :unreadable(:extra_columns))]
}

test "confirming a zero doesn't confirm a namesake's" {
  learners = learners_in("Ann,0,0\nann,0,0\n,3,1", real_zeros: ["Ann"])
  expect learners.map(learner => learner.name) == ["Ann", "ann (2)", "Unnamed"]
  expect learners.map(learner => learner.entry)
    == [:sat(0, :counted(0)), :unconfirmed_zero, :sat(3, :counted(1))]
}

test "a namesake isn't given a name that someone else really has" {
  learners = learners_in("Ana,34,12\nAna,0,0\nAna (2),0,0\nana (2),1,1", real_zeros: ["Ana (2)"])
  expect learners.map(learner => learner.name) == ["Ana", "Ana (3)", "Ana (2)", "ana (2) (2)"]
  expect learners.map(learner => learner.entry.mark()) == [some(34), none, some(0), some(1)]
  expect learners.map(learner => learner.has_repeated_name) == [false, true, false, true]
}

test "any text can be read" (text: Text) {
  expect learners_in(text).size + Layout.of(text, :one_subtotal).summaries.size
    >= pasted.rows(text).size - 1
}

test "a semicolon or a line break in a note doesn't move a learner's marks" {
  note = each("Good; keep going", "\"Good; keep, going\"", "\"Came late\nby bus\"")
  expect entries("Name,Notes,Total,Shared\nAnn,{note},34,12\nBo,,20,7")
    == [("Ann", :sat(34, :counted(12))), ("Bo", :sat(20, :counted(7)))]
}

test "a heading may be wrapped over two lines" {
  expect entries("Name\t\"Shared\n(out of 20)\"\t\"Total\n(out of 60)\"\nAnn\t12\t34")
    == [("Ann", :sat(34, :counted(12)))]
}

test "a row that's added by hand under a wider sheet isn't called absent, or given its subtotal" {
  headings = each("Name,Class,Email,Total,Shared", "First name,Surname,Total,Shared")
  expect entries("{headings}\nAnn Lee, 34, 12")[0].1 is :unreadable(_)
}

// The pasted columns may be in any order, but a row that's typed is name, total and subtotal.
test "under any headings, a typed row gets its own marks or is left out until checked" (seed: Int) {
  var headings: List<Text> = ["Name", "Total", "Shared", "Class", "Email", "Notes"]
  headings.truncate(each(3..=6))
  var rng = random.new(seed)
  rng.shuffle(edit headings)
  (row, expected) =
    each(("Ann, 34, 12", Entry.sat(34, :counted(12))), ("Ann, absent", Entry.absent))
  entry = learners_in("{headings.join("\t")}\n{row}")[0].entry
  expect entry == expected or entry is :unreadable(_)
}

test "percentages aren't taken for marks when their heading starts with a digit, or is lower down" {
  text = each(
    "Name,2026 Total %,Shared\nAnn,57,12",
    "Spring B1,,\nName,Total %,Shared\nAnn,57,12",
    "Name,Total,Shared\nBo,20,7\nName,Total %,Shared\nAnn,57,12",
  )
  expect entries(text).last() == ("Ann", :unreadable(:unclear_headings))
}

test "a heading that only has the right word in it doesn't beat another column of marks" {
  text = each(
    "Name,Exam no,Result,Shared\nAnn,17,34,12",
    "Name,Reading score,Writing,Sum,Shared\nAnn,17,17,34,12",
    "Name,Total,Reading subtotal,Link\nAnn,34,17,12",
    "Name,Result,Shared,Remarks\nAnn,34,,",
  )
  expect entries(text).last() == ("Ann", :unreadable(:unclear_headings))
}

test "headings are found beside numbered questions, and a learner's name beside their number" {
  text = each(
    "Name,1,2,Total,Shared\nAnn,20,14,34,12",
    "No.,Student,Total,Shared\n1,Ann,34,12",
    "Total,Shared,Learner\n34,12,Ann",
  )
  expect entries(text) == [("Ann", :sat(34, :counted(12)))]
}

// Ann earned 34 and 12, and every other column has a number that would pass for either.
test "whatever else a sheet has, a learner gets their own marks or is left out until checked" (
  seed: Int,
) {
  var rng = random.new(seed)
  var decoys: List<Text> = [
    "Total %", "1st term total %", "Shared (per cent)", "Exam no", "Reading score",
    "Reading subtotal", "Remarks", "Age", "7",
  ]
  rng.shuffle(edit decoys)
  var columns: List<(Text, Text)> = [
    (each("Total", "Spring total", "Result"), "34"),
    ("Shared", "12"),
  ]
  for decoy in decoys[..rng.below(4)] { columns.push((decoy, "15")) }
  rng.shuffle(edit columns)
  headings = "{each("", "Spring B1,,\n")}Name,{columns.map(it => it.0).join(",")}"
  entry = entries("{headings}\nAnn,{columns.map(it => it.1).join(",")}").last()?.1
  expect entry == :sat(34, :counted(12)) or entry is some(:unreadable(_))
}

test "headings that aren't in doubt are still read, whatever a learner's row says" {
  text = each(
    "No.,Name,Spring total,Total %,Shared\n1,Ann,34,57,12",
    "Name,Reading,Writing,Exam result,Shared Qs\nAnn,17,17,34,12",
    "Spring B1,,\nName,Total,Shared\nAnn,34,12",
    "Name,Total,Shared\nName,Total,Shared\nBo,lost,common cold\nCy,about 55%,\nAnn,34,12",
    "First name,Surname,Total,Shared\nMark,Commons,,\nAnn,,34,12",
    "Mark Lee,34,12,shared a desk\nAnn,34,12",
  )
  expect entries(text).last() == ("Ann", :sat(34, :counted(12)))
}

const summary_labels: List<Text> = [
  "Average", "Class average", "Mean", "Median", "Total", "Totals", "Sum", "Out of", "Full marks",
  "Max marks", "Maximum", "Minimum", "Highest", "Lowest",
]

// Each has its name in `name_column`. One is headless, and two need their own separator.
data Sample { text: Text, name_column: Size = 0 }

const samples: List<Sample> = [
  Sample { text: "Ann,34,12\nAnn,0,0\nBo,abs\nCy,99,1" },
  Sample { text: "Name,Shared,Total\nAnn,12,34\nBo,7,20" },
  Sample { text: "Name,Notes,Total,Shared\nAnn,Good; keep going,34,12" },
  Sample { text: "Name;Total;Shared\nLee, Ann;34,0;12" },
  Sample { text: "No.\tName\tSpring total\tShared\tNotes\n1\tAnn\t34\t12\t", name_column: 1 },
  Sample { text: "Total,Shared,Learner\n34,12,Ann", name_column: 2 },
  Sample { text: "Name,Total %,Shared\nAnn,57,12" },
]

test "summary rows change nothing that's read, wherever they are and whatever they hold" (
  seed: Int,
) {
  var rng = random.new(seed)
  sample = samples[each(0..samples.size)]
  var lines = sample.text.lines().map(line => Text(line))
  for _ in 0..=rng.below(3) {
    at = rng.below(lines.size + 1)
    var fillings: List<Text> = ["60", "20", "0", "25.5", "", "absent", "43%", "Total %", "#DIV/0!"]

    // Above the first row, this word could make it a row of headings.
    if lines[..at].has(sample.text.lines()[0]) { fillings.push("Shared") }
    var cells =
      List.filled_by(sample.name_column + rng.below(5), _ => fillings[rng.below(fillings.size)])
    label = summary_labels[rng.below(summary_labels.size)]
    spelling = [label, label.upper_ascii(), label.lower_ascii()][rng.below(3)]
    cells.insert(sample.name_column, spelling + ["", ":", "."][rng.below(3)])
    lines.insert(at, cells.join([",", ";", "\t"][rng.below(3)]))
  }

  expect entries(lines.join("\n")) == entries(sample.text)
}

test "a summary row above the headings isn't taken for them, and needn't follow them" {
  above = each("Out of, Shared 20, Total 60", "Out of, 60, 20", "Out of, 60, 20\nMean;;25,5;9,5")
  expect entries("{above}\nNo.;Name;Total;Shared\n1;Lee, Ann;34;12")
    == [("Lee, Ann", :sat(34, :counted(12)))]
}

test "a summary's name is its whole name, from the columns that have the learners' names" {
  text = "First name,Surname,Total,Shared,Notes\nClass,average,26,10\n,Mean :,26,10\nJoy,Mean,25,9,Average"
  expect entries(text) == [("Joy Mean", :sat(25, :counted(9)))]
}

test "a name that's only like a summary's is a learner's" {
  name = each("Max", "Min", "Max.", "Joy Mean", "Sum Lee", "Averages", "Total::", ":Total")
  expect entries("{name},28,12") == [(Text(name), :sat(28, :counted(12)))]
}
