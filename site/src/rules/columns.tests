// Every test of headings, from the pasted text to what each learner gets.
import random
import ./entries { Entry }
import ./helpers { Column, ana_under, columns_of, entries_in, found_in, learners_in }
import ./layout { Layout }

fn draw(edit rng: random.Rng, headings: [Text], count: Size) -> List<Text> {
  var drawn: List<Text> = headings
  rng.shuffle(edit drawn)
  drawn[..count]
}

// Whether the first row is headings.

test "headings say which column is which" {
  text = "\u{feff}First name,Surname,Shared total,Reading total,Total\nAnn,Lee,12,19,34"
  expect entries_in(text) == [("Ann Lee", :sat(34, :counted(12)))]
  expect entries_in("Learner\tAnchor\tRaw mark\nAnn\t12\t34") == [("Ann", :sat(34, :counted(12)))]
}

test "a heading may be wrapped over two lines" {
  expect entries_in("Name\t\"Shared\n(out of 20)\"\t\"Total\n(out of 60)\"\nAnn\t12\t34")
    == [("Ann", :sat(34, :counted(12)))]
}

test "headings are found beside numbered questions, and a learner's name beside their number" {
  text = each(
    "Name,1,2,Total,Shared\nAnn,20,14,34,12",
    "No.,Student,Total,Shared\n1,Ann,34,12",
    "Total,Shared,Learner\n34,12,Ann",
  )
  expect entries_in(text) == [("Ann", :sat(34, :counted(12)))]
}

test "a first learner isn't mistaken for headings" {
  expect entries_in("Mark Commons,34,12") == [("Mark Commons", :sat(34, :counted(12)))]
  first = each("Bo,55%,60%", "Bo,absent,,missed the exam", "Bo,lost exam,", "Nom,Note,Commun")
  expect entries_in("{first}\nAnn,34,12")[1] == ("Ann", :sat(34, :counted(12)))
}

test "headings that aren't in doubt are still read, whatever a learner's row says" {
  text = each(
    "No.,Name,Spring total,Total %,Shared\n1,Ann,34,57,12",
    "Name,Reading,Writing,Exam result,Shared Qs\nAnn,17,17,34,12",
    "Spring B1,,\nName,Total,Shared\nAnn,34,12",
    "Name,Total,Shared\nName,Total,Shared\nBo,lost,common cold\nCy,about 55%,\nAnn,34,12",
    "First name,Surname,Total,Shared\nMark,Commons,,\nAnn,,34,12",
    "Mark Lee,34,12,shared a desk\nAnn,34,12",
  )
  expect entries_in(text).last() == ("Ann", :sat(34, :counted(12)))
}

test "question by question, names and totals are found with or without a Shared column" {
  text = each(
    "Name,Total,Q1,Q2\nAnn,34,1,2",
    "Q1,Q2,Total,Student\n1,2,34,Ann",
    "Name,1,2,Total\nAnn,1,2,34",
    ",1,2,Total\nAnn,1,2,34",
    "Name,Q1 mark,Q2 mark,Total %,Total\nAnn,1,2,57,34",
    "Name,Shared total,Q1,Total\nAnn,12,1,34",
    "Name,Reading subtotal,7,Total\nAnn,12,1,34",
    "Name,Anchor 1,Anchor 2,Total\nAnn,1,2,34",
  )
  expect found_in(text) == ("Total", ["Ann 34"])
}

test "a sheet of questions needn't have names, and a learner may be called Mark" {
  expect found_in("Total,Q1,Q2\n34,1,2") == ("Total", ["Unnamed 34"])
  expect found_in("Name,Q1,Mark\nMark,1,34\nMark,1,?") == ("Mark", ["Mark 34", "Mark ?"])
}

test "question by question, nothing is read by position, or from a doubtful total" {
  text = each(
    "Ann,34,1,2",
    "Mark,34,1,2\nAnn,34,1,2",
    "Name,Result,Q1\nAnn,34,1",
    "Name,Q1,Subtotal\nAnn,1,12",
    "Name,Total %,Q1\nAnn,57,1",
    "Name,Reading total,Q1\nAnn,19,1",
    "Spring exam,,\nName,Total,Q1\nAnn,34,1",
  )
  expect Layout.of(text, :by_question).basis is :doubt(_)
}

// The total, the shared subtotal and percentages.

const wholes: List<Text> = [
  "Total", "TOTAL", "Grand total", "Total marks", "Marks obtained", "Raw mark", "Final mark",
  "Score", "Total (60)", "Exam", "Overall score", "Weighted total", "Total with oral",
  "Written + oral total",
]

const parts: List<Text> = [
  "Reading total", "Oral mark", "Question 2 total", "Q1 mark", "Part B score", "Paper 1 total",
  "Written exam (out of 40)", "Marks for Q3", "Q4 (mark the stress)", "2a (5 marks)",
]

const bystanders: List<Text> = [
  "Total %", "Percent score", "Shared (per cent)", "Oral", "Q1", "Remarks", "Exam date", "Examiner",
]

const subtotals: List<Text> = [
  "Shared", "SHARED", "Subtotal", "Shared Qs", "Shared items", "Anchor", "Common questions",
  "Reading subtotal",
]

test "among likely totals, one that's just Total is taken if the others are parts, and else none" (
  seed: Int,
) {
  var rng = random.new(seed)
  mode = each(Mode.one_subtotal, Mode.by_question)
  (whole_count, part_count) = each((1, 1), (1, 3), (2, 0), (2, 1), (3, 0), (0, 2))
  likely = draw(edit rng, wholes, whole_count) + draw(edit rng, parts, part_count)
  var columns = columns_of(likely + draw(edit rng, bystanders, rng.below(3)), "41")
  columns.push(Column { heading: "Name", cell: "Ana" })
  columns.push(Column { heading: "Shared", cell: "13" })
  rng.shuffle(edit columns)
  is_settled = whole_count == 1 and likely[0] is "Total" | "TOTAL"
  expect ana_under(columns, mode).entry.mark() == if is_settled { some(41) } else { none }
}

test "among likely subtotals, one that's just Shared is taken, and else none" (seed: Int) {
  var rng = random.new(seed)
  likely = draw(edit rng, subtotals, each(2, 3))
  var columns = columns_of(likely + draw(edit rng, bystanders, rng.below(3)), "13")
  columns.push(Column { heading: "Name", cell: "Ana" })
  columns.push(Column { heading: "Total", cell: "41" })
  rng.shuffle(edit columns)
  exact = columns.filter(it => it.heading is "Shared" | "SHARED")
  expect ana_under(columns, :one_subtotal).entry
    == if exact is [only] {
      Entry.sat(41, :counted(if only.cell == "13" { 13 } else { 15 }))
    } else {
      Entry.unreadable(:unclear_headings)
    }
}

test "the raw mark is found among percentages, and Total among parts of the exam, in any order" {
  total = each("Total", "Raw mark", "Marks (out of 60)")
  other = each("Total %", "Percent score", "Reading total", "Remarks", "Shared %")
  columns = [("Name", "Ana"), (other, "57"), (total, "34"), ("Shared", "12")]
  (start, step) = (each(0..4), each(1, 3))
  order = List.filled_by(4, at => columns[(start + step * at) % 4])
  text = "{order.map(it => it.0).join(",")}\n{order.map(it => it.1).join(",")}"
  if other == "Reading total" and total != "Total" {
    expect entries_in(text)[1..] == [("Ana", :unreadable(:unclear_headings))]
  } else {
    expect entries_in(text) == [("Ana", :sat(34, :counted(12)))]
  }
}

test "a raw mark isn't preferred to a total, or a mark to a score" {
  expect entries_in("Name,{each("Total,Raw mark", "Score,Mark")},Shared\nAna,57,34,12")[1..]
    == [("Ana", :unreadable(:unclear_headings))]
}

test "headings that leave the total in doubt aren't trusted" {
  text = each(
    "Name,Reading total,Writing total,Shared\nAnn,19,15,12",
    "Name,Reading total,Writing total,Shared\nAnn,19,15,",
    "Name,Reading total,Writing score,Shared\nAnn,19,15,12",
    "Name,Total %,Shared\nAnn,57,12",
    "Name,Total,Shared (percent)\nAnn,34,15",
    "Name,Shared,Result\nAnn,12,12",
  )
  expect entries_in(text)[1] == ("Ann", :unreadable(:unclear_headings))
}

test "percentages and other bystanders are never rivals" {
  total = each("Total", "Raw mark", "Marks (out of 60)")
  columns = columns_of([total] + bystanders, "41") + columns_of(["Shared Qs"], "13")
  expect ana_under(columns, :one_subtotal).entry == :sat(41, :counted(13))
}

test "percentages aren't taken for marks when their heading starts with a digit, or is lower down" {
  text = each(
    "Name,2026 Total %,Shared\nAnn,57,12",
    "Spring B1,,\nName,Total %,Shared\nAnn,57,12",
    "Name,Total,Shared\nBo,20,7\nName,Total %,Shared\nAnn,57,12",
  )
  expect entries_in(text).last() == ("Ann", :unreadable(:unclear_headings))
}

test "a heading such as Overall is a rival if it has numbers under it" {
  (cell, expected) = each(("41", none), ("41.5", none), ("Pass", some(26)), ("", some(26)))
  columns = [
    Column { heading: "Name", cell: "Ana" },
    Column { heading: "Total", cell: "26" },
    Column { heading: "Shared", cell: "13" },
    Column { heading: each("Overall", "Final result", "Sum", "Points (60)"), cell },
  ]

  expect ana_under(columns, each(Mode.one_subtotal, Mode.by_question)).entry.mark() == expected
}

test "rivals aren't read by position for want of a Shared heading, or beside numbered questions" {
  text = each(
    "Name,Total marks,Marks obtained\nAna,60,15",
    "Name,Reading total,Total\nAna,15,15",
    "Name,Reading total,Writing total\nAna,19,15",
    "Name,1,2,Total,Grand total,Shared\nAna,19,15,,,",
    "Name,1,2,Reading total,Writing total,Shared\nAna,19,15,,,",
    "Total,Mark,Shared\n26,41,13",
    "Spring B1,,\nName,Total,Shared,Grand total\nAna,26,13,",
    "Spring B1,,\nName,Total marks,Marks obtained\nAna,60,15",
  )
  expect learners_in(text).last()?.entry == :unreadable(:unclear_headings)
}

test "one question's total isn't taken for the exam's" {
  columns = columns_of(["Question 2 total", "Question 2a", "Shared"], "8")
  expect ana_under(columns, each(Mode.one_subtotal, Mode.by_question)).entry is :unreadable(_)
}

test "a heading that only has the right word in it doesn't beat another column of marks" {
  text = each(
    "Name,Exam no,Result,Shared\nAnn,17,34,12",
    "Name,Reading score,Writing,Sum,Shared\nAnn,17,17,34,12",
    "Name,Total,Reading subtotal,Link\nAnn,34,17,12",
    "Name,Result,Shared,Remarks\nAnn,34,,",
  )
  expect entries_in(text).last() == ("Ann", :unreadable(:unclear_headings))
}

// Ann earned 34 and 12, and every other column has a number that would pass for either.
test "whatever else a sheet has, a learner gets their own marks or is left out until checked" (
  seed: Int,
) {
  var rng = random.new(seed)
  var decoys: List<Text> = [
    "Total %", "1st term total %", "Shared (per cent)", "Exam no", "Reading score",
    "Reading subtotal", "Remarks", "Age", "7",
  ]
  rng.shuffle(edit decoys)
  var columns: List<(Text, Text)> = [
    (each("Total", "Spring total", "Result"), "34"),
    ("Shared", "12"),
  ]
  for decoy in decoys[..rng.below(4)] { columns.push((decoy, "15")) }
  rng.shuffle(edit columns)
  headings = "{each("", "Spring B1,,\n")}Name,{columns.map(it => it.0).join(",")}"
  entry = entries_in("{headings}\nAnn,{columns.map(it => it.1).join(",")}").last()?.1
  expect entry == :sat(34, :counted(12)) or entry is some(:unreadable(_))
}

// Merged headings.

// A merged heading is copied as its text, and then a blank for each other column that it spans.
// Returns whether any of those has a number.
fn span(edit rng: random.Rng, edit group: List<Column>) -> Bool {
  cells = List.filled_by(rng.below(4), _ => ["", "", "late", "7", "0", "7.5"][rng.below(6)])
  for cell in cells { group.push(Column { heading: "", cell }) }
  cells.any(cell => cell is "7" | "0" | "7.5")
}

test "no mark is read from under a heading that spans several columns of numbers, and others are" (
  seed: Int,
) {
  var rng = random.new(seed)
  mode = each(Mode.one_subtotal, Mode.by_question)
  var total = columns_of([each("Total", "Marks")], "41"), shared = columns_of(["Shared"], "13")
  var other = columns_of(["Oral"], "15")
  is_total_merged = span(edit rng, edit total)
  is_shared_merged = span(edit rng, edit shared)
  _ = span(edit rng, edit other)
  var groups = [total, shared, other, columns_of(["Name"], "Ana")]
  rng.shuffle(edit groups)
  is_in_doubt = is_total_merged or (is_shared_merged and mode == :one_subtotal)
  expect ana_under(groups.flat_map(group => group), mode).entry.mark()
    == if is_in_doubt { none } else { some(41) }
}

test "a merged heading isn't read by position, or trusted over a second class" {
  text = each(
    "Name,Marks,\nAna,15,15",
    "Name,Total,Shared,Notes\nBo,20,7,\nName,Total,Shared,\nAna,30,7,7",
  )
  expect learners_in(text).last()?.entry == :unreadable(:unclear_headings)
}

test "a summary row's number under a blank heading leaves no doubt" {
  text = "Name,Total,,Shared\nAna,41,,13\nAverage,41,68,13"
  expect learners_in(text).map(it => it.entry) == [:sat(41, :counted(13))]
}

// Names.

// Between them, each list's columns say "Ana Costa".
const namings: List<List<Text>> = [
  ["Name"],
  ["NAMES"],
  ["Learner"],
  ["Learners"],
  ["Student"],
  ["Students"],
  ["Pupil"],
  ["Pupils"],
  ["Candidate"],
  ["Candidates"],
  ["Student name"],
  ["Learner's name"],
  ["Pupils’ names"],
  ["Name of candidate"],
  ["Full name"],
  ["student_name"],
  ["Name and surname"],
  ["First", "Surname"],
  ["First", "Last"],
  ["First name", "Last name"],
  ["FirstName", "LastName"],
  ["Name", "Surname"],
  ["Forename(s)", "Family name"],
  ["Given", "Family"],
  ["Student", "Surname"],
  ["Student first name", "Student surname"],
  ["Surname 1", "Surname 2"],
]

const strangers: List<Text> = [
  "No", "ID", "Teacher", "Teacher name", "Teacher's surname", "Name of teacher", "Course name",
  "Exam name", "Username", "User name", "Nickname", "Student no", "Student #", "Candidate number",
  "Learner email", "First language", "Last seen", "Family", "Q1 (name the parts)", "Name the parts",
  "1. Names", "Student 2",
]

test "a name comes from all of the learner's own columns, and from no other" (seed: Int) {
  var rng = random.new(seed)
  naming = namings[each(0..namings.size)]
  var columns = columns_of(["Total"], "41") + columns_of(["Shared"], "13")

  // Beside a first name, Family is a surname's heading.
  for heading in draw(edit rng, strangers, rng.below(4)) {
    if heading != "Family" or not (naming.has("First") or naming.has("Given")) {
      columns.push(Column { heading, cell: ["Jones", "7"][rng.below(2)] })
    }
  }

  rng.shuffle(edit columns)
  cells: List<Text> = if naming.size == 1 { ["Ana Costa"] } else { ["Ana", "Costa"] }
  var place = 0
  for at, heading in naming {
    place += rng.below(columns.size + 1 - place)
    columns.insert(place, Column { heading, cell: cells[at] })
    place += 1
  }

  ana = ana_under(columns, [Mode.one_subtotal, Mode.by_question][rng.below(2)])
  expect ana.name == "Ana Costa" and ana.entry.mark() == 41
}

test "with no heading that's the learner's, the name is in the first column" {
  columns = columns_of(["Who"], "Ana")
    + columns_of([strangers[each(0..strangers.size)]], "Jones")
    + columns_of(["Total"], "41")
    + columns_of(["Shared"], "13")
  expect ana_under(columns, each(Mode.one_subtotal, Mode.by_question)).name == "Ana"
}

test "Student may be over the learners' numbers, if other headings have the whole name" {
  text = each(
    "Student,Name,Total,Shared\n107,Ana Costa,41,13",
    "Candidate,First name,Surname,Total,Shared\n107,Ana,Costa,41,13",
  )
  expect learners_in(text).map(it => it.name) == ["Ana Costa"]
}

// A later row of headings.

test "a second class's headings leave a doubt if they put the names elsewhere" {
  marks = each("Total,Shared", "Total,Shared Qs")
  text = "Name,Teacher,{marks}\nBo,Jones,20,7\nTeacher,Name,{marks}\nJones,Ana,41,13"
  expect learners_in(text).last()?.entry == :unreadable(:unclear_headings)
}

test "a second class's headings leave a doubt, unless they're just like the first's" {
  first = "Name,Total,1,2\nAnn,34,1,2"
  other = each("Name,Total,2,1", "Name,1,2,Total", "Name,Mark,2,1", "Name,Total %,1,2")
  expect found_in("{first}\n{other}\nBo,20,2,1") is none
  expect found_in("{first}\nname,TOTAL,1,2,\nBo,20,2,1") is not none
}

test "a learner's row with a bad total isn't taken for headings, for a cell such as Student" {
  text = "Name,Role,Total,Shared\nBo,{each("Student,34.5,12", "First,?,")}\nAna,,41,13"
  expect learners_in(text).map(it => it.entry.mark()) == [none, some(41)]
}
