import random
import ./entries { Entry }
import ./helpers { learners_in }
import ./roster { Learner }

// A heading, and Ana's cell under it.
data Column { heading: Text, cell: Text }

fn ana_under(columns: [Column], mode: Mode) -> Learner {
  text = "{columns.map(it => it.heading).join("\t")}\n{columns.map(it => it.cell).join("\t")}"
  learners_in(text, mode: mode).last() else panic("Ana was skipped")
}

fn draw(edit rng: random.Rng, headings: [Text], count: Size) -> List<Text> {
  var drawn: List<Text> = headings
  rng.shuffle(edit drawn)
  drawn[..count]
}

// The first has Ana's own cell, and the rest have a number that would pass for it.
fn columns_of(headings: [Text], cell: Str) -> List<Column> {
  List.filled_by(headings.size, at => {
    Column { heading: headings[at], cell: if at == 0 { cell } else { "15" } }
  })
}

const wholes: List<Text> = [
  "Total", "TOTAL", "Grand total", "Total marks", "Marks obtained", "Raw mark", "Final mark",
  "Score", "Total (60)", "Exam", "Overall score", "Weighted total", "Total with oral",
  "Written + oral total",
]

const parts: List<Text> = [
  "Reading total", "Oral mark", "Question 2 total", "Q1 mark", "Part B score", "Paper 1 total",
  "Written exam (out of 40)", "Marks for Q3", "Q4 (mark the stress)", "2a (5 marks)",
]

const bystanders: List<Text> = [
  "Total %", "Percent score", "Shared (per cent)", "Oral", "Q1", "Remarks", "Exam date", "Examiner",
]

const subtotals: List<Text> = [
  "Shared", "SHARED", "Subtotal", "Shared Qs", "Shared items", "Anchor", "Common questions",
  "Reading subtotal",
]

test "among likely totals, one that's just Total is taken if the others are parts, and else none" (
  seed: Int,
) {
  var rng = random.new(seed)
  mode = each(Mode.one_subtotal, Mode.by_question)
  (whole_count, part_count) = each((1, 1), (1, 3), (2, 0), (2, 1), (3, 0), (0, 2))
  likely = draw(edit rng, wholes, whole_count) + draw(edit rng, parts, part_count)
  var columns = columns_of(likely + draw(edit rng, bystanders, rng.below(3)), "41")
  columns.push(Column { heading: "Name", cell: "Ana" })
  columns.push(Column { heading: "Shared", cell: "13" })
  rng.shuffle(edit columns)
  is_settled = whole_count == 1 and likely[0] is "Total" | "TOTAL"
  expect ana_under(columns, mode).entry.mark() == if is_settled { some(41) } else { none }
}

test "among likely subtotals, one that's just Shared is taken, and else none" (seed: Int) {
  var rng = random.new(seed)
  likely = draw(edit rng, subtotals, each(2, 3))
  var columns = columns_of(likely + draw(edit rng, bystanders, rng.below(3)), "13")
  columns.push(Column { heading: "Name", cell: "Ana" })
  columns.push(Column { heading: "Total", cell: "41" })
  rng.shuffle(edit columns)
  exact = columns.filter(it => it.heading is "Shared" | "SHARED")
  expect ana_under(columns, :one_subtotal).entry
    == if exact is [only] {
      Entry.sat(41, :counted(if only.cell == "13" { 13 } else { 15 }))
    } else {
      Entry.unreadable(:unclear_headings)
    }
}

test "percentages and other bystanders are never rivals" {
  total = each("Total", "Raw mark", "Marks (out of 60)")
  columns = columns_of([total] + bystanders, "41") + columns_of(["Shared Qs"], "13")
  expect ana_under(columns, :one_subtotal).entry == :sat(41, :counted(13))
}

test "a heading such as Overall is a rival if it has numbers under it" {
  (cell, expected) = each(("41", none), ("41.5", none), ("Pass", some(26)), ("", some(26)))
  columns = [
    Column { heading: "Name", cell: "Ana" },
    Column { heading: "Total", cell: "26" },
    Column { heading: "Shared", cell: "13" },
    Column { heading: each("Overall", "Final result", "Sum", "Points (60)"), cell },
  ]

  expect ana_under(columns, each(Mode.one_subtotal, Mode.by_question)).entry.mark() == expected
}

test "rivals aren't read by position for want of a Shared heading, or beside numbered questions" {
  text = each(
    "Name,Total marks,Marks obtained\nAna,60,15",
    "Name,Reading total,Total\nAna,15,15",
    "Name,Reading total,Writing total\nAna,19,15",
    "Name,1,2,Total,Grand total,Shared\nAna,19,15,,,",
    "Name,1,2,Reading total,Writing total,Shared\nAna,19,15,,,",
    "Total,Mark,Shared\n26,41,13",
    "Spring B1,,\nName,Total,Shared,Grand total\nAna,26,13,",
    "Spring B1,,\nName,Total marks,Marks obtained\nAna,60,15",
  )
  expect learners_in(text).last()?.entry == :unreadable(:unclear_headings)
}

test "one question's total isn't taken for the exam's" {
  columns = columns_of(["Question 2 total", "Question 2a", "Shared"], "8")
  expect ana_under(columns, each(Mode.one_subtotal, Mode.by_question)).entry is :unreadable(_)
}

// A merged heading is copied as its text, and then a blank for each other column that it spans.
// Returns whether any of those has a number.
fn span(edit rng: random.Rng, edit group: List<Column>) -> Bool {
  cells = List.filled_by(rng.below(4), _ => ["", "", "late", "7", "0", "7.5"][rng.below(6)])
  for cell in cells { group.push(Column { heading: "", cell }) }
  cells.any(cell => cell is "7" | "0" | "7.5")
}

test "no mark is read from under a heading that spans several columns of numbers, and others are" (
  seed: Int,
) {
  var rng = random.new(seed)
  mode = each(Mode.one_subtotal, Mode.by_question)
  var total = columns_of([each("Total", "Marks")], "41"), shared = columns_of(["Shared"], "13")
  var other = columns_of(["Oral"], "15")
  is_total_merged = span(edit rng, edit total)
  is_shared_merged = span(edit rng, edit shared)
  _ = span(edit rng, edit other)
  var groups = [total, shared, other, columns_of(["Name"], "Ana")]
  rng.shuffle(edit groups)
  is_in_doubt = is_total_merged or (is_shared_merged and mode == :one_subtotal)
  expect ana_under(groups.flat_map(group => group), mode).entry.mark()
    == if is_in_doubt { none } else { some(41) }
}

test "a merged heading isn't read by position, or trusted over a second class" {
  text = each(
    "Name,Marks,\nAna,15,15",
    "Name,Total,Shared,Notes\nBo,20,7,\nName,Total,Shared,\nAna,30,7,7",
  )
  expect learners_in(text).last()?.entry == :unreadable(:unclear_headings)
}

test "a summary row's number under a blank heading leaves no doubt" {
  text = "Name,Total,,Shared\nAna,41,,13\nAverage,41,68,13"
  expect learners_in(text).map(it => it.entry) == [:sat(41, :counted(13))]
}

// Between them, each list's columns say "Ana Costa".
const namings: List<List<Text>> = [
  ["Name"],
  ["NAMES"],
  ["Learner"],
  ["Learners"],
  ["Student"],
  ["Students"],
  ["Pupil"],
  ["Pupils"],
  ["Candidate"],
  ["Candidates"],
  ["Student name"],
  ["Learner's name"],
  ["Pupils’ names"],
  ["Name of candidate"],
  ["Full name"],
  ["student_name"],
  ["Name and surname"],
  ["First", "Surname"],
  ["First", "Last"],
  ["First name", "Last name"],
  ["FirstName", "LastName"],
  ["Name", "Surname"],
  ["Forename(s)", "Family name"],
  ["Given", "Family"],
  ["Student", "Surname"],
  ["Student first name", "Student surname"],
  ["Surname 1", "Surname 2"],
]

const strangers: List<Text> = [
  "No", "ID", "Teacher", "Teacher name", "Teacher's surname", "Name of teacher", "Course name",
  "Exam name", "Username", "User name", "Nickname", "Student no", "Student #", "Candidate number",
  "Learner email", "First language", "Last seen", "Family", "Q1 (name the parts)", "Name the parts",
  "1. Names", "Student 2",
]

test "a name comes from all of the learner's own columns, and from no other" (seed: Int) {
  var rng = random.new(seed)
  naming = namings[each(0..namings.size)]
  var columns = columns_of(["Total"], "41") + columns_of(["Shared"], "13")

  // Beside a first name, Family is a surname's heading.
  for heading in draw(edit rng, strangers, rng.below(4)) {
    if heading != "Family" or not (naming.has("First") or naming.has("Given")) {
      columns.push(Column { heading, cell: ["Jones", "7"][rng.below(2)] })
    }
  }

  rng.shuffle(edit columns)
  cells: List<Text> = if naming.size == 1 { ["Ana Costa"] } else { ["Ana", "Costa"] }
  var place = 0
  for at, heading in naming {
    place += rng.below(columns.size + 1 - place)
    columns.insert(place, Column { heading, cell: cells[at] })
    place += 1
  }

  ana = ana_under(columns, [Mode.one_subtotal, Mode.by_question][rng.below(2)])
  expect ana.name == "Ana Costa" and ana.entry.mark() == 41
}

test "with no heading that's the learner's, the name is in the first column" {
  columns = columns_of(["Who"], "Ana")
    + columns_of([strangers[each(0..strangers.size)]], "Jones")
    + columns_of(["Total"], "41")
    + columns_of(["Shared"], "13")
  expect ana_under(columns, each(Mode.one_subtotal, Mode.by_question)).name == "Ana"
}

test "Student may be over the learners' numbers, if other headings have the whole name" {
  text = each(
    "Student,Name,Total,Shared\n107,Ana Costa,41,13",
    "Candidate,First name,Surname,Total,Shared\n107,Ana,Costa,41,13",
  )
  expect learners_in(text).map(it => it.name) == ["Ana Costa"]
}

test "a second class's headings leave a doubt if they put the names elsewhere" {
  marks = each("Total,Shared", "Total,Shared Qs")
  text = "Name,Teacher,{marks}\nBo,Jones,20,7\nTeacher,Name,{marks}\nJones,Ana,41,13"
  expect learners_in(text).last()?.entry == :unreadable(:unclear_headings)
}

test "a learner's row with a bad total isn't taken for headings, for a cell such as Student" {
  text = "Name,Role,Total,Shared\nBo,{each("Student,34.5,12", "First,?,")}\nAna,,41,13"
  expect learners_in(text).map(it => it.entry.mark()) == [none, some(41)]
}

test "a blank row is absent, unless marks were typed after any part of its name" (seed: Int) {
  var rng = random.new(seed)
  name = each("Zoe", "Costa, Ana", "Student 12", "Lee; Nan", "Roy, B1")
  typed = each("", ", 41, 13", ",41", "; 41; 13", ", 0", ", 41.5", ", 41,", " , 41 , 4, 2, 5")
  var columns = columns_of(["Name"], name + typed) + columns_of(["Total"], "")
  columns.push(Column { heading: "Shared", cell: "" })
  for column in [
    Column { heading: "Surname", cell: "Wu" },
    Column { heading: "Class", cell: "B, 2" },
  ] {
    if rng.below(2) == 0 { columns.push(column) }
  }

  rng.shuffle(edit columns)
  entry = ana_under(columns, [Mode.one_subtotal, Mode.by_question][rng.below(2)]).entry
  expect if typed.is_empty() { entry == :absent } else { entry is :unreadable(_) }
}

test "typed marks are noticed without headings or tabs, but don't count against a row with a total" {
  expect learners_in(each("Zoe, 41, 13\t\t", "Zoe, 41, 13;;"))[0].entry is :unreadable(_)
  expect learners_in("Zoe, 2\t41\t13\nBo, 2\tabsent\t").map(it => it.entry)
    == [:sat(41, :counted(13)), :absent]
}
