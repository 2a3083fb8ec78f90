import ./entries { Entry, Paper }
import ./roster

// A and B are in use, C is listed but isn't, and D isn't listed.
fn entry_of(
  row: Str,
  headings: Str = "Name,Total,A,B,C,D",
  lines: Str = "a,X,5\nB,Y,10\nC,Z,5",
  ticks: [Text] = [],
) -> Entry {
  var list = QuestionList(lines)
  list.set_use(Question { line: 3, last: "C", this: "Z", out_of: 5 }, false)
  paper = Paper { full_marks: 60, shared_marks: 15 }
  layout = Layout.of("{headings}\n{row}", :by_question)
  roster.read(layout, Recipe.of(list, :last, layout), paper, ticks, ticks)[0].entry
}

test "a subtotal adds up just the questions in use, wherever their columns are" {
  expect entry_of("Ann,34,5,10,{each("4,3", ",", "99,abs")}") == :sat(34, :counted(15))
  expect entry_of("4,7.0,34,Ann,0", headings: "C,B,Total,Name,A") == :sat(34, :counted(7))
  expect entry_of("Ann,3,1,2") == :sat(3, :counted(3))
}

test "a question in use with no proper mark costs a learner nothing but their say in the estimate" {
  cell = each("", "abs", "-", "2.5", "6", "-1", "?", "99999999999999999999")
  expect entry_of("Ann,34,{cell},6,1,1") == :sat(34, :gaps(["a"]))
  expect entry_of("Ann,34") == :sat(34, :gaps(["a", "B"]))
  expect entry_of("Ann,3,2,2,0,0") == :sat(3, :over_total)
}

test "a mark on any listed question needs a total above 0" {
  (total, ticks) = (each("", "absent", "0"), each(List<Text>(), ["Ann"]))
  marks = each("1,,,", "0,0,1,0", ",,0.5,", `,,"0,5",`, "99,,,")
  expect entry_of("Ann,{total},{marks}", ticks: ticks) == :unreadable(:marks_without_total)
  expect entry_of("Ann,{total},1", lines: "A,X,0") == :unreadable(:marks_without_total)
}

test "with no such mark, an absence is an absence, and a total of 0 waits for its tick" {
  marks = each(",,,", "0,0,0,0", "abs,abs,abs,abs", ",,,4")
  expect entry_of("Ann,{each("", "absent")},{marks}") == :absent
  expect entry_of("Ann,0,{marks}") == :unconfirmed_zero
  expect entry_of("Ann,0,0,0,0,0", ticks: ["Ann"]) == :sat(0, :counted(0))
  expect entry_of("Ann,0,0,,0,0", ticks: ["Ann"]) == :sat(0, :gaps(["B"]))
}

test "questions that add up to 0 wait for a tick" {
  expect entry_of("Ann,34,0,0,5,5") == :sat(34, :waiting)
  expect entry_of("Ann,34,0,0,5,5", ticks: ["Ann"]) == :sat(34, :counted(0))
}

test "nothing is added up from a faulty list, or with no question in use" {
  lines = each("", "C,Z,5", "A,X,5\nE,Y,5", "A,X,5\nC,Z,0", "A,X,5\nTotal,Total,5")
  expect entry_of("Ann,34,1,1,1,1", lines: lines) == :sat(34, :not_added)
}

test "a row that doesn't fit its headings is left out, and not read from the wrong cells" {
  headings = each("Name,A,B,C,Total", "First name,Surname,Total,A,B,C")
  expect entry_of("Ann Lee,34,12", headings: headings) == :unreadable(:missing_columns)
  expect entry_of("Ann Lee,absent", headings: headings) == :absent
  expect entry_of("Ann,34,2,5,1,1,1") == :unreadable(:unheaded_cells)
  expect entry_of("Ann,34,1,1", headings: "Bo,20,1,1") == :unreadable(:no_headings)
}
