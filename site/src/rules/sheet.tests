import ./helpers { usual_paper }

fn learners_of(sheet: Sheet) -> List<Learner> {
  sheet.learners(usual_paper, :one_subtotal, QuestionList(""), :this)
}

// The lines on which a 0 counts, once `name` has been ticked and the marks changed to each edit.
// Both ticks have the same rules, so this tries each.
fn zeros_after(text: Str, name: Str, edits: [Str]) -> List<Int> {
  zero = each(Zero.total, Zero.subtotal)
  var sheet = Sheet("", 60, with_only(zero, text))
  sheet.set_tick(zero, name, true)
  for edited in edits { sheet.edit_marks(with_only(zero, edited), :one_subtotal) }
  learners_of(sheet).filter(it => it.entry.counts(zero)).map(it => it.line)
}

// For the subtotal's tick, each total of 0 becomes 7.
fn with_only(zero: Zero, text: Str) -> Text {
  if zero == :total { text } else { text.replace(",0,", ",7,").replace(", 0,", ", 7,") }
}

test "a tick stays with its row while other rows are mended, added and removed" {
  edits = ["Al,9,1\nDi,0,0", "\nAl,9,1\nDi,3,1\nDi,0,0", "Di,3,1\nDi, 0, 0\nEd,0,0"]
  expect [1, 2, 3].map(count => zeros_after("Al,99,1\nDi,0,0", "Di", edits[..count]))
    == [[2], [4], [2]]
}

test "a tick doesn't outlive its row, or pass to another class" {
  class = "Di,0,0\nAl,9,1\nBo,8,1"
  expect zeros_after(class, "Di", []) == [1]
  expect zeros_after(class, "Di", [each("", "Al,9,1\nBo,8,1", "Di,,\nAl,9,1\nBo,8,1"), class])
    .is_empty()
  expect zeros_after(class, "Di", [each("Di,0,0\nCy,9,1\nEd,8,1", "Di,0,0")]).is_empty()
  expect zeros_after("Di,0,0", "Di", [class]).is_empty()
}

test "a tick doesn't pass to a namesake when the rows are numbered afresh" {
  expect zeros_after("Di,0,0\nDi,0,", "Di", ["Di,0,"]).is_empty()
  expect zeros_after("Di,0,0\nDi,0,0", "Di", ["Di,0,0"]).is_empty()
  expect zeros_after("Di,0,0", "Di", ["Di,0,0\nDi,0,0"]).is_empty()
  expect zeros_after("Di,3,1\nDi,0,0\nDi,0,", "Di (2)", ["Di,0,0\nDi,0,"]) == [1]
}

test "summary rows that come, change and go don't cost a learner their tick" {
  edits = [
    "Di,0,0\nAl,9,1\nMean,5,1\nSum,9,1", "Di,0,0\nAl,8,1\nMean,4,1\nSum,8,1", "Di,0,0\nAl,8,1",
  ]
  expect zeros_after("Di,0,0\nAl,9,1", "Di", edits) == [1]
}

test "a tick for one kind of 0 doesn't pass to the other" {
  (zero, row, changed) = each((Zero.total, "Di,0,0", "Di,7,0"), (Zero.subtotal, "Di,7,0", "Di,0,0"))
  var sheet = Sheet("", 60, row)
  sheet.set_tick(zero, "Di", true)
  sheet.edit_marks(changed, :one_subtotal)
  expect learners_of(sheet)[0].entry is :sat(7, :waiting) | :unconfirmed_zero
}

test "a subtotal's tick outlasts a slip in what the exam is out of" {
  var sheet = Sheet("", 60, "Nia,28,0")
  sheet.set_tick(:subtotal, "Nia", true)
  sheet.full_marks = 6
  sheet.edit_marks("Nia,28,0\nAl,9,1", :one_subtotal)
  expect learners_of(sheet)[0].entry == :sat(28, :counted(0))
}
