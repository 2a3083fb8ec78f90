import ./helpers { entries_in, learners_in }
import ./pasted

test "tabs, commas and semicolons can be mixed, and a name can hold a comma" {
  text = "Lee, Ann\t34\t12\r\n\"Roy, Bo\", 20 ,7\nCy;41,0;15\n\"Di\" Wu\t9\t3"
  expect entries_in(text) == [
    ("Lee, Ann", :sat(34, :counted(12))), ("Roy, Bo", :sat(20, :counted(7))),
    ("Cy", :sat(41, :counted(15))), ("\"Di\" Wu", :sat(9, :counted(3))),
  ]
}

test "a semicolon or a line break in a note doesn't move a learner's marks" {
  note = each("Good; keep going", "\"Good; keep, going\"", "\"Came late\nby bus\"")
  expect entries_in("Name,Notes,Total,Shared\nAnn,{note},34,12\nBo,,20,7")
    == [("Ann", :sat(34, :counted(12))), ("Bo", :sat(20, :counted(7)))]
}

test "empty rows are skipped, and the others keep their line numbers" {
  expect entries_in("").is_empty()
  expect learners_in("\nAnn,34,12\n\t\t\nBo\t\t\n").map(learner => learner.line) == [2, 4]
}

test "any text can be read" (text: Text) {
  expect learners_in(text).size + Layout.of(text, :one_subtotal).summaries.size
    >= pasted.rows(text).size - 1
}

test "confirming a zero doesn't confirm a namesake's" {
  learners = learners_in("Ann,0,0\nann,0,0\n,3,1", real_zeros: ["Ann"])
  expect learners.map(learner => learner.name) == ["Ann", "ann (2)", "Unnamed"]
  expect learners.map(learner => learner.entry)
    == [:sat(0, :counted(0)), :unconfirmed_zero, :sat(3, :counted(1))]
}

test "a namesake isn't given a name that someone else really has" {
  learners = learners_in("Ana,34,12\nAna,0,0\nAna (2),0,0\nana (2),1,1", real_zeros: ["Ana (2)"])
  expect learners.map(learner => learner.name) == ["Ana", "Ana (3)", "Ana (2)", "ana (2) (2)"]
  expect learners.map(learner => learner.entry.mark()) == [some(34), none, some(0), some(1)]
  expect learners.map(learner => learner.has_repeated_name) == [false, true, false, true]
}
