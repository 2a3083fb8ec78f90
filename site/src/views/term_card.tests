import test_tabs { BrowserTab, css }
import ../rules/mode { Mode }
import ./helpers {
  download_from, estimated_cuts, open_mixed_class, open_own_terms, replace_text, results, skipped,
  tally, twelve,
}

with test_tabs

fn set_marks(tab: BrowserTab, marks: Str) {
  tab.click("Marks")
  replace_text(tab, "This term's marks", marks)
}

fn shown(tab: BrowserTab, part: Literal) -> List<Text> {
  tab.click("Marks")
  tab.texts(css(".term-this {part}"))
}

test "where two headings could be the total, both are named and nobody gets a score" {
  set_time_limit(120s)
  (marks, mode, rivals) = each(
    (
      "Name,Total,Oral,Grand total,Shared\nAna,26,15,41,13",
      Mode.one_subtotal,
      "“Total” and “Grand total”",
    ),
    (
      "Name,Total marks,Marks obtained,Shared\nAna,60,41,13",
      Mode.one_subtotal,
      "“Total marks” and “Marks obtained”",
    ),
    (
      "Name,Question 2a,Question 2b,Question 2 total,Final mark\nAna,3,5,8,41",
      Mode.by_question,
      "“Question 2 total” and “Final mark”",
    ),
  )
  tab = open_own_terms(this: marks, mode: mode)
  expect results(tab).last() == "Ana,,,Not checked"
  expect tab.texts(css("tbody tr")).any(row => row.starts_with("Ana – – Not checked"))
  expect shown(tab, ".doubt") == [
    "{rivals} could each be the total. Head the right one just “Total”. Remove any other, or head it by its part of the exam, such as “Written”.",
  ]
}

test "parts of the exam and percentages leave no doubt about the total" {
  set_time_limit(120s)
  (marks, mode) = each(
    ("Name,Written,Oral,Total,Shared\nAna,26,15,41,13", Mode.one_subtotal),
    ("Name,Reading total,Writing total,Total,Shared\nAna,20,21,41,13", Mode.one_subtotal),
    ("Name,Raw mark,Total %,Shared subtotal\nAna,41,68,13", Mode.one_subtotal),
    (",Name,Total,Shared\n1,Ana,41,13", Mode.one_subtotal),
    ("Name,Question 2a,Question 2b,Question 2 total,Total\nAna,3,5,8,41", Mode.by_question),
  )
  tab = open_own_terms(this: marks, mode: mode)
  expect results(tab) == ["Ana,41,68,Pass"]
  expect shown(tab, ".doubt").is_empty() and shown(tab, ".queries li").is_empty()
}

test "where two headings could be the subtotal, there's no estimate until one is just Shared" {
  rows = twelve((name, at) => "{name},{8 + at},{20 + at},{4 + at}")
  tab = open_own_terms(this: "Name,Subtotal,Total,Shared Qs\n{rows}")
  expect estimated_cuts(tab) == []
  expect shown(tab, ".doubt") == [
    "“Subtotal” and “Shared Qs” could each be the shared subtotal. Head only the right one “Shared”.",
  ]

  set_marks(tab, "Name,Subtotal,Total,Shared\n{rows}")
  expect estimated_cuts(tab) == [24, 36, 45] and shown(tab, ".doubt").is_empty()
}

test "merged headings leave a doubt, until each column has its own" {
  set_time_limit(120s)
  (merged, kim) = ("Name\tMarks\t\t\tShared\t\t", "Kim\t15\t15\t30\t7\t7\t14")
  tab = open_own_terms()
  for second in ["\tReading\tWriting\tTotal\tQ1\tQ2\tTotal\n", ""] {
    set_marks(tab, "{merged}\n{second}{kim}")
    expect results(tab).last() == "Kim,,,Not checked"
    expect shown(tab, ".doubt") == ["Marks", "Shared"].map(heading => {
      "“{heading}” is followed by a blank heading with numbers under it, so it may span several columns. Give each of them its own heading, on one line."
    })
  }

  set_marks(tab, "Name\tReading\tWriting\tTotal\tQ1\tQ2\tShared\n{kim}")
  expect results(tab) == ["Kim,30,50,Pass"] and shown(tab, ".doubt").is_empty()
}

test "names are read from under Learners, so a summary row there is skipped" {
  set_time_limit(120s)
  rows = twelve((name, at) => "{at + 1},{name},{20 + at},{4 + at}")
  tab = open_own_terms(this: "No,Learners,Total,Shared\n,Out of,60,20\n{rows}")
  expect results(tab).map(row => Text(row.cut(',').0)).join("\n") == twelve((name, _) => name)
  expect estimated_cuts(tab) == [24, 36, 45]
  expect shown(tab, ".queries li") == ["Line 2, Out of: {skipped}"]
  expect shown(tab, ".names") == ["Names are read from “Learners”."]
}

test "a result goes to the learner's own name" {
  set_time_limit(120s)
  tab = open_own_terms()
  for (marks, name) in [
    ("Student,Teacher name,Total,Shared\nAna,Jones,41,13", "Ana"),
    ("Name,Teacher name,Total,Shared\nAna,Jones,41,13", "Ana"),
    ("First,Surname,Total,Shared\nAna,Costa,41,13", "Ana Costa"),
    ("No,Student name,Username,Total,Shared\n1,Ana,acosta,41,13", "Ana"),
    ("ID,Total,Shared\n107,41,13", "107"),
  ] {
    set_marks(tab, marks)
    expect results(tab) == ["{name},41,68,Pass"]
  }
}

test "a question's heading isn't a name's" {
  marks = "Name,Q1 (name the parts),Q2,Total\nAna,3,5,41\nAverage,3,5,41"
  tab = open_own_terms(this: marks, mode: :by_question)
  expect results(tab) == ["Ana,41,68,Pass"]
  expect shown(tab, ".queries li") == ["Line 3, Average: {skipped}"]
  expect shown(tab, ".names") == ["Names are read from “Name”."]
}

test "the page always says where the names are read from" {
  set_time_limit(120s)
  tab = open_own_terms()
  for (marks, note) in [
    ("ID,Total,Shared\n107,41,13", "Names are read from “ID”."),
    ("First,Surname,Total,Shared\nAna,Costa,41,13", "Names are read from “First” and “Surname”."),
    ("Ana,41,13", "Names are read from the first column."),
    (",Total,Shared\nAna,41,13", "Names are read from the first column."),
    ("No,Pupil,Total,Score,Shared\n1,Ana,41,68,13", "Names are read from “Pupil”."),
    ("No,Pupil,Total %,Shared\n1,Ana,68,13", "Names are read from “Pupil”."),
    ("Total,Shared,Who\n41,13,Ana", "No names are read. Head their column “Name”."),
  ] {
    set_marks(tab, marks)
    expect shown(tab, ".names") == [note]
  }
}

test "marks that are typed after a pasted name are named and left out, until the tabs go" {
  set_time_limit(120s)
  marks = "Name\tTotal\tShared\nZoe, 41, 13\t\t\nCosta, Ana\t\t\nStudent 12\t\t"
  tab = open_own_terms(this: marks)
  rows = download_from(tab, "Learners")
  expect rows.lines()[1].starts_with(`"Zoe, 41, 13",,,Not checked,`)
  expect rows.lines()[2..] == [`"Costa, Ana",,,Absent,`, "Student 12,,,Absent,"]
  expect shown(tab, ".queries li") == [
    "Line 2, Zoe, 41, 13: The total is blank, but the name ends in what may be marks. Delete this line's tabs, and put commas between its columns. Or correct it in your spreadsheet, and paste again.",
  ]

  set_marks(tab, marks.replace("13\t\t", "13"))
  expect results(tab)[0] == "Zoe,41,68,Pass" and shown(tab, ".queries li").is_empty()
}

// Each learner who has a score, with that score.
fn scored(tab: BrowserTab) -> List<Text> {
  rows = results(tab).map(row => row.split(',').list().map(cell => Text(cell)))
  rows.filter(cells => not cells[2].is_empty()).map(cells => "{cells[0]} {cells[2]}")
}

fn choose_mode(tab: BrowserTab, mode: Mode) {
  tab.click("Marks")
  tab.click(mode.label)
}

test "a second row of headings that's only worded differently leaves a doubt question by question" {
  set_time_limit(120s)
  tab = open_own_terms(this: "Name,Total,Shared\nAna,41,13\nStudent,Total,Shared\nBo,30,10")
  expect scored(tab) == ["Ana 68", "Bo 50"]
  expect shown(tab, ".queries li")
    == ["Line 3, Student: The total has to be a whole number, or “absent”."]

  choose_mode(tab, :by_question)
  expect scored(tab).is_empty()
  expect shown(tab, ".badge") == ["0 sat", "0 absent", "4 left out until checked"]
  expect shown(tab, ".queries li").count(it => it.contains("needs clear headings")) == 4
}

test "a row may leave off its subtotal's cell only question by question" {
  set_time_limit(120s)
  too_few = "There are too few columns. Give this row a cell for each heading."
  tab = open_own_terms(this: "Name,Q1,Total,Q2,Shared\nAna,3,41,2,13\nBo,3,30,2\nCy,3,30")
  expect scored(tab) == ["Ana 68"]
  expect shown(tab, ".queries li") == ["Line 3, Bo: {too_few}", "Line 4, Cy: {too_few}"]

  choose_mode(tab, :by_question)
  expect scored(tab) == ["Ana 68", "Bo 50"]
  expect shown(tab, ".queries li") == ["Line 4, Cy: {too_few}"]
}

test "a row with too many cells is left out, with advice that suits the way it's read" {
  set_time_limit(120s)
  tab = open_own_terms(this: "Name,Total,Shared\nAna,41,13,7")
  expect scored(tab).is_empty()
  expect shown(tab, ".queries li")
    == ["Line 2, Ana: There are too many columns. Keep three, or head them Name, Total and Shared."]

  choose_mode(tab, :by_question)
  expect scored(tab).is_empty()
  expect shown(tab, ".queries li") == ["Line 2, Ana: There are more cells than headings."]
}

test "rival subtotals are asked about only while the page reads a subtotal" {
  set_time_limit(120s)
  question =
    "“Subtotal” and “Anchor” could each be the shared subtotal. Head only the right one “Shared”."
  tab = open_own_terms(this: "Name,Total,Subtotal,Anchor\nAna,41,8,13")
  expect shown(tab, ".doubt") == [question] and scored(tab).is_empty()
  choose_mode(tab, :by_question)
  expect shown(tab, ".doubt").is_empty() and scored(tab) == ["Ana 68"]
  choose_mode(tab, :one_subtotal)
  expect shown(tab, ".doubt") == [question] and scored(tab).is_empty()
}

test "names and summary rows are still found while the total is in doubt" {
  tab = open_own_terms(
    this: "No,Learner,Total,Grand total,Shared\n1,Ana,26,41,13\n,Average,26,41,13"
  )
  expect shown(tab, ".doubt") is [question]
    and question.starts_with("“Total” and “Grand total” could each be the total.")
  expect shown(tab, ".names") == ["Names are read from “Learner”."]
  expect shown(tab, ".queries b") == ["Line 1, Learner:", "Line 2, Ana:", "Line 3, Average:"]
  expect shown(tab, ".queries li").last() == "Line 3, Average: {skipped}"
  expect shown(tab, ".badge") == ["0 sat", "0 absent", "2 left out until checked"]
}

test "a card and the notice on the other screens count the same rows, before and after the ticks" {
  set_time_limit(120s)
  gap = "This term has 1 learner scored but left out of the estimate, for a gap or a slip in the shared questions."
  tab = open_mixed_class()
  expect shown(tab, ".badge")
    == ["3 sat", "1 absent", "2 left out until checked", "1 subtotal waiting", "1 with gaps"]
  tab.click("Curve")
  expect tab.texts(css(".unchecked")) == [
    "This term has 2 rows left out until checked. This term has 1 subtotal of 0 waiting for a tick. {gap} Check the marks",
  ]

  tab.click("Marks")
  tab.click("Bo answered the shared questions and earned 0")
  tab.click("Ed sat the exam and earned 0")
  expect shown(tab, ".badge") == ["4 sat", "1 absent", "1 left out until checked", "1 with gaps"]
  tab.click("Curve")
  expect tab.texts(css(".unchecked"))
    == ["This term has 1 row left out until checked. {gap} Check the marks"]
}
