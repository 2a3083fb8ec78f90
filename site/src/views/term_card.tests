import test_tabs { BrowserTab, css }
import ../rules/mode { Mode }
import ./helpers {
  download_from, estimated_cuts, move_on, open_marks, open_own_terms, replace_text, results, tally,
  twelve, twelve_from,
}

with test_tabs

const skipped = "This is skipped as a summary row. A learner of this name needs a fuller one."

fn set_marks(tab: BrowserTab, marks: Str) {
  tab.click("Marks")
  replace_text(tab, "This term's marks", marks)
}

fn choose_mode(tab: BrowserTab, mode: Mode) {
  tab.click("Marks")
  tab.click(mode.label)
}

fn shown(tab: BrowserTab, part: Literal) -> List<Text> {
  tab.click("Marks")
  tab.texts(css(".term-this {part}"))
}

// Each learner who has a score, with that score.
fn scored(tab: BrowserTab) -> List<Text> {
  rows = results(tab).map(row => row.split(',').list().map(cell => Text(cell)))
  rows.filter(cells => not cells[2].is_empty()).map(cells => "{cells[0]} {cells[2]}")
}

// The fields, the counts and the rows that are named.

test "each term counts those who sat and those who were absent" {
  tab = open_marks()
  expect tally(tab, term: "last") == ["90 sat", "2 absent"]
  expect tally(tab) == ["84 sat", "3 absent"]
  expect tab.count(css(".obstacle")) == 0
}

test "full marks that make no sense aren't kept" {
  tab = open_marks()
  tab.type("This term's exam out of", each("0", "501", "sixty", ""))
  tab.press("tab")
  expect open_marks().value("This term's exam out of") == "60"
}

test "a file can be dropped on a term, unless it isn't text" {
  tab = open_marks()
  tab.add_file("autumn.csv", "text/csv", "Name;Shared;Total\nAnn;12;34\nBo;;".bytes)
  tab.add_file("autumn.xlsx", "application/zip", [0x50, 0x4b, 0xff, 0xfe])
  tab.drop_files(css(".term-last"), ["autumn.csv"])
  tab.drop_files(css(".term-last"), ["autumn.xlsx"])
  expect tally(tab, term: "last") == ["1 sat", "1 absent"]
  expect tab.has_text(css(".toast"), "isn't plain text")
}

test "each doubtful row is named, with its line" {
  tab = open_marks()
  tab.type("This term's marks", "Ann,34,12\nBo,61,3\nCy,20\nAnn,abs")
  expect tally(tab) == ["2 sat", "1 absent", "1 left out until checked"]
  expect tab.texts(css(".queries li")) == [
    "Line 2, Bo: The total is more than the exam is out of.",
    "Line 3, Cy: There's no shared subtotal, so this mark gets a score but doesn't shape the estimate.",
    "Line 4, Ann (2): This name is on an earlier line too. They count as different people.",
  ]
  expect tab.has_text(css(".obstacle"), "This term has 1 learner with a total")

  tab.type("This term's exam out of", "70")
  tab.press("enter")
  expect tally(tab) == ["3 sat", "1 absent"]
  tab.type("Shared questions out of", "11")
  tab.press("enter")
  tab.reload()
  expect tally(open_marks()) == ["2 sat", "1 absent", "1 left out until checked"]
}

test "lines that are joined into one row are named, and later rows keep their lines" {
  tab = open_marks()
  replace_text(
    tab,
    "This term's marks",
    "Name,Notes,Total,Shared\nAnn,\"Late\nby bus\",34,12\nBo,,61,3",
  )
  expect tab.texts(css(".queries li")) == [
    "Line 2, Ann: A cell in quotes runs over several lines, so they count as one row.",
    "Line 4, Bo: The total is more than the exam is out of.",
  ]
}

test "marks that are typed after a pasted name are named and left out, until the tabs go" {
  set_time_limit(120s)
  marks = "Name\tTotal\tShared\nZoe, 41, 13\t\t\nCosta, Ana\t\t\nStudent 12\t\t"
  tab = open_own_terms(this: marks)
  rows = download_from(tab, "Learners")
  expect rows.lines()[1].starts_with(`"Zoe, 41, 13",,,Not checked,`)
  expect rows.lines()[2..] == [`"Costa, Ana",,,Absent,`, "Student 12,,,Absent,"]
  expect shown(tab, ".queries li") == [
    "Line 2, Zoe, 41, 13: The total is blank, but the name ends in what may be marks. Delete this line's tabs, and put commas between its columns. Or correct it in your spreadsheet, and paste again.",
  ]

  set_marks(tab, marks.replace("13\t\t", "13"))
  expect results(tab)[0] == "Zoe,41,68,Pass" and shown(tab, ".queries li").is_empty()
}

// Headings and names.

test "the page says which columns it took" {
  tab = open_marks()
  replace_text(tab, "Last term's marks", "Ana, 34, 12")
  replace_text(tab, "This term's marks", "Name, Total %, Raw mark, Shared\nAna, 57, 34, 12")
  expect tab.texts(css(".columns")) == [
    "Totals are read from the second column, and shared subtotals from the third.",
    "Totals are read from “Raw mark”, and shared subtotals from “Shared”.",
  ]

  replace_text(tab, "This term's marks", "Name, Total %, Shared\nAna, 57, 12")
  expect tab.count(css(".columns")) == 1 and tally(tab)[0] == "0 sat"
}

test "where two headings could be the total, both are named and nobody gets a score" {
  set_time_limit(120s)
  (marks, mode, rivals) = each(
    (
      "Name,Total,Oral,Grand total,Shared\nAna,26,15,41,13",
      Mode.one_subtotal,
      "“Total” and “Grand total”",
    ),
    (
      "Name,Total marks,Marks obtained,Shared\nAna,60,41,13",
      Mode.one_subtotal,
      "“Total marks” and “Marks obtained”",
    ),
    (
      "Name,Question 2a,Question 2b,Question 2 total,Final mark\nAna,3,5,8,41",
      Mode.by_question,
      "“Question 2 total” and “Final mark”",
    ),
  )
  tab = open_own_terms(this: marks, mode: mode)
  expect results(tab).last() == "Ana,,,Not checked"
  expect tab.texts(css("tbody tr")).any(row => row.starts_with("Ana – – Not checked"))
  expect shown(tab, ".doubt") == [
    "{rivals} could each be the total. Head the right one just “Total”. Remove any other, or head it by its part of the exam, such as “Written”.",
  ]
}

test "parts of the exam and percentages leave no doubt about the total" {
  set_time_limit(120s)
  (marks, mode) = each(
    ("Name,Written,Oral,Total,Shared\nAna,26,15,41,13", Mode.one_subtotal),
    ("Name,Reading total,Writing total,Total,Shared\nAna,20,21,41,13", Mode.one_subtotal),
    ("Name,Raw mark,Total %,Shared subtotal\nAna,41,68,13", Mode.one_subtotal),
    (",Name,Total,Shared\n1,Ana,41,13", Mode.one_subtotal),
    ("Name,Question 2a,Question 2b,Question 2 total,Total\nAna,3,5,8,41", Mode.by_question),
  )
  tab = open_own_terms(this: marks, mode: mode)
  expect results(tab) == ["Ana,41,68,Pass"]
  expect shown(tab, ".doubt").is_empty() and shown(tab, ".queries li").is_empty()
}

test "where two headings could be the subtotal, there's no estimate until one is just Shared" {
  rows = twelve((name, at) => "{name},{8 + at},{20 + at},{4 + at}")
  tab = open_own_terms(this: "Name,Subtotal,Total,Shared Qs\n{rows}")
  expect estimated_cuts(tab) == []
  expect shown(tab, ".doubt") == [
    "“Subtotal” and “Shared Qs” could each be the shared subtotal. Head only the right one “Shared”.",
  ]

  set_marks(tab, "Name,Subtotal,Total,Shared\n{rows}")
  expect estimated_cuts(tab) == [24, 36, 45] and shown(tab, ".doubt").is_empty()
}

test "merged headings leave a doubt, until each column has its own" {
  set_time_limit(120s)
  (merged, kim) = ("Name\tMarks\t\t\tShared\t\t", "Kim\t15\t15\t30\t7\t7\t14")
  tab = open_own_terms()
  for second in ["\tReading\tWriting\tTotal\tQ1\tQ2\tTotal\n", ""] {
    set_marks(tab, "{merged}\n{second}{kim}")
    expect results(tab).last() == "Kim,,,Not checked"
    expect shown(tab, ".doubt") == ["Marks", "Shared"].map(heading => {
      "“{heading}” is followed by a blank heading with numbers under it, so it may span several columns. Give each of them its own heading, on one line."
    })
  }

  set_marks(tab, "Name\tReading\tWriting\tTotal\tQ1\tQ2\tShared\n{kim}")
  expect results(tab) == ["Kim,30,50,Pass"] and shown(tab, ".doubt").is_empty()
}

test "names are read from under Learners, so a summary row there is skipped" {
  set_time_limit(120s)
  rows = twelve((name, at) => "{at + 1},{name},{20 + at},{4 + at}")
  tab = open_own_terms(this: "No,Learners,Total,Shared\n,Out of,60,20\n{rows}")
  expect results(tab).map(row => Text(row.cut(',').0)).join("\n") == twelve((name, _) => name)
  expect estimated_cuts(tab) == [24, 36, 45]
  expect shown(tab, ".queries li") == ["Line 2, Out of: {skipped}"]
  expect shown(tab, ".names") == ["Names are read from “Learners”."]
}

test "a result goes to the learner's own name" {
  set_time_limit(120s)
  tab = open_own_terms()
  for (marks, name) in [
    ("Student,Teacher name,Total,Shared\nAna,Jones,41,13", "Ana"),
    ("Name,Teacher name,Total,Shared\nAna,Jones,41,13", "Ana"),
    ("First,Surname,Total,Shared\nAna,Costa,41,13", "Ana Costa"),
    ("No,Student name,Username,Total,Shared\n1,Ana,acosta,41,13", "Ana"),
    ("ID,Total,Shared\n107,41,13", "107"),
  ] {
    set_marks(tab, marks)
    expect results(tab) == ["{name},41,68,Pass"]
  }
}

test "a question's heading isn't a name's" {
  marks = "Name,Q1 (name the parts),Q2,Total\nAna,3,5,41\nAverage,3,5,41"
  tab = open_own_terms(this: marks, mode: :by_question)
  expect results(tab) == ["Ana,41,68,Pass"]
  expect shown(tab, ".queries li") == ["Line 3, Average: {skipped}"]
  expect shown(tab, ".names") == ["Names are read from “Name”."]
}

test "the page always says where the names are read from" {
  set_time_limit(120s)
  tab = open_own_terms()
  for (marks, note) in [
    ("ID,Total,Shared\n107,41,13", "Names are read from “ID”."),
    ("First,Surname,Total,Shared\nAna,Costa,41,13", "Names are read from “First” and “Surname”."),
    ("Ana,41,13", "Names are read from the first column."),
    (",Total,Shared\nAna,41,13", "Names are read from the first column."),
    ("No,Pupil,Total,Score,Shared\n1,Ana,41,68,13", "Names are read from “Pupil”."),
    ("No,Pupil,Total %,Shared\n1,Ana,68,13", "Names are read from “Pupil”."),
    ("Total,Shared,Who\n41,13,Ana", "No names are read. Head their column “Name”."),
  ] {
    set_marks(tab, marks)
    expect shown(tab, ".names") == [note]
  }
}

test "names and summary rows are still found while the total is in doubt" {
  tab = open_own_terms(
    this: "No,Learner,Total,Grand total,Shared\n1,Ana,26,41,13\n,Average,26,41,13"
  )
  expect shown(tab, ".doubt") is [question]
    and question.starts_with("“Total” and “Grand total” could each be the total.")
  expect shown(tab, ".names") == ["Names are read from “Learner”."]
  expect shown(tab, ".queries b") == ["Line 1, Learner:", "Line 2, Ana:", "Line 3, Average:"]
  expect shown(tab, ".queries li").last() == "Line 3, Average: {skipped}"
  expect tally(tab) == ["0 sat", "0 absent", "2 left out until checked"]
}

// Where the two ways of giving the shared questions differ.

test "a second row of headings that's only worded differently leaves a doubt question by question" {
  set_time_limit(120s)
  tab = open_own_terms(this: "Name,Total,Shared\nAna,41,13\nStudent,Total,Shared\nBo,30,10")
  expect scored(tab) == ["Ana 68", "Bo 50"]
  expect shown(tab, ".queries li")
    == ["Line 3, Student: The total has to be a whole number, or “absent”."]

  choose_mode(tab, :by_question)
  expect tally(tab) == ["0 sat", "0 absent", "4 left out until checked"] and scored(tab).is_empty()
  expect shown(tab, ".queries li").count(it => it.contains("needs clear headings")) == 4
}

test "a row may leave off its subtotal's cell only question by question" {
  set_time_limit(120s)
  too_few = "There are too few columns. Give this row a cell for each heading."
  tab = open_own_terms(this: "Name,Q1,Total,Q2,Shared\nAna,3,41,2,13\nBo,3,30,2\nCy,3,30")
  expect scored(tab) == ["Ana 68"]
  expect shown(tab, ".queries li") == ["Line 3, Bo: {too_few}", "Line 4, Cy: {too_few}"]

  choose_mode(tab, :by_question)
  expect scored(tab) == ["Ana 68", "Bo 50"]
  expect shown(tab, ".queries li") == ["Line 4, Cy: {too_few}"]
}

test "a row with too many cells is left out, with advice that suits the way it's read" {
  set_time_limit(120s)
  tab = open_own_terms(this: "Name,Total,Shared\nAna,41,13,7")
  expect scored(tab).is_empty()
  expect shown(tab, ".queries li")
    == ["Line 2, Ana: There are too many columns. Keep three, or head them Name, Total and Shared."]

  choose_mode(tab, :by_question)
  expect scored(tab).is_empty()
  expect shown(tab, ".queries li") == ["Line 2, Ana: There are more cells than headings."]
}

test "rival subtotals are asked about only while the page reads a subtotal" {
  set_time_limit(120s)
  question =
    "“Subtotal” and “Anchor” could each be the shared subtotal. Head only the right one “Shared”."
  tab = open_own_terms(this: "Name,Total,Subtotal,Anchor\nAna,41,8,13")
  expect shown(tab, ".doubt") == [question] and scored(tab).is_empty()
  choose_mode(tab, :by_question)
  expect shown(tab, ".doubt").is_empty() and scored(tab) == ["Ana 68"]
  choose_mode(tab, :one_subtotal)
  expect shown(tab, ".doubt") == [question] and scored(tab).is_empty()
}

// Summary rows.

test "summary rows are named as skipped, and aren't counted, scored or estimated from" {
  (term, card, lowest) = each(("This term", "this", 20), ("Last term", "last", 26))
  tab = open_own_terms()
  marks = "Name, Total, Shared\nOut of, 60, 20\n{twelve_from(lowest)}Average, 26, 10"
  replace_text(tab, "{term}'s marks", marks)
  expect estimated_cuts(tab) == [24, 36, 45]
  expect tab.count(css(".unchecked")) == 0
  rows = download_from(tab, "Learners")
  expect rows.lines()[1..].size == 12
  tab.click("Marks")
  expect tally(tab, term: card) == ["12 sat", "0 absent"]
  expect tab.texts(css(".term-{card} .queries li"))
    == ["Line 2, Out of: {skipped}", "Line 15, Average: {skipped}"]
}

test "a summary row is known by its whole name, whatever its cells hold" {
  tab = open_own_terms()
  added = "AVERAGE:, 25.5, 9.5\nAverage, 26, 10\nAverage, 0, 0\nTotal, 306, 114\nMax, 28, 12\nJoy Mean, 25, 9"
  replace_text(tab, "This term's marks", twelve_from(20) + added)
  expect tally(tab) == ["14 sat", "0 absent"]
  expect tab.texts(css(".queries li")) == [
    "Line 13, AVERAGE:: {skipped}",
    "Line 14, Average: {skipped}",
    "Line 15, Average: {skipped}",
    "Line 16, Total: {skipped}",
  ]

  rows = download_from(tab, "Learners")
  expect rows.lines()[13..] == ["Max,28,47,Repeat,", "Joy Mean,25,42,Repeat,"]
}

test "a summary row on line 1 doesn't hide the headings, or the lines that its quotes take in" {
  tab = open_marks()
  replace_text(tab, "This term's marks", "Out of,20,60\nName,Anchor,Mark\nMean,\"\nAnn,12,34\"")
  expect tab.texts(css(".term-this .columns"))
    == ["Totals are read from “Mark”, and shared subtotals from “Anchor”."]
  expect tab.texts(css(".queries li")) == [
    "Line 1, Out of: {skipped}",
    "Line 3, Mean: {skipped}",
    "Line 3, Mean: A cell in quotes runs over several lines, so they count as one row.",
  ]
}

// Ticks.

test "a zero is left out until it's ticked" {
  tab = open_marks()
  tab.type("This term's marks", "Di,0,0")
  expect tally(tab) == ["0 sat", "0 absent", "1 left out until checked"]
  tab.click("Di sat the exam and earned 0")
  expect tally(tab) == ["1 sat", "0 absent"]
  tab.click("Di sat the exam and earned 0")
  expect tally(tab)[0] == "0 sat"
}

test "a tick in one term says nothing about the other" {
  (ticked, other) = each(("last", "this"), ("this", "last"))
  tab = open_marks()
  replace_text(tab, "Last term's marks", "Di,0,0")
  replace_text(tab, "This term's marks", "Di,0,0")
  tab.click(css(".term-{ticked} .queries input"))
  expect tally(tab, term: ticked)[0] == "1 sat" and tally(tab, term: other)[0] == "0 sat"
}

test "a tick survives typing and a reload, but not another class's marks" {
  set_time_limit(120s)
  tab = open_marks()
  tab.type("This term's marks", "Di,0,0\nAl,9,1\nBo,8,19")
  tab.click("Di sat the exam and earned 0")
  class = "Di,0,0\nAl,9,1\nBo,8,1"
  tab.press_in("This term's marks", "backspace")
  tab.reload()
  tab.click("Marks")
  expect tally(tab) == ["3 sat", "0 absent"]

  match each("clear", "overwrite", "file") {
    "clear" => replace_text(tab, "This term's marks", class)
    "overwrite" => {
      tab.press_in("This term's marks", "ctrl+a")
      tab.paste("This term's marks", "Di,0,0\nCy,9,1\nEd,8,1")
    }
    else => {
      tab.add_file("class.csv", "text/csv", class.bytes)
      tab.drop_files(css(".term-this"), ["class.csv"])
      tab.click("Replace")
    }
  }

  expect tally(tab) == ["2 sat", "0 absent", "1 left out until checked"]
  expect not tab.is_checked("Di sat the exam and earned 0")
}

fn subtotal_tick(name: Str) -> Text { "{name} answered the shared questions and earned 0" }

test "a subtotal of 0 keeps its score, but waits for a tick before it shapes the estimate" {
  set_time_limit(120s)
  tab = open_own_terms()
  replace_text(tab, "This term's marks", twelve_from(20) + "Nia, 28, 0\nNed, 29, 0")
  expect estimated_cuts(tab) == [24, 36, 45]
  expect tab.has_text(css(".unchecked"), "This term has 2 subtotals of 0 waiting for a tick.")
  rows = download_from(tab, "Learners")
  expect rows.lines()[13..] == ["Nia,28,47,Repeat,", "Ned,29,48,Repeat,"]
  tab.click("Marks")
  expect tally(tab) == ["14 sat", "0 absent", "2 subtotals waiting"]
  for name in ["Nia", "Ned"] { tab.click(subtotal_tick(name)) }
  expect tally(tab) == ["14 sat", "0 absent"]
  tab.reload()
  expect estimated_cuts(tab)[0] == 26 and tab.count(css(".unchecked")) == 0

  tab.click("Marks")
  tab.press_in("This term's marks", "ctrl+a")
  tab.paste("This term's marks", twelve_from(20) + "Nia, 28, 0\nNed, 30, 0")
  expect tab.is_checked(subtotal_tick("Nia")) and not tab.is_checked(subtotal_tick("Ned"))
  tab.click(subtotal_tick("Nia"))
  expect estimated_cuts(tab) == [24, 36, 45]
}

test "a subtotal's tick moves on with its term, but doesn't answer for the term or for a file" {
  tab = open_own_terms()
  marks = twelve_from(20) + "Nia, 28, 0"
  replace_text(tab, "This term's marks", marks)
  tab.click(subtotal_tick("Nia"))
  move_on(tab)
  expect tab.is_checked(subtotal_tick("Nia")) and tally(tab, term: "last") == ["13 sat", "0 absent"]
  expect not tab.is_checked(css(".same-questions input"))

  tab.add_file("class.csv", "text/csv", marks.bytes)
  tab.drop_files(css(".term-last"), ["class.csv"])
  tab.click("Replace")
  expect tally(tab, term: "last") == ["13 sat", "0 absent", "1 subtotal waiting"]
}

test "a ticked total of 0 needs no second tick" {
  tab = open_own_terms()
  replace_text(tab, "This term's marks", twelve_from(20) + "Oz, 0, 0")
  tab.click("Oz sat the exam and earned 0")
  expect tally(tab) == ["13 sat", "0 absent"] and tab.count(css(".queries input")) == 1
  tab.click("Table")
  tab.set_printing(true)
  expect tab.count(css(".unchecked")) == 0
  expect tab.has_text(css(".footnotes"), "from 12 learners then and 13 now.")
}
