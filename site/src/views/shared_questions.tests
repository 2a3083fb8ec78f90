import test_tabs { BrowserTab, css, open_tab }
import ./helpers {
  Command, choose_command, download_from, estimated_cuts, fifth_line, four_lines, last_questions,
  move_on, open_questions, results, set_list, tally, this_questions, use_fifth,
}

with test_tabs

fn toggle(tab: BrowserTab, tick: Str) {
  tab.click("Marks")
  tab.click(tick)
}

fn averages(tab: BrowserTab) -> List<Text> {
  tab.click("Marks")
  tab.texts(css(".shared-questions tbody tr"))
}

fn printed(tab: BrowserTab, part: Literal) -> List<Text> {
  tab.click("Table")
  tab.set_printing(true)
  found = tab.texts(css(part))
  tab.set_printing(false)
  found
}

test "learners are scored before there's a list, and the list brings the estimate" {
  set_time_limit(120s)
  tab = open_questions(list: "")
  expect tally(tab, term: "last") == ["12 sat", "0 absent"] and tally(tab) == ["12 sat", "0 absent"]
  expect tab.count(css(".queries li")) == 0 and not tab.is_visible("Shared questions out of")
  expect tab.texts(css(".term-this .columns")) == ["Totals are read from “Total”."]
  expect tab.has_text(css(".obstacle"), "needs at least one shared question")
  expect results(tab)[0] == "Ann,20,33,Repeat" and estimated_cuts(tab) == []
  set_list(tab, four_lines + fifth_line)
  expect tab.texts(css(".out-of")) == ["The shared questions are out of 25."]
  expect estimated_cuts(tab)[0] == 21
}

test "taking a question out of use changes the estimate, but not her curve or any result" {
  set_time_limit(120s)
  tab = open_questions()
  tab.click("Curve")
  tab.click("Follow the estimate")
  before = results(tab)
  toggle(tab, use_fifth)
  for _ in 0..2 {
    tab.click("Marks")
    expect tab.texts(css(".out-of")) == ["The shared questions are out of 20."]
    expect estimated_cuts(tab) == [24, 36, 45] and tab.texts(css(".cuts b"))[2] == "from mark 21"
    expect results(tab) == before
    tab.reload()
  }

  for number in 1..=4 { toggle(tab, "Use Q{number}, Q{number + 2}") }
  expect estimated_cuts(tab) == [] and results(tab) == before
  expect tab.count(css(".unchecked")) == 0
}

test "a faulty line is named, and there's no estimate until it's mended" {
  set_time_limit(120s)
  tab = open_questions()
  bad_number = "The line has to end with what the question is out of, as a whole number above 0."
  for (line, fault) in [
    ("Q9, Q1, 5", "Last term's marks have no heading “Q9”."),
    ("Q1, Q1, 5", "Last term's “Q1” is already on line 1."),
    ("Total, Total, 5", "Last term's “Total” is the total. This term's “Total” is the total."),
    ("Q5, Name, 5", "This term's “Name” is a column of names."),
    ("Q5, Q1, 0", bad_number),
    ("Q5, Q1", bad_number),
  ] {
    set_list(tab, four_lines + line)
    expect tab.texts(css(".faults li")) == ["Line 5: {fault}"]
    expect estimated_cuts(tab) == [] and tab.has_text(css(".verdict"), "is faulty")
    expect results(tab)[0] == "Ann,20,33,Repeat"
  }

  set_list(tab, four_lines + " q5 , q1, 5")
  expect tab.count(css(".faults li")) == 0 and estimated_cuts(tab)[0] == 21
}

test "a learner with a gap keeps their score, is named and counted, and doesn't shape the estimate" {
  set_time_limit(120s)
  added =
    "\nNia,4,0,,2,2,2,28\nNed,4,0,6,2,2,2,29\nOz,,,,,,,absent\nPia,4,0,2,2,2,2,\nRaj,,,3,2,2,2,25"
  tab = open_questions(this: this_questions + added)
  tab.click(use_fifth)
  expect tally(tab) == ["15 sat", "1 absent", "1 left out until checked", "2 with gaps"]
  expect tab.texts(css(".queries li")).map(text => Text(text.cut_text(", so").0)) == [
    "Line 14, Nia: There's no proper mark for Q3",
    "Line 15, Ned: There's no proper mark for Q3",
    "Line 17, Pia: There's a mark on a listed question, but the total is blank, absent or 0.",
  ]

  scored: List<Text> = [
    "Nia,28,47,Repeat", "Ned,29,48,Repeat", "Oz,,,Absent", "Pia,,,Not checked", "Raj,25,42,Repeat",
  ]
  expect results(tab)[12..] == scored and estimated_cuts(tab)[0] == 24
  for screen in ["Curve", "Learners"] {
    tab.click(screen)
    expect tab.has_text(css(".unchecked"), "This term has 2 learners scored but left out")
  }

  expect printed(tab, ".unchecked")[0].contains("This term has 2 learners scored but left out")
  expect printed(tab, ".footnotes")[0].contains("from 12 learners then and 13 now.")

  toggle(tab, use_fifth)
  expect tab.has_text(css(".term-this .queries"), "Line 18, Raj: There's no proper mark for Q1,")
  expect results(tab)[12..] == scored and estimated_cuts(tab)[0] == 21
  expect printed(tab, ".footnotes")[0].contains("from 12 learners then and 12 now.")
}

test "a subtotal that's more than its total is named and counted" {
  tab = open_questions(this: this_questions + "\nNia,5,0,5,5,5,5,24")
  expect tally(tab) == ["13 sat", "0 absent", "1 with gaps"]
  expect tab.has_text(
    css(".term-this .queries"),
    "Line 14, Nia: The questions in use add up to more",
  )
}

test "questions that add up to 0 wait for a tick, which lasts until the list is edited" {
  set_time_limit(120s)
  tab = open_questions(this: this_questions + "\nNia,5,3,0,0,0,0,28\nNed,5,3,0,0,0,0,29")
  expect tally(tab) == ["14 sat", "0 absent"]
  tab.click(use_fifth)
  expect tally(tab) == ["14 sat", "0 absent", "2 subtotals waiting"]
  expect estimated_cuts(tab)[0] == 24 and averages(tab)[0] == "Q1 55% Q3 55% 0"
  for name in ["Nia", "Ned"] {
    toggle(tab, "{name} answered the shared questions and earned 0")
  }

  expect estimated_cuts(tab)[0] == 26 and averages(tab)[0] == "Q1 55% Q3 47% −8"
  for _ in 0..2 { toggle(tab, use_fifth) }
  expect tally(tab) == ["14 sat", "0 absent"] and estimated_cuts(tab)[0] == 26
  set_list(tab, four_lines)
  expect tally(tab) == ["14 sat", "0 absent", "2 subtotals waiting"]
}

test "after moving on, a new list takes the place of the tick, which one subtotal still needs" {
  set_time_limit(120s)
  tab = open_questions()
  tab.click(use_fifth)
  tab.click("Curve")
  tab.click("Follow the estimate")
  move_on(tab)
  expect tab.value("List of shared questions") == ""
    and tab.value("Last term's marks") == this_questions
  expect tally(tab, term: "last") == ["12 sat", "0 absent"]
    and tab.count(css(".same-questions")) == 0
  tab.paste("This term's marks", this_questions)
  expect estimated_cuts(tab) == []
  set_list(tab, "Q2, Q2, 5\nQ3, Q3, 5")
  expect estimated_cuts(tab) == [24, 36, 45]
  toggle(tab, "One subtotal")
  expect tab.count(css(".same-questions")) == 1 and estimated_cuts(tab) == []
  toggle(tab, "Question by question")
  expect estimated_cuts(tab) == [24, 36, 45]
}

test "switching erases no marks, list or Use tick, and another tab follows it" {
  (tab, other) = (open_questions(), open_tab("/"))
  tab.click(use_fifth)
  toggle(other, "One subtotal")
  expect tab.value("Shared questions out of") == "20"
  tab.click("Question by question")
  expect other.value("List of shared questions") == four_lines + fifth_line
  expect other.value("Last term's marks") == last_questions and not other.is_checked(use_fifth)
}

test "she's told that her list will go before a command erases it" {
  tab = open_questions()
  choose_command(tab, each(Command.next_term, Command.clear, Command.example))
  expect tab.has_text(css("dialog"), "Your list of shared questions is erased too.")
}

test "a leaked question stands out, and is warned of for as long as it's in use" {
  set_time_limit(120s)
  tab = open_questions()
  rows: List<Text> = [
    "Q1 55% Q3 55% 0",
    "Q2 50% Q4 50% 0",
    "Q3 45% Q5 45% 0",
    "Q4 40% Q6 40% 0",
    "Q5 30% Q1 90% +60 easier",
  ]
  fifth = "last term's Q5 (this term's Q1)"
  others = [1, 2, 3, 4].map(it => "last term's Q{it} (this term's Q{it + 2})").join(", ")
  warning = "Among the shared questions, {fifth} stands out as easier this term. It's in use, so it may be skewing the estimate."
  expect averages(tab) == rows
  tab.click("Curve")
  expect tab.texts(css(".stands-out")) == ["{warning} Check the questions"]
  expect printed(tab, ".stands-out") == [warning]
  expect printed(tab, ".questions-used, .questions-left-out")
    == ["Shared questions used: {others}, {fifth}.", "Left out: none."]

  toggle(tab, use_fifth)
  for _ in 0..2 {
    expect averages(tab) == rows
    tab.click("Curve")
    expect tab.count(css(".stands-out")) == 0
    expect printed(tab, ".questions-used, .questions-left-out, .stands-out")
      == ["Shared questions used: {others}.", "Left out: {fifth}."]
    tab.reload()
  }

  toggle(tab, "One subtotal")
  expect printed(tab, ".questions-used, .questions-left-out").is_empty()
}

test "with no estimate, no question has an average or a warning" {
  tab = open_questions()
  tab.paste("Last term's conversion", "99, 50")
  expect averages(tab)[4] == "Q5 Q1"
  tab.click("Curve")
  expect tab.count(css(".stands-out")) == 0
}

// `change` is given a learner's place in the class, a question's number and their mark on it.
fn this_term_with(change: fn(Int, Int, Int) -> Int) -> Text {
  var lines = this_questions.lines().map(line => line.split(',').list().map(cell => Text(cell)))
  for learner in 0..12 {
    for question in 1..=6 {
      edit cell = lines[learner + 1][question]
      cell = "{change(learner, question, cell.to_int() else panic("it's a mark"))}"
    }
  }

  lines.map(cells => cells.join(",")).join("\n")
}

test "a stronger class makes no question stand out" {
  this = this_term_with((_, question, mark) => mark + [-2, 0, 1, 1, 1, 1][question - 1])
  expect averages(open_questions(this: this)) == [
    "Q1 55% Q3 75% +20", "Q2 50% Q4 70% +20", "Q3 45% Q5 65% +20", "Q4 40% Q6 60% +20",
    "Q5 30% Q1 50% +20",
  ]
}

test "a noisy question doesn't stand out, but one that nobody got does" {
  (zeros, expected, warnings) =
    each((6, "Q5 30% Q1 50% +20", 0), (12, "Q5 30% Q1 0% −30 harder", 1))
  this = this_term_with((learner, question, mark) => {
    if question > 1 { mark } else if learner < zeros { 0 } else { 5 }
  })

  tab = open_questions(this: this)
  expect averages(tab)[4] == expected
  tab.click("Curve")
  expect tab.texts(css(".stands-out")).count(it => it.contains("as harder")) == warnings
}

test "with only two questions, nothing is judged" {
  tab = open_questions(list: "Q4, Q6, 5\n{fifth_line}")
  expect averages(tab) == ["Q4 40% Q6 40% 0 not judged", "Q5 30% Q1 90% +60 not judged"]
}

test "the list and its table fit a phone" {
  tab = open_questions(list: each(four_lines, "") + fifth_line)
  tab.resize(360, 740)
  expect not tab.overflows_horizontally(css("html"))
  expect not tab.overflows_horizontally(css(".shared-questions"))
}
