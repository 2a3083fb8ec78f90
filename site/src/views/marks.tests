import test_tabs { BrowserTab, css, open_tab }
import ./helpers {
  download_from, estimated_cuts, move_on, open_own_terms, replace_text, skipped, tally, twelve_from,
}

with test_tabs

fn open_marks() -> BrowserTab {
  tab = open_tab("/")
  tab.click("Marks")
  tab
}

test "each term counts those who sat and those who were absent" {
  tab = open_marks()
  expect tally(tab, term: "last") == ["90 sat", "2 absent"]
  expect tally(tab) == ["84 sat", "3 absent"]
  expect tab.count(css(".obstacle")) == 0
}

test "each doubtful row is named, with its line" {
  tab = open_marks()
  tab.type("This term's marks", "Ann,34,12\nBo,61,3\nCy,20\nAnn,abs")
  expect tally(tab) == ["2 sat", "1 absent", "1 left out until checked"]
  expect tab.texts(css(".queries li")) == [
    "Line 2, Bo: The total is more than the exam is out of.",
    "Line 3, Cy: There's no shared subtotal, so this mark gets a score but doesn't shape the estimate.",
    "Line 4, Ann (2): This name is on an earlier line too. They count as different people.",
  ]
  expect tab.has_text(css(".obstacle"), "This term has 1 learner with a total")

  tab.type("This term's exam out of", "70")
  tab.press("enter")
  expect tally(tab) == ["3 sat", "1 absent"]
  tab.type("Shared questions out of", "11")
  tab.press("enter")
  tab.reload()
  expect tally(open_marks()) == ["2 sat", "1 absent", "1 left out until checked"]
}

test "lines that are joined into one row are named, and later rows keep their lines" {
  tab = open_marks()
  replace_text(
    tab,
    "This term's marks",
    "Name,Notes,Total,Shared\nAnn,\"Late\nby bus\",34,12\nBo,,61,3",
  )
  expect tab.texts(css(".queries li")) == [
    "Line 2, Ann: A cell in quotes runs over several lines, so they count as one row.",
    "Line 4, Bo: The total is more than the exam is out of.",
  ]
}

test "the page says which columns it took" {
  tab = open_marks()
  replace_text(tab, "Last term's marks", "Ana, 34, 12")
  replace_text(tab, "This term's marks", "Name, Total %, Raw mark, Shared\nAna, 57, 34, 12")
  expect tab.texts(css(".columns")) == [
    "Totals are read from the second column, and shared subtotals from the third.",
    "Totals are read from “Raw mark”, and shared subtotals from “Shared”.",
  ]

  replace_text(tab, "This term's marks", "Name, Total %, Shared\nAna, 57, 12")
  expect tab.count(css(".columns")) == 1 and tally(tab)[0] == "0 sat"
}

test "a zero is left out until it's ticked" {
  tab = open_marks()
  tab.type("This term's marks", "Di,0,0")
  expect tally(tab) == ["0 sat", "0 absent", "1 left out until checked"]
  tab.click("Di sat the exam and earned 0")
  expect tally(tab) == ["1 sat", "0 absent"]
  tab.click("Di sat the exam and earned 0")
  expect tally(tab)[0] == "0 sat"
}

test "a tick in one term says nothing about the other" {
  (ticked, other) = each(("last", "this"), ("this", "last"))
  tab = open_marks()
  replace_text(tab, "Last term's marks", "Di,0,0")
  replace_text(tab, "This term's marks", "Di,0,0")
  tab.click(css(".term-{ticked} .queries input"))
  expect tally(tab, term: ticked)[0] == "1 sat" and tally(tab, term: other)[0] == "0 sat"
}

test "a tick survives typing and a reload, but not another class's marks" {
  set_time_limit(120s)
  tab = open_marks()
  tab.type("This term's marks", "Di,0,0\nAl,9,1\nBo,8,19")
  tab.click("Di sat the exam and earned 0")
  class = "Di,0,0\nAl,9,1\nBo,8,1"
  tab.press_in("This term's marks", "backspace")
  tab.reload()
  tab.click("Marks")
  expect tally(tab) == ["3 sat", "0 absent"]

  match each("clear", "overwrite", "file") {
    "clear" => replace_text(tab, "This term's marks", class)
    "overwrite" => {
      tab.press_in("This term's marks", "ctrl+a")
      tab.paste("This term's marks", "Di,0,0\nCy,9,1\nEd,8,1")
    }
    else => {
      tab.add_file("class.csv", "text/csv", class.bytes)
      tab.drop_files(css(".term-this"), ["class.csv"])
      tab.click("Replace")
    }
  }

  expect tally(tab) == ["2 sat", "0 absent", "1 left out until checked"]
  expect not tab.is_checked("Di sat the exam and earned 0")
}

test "full marks that make no sense aren't kept" {
  tab = open_marks()
  tab.type("This term's exam out of", each("0", "501", "sixty", ""))
  tab.press("tab")
  expect open_marks().value("This term's exam out of") == "60"
}

test "a file can be dropped on a term, unless it isn't text" {
  tab = open_marks()
  tab.add_file("autumn.csv", "text/csv", "Name;Shared;Total\nAnn;12;34\nBo;;".bytes)
  tab.add_file("autumn.xlsx", "application/zip", [0x50, 0x4b, 0xff, 0xfe])
  tab.drop_files(css(".term-last"), ["autumn.csv"])
  tab.drop_files(css(".term-last"), ["autumn.xlsx"])
  expect tally(tab, term: "last") == ["1 sat", "1 absent"]
  expect tab.has_text(css(".toast"), "isn't plain text")
}

test "a mistake in last term's conversion is explained" {
  tab = open_marks()
  tab.type("Last term's conversion", "30, 50\n31, 49")
  expect tab.has_text(css(".obstacle"), "gives a higher mark a lower score")
  expect tab.count(css(".last-cuts")) == 0
}

test "last term's conversion is read back as the mark at which each level began" {
  tab = open_marks()
  tab.type("Last term's exam out of", "200")
  replace_text(tab, "Last term's conversion", "120, 50\n160, 70\n200, 80")
  expect tab.texts(css(".last-cuts"))
    == ["So last term had Pass from mark 120, Merit from mark 160, no Distinction."]
}

test "summary rows are named as skipped, and aren't counted, scored or estimated from" {
  (term, card, lowest) = each(("This term", "this", 20), ("Last term", "last", 26))
  tab = open_own_terms()
  marks = "Name, Total, Shared\nOut of, 60, 20\n{twelve_from(lowest)}Average, 26, 10"
  replace_text(tab, "{term}'s marks", marks)
  expect estimated_cuts(tab) == [24, 36, 45]
  expect tab.count(css(".unchecked")) == 0
  rows = download_from(tab, "Learners")
  expect rows.lines()[1..].size == 12
  tab.click("Marks")
  expect tally(tab, term: card) == ["12 sat", "0 absent"]
  expect tab.texts(css(".term-{card} .queries li"))
    == ["Line 2, Out of: {skipped}", "Line 15, Average: {skipped}"]
}

test "a summary row is known by its whole name, whatever its cells hold" {
  tab = open_own_terms()
  added = "AVERAGE:, 25.5, 9.5\nAverage, 26, 10\nAverage, 0, 0\nTotal, 306, 114\nMax, 28, 12\nJoy Mean, 25, 9"
  replace_text(tab, "This term's marks", twelve_from(20) + added)
  expect tally(tab) == ["14 sat", "0 absent"]
  expect tab.texts(css(".queries li")) == [
    "Line 13, AVERAGE:: {skipped}",
    "Line 14, Average: {skipped}",
    "Line 15, Average: {skipped}",
    "Line 16, Total: {skipped}",
  ]

  rows = download_from(tab, "Learners")
  expect rows.lines()[13..] == ["Max,28,47,Repeat,", "Joy Mean,25,42,Repeat,"]
}

test "a summary row on line 1 doesn't hide the headings, or the lines that its quotes take in" {
  tab = open_marks()
  replace_text(tab, "This term's marks", "Out of,20,60\nName,Anchor,Mark\nMean,\"\nAnn,12,34\"")
  expect tab.texts(css(".term-this .columns"))
    == ["Totals are read from “Mark”, and shared subtotals from “Anchor”."]
  expect tab.texts(css(".queries li")) == [
    "Line 1, Out of: {skipped}",
    "Line 3, Mean: {skipped}",
    "Line 3, Mean: A cell in quotes runs over several lines, so they count as one row.",
  ]
}

fn subtotal_tick(name: Str) -> Text { "{name} answered the shared questions and earned 0" }

test "a subtotal of 0 keeps its score, but waits for a tick before it shapes the estimate" {
  set_time_limit(120s)
  tab = open_own_terms()
  replace_text(tab, "This term's marks", twelve_from(20) + "Nia, 28, 0\nNed, 29, 0")
  expect estimated_cuts(tab) == [24, 36, 45]
  expect tab.has_text(css(".unchecked"), "This term has 2 subtotals of 0 waiting for a tick.")
  rows = download_from(tab, "Learners")
  expect rows.lines()[13..] == ["Nia,28,47,Repeat,", "Ned,29,48,Repeat,"]
  tab.click("Marks")
  expect tally(tab) == ["14 sat", "0 absent", "2 subtotals waiting"]
  for name in ["Nia", "Ned"] { tab.click(subtotal_tick(name)) }
  expect tally(tab) == ["14 sat", "0 absent"]
  tab.reload()
  expect estimated_cuts(tab)[0] == 26 and tab.count(css(".unchecked")) == 0

  tab.click("Marks")
  tab.press_in("This term's marks", "ctrl+a")
  tab.paste("This term's marks", twelve_from(20) + "Nia, 28, 0\nNed, 30, 0")
  expect tab.is_checked(subtotal_tick("Nia")) and not tab.is_checked(subtotal_tick("Ned"))
  tab.click(subtotal_tick("Nia"))
  expect estimated_cuts(tab) == [24, 36, 45]
}

test "a subtotal's tick moves on with its term, but doesn't answer for the term or for a file" {
  tab = open_own_terms()
  marks = twelve_from(20) + "Nia, 28, 0"
  replace_text(tab, "This term's marks", marks)
  tab.click(subtotal_tick("Nia"))
  move_on(tab)
  expect tab.is_checked(subtotal_tick("Nia")) and tally(tab, term: "last") == ["13 sat", "0 absent"]
  expect not tab.is_checked(css(".same-questions input"))

  tab.add_file("class.csv", "text/csv", marks.bytes)
  tab.drop_files(css(".term-last"), ["class.csv"])
  tab.click("Replace")
  expect tally(tab, term: "last") == ["13 sat", "0 absent", "1 subtotal waiting"]
}

test "a ticked total of 0 needs no second tick" {
  tab = open_own_terms()
  replace_text(tab, "This term's marks", twelve_from(20) + "Oz, 0, 0")
  tab.click("Oz sat the exam and earned 0")
  expect tally(tab) == ["13 sat", "0 absent"] and tab.count(css(".queries input")) == 1
  tab.click("Table")
  tab.set_printing(true)
  expect tab.count(css(".unchecked")) == 0
  expect tab.has_text(css(".footnotes"), "from 12 learners then and 13 now.")
}
