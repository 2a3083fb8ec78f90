import csv
import test_tabs { BrowserTab, css, open_tab }
import ./helpers { class_from, download_from, open_small_school, pull, replace_text, set_score }

with test_tabs

test "everyone is listed and downloaded, but only those who sat have a score" {
  tab = open_small_school()
  pull(tab, (12, 20), (10, 50))
  tab.click("Marks")
  replace_text(tab, "This term's marks", "Al,abs\nBea,0,0\nCal,7.5,2\n=Dee,50\n" + class_from(20))
  tab.click("Learners")
  expect tab.texts(css("tbody tr")).filter(row => not row.is_empty())[..4] == [
    "Al – – Absent",
    "Bea – – Not checked A total of 0 may be an absence.",
    "Cal – – Not checked The total has to be a whole number, or “absent”.",
    "=Dee 50 90 Distinction Too few learners near this mark",
  ]

  tab.click("Download CSV")
  text = tab.downloads()[0].text()
  lines = text.lines()
  expect lines.size == 18 and lines[1] == "Al,,,Absent," and lines[10] == "Flo,25,65,Pass,"
  expect csv.rows(text, ',')[4][..3] == ["'=Dee", "50", "90"]
}

const nine =
  "Ann,20,5\nBo,25,7\nCy,29,9\nDi,30,10\nEd,40,13\nFlo,45,15\nGus,48,16\nHal,58,19\nOz,absent"

const plain_scores = [33, 42, 48, 50, 67, 75, 80, 97]

// Last term is empty, so there's no estimate.
fn open_class(marks: Str = nine, full_marks: Int = 60) -> BrowserTab {
  tab = open_tab("/")
  tab.click("Paste your own")
  tab.type("Last term's exam out of", "60")
  tab.type("This term's exam out of", "{full_marks}")
  tab.paste("This term's marks", marks)
  tab.click("Learners")
  tab
}

fn scores(tab: BrowserTab) -> List<Int> {
  tab.click("Learners")
  tab.texts(css("td b")).filter_map(text => text.to_int())
}

fn near_misses(tab: BrowserTab) -> List<Text> {
  tab.click("Learners")
  names = tab.texts(css("tr:has(.near-miss) td:first-child"))
  words = tab.texts(css(".near-miss small"))
  List.filled_by(names.size, at => "{names[at]}: {words[at]}")
}

fn counted(tab: BrowserTab) -> List<Text> { tab.texts(css(".near-misses b")) }

fn start_distinction_at(tab: BrowserTab, score: Int) {
  tab.click("Curve")
  tab.click("Edit levels")
  tab.type("Lowest score of level 4", "{score}")
  tab.click("Save")
}

test "those who are one or two marks short are named and counted, with no estimate" {
  tab = open_class()
  expect scores(tab) == plain_scores and counted(tab) == ["2 near misses."]
  expect near_misses(tab) == ["Cy: 1 mark short of Pass", "Ed: 2 marks short of Merit"]
  start_distinction_at(tab, 81)
  expect near_misses(tab)[2..] == ["Gus: 1 mark short of Distinction"]
}

test "near misses are neither printed nor downloaded" {
  tab = open_class()
  expect download_from(tab, "Learners").lines()[3]
    == "Cy,29,48,Repeat,No estimate to check it against"
  words = ["near miss", "Near miss", "short of"]
  expect words.all(word => tab.screen().contains(word))
  tab.set_printing(true)
  expect not words.any(word => tab.screen().contains(word))
  expect tab.screen().contains("Cy 29 48 Repeat")
}

test "it's marks that a learner is short of, and not points" {
  tab = open_class("Ann,96,9\nBo,97,10\nCy,99,11", full_marks: 200)
  expect scores(tab) == [48, 49, 50] and counted(tab) == ["1 near miss."]
  expect near_misses(tab) == ["Bo: 2 marks short of Pass"]
}

test "nobody is short of a level that no mark earns" {
  tab = open_class("Ann,59,19\nBo,60,20")
  tab.click("Curve")
  set_score(tab, 60, 80)
  expect scores(tab) == [79, 80] and tab.texts(css("td .level-chip")) == ["Merit", "Merit"]
  expect near_misses(tab).is_empty() and counted(tab).is_empty()
}

test "someone with no score is never a near miss, even if one mark is a pass" {
  tab = open_class("Al,absent\nBea,0,0\nCal,0.5,0\nDi,1,1", full_marks: 2)
  expect near_misses(tab) == ["Di: 1 mark short of Merit"]
}
