import csv
import test_tabs { BrowserTab, css, open_tab }
import ./helpers {
  class_from, download_from, estimated_cuts, open_own_terms, open_small_school, pull, replace_text,
  set_score,
}

with test_tabs

test "everyone is listed and downloaded, but only those who sat have a score" {
  tab = open_small_school()
  pull(tab, (12, 20), (10, 50))
  tab.click("Marks")
  replace_text(tab, "This term's marks", "Al,abs\nBea,0,0\nCal,7.5,2\n=Dee,50\n" + class_from(20))
  tab.click("Learners")
  expect tab.texts(css("tbody tr")).filter(row => not row.is_empty())[..4] == [
    "Al – – Absent",
    "Bea – – Not checked A total of 0 may be an absence.",
    "Cal – – Not checked The total has to be a whole number, or “absent”.",
    "=Dee 50 90 Distinction Too few learners near this mark",
  ]

  tab.click("Download CSV")
  text = tab.downloads()[0].text()
  lines = text.lines()
  expect lines.size == 18 and lines[1] == "Al,,,Absent," and lines[10] == "Flo,25,65,Pass,"
  expect csv.rows(text, ',')[4][..3] == ["'=Dee", "50", "90"]
}

const nine =
  "Ann,20,5\nBo,25,7\nCy,29,9\nDi,30,10\nEd,40,13\nFlo,45,15\nGus,48,16\nHal,58,19\nOz,absent"

const plain_scores = [33, 42, 48, 50, 67, 75, 80, 97]

// Last term is empty, so there's no estimate.
fn open_class(marks: Str = nine, full_marks: Int = 60) -> BrowserTab {
  tab = open_own_terms(last: "", this: marks, full_marks: full_marks)
  tab.click("Learners")
  tab
}

fn scores(tab: BrowserTab) -> List<Int> {
  tab.click("Learners")
  tab.texts(css("td b")).filter_map(text => text.to_int())
}

fn near_misses(tab: BrowserTab) -> List<Text> {
  tab.click("Learners")
  names = tab.texts(css("tr:has(.near-miss) td:first-child"))
  words = tab.texts(css(".near-miss small"))
  List.filled_by(names.size, at => "{names[at]}: {words[at]}")
}

fn counted(tab: BrowserTab) -> List<Text> { tab.texts(css(".near-misses b")) }

fn start_distinction_at(tab: BrowserTab, score: Int) {
  tab.click("Curve")
  tab.click("Edit levels")
  tab.type("Lowest score of level 4", "{score}")
  tab.click("Save")
}

test "those who are one or two marks short are named and counted, with no estimate" {
  tab = open_class()
  expect scores(tab) == plain_scores and counted(tab) == ["2 near misses."]
  expect near_misses(tab) == ["Cy: 1 mark short of Pass", "Ed: 2 marks short of Merit"]
  start_distinction_at(tab, 81)
  expect near_misses(tab)[2..] == ["Gus: 1 mark short of Distinction"]
}

test "near misses are neither printed nor downloaded" {
  tab = open_class()
  expect download_from(tab, "Learners").lines()[3]
    == "Cy,29,48,Repeat,No estimate to check it against"
  words = ["near miss", "Near miss", "short of", "Move up"]
  expect words.all(word => tab.screen().contains(word))
  tab.set_printing(true)
  expect not words.any(word => tab.screen().contains(word))
  expect tab.screen().contains("Cy 29 48 Repeat")
}

test "it's marks that a learner is short of, and not points" {
  tab = open_class("Ann,96,9\nBo,97,10\nCy,99,11", full_marks: 200)
  expect scores(tab) == [48, 49, 50] and counted(tab) == ["1 near miss."]
  expect near_misses(tab) == ["Bo: 2 marks short of Pass"]
}

test "nobody is short of a level that no mark earns" {
  tab = open_class("Ann,59,19\nBo,60,20")
  tab.click("Curve")
  set_score(tab, 60, 80)
  expect scores(tab) == [79, 80] and tab.texts(css("td .level-chip")) == ["Merit", "Merit"]
  expect near_misses(tab).is_empty() and counted(tab).is_empty()
}

test "someone with no score is never a near miss, even if one mark is a pass" {
  tab = open_class("Al,absent\nBea,0,0\nCal,0.5,0\nDi,1,1", full_marks: 2)
  expect near_misses(tab) == ["Di: 1 mark short of Merit"]
}

fn press_move_up(tab: BrowserTab, name: Str) {
  tab.click("Learners")
  tab.click("Move up {name}")
}

fn on_curve(tab: BrowserTab, button: Str) {
  tab.click("Curve")
  tab.click(button)
}

test "Move up gives the level's lowest score, on every screen and after a reload" {
  tab = open_class()
  expect tab.texts(css("tbody button")) == ["Move up", "Move up"]
  press_move_up(tab, "Cy")
  expect tab.is_visible("Cy moved up to Pass.")
  if each(false, true) { tab.reload() }
  expect scores(tab) == [33, 42, 50, 50, 67, 75, 80, 97] and counted(tab) == ["1 near miss."]
  expect near_misses(tab) == ["Ed: 2 marks short of Merit"]
  expect tab.screen().contains("Cy 29 50 Pass") and tab.screen().contains("Oz – – Absent")
  lines = download_from(tab, "Learners").lines()
  expect lines[3].starts_with("Cy,29,50,Pass,") and lines[9] == "Oz,,,Absent,"
  expect download_from(tab, "Table").lines()[30].starts_with("29,50,Pass,")
  tab.click("Curve")
  expect tab.texts(css(".cuts .count")) == ["1 learner", "2 learners", "3 learners", "2 learners"]
}

test "each Move up is one step to undo, and Plain percentages starts afresh" {
  tab = open_class()
  saved = tab.stored(:local, "workbook")
  press_move_up(tab, "Cy")
  press_move_up(tab, "Ed")
  expect scores(tab) == [33, 42, 50, 50, 70, 75, 80, 97]
  expect counted(tab).is_empty() and tab.count(css("tbody button")) == 0
  on_curve(tab, "Undo")
  expect scores(tab) == [33, 42, 50, 50, 67, 75, 80, 97] and tab.screen().contains("Ed 40 67 Pass")
  on_curve(tab, "Undo")
  expect tab.is_disabled("Undo") and tab.stored(:local, "workbook") == saved
  expect scores(tab) == plain_scores and counted(tab) == ["2 near misses."]
  on_curve(tab, "Redo")
  expect scores(tab) == [33, 42, 50, 50, 67, 75, 80, 97]
  on_curve(tab, "Plain percentages")
  expect scores(tab) == plain_scores and counted(tab) == ["2 near misses."]
}

test "Move up goes by the school's own levels" {
  tab = open_class()
  start_distinction_at(tab, 81)
  press_move_up(tab, "Gus")
  expect scores(tab) == [33, 42, 48, 50, 67, 75, 81, 97]
  expect tab.screen().contains("Gus 48 81 Distinction")
}

test "Move up changes no mark and no estimate, and Follow the estimate starts afresh" {
  tab = open_own_terms()
  on_curve(tab, "Follow the estimate")
  followed = scores(tab)
  on_curve(tab, "Plain percentages")
  expect near_misses(tab) == ["Ida: 2 marks short of Pass", "Jo: 1 mark short of Pass"]
  marks = tab.texts(css("tbody td:nth-child(2)"))
  press_move_up(tab, "Jo")
  expect scores(tab) == [33, 35, 37, 38, 40, 42, 43, 45, 47, 50, 50, 52]
  expect tab.texts(css("tbody td:nth-child(2)")) == marks and marks.has("29")
  expect near_misses(tab) == ["Hal: 2 marks short of Pass", "Ida: 1 mark short of Pass"]
  expect estimated_cuts(tab) == [24, 36, 45]
  on_curve(tab, "Follow the estimate")
  expect scores(tab) == followed
}

test "whoever has the same mark, or a higher one below the level, moves up too and is named" {
  tab = open_class("Ann,27,5\nBo,28,7\nCy,28,9\nDi,29,10\nEd,31,13")
  press_move_up(tab, "Cy")
  expect scores(tab) == [45, 50, 50, 50, 52]
  expect tab.is_visible("Cy and 2 others moved up to Pass. The Curve screen names them.")
  tab.set_printing(true)
  expect not tab.screen().contains("moved up")
  tab.set_printing(false)
  tab.click("Curve")
  expect tab.texts(css(".change h4")) == ["Mark 28 moved up to 50 3 up"]
  expect tab.texts(css(".change .who"))
    == ["Bo mark 28, score 47 → 50", "Cy mark 28, score 47 → 50", "Di mark 29, score 48 → 50"]
}

test "a double click, or a held key, moves a learner up just one level" {
  tab = open_class("Ann,3,1", full_marks: 7)
  if each(true, false) {
    tab.double_click("Move up Ann")
  } else {
    tab.focus("Move up Ann")
    tab.key_down("enter")
    tab.key_repeat("enter")
    tab.key_up("enter")
  }

  expect scores(tab) == [50] and near_misses(tab) == ["Ann: 2 marks short of Merit"]
}

test "Move up works by keyboard, and Tab goes on to the next near miss" {
  tab = open_class()
  tab.focus("Near miss")
  tab.press("tab")
  tab.press("tab")
  tab.press("enter")
  tab.press("shift+tab")
  expect tab.is_focused("Move up Cy")
  tab.press("space")
  expect scores(tab) == [33, 42, 50, 50, 70, 75, 80, 97]
}

test "sorting brings a long list's near misses together, where Tab reaches them all" {
  tab = open_tab("/")
  tab.click("Learners")
  expect counted(tab) == ["14 near misses."]
  tab.press_in("Near miss", "enter")
  for _ in 0..14 { tab.press("tab") }
  expect tab.is_focused("Move up Tomasz Mazur")
}

test "Move up fits on a phone, upright or on its side" {
  tab = open_class()
  start_distinction_at(tab, 81)
  tab.click("Learners")
  (width, height) = each((320, 1600), (800, 700))
  tab.resize(width, height)
  button = tab.bounding_box("Move up Gus")
  expect button.x >= 0.0 and button.x + button.width <= F64(width)
  expect not tab.overflows_horizontally(css("html"))
}

test "a Move up in one tab builds on another's, and Undo can't erase it" {
  (tab, other) = (open_class(), open_tab("/"))
  other.click("Learners")
  press_move_up(tab, "Cy")
  other.click("Move up Ed")
  expect scores(tab) == [33, 42, 50, 50, 70, 75, 80, 97]
  tab.click("Curve")
  expect tab.is_disabled("Undo")
}
