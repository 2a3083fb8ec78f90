import test_tabs { css }
import ./helpers {
  class_from, open_mixed_class, open_own_terms, open_small_school, replace_text, set_full_marks,
  set_score, tally, twelve_from,
}

with test_tabs

test "rows that are left out are mentioned wherever the results are, even on paper" {
  tab = open_small_school()
  expect tab.count(css(".unchecked")) == 0
  tab.click("Marks")
  replace_text(tab, "Last term's marks", class_from(26) + "Max,0,0\nNed,99,1")
  tab.click("Curve")
  tab.click("Check the marks")
  expect tab.count(css(".queries li")) == 2
  tab.click("Table")
  tab.set_printing(true)
  expect tab.texts(css(".unchecked")) == ["Last term has 2 rows left out until checked."]
}

test "subtotals that are waiting are mentioned wherever rows left out are, even on paper" {
  tab = open_own_terms()
  replace_text(tab, "Last term's marks", twelve_from(26) + "Nia,28,0\nNed,99,1")
  replace_text(tab, "This term's marks", twelve_from(20) + "Nia,28,0\nNed,29,0")
  notices: List<Text> = [
    "Last term has 1 row left out until checked. Last term has 1 subtotal of 0 waiting for a tick.",
    "This term has 2 subtotals of 0 waiting for a tick.",
  ]
  for screen in ["Curve", "Learners", "Table"] {
    tab.click(screen)
    expect tab.texts(css(".unchecked")) == notices.map(notice => "{notice} Check the marks")
  }

  tab.set_printing(true)
  expect tab.texts(css(".unchecked")) == notices
  expect tab.has_text(css(".footnotes"), "from 12 learners then and 12 now.")
}

test "a card and the notice on the other screens count the same rows, before and after the ticks" {
  set_time_limit(120s)
  gap = "This term has 1 learner scored but left out of the estimate, for a gap or a slip in the shared questions."
  tab = open_mixed_class()
  expect tally(tab)
    == ["3 sat", "1 absent", "2 left out until checked", "1 subtotal waiting", "1 with gaps"]
  tab.click("Curve")
  expect tab.texts(css(".unchecked")) == [
    "This term has 2 rows left out until checked. This term has 1 subtotal of 0 waiting for a tick. {gap} Check the marks",
  ]

  tab.click("Marks")
  tab.click("Bo answered the shared questions and earned 0")
  tab.click("Ed sat the exam and earned 0")
  expect tally(tab) == ["4 sat", "1 absent", "1 left out until checked", "1 with gaps"]
  tab.click("Curve")
  expect tab.texts(css(".unchecked"))
    == ["This term has 1 row left out until checked. {gap} Check the marks"]
}

test "every screen says that a curve is set aside, and what would erase it" {
  set_time_limit(120s)
  tab = open_own_terms()
  tab.click("Curve")
  set_score(tab, 24, 57)
  set_full_marks(tab, 80)
  for screen in ["Marks", "Curve", "Learners", "Table"] {
    tab.click(screen)
    expect tab.has_text(css(".set-aside"), "A pull, Follow the estimate or Move up erases it.")
  }
}

test "the notice of a curve that's set aside doesn't move the button that she may be pressing" {
  set_time_limit(120s)
  tab = open_own_terms()
  tab.resize(1280, 1000)
  tab.click("Curve")
  set_score(tab, 24, 57)
  tab.click("Marks")
  before = tab.bounding_box("Shape the curve")
  set_full_marks(tab, 80)
  expect tab.count(css(".set-aside")) == 1 and tab.bounding_box("Shape the curve") == before
}
