import test_tabs { css, open_tab }
import ./helpers { class_from, open_small_school, replace_text }

with test_tabs

test "the verdict says which exam was harder, and by how much" {
  tab = open_small_school()
  expect tab.texts(css("h2")) == ["Spring B1 had a harder exam than Autumn B1"]
  expect tab.has_text(css(".verdict"), "cost an average learner about 10.0 percentage points")

  tab.click("Marks")
  replace_text(tab, "This term's marks", class_from(29))
  tab.click("Shape the curve")
  expect tab.texts(css("h2")) == ["Spring B1 had an easier exam than Autumn B1"]
  expect tab.has_text(css(".verdict"), "about 5.0 extra percentage points")
}

test "the averages leave out the absent" {
  averages = open_tab("/").texts(css(".averages dd"))
  expect averages == ["Last term 61%", "This term 58%", "Last term 61%", "This term 46%"]
}

test "subtotals that say little about the totals get a warning" {
  tab = open_small_school()
  expect tab.count(css(".weak-link")) == 0
  tab.click("Marks")
  replace_text(tab, "This term's marks", class_from(26) + "Max,26,15\nNed,37,4")
  tab.click("Curve")
  expect tab.count(css(".weak-link")) == 1
  expect tab.texts(css("h2")) == ["Neither exam was clearly harder"]
}

test "with no marks there's no band, and the page says why" {
  tab = open_tab("/")
  tab.click("Marks")
  tab.type("Last term's marks", "")
  tab.click("Curve")
  expect tab.has_text(css(".verdict"), "Last term has 0 learners") and tab.count(css(".band")) == 0
}

test "the verdict's range runs from low to high" {
  expect open_tab("/")
    .has_text(css(".verdict"), "11.6 percentage points, and probably between 9.1 and 14.3.")
}
