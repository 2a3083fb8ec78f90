import test_tabs { css, open_tab }
import ./helpers { begin_pull, class_from, open_small_school, pull, replace_text, set_score }

with test_tabs

test "each pull names those whose level it changes, even before it's released" {
  tab = open_small_school()
  begin_pull(tab, (30, 50), (28, 50))
  expect tab.texts(css(".change li"))
    == ["Ida mark 28, score 47 → 50 Repeat ↗ Pass", "Jo mark 29, score 48 → 52 Repeat ↗ Pass"]
  expect tab.count(css(".dot.moved")) == 2
  tab.pointer_up()

  pull(tab, (28, 50), (28, 49))
  expect tab.texts(css(".change:first-child li")) == ["Ida mark 28, score 50 → 49 Pass ↘ Repeat"]
  pull(tab, (0, 0), (0, 10))
  expect tab.texts(css(".change h4")) == [
    "Mark 0 pulled to 10 nobody moves",
    "Mark 28 pulled to 49 1 down",
    "Mark 28 pulled to 50 2 up",
  ]

  tab.click("Undo")
  expect tab.count(css(".change")) == 2
  tab.click("vs percentages")
  expect tab.texts(css(".change li")) == ["Jo mark 29, score 48 → 51 Repeat ↗ Pass"]
  tab.click("vs estimate")
  expect tab.texts(css(".change h4")) == ["From the estimate to your curve 5 down"]
}

test "lifting a mark of 0 to a pass doesn't pass the absent" {
  tab = open_small_school()
  pull(tab, (0, 0), (0, 50))
  expect tab.count(css(".change li")) == 12
  expect tab.has_text(css(".change"), "Ann") and not tab.has_text(css(".change"), "Zed")
}

test "a ticked zero and a total with no subtotal change level like any other mark" {
  tab = open_tab("/")
  tab.click("Marks")
  replace_text(tab, "This term's marks", "Al,0,0\nBo,0,0\nCy,12")
  tab.click("Bo sat the exam and earned 0")
  tab.click("Curve")
  pull(tab, (0, 0), (0, 50))
  expect tab.texts(css(".change li"))
    == ["Bo mark 0, score 0 → 50 Repeat ↗ Pass", "Cy mark 12, score 20 → 60 Repeat ↗ Pass"]
}

// Lou's full marks are only worth last term's 37 out of 60, but Follow the estimate gives them 100.
test "someone whose full marks are lifted above the estimate is named" {
  tab = open_small_school()
  tab.click("Marks")
  tab.type("Shared questions out of", "15")
  replace_text(tab, "This term's marks", class_from(49))
  tab.click("Curve")
  tab.click("Follow the estimate")
  tab.click("vs estimate")
  expect tab.texts(css(".change li")) == ["Lou mark 60, score 62 → 100 Pass ↗ Distinction"]
}

// There's a learner on every mark, and the curve is flat at 0 or at 100, so that each is listed.
test "\"vs estimate\" starts each mark from the estimated score that the page shows for it" {
  set_time_limit(240s)
  tab = open_tab("/")
  tab.click("Marks")
  others = List.filled_by(61, mark => "On {mark},{mark},\n").join("")
  replace_text(tab, "This term's marks", tab.value("This term's marks") + others)
  tab.click("On 0 sat the exam and earned 0")
  tab.click("Curve")
  tab.click("vs estimate")
  var listed = List<Text>()
  for (mark, score) in [(0, 100), (60, 0)] {
    set_score(tab, mark, score)
    listed.extend(tab.texts(css(".change li")))
  }

  tab.click("Set a score…")
  for mark in 0..=60 {
    tab.type("Raw mark", "{mark}")
    shown = tab.texts(css(".figures p"))[1]
    estimated = shown.words().list()[2].utf8_lossy()
    expect listed.any(row => row.starts_with("On {mark} mark {mark}, score {estimated} →"))
  }
}
