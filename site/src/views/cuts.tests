import test_tabs { css, open_tab }
import ./helpers { begin_pull, open_small_school, point_at, pull, set_score }

with test_tabs

test "each level shows where it begins, how many have it, and whether that's fair" {
  tab = open_tab("/")
  expect tab.texts(css(".cuts b"))
    == ["from mark 51", "from mark 42", "from mark 30", "from mark 0"]
  expect tab.texts(css(".cuts .count")) == ["1 learner", "8 learners", "25 learners", "50 learners"]
  expect tab.texts(css(".fairness")) == ["Harsher than last term"; 3]

  tab.click("Follow the estimate")
  expect tab.texts(css(".cuts b"))
    == ["from mark 45", "from mark 34", "from mark 24", "from mark 0"]
  expect tab.texts(css(".cuts li"))[2]
    == "Pass from mark 24 32 learners Estimate 24 (22–25) In the band"
}

test "a level that the curve can't reach, or that rests on few learners, says so" {
  tab = open_small_school()
  pull(tab, (60, 100), (60, 80))
  expect tab.texts(css(".cuts b"))[0] == "out of reach"
  cautions = tab.texts(css(".cuts li")).map(row => row.contains("too few learners"))
  expect cautions == [true, true, false, false]
}

test "the readout follows the pointer, and then the pull" {
  tab = open_small_school()
  point_at(tab, 12, 90)
  expect tab.texts(css(".readout b")) == ["Mark 12 scores 20 Repeat"]
  expect tab.has_text(css(".readout"), "Too few learners")
  begin_pull(tab, (24, 40), (24, 72))
  expect tab.texts(css(".readout b")) == ["Mark 24 scores 72 Merit"]
  [worth, estimated] = tab.texts(css(".readout p")) else panic("this mark has enough learners")
  expect worth == "Worth 30.0 of last term's marks"
    and estimated.starts_with("Estimated score 50 (")
}

test "a level that the curve jumps over has no mark of its own" {
  tab = open_tab("/")
  pull(tab, (30, 50), (1, 75))
  expect tab.texts(css(".cuts b"))[1..] == ["from mark 1", "skipped", "from mark 0"]
  expect tab.texts(css(".fairness")) == ["Softer than last term"; 3]
}

test "the readout follows the handle that the keys are moving" {
  tab = open_small_school()
  set_score(tab, 24, 50)
  tab.focus("Score for mark 24")
  expect tab.texts(css(".readout b")) == ["Mark 24 scores 50 Pass"]
  tab.press("shift+left")
  expect tab.texts(css(".readout b")) == ["Mark 19 scores 50 Pass"]
  expect tab.has_text(css(".readout"), "Too few learners")
  tab.focus("Undo")
  expect tab.texts(css(".readout b")) == ["Drag your line anywhere along it"]
}

test "whatever the pointer shows of any mark, the keyboard can too, without a pull" {
  set_time_limit(240s)
  tab = open_small_school()
  shown = List.filled_by(61, mark => {
    point_at(tab, mark, 90)
    tab.texts(css(".readout"))
  })

  tab.press_in("Set a score…", "enter")
  for mark, figures in shown {
    tab.type("Raw mark", "{mark}")
    expect tab.texts(css("form .figures")) == figures
  }

  expect tab.is_disabled("Undo")
}
