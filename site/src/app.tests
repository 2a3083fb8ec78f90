import test_tabs { css, open_blank_tab, open_tab }

with test_tabs

test "every screen fits a phone, where a finger can pull the curve" {
  tab = open_tab("/")
  tab.resize(360, 740)
  for screen in ["Marks", "Learners", "Table", "Curve"] {
    tab.click(screen)
    expect not tab.overflows_horizontally(css("html"))
  }

  tab.finger_down(css(".chart"), 209.0, 204.0)
  tab.finger_move(css(".chart"), 209.0, 166.0)
  tab.finger_up()
  expect tab.attribute("Score for mark 30", "aria-valuenow") == "60"
}

test "a long level name doesn't push the table off the paper" {
  tab = open_tab("/")
  tab.click("Edit levels")
  for level in 1..=4 {
    tab.type("Name of level {level}", "Upper intermediate {level}")
  }

  tab.click("Save")
  tab.click("Table")
  tab.resize(700, 1000)
  tab.set_printing(true)
  expect not tab.overflows_horizontally(css("html"))
  expect not tab.overflows_horizontally(css(".blocks > *"))
}

test "a saved curve that falls is refused, and the teacher is told" {
  tab = open_blank_tab()
  tab.store(
    :local,
    "workbook",
    `{"drawn":{"handles":[{"mark":0,"score":9},{"mark":100,"score":1}]}}`,
  )
  tab.visit("/")
  expect tab.is_visible(css(".unreadable")) and tab.is_visible("Example marks")
}

test "nothing that's done at random makes the page panic" {
  set_time_limit(240s)
  open_tab("/").run_random_steps(150)
}
