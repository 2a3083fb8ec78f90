import test_tabs { css, open_blank_tab, open_tab }

with test_tabs

test "every screen fits a phone, where a finger can pull the curve" {
  tab = open_tab("/")
  tab.resize(360, 740)
  for screen in ["Marks", "Learners", "Table", "Curve"] {
    tab.click(screen)
    expect not tab.overflows_horizontally(css("html"))
  }

  tab.finger_down(css(".chart"), 209.0, 204.0)
  tab.finger_move(css(".chart"), 209.0, 166.0)
  tab.finger_up()
  expect tab.attribute("Score for mark 30", "aria-valuenow") == "60"
}

test "a long level name doesn't push the table off the paper" {
  tab = open_tab("/")
  tab.click("Edit levels")
  for level in 1..=4 {
    tab.type("Name of level {level}", "Upper intermediate {level}")
  }

  tab.click("Save")
  tab.click("Table")
  tab.resize(700, 1000)
  tab.set_printing(true)
  expect not tab.overflows_horizontally(css("html"))
  expect not tab.overflows_horizontally(css(".blocks > *"))
}

test "a saved curve that falls is refused, and the teacher is told" {
  tab = open_blank_tab()
  tab.store(
    :local,
    "workbook",
    `{"drawn":{"handles":[{"mark":0,"score":9},{"mark":100,"score":1}]}}`,
  )
  tab.visit("/")
  expect tab.is_visible(css(".unreadable")) and tab.is_visible("Example marks")
}

test "the first version's saved work keeps its marks, its ticks and the table that it printed" {
  (table, expected) =
    each((`0, 0\n120, 50\n200, 100`, "\n118, 49\n119, 50\n120, 50\n"), ("120, 50", "120, 50"))
  sheet = `{"name":"B1","full_marks":200,"pasted":"Di,0,0\nAl,150,12","real_zeros":["Di"]}`
  tab = open_blank_tab()
  tab.store(
    :local,
    "workbook",
    `{"evidence":{"last":` + sheet + `,"shared_marks":15,"last_table":"` + table + `"}}`,
  )
  tab.visit("/")
  tab.click("Marks")
  tab.type("This term's name", "B2")
  tab.reload()
  tab.click("Marks")
  expect tab.texts(css(".term-last .badge")) == ["2 sat", "0 absent"]
  expect tab.value("Shared questions out of") == "15"
  expect tab.value("Last term's conversion").contains(expected)
}

test "nothing that's done at random makes the page panic" {
  set_time_limit(240s)
  open_tab("/").run_random_steps(150)
}
