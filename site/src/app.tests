import test_tabs { css, open_blank_tab, open_tab }
import ./views/helpers {
  download_from, estimated_cuts, open_own_terms, results, tally, twelve_from,
}

with test_tabs

const readme_class = """
  Name,Total,Shared
  Mia,20,4
  Ned,21,5
  Oz,22,6
  Pia,23,7
  Raj,24,8
  Sam,25,9
  Tia,26,10
  Uma,27,11
  Vic,28,12
  Wei,29,13
  Yan,30,14
  Zoe,31,15
  Abe,absent
  """

test "README.md's example runs as it's shown" {
  set_time_limit(120s)
  tab = open_own_terms(last: "Name,Total,Shared\n" + twelve_from(26), this: readme_class)
  expect tab.value("Shared questions out of") == "20" and tally(tab) == ["12 sat", "1 absent"]
  tab.click("Shape the curve")
  expect tab.is_visible("This term had a harder exam than last term")
  expect tab.texts(css(".cuts b"))[2] == "from mark 30"
  expect tab.texts(css(".cuts .count"))[2] == "2 learners"
  tab.click("Follow the estimate")
  expect tab.texts(css(".cuts b"))[..3] == ["from mark 45", "from mark 36", "from mark 24"]
  expect tab.count(css(".change .who")) == 6
  expect results(tab).has("Raj,24,50,Pass") and results(tab).last() == "Abe,,,Absent"
  table = download_from(tab, "Table")
  expect table.lines()[25] == "24,50,Pass," and tab.is_visible("Print")
  expect tab.count(css(".flag")) > 30
}

test "every screen fits a phone, where a finger can pull the curve" {
  tab = open_tab("/")
  tab.resize(360, 740)
  for screen in ["Marks", "Learners", "Table", "Curve"] {
    tab.click(screen)
    expect not tab.overflows_horizontally(css("html"))
  }

  tab.finger_down(css(".chart"), 209.0, 204.0)
  tab.finger_move(css(".chart"), 209.0, 166.0)
  tab.finger_up()
  expect tab.attribute("Score for mark 30", "aria-valuenow") == "60"
}

test "a long level name doesn't push the table off the paper" {
  tab = open_tab("/")
  tab.click("Edit levels")
  for level in 1..=4 {
    tab.type("Name of level {level}", "Upper intermediate {level}")
  }

  tab.click("Save")
  tab.click("Table")
  tab.resize(700, 1000)
  tab.set_printing(true)
  expect not tab.overflows_horizontally(css("html"))
  expect not tab.overflows_horizontally(css(".blocks > *"))
}

test "a saved curve that falls is refused, and the teacher is told" {
  tab = open_blank_tab()
  tab.store(
    :local,
    "workbook",
    `{"drawn":{"handles":[{"mark":0,"score":9},{"mark":100,"score":1}]}}`,
  )
  tab.visit("/")
  expect tab.is_visible(css(".unreadable")) and tab.is_visible("Example marks")
}

test "the first version's saved work keeps its marks, its ticks and the table that it printed" {
  (table, expected) =
    each((`0, 0\n120, 50\n200, 100`, "\n118, 49\n119, 50\n120, 50\n"), ("120, 50", "120, 50"))
  sheet = `{"name":"B1","full_marks":200,"pasted":"Di,0,0\nAl,150,12","real_zeros":["Di"]}`
  tab = open_blank_tab()
  tab.store(
    :local,
    "workbook",
    `{"evidence":{"last":` + sheet + `,"shared_marks":15,"last_table":"` + table + `"}}`,
  )
  tab.visit("/")
  tab.click("Marks")
  tab.type("This term's name", "B2")
  tab.reload()
  tab.click("Marks")
  expect tally(tab, term: "last") == ["2 sat", "0 absent"]
  expect tab.value("Shared questions out of") == "15"
  expect tab.value("Last term's conversion").contains(expected)
}

// This was saved after moving on, and has a tick under Nia's name from when her total was 0.
test "older work keeps its curve and its estimate, but its subtotals of 0 wait for their ticks" {
  (last, this) = (twelve_from(26), twelve_from(20) + "Nia,28,0\nNed,29,0")
  straight = `{"handles":[{"mark":0,"score":0},{"mark":60,"score":100}]}`
  saved = `{"evidence":{"stet_version":2,"last":{"full_marks":60,"pasted":"`
    + last
    + `"},`
    + `"this":{"full_marks":60,"pasted":"`
    + this
    + `","real_zeros":["Nia"]},`
    + `"standard":{"carried":`
    + straight
    + `}},`
    + `"drawn":{"handles":[{"mark":0,"score":0},{"mark":26,"score":50},{"mark":60,"score":100}]}}`
  tab = open_blank_tab()
  tab.store(:local, "workbook", saved.replace("\n", `\n`))
  tab.visit("/")
  expect estimated_cuts(tab) == [24, 36, 45] and tab.texts(css(".cuts b"))[2] == "from mark 26"
  expect tab.has_text(css(".unchecked"), "This term has 2 subtotals of 0 waiting")
  tab.click("Marks")
  expect tab.count(css(".same-questions")) == 0
}

test "work from before there was a choice opens on One subtotal, with its curve, ticks and estimate" {
  (last, this) = (twelve_from(26), twelve_from(20) + "Nia,28,0\nNed,29,0")
  saved =
    `{"evidence":{"stet_version":2,"last_subtotals":"given","last":{"full_marks":60,"pasted":"`
      + last
      + `"},"this":{"full_marks":60,"pasted":"`
      + this
      + `","real_zero_subtotals":["Nia","Ned"]}},`
      + `"drawn":{"handles":[{"mark":0,"score":0},{"mark":22,"score":50},{"mark":60,"score":100}]}}`
  tab = open_blank_tab()
  tab.store(:local, "workbook", saved.replace("\n", `\n`))
  tab.visit("/")
  expect estimated_cuts(tab)[0] == 26 and tab.texts(css(".cuts b"))[2] == "from mark 22"
  tab.click("Marks")
  expect tab.texts(css("[aria-pressed=true]")) == ["One subtotal"]
  expect tab.is_checked(css(".same-questions input"))
  expect tab.is_checked("Nia answered the shared questions and earned 0")
}

test "nothing that's done at random makes the page panic" {
  set_time_limit(240s)
  open_tab("/").run_random_steps(150)
}
