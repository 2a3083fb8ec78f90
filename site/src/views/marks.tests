import test_tabs { css }
import ./helpers { open_marks, open_small_school, replace_text }

with test_tabs

test "a mistake in last term's conversion is explained" {
  tab = open_marks()
  tab.type("Last term's conversion", "30, 50\n31, 49")
  expect tab.has_text(css(".obstacle"), "gives a higher mark a lower score")
  expect tab.count(css(".last-cuts")) == 0
}

test "last term's conversion is read back as the mark at which each level began" {
  tab = open_marks()
  tab.type("Last term's exam out of", "200")
  replace_text(tab, "Last term's conversion", "120, 50\n160, 70\n200, 80")
  expect tab.texts(css(".last-cuts"))
    == ["So last term had Pass from mark 120, Merit from mark 160, no Distinction."]
}

test "a table that's dropped on last term's conversion doesn't erase last term's marks" {
  tab = open_small_school()
  tab.click("Marks")
  tab.add_file("conversion-table.csv", "text/csv", "Mark,Score\n24,50".bytes)
  tab.drop_files("Last term's conversion", ["conversion-table.csv"])
  expect tab.stored(:local, "workbook")?.contains("Ann,26,4") == true
}
