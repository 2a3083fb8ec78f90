import csv
import test_tabs { css }
import ./helpers { class_from, open_small_school, pull, replace_text }

with test_tabs

test "everyone is listed and downloaded, but only those who sat have a score" {
  tab = open_small_school()
  pull(tab, (12, 20), (10, 50))
  tab.click("Marks")
  replace_text(tab, "This term's marks", "Al,abs\nBea,0,0\nCal,7.5,2\n=Dee,50\n" + class_from(20))
  tab.click("Learners")
  expect tab.texts(css("tbody tr")).filter(row => not row.is_empty())[..4] == [
    "Al – – Absent",
    "Bea – – Not checked A total of 0 may be an absence.",
    "Cal – – Not checked The total has to be a whole number, or “absent”.",
    "=Dee 50 90 Distinction Too few learners near this mark",
  ]

  tab.click("Download CSV")
  text = tab.downloads()[0].text()
  lines = text.lines()
  expect lines.size == 18 and lines[1] == "Al,,,Absent," and lines[10] == "Flo,25,65,Pass,"
  expect csv.rows(text, ',')[4][..3] == ["'=Dee", "50", "90"]
}
