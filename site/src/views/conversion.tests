import test_tabs { css, open_tab }
import ./helpers { class_from, open_small_school, pull, replace_text }

with test_tabs

test "the table has every mark, with the score and level that the curve gives it" {
  tab = open_small_school()
  pull(tab, (12, 20), (10, 50))
  tab.click("Table")

  // Each of the first ten marks is worth five points, and each of the others is worth one.
  expected = List.filled_by(61, mark => {
    flag = if 21 <= mark <= 30 { "" } else { "† " }
    match mark {
      0..=9 => "{flag}{mark} {5 * mark} Repeat"
      10..=29 => "{flag}{mark} {mark + 40} Pass"
      30..=44 => "{flag}{mark} {mark + 40} Merit"
      else => "{flag}{mark} {mark + 40} Distinction"
    }
  })

  expect tab.texts(css("tbody tr")) == expected
  expect tab.has_text(css(".footnotes"), "† Marks 0–20, 31–60:")
  expect tab.is_visible("Print") and tab.is_visible("Curve")
  tab.set_printing(true)
  expect tab.texts(css("tbody tr")) == expected
  expect not tab.is_visible("Print") and not tab.is_visible("Curve")
}

test "the download has the same rows and flags" {
  tab = open_tab("/")
  tab.click("Table")
  expect tab.has_text(css(".footnotes"), "Autumn B1, from 90 learners then and 84 now.")
  tab.click("Download CSV")
  text = tab.downloads()[0].text()
  lines = text.lines()
  expect lines.size == 62
    and lines[13] == "12,20,Repeat,Too few learners"
    and lines[31] == "30,50,Pass,"
}

test "with no estimate, every mark of any exam is listed and flagged" {
  full_marks = each(1, 500)
  tab = open_tab("/")
  tab.click("Marks")
  tab.type("Last term's marks", "")
  tab.type("This term's exam out of", "{full_marks}")
  tab.click("Table")
  expect tab.count(css("tbody tr")) == full_marks + 1 and tab.count(css(".flag")) == full_marks + 1
}

test "a slip in last term's conversion isn't blamed on too few learners" {
  tab = open_tab("/")
  tab.click("Marks")
  tab.type("Last term's conversion", "24 50")
  for screen in ["Learners", "Table"] {
    tab.click(screen)
    tab.click("Download CSV")
  }

  expect tab.downloads()[0].text().lines()[2]
    == "Aiko Mori,24,40,Repeat,No estimate to check it against"
  expect tab.downloads()[1].text().lines()[25] == "24,40,Repeat,No estimate to check it against"
  expect tab.count(css(`.flag[title="No estimate to check it against"]`)) == 61
}

test "a table that rests on the example says so, even after a stray key in it" {
  tab = open_tab("/")
  tab.click("Marks")
  replace_text(tab, "This term's marks", class_from(20))
  replace_text(tab, "Last term's marks", tab.value("Last term's marks") + "\n")
  tab.click("Table")
  expect tab.has_text(css(".footnotes"), "This rests on invented example marks.")
}
