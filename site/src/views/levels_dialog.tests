import test_tabs { css, open_tab }
import ./helpers { Command, carry_out, open_small_school }

with test_tabs

test "levels can be renamed, removed and added in any order" {
  tab = open_small_school()
  tab.click("Edit levels")
  tab.type("Name of level 1", "Not yet")
  tab.click("Remove level 3")
  tab.click("Add a level")
  tab.type("Name of level 4", "Resit")
  tab.type("Lowest score of level 4", "40")
  tab.click("Save")
  tab.reload()
  expect tab.texts(css(".cuts .level-chip")) == ["Distinction", "Pass", "Resit", "Not yet"]
  expect tab.texts(css(".cuts .count")) == ["0 learners", "2 learners", "6 learners", "4 learners"]
}

test "levels that are half filled in aren't saved, and Cancel forgets them" {
  tab = open_small_school()
  tab.click("Edit levels")
  tab.click("Add a level")
  tab.click("Save")
  expect tab.is_visible("Give each level its lowest score.")
  tab.type("Lowest score of level 5", "50")
  tab.click("Save")
  expect tab.is_visible("Give each level a name.")
  tab.click("Cancel")
  tab.click("Edit levels")
  expect tab.count(css("dialog .level")) == 4
}

test "Follow the estimate goes by the school's own levels" {
  tab = open_tab("/")
  tab.click("Edit levels")
  for (level, from) in [(2, 41), (3, 58), (4, 77)] {
    tab.type("Lowest score of level {level}", "{from}")
  }

  tab.click("Save")
  tab.click("Follow the estimate")
  begun = tab.texts(css(".cuts b"))[..3].map(text => Text(text.words().list()[2]))
  estimated = tab.texts(css(".cuts small:not(.fairness)")).map(text => Text(text.words().list()[1]))
  expect begun == estimated
}

test "the school's levels outlast a change of terms" {
  tab = open_small_school()
  tab.click("Edit levels")
  tab.type("Name of level 2", "Through")
  tab.click("Save")
  carry_out(tab, each(Command.next_term, Command.clear, Command.example))
  tab.click("Curve")
  expect tab.texts(css(".cuts .level-chip")) == ["Distinction", "Merit", "Through", "Repeat"]
}
