import test_tabs { BrowserTab, css, open_tab }
import ./views/helpers { begin_pull, point_at, pull, set_full_marks, set_score, x_of, y_of }

with test_tabs

// The mark and score of each handle, apart from the two at the ends.
fn bends(tab: BrowserTab) -> List<Text> {
  var found = List<Text>()
  for at in 1..tab.count(css(".handle")) - 1 {
    handle = css("#handle-{at}")
    mark = tab.name_of(handle).replace("Score for mark ", "")
    found.push("{mark}:{tab.attribute(handle, "aria-valuenow") else ""}")
  }

  found
}

test "a pull on the line makes a handle, which is saved and can be dragged again" {
  tab = open_tab("/")
  pull(tab, (24, 40), (24, 50))
  expect bends(tab) == ["24:50"]
  expect tab.attribute(css(".curve"), "points") == "44.0,394.0 380.0,204.0 884.0,14.0"
  tab.reload()
  pull(tab, (24, 50), (20, 55))
  expect bends(tab) == ["20:55"]
}

test "a click on the line, or a drag that misses it, changes nothing" {
  tab = open_tab("/")
  pull(tab, (25, 42), (25, 42))
  pull(tab, (10, 90), (20, 60))
  expect bends(tab).is_empty() and tab.is_disabled("Undo")
}

test "a handle that's pushed aside springs back when the pull is eased" {
  tab = open_tab("/")
  pull(tab, (36, 60), (36, 65))
  begin_pull(tab, (18, 33), (18, 80))
  expect bends(tab) == ["18:80", "36:80"]
  point_at(tab, 18, 40)
  tab.pointer_up()
  expect bends(tab) == ["18:40", "36:65"]
}

test "Escape gives up a pull" {
  tab = open_tab("/")
  begin_pull(tab, (24, 40), (24, 60))
  tab.press("escape")
  point_at(tab, 24, 70)
  tab.pointer_up()
  expect bends(tab).is_empty() and tab.is_disabled("Undo")
}

test "a second finger is ignored, and an interrupted touch changes nothing" {
  tab = open_tab("/")
  chart = css(".chart")
  tab.finger_down(chart, x_of(24), y_of(40))
  tab.finger_move(chart, x_of(24), y_of(60))
  tab.finger_down(chart, x_of(48), y_of(80), finger: 2)
  tab.finger_move(chart, x_of(48), y_of(20), finger: 2)
  tab.finger_up(finger: 2)
  expect bends(tab) == ["24:60"]
  tab.cancel_touch()
  expect bends(tab).is_empty()
}

test "the keys move the handle that was just pulled, and a held key is one pull" {
  tab = open_tab("/")
  pull(tab, (24, 40), (24, 50))
  for key in ["shift+up", "down", "left", "left", "right"] { tab.press(key) }
  expect bends(tab) == ["23:54"]
  tab.key_down("up")
  tab.key_repeat("up")
  tab.key_repeat("up")
  tab.key_up("up")
  expect bends(tab) == ["23:57"]
  tab.press("ctrl+z")
  expect bends(tab) == ["23:54"]
  tab.press("delete")
  expect bends(tab).is_empty()
}

test "a double click removes a handle, which can be undone and redone" {
  tab = open_tab("/")
  pull(tab, (24, 40), (24, 50))
  tab.double_click("Score for mark 24")
  expect bends(tab).is_empty()
  tab.click("Undo")
  expect bends(tab) == ["24:50"]
  tab.click("Redo")
  expect bends(tab).is_empty() and tab.is_disabled("Redo")
}

test "following the estimate twice is one step" {
  tab = open_tab("/")
  tab.click("Follow the estimate")
  tab.click("Follow the estimate")
  expect not bends(tab).is_empty()
  tab.click("Plain percentages")
  expect bends(tab).is_empty()
  tab.click("Undo")
  tab.click("Undo")
  expect bends(tab).is_empty() and tab.is_disabled("Undo")
}

test "Undo can't erase another tab's work" {
  tab = open_tab("/")
  pull(tab, (24, 40), (24, 50))
  pull(open_tab("/"), (24, 50), (24, 60))
  expect bends(tab) == ["24:60"] and tab.is_disabled("Undo")
}

test "another tab can lengthen the exam while this one has pulls listed, and one under way" {
  (tab, other) = (open_tab("/"), open_tab("/"))
  pull(tab, (24, 40), (24, 50))
  begin_pull(tab, (24, 50), (24, 60))
  expect tab.count(css(".change")) == 2
  other.click("Marks")
  other.type("This term's exam out of", "80")
  other.type("This term's marks", "Al,75,20")
  tab.pointer_up()
  expect tab.count(css(".change")) == 0 and bends(tab).is_empty()
  expect tab.texts(css(".cuts .count"))[0] == "1 learner"
}

test "a curve is set aside while the exam is out of something else" {
  tab = open_tab("/")
  pull(tab, (24, 40), (24, 50))
  for (full_marks, count) in [("70", 0), ("60", 1)] {
    tab.click("Marks")
    tab.type("This term's exam out of", full_marks)
    tab.click("Curve")
    expect bends(tab).size == count and tab.is_disabled("Undo")
    expect tab.texts(css(".mark-tick")).last() == full_marks
  }
}

test "a pull can be typed, for a mark that's on the paper" {
  tab = open_tab("/")
  tab.click("Set a score…")
  tab.type("Raw mark", "61")
  tab.type("Its score", "50")
  expect tab.is_visible("This exam is out of 60.") and tab.is_disabled("Pull the curve there")
  tab.type("Raw mark", "23")
  tab.press("enter")
  expect bends(tab) == ["23:50"]
}

test "she's told of a curve that's set aside, and it outlasts a pull that's undone" {
  tab = open_tab("/")
  set_score(tab, 24, 50)
  set_full_marks(tab, 70)
  tab.click("Curve")
  notices = tab.texts(css(".set-aside"))
  set_score(tab, 30, 50)
  tab.click("Undo")
  set_full_marks(tab, 60)
  tab.click("Curve")
  expect bends(tab) == ["24:50"] and tab.count(css(".set-aside")) == 0
  expect notices.size == 1 and notices[0].starts_with("Your curve was for an exam out of 60")
}

test "Undo and Redo put back exactly what was saved, after any kind of pull" {
  set_time_limit(240s)
  tab = open_tab("/")
  if each(true, false) { set_score(tab, 24, 50) }
  set_full_marks(tab, each(60, 70))
  tab.type("This term's name", "B2")
  tab.click("Curve")
  before = tab.stored(:local, "workbook")
  match each("typed", "key", "move up", "estimate") {
    "typed" => set_score(tab, 30, 60)
    "key" => tab.press_in("Score for mark 0", "up")
    "move up" => {
      tab.click("Learners")
      tab.click("Near miss")
      tab.click(css(`tr[aria-rowindex="2"] button`))
      tab.click("Curve")
    }
    else => tab.click("Follow the estimate")
  }

  after = tab.stored(:local, "workbook")
  tab.click("Undo")
  expect after != before and tab.stored(:local, "workbook") == before
  tab.click("Redo")
  expect tab.stored(:local, "workbook") == after
}
