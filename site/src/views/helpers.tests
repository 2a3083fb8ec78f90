import test_tabs { BrowserTab, css, open_tab }

const names = ["Ann", "Bo", "Cy", "Di", "Ed", "Flo", "Gus", "Hal", "Ida", "Jo", "Kim", "Lou"]

// Ann earns `lowest`, and each of the others one mark more than the one before. Zed is absent.
pub fn class_from(lowest: Int) -> Text {
  List.filled_by(12, at => "{names[at]},{lowest + at},{4 + at}\n").join("") + "Zed,absent\n"
}

// Both classes do equally well on the shared questions, and both exams are out of 60. This term's
// marks are 20 to 31, and last term's are six higher, so a mark m deserves (m + 6) / 60.
pub fn open_small_school() -> BrowserTab {
  tab = open_tab("/")
  tab.click("Marks")
  replace_text(tab, "Last term's marks", class_from(26))
  replace_text(tab, "This term's marks", class_from(20))
  tab.click("Curve")
  tab
}

pub fn replace_text(tab: BrowserTab, field: Str, text: Str) {
  tab.type(field, "")
  tab.paste(field, text)
}

// These are for an exam out of 60, in a wide window.
pub fn x_of(mark: Int) -> F64 { 44.0 + 14.0 * F64(mark) }
pub fn y_of(score: Int) -> F64 { 394.0 - 3.8 * F64(score) }

pub fn point_at(tab: BrowserTab, mark: Int, score: Int) {
  tab.point_at(css(".chart"), x_of(mark), y_of(score))
}

// Each point is a mark and a score.
pub fn begin_pull(tab: BrowserTab, from: (Int, Int), to: (Int, Int)) {
  point_at(tab, from.0, from.1)
  tab.pointer_down()
  point_at(tab, to.0, to.1)
}

pub fn pull(tab: BrowserTab, from: (Int, Int), to: (Int, Int)) {
  begin_pull(tab, from, to)
  tab.pointer_up()
}

pub fn set_score(tab: BrowserTab, mark: Int, score: Int) {
  tab.click("Set a score…")
  tab.type("Raw mark", "{mark}")
  tab.type("Its score", "{score}")
  tab.press("enter")
}
