import test_tabs { BrowserTab, open_tab }

const names = ["Ann", "Bo", "Cy", "Di", "Ed", "Flo", "Gus", "Hal", "Ida", "Jo", "Kim", "Lou"]

// Ann earns `lowest`, and each of the others one mark more than the one before. Zed is absent.
pub fn class_from(lowest: Int) -> Text {
  List.filled_by(12, at => "{names[at]},{lowest + at},{4 + at}\n").join("") + "Zed,absent\n"
}

// Both classes do equally well on the shared questions, and both exams are out of 60. This term's
// marks are 20 to 31, and last term's are six higher, so a mark m deserves (m + 6) / 60.
pub fn open_small_school() -> BrowserTab {
  tab = open_tab("/")
  tab.click("Marks")
  replace_text(tab, "Last term's marks", class_from(26))
  replace_text(tab, "This term's marks", class_from(20))
  tab.click("Curve")
  tab
}

pub fn replace_text(tab: BrowserTab, field: Str, text: Str) {
  tab.type(field, "")
  tab.paste(field, text)
}
