import test_tabs { BrowserTab, css, open_tab }
import ../rules/mode { Mode }

const names = ["Ann", "Bo", "Cy", "Di", "Ed", "Flo", "Gus", "Hal", "Ida", "Jo", "Kim", "Lou"]

// `row` is given a learner's name and their place in the class, from 0.
pub fn twelve(row: fn(Str, Int) -> Text) -> Text {
  List.filled_by(12, at => row(names[at], at)).join("\n")
}

// Ann earns `lowest`, and each of the others one mark more than the one before.
pub fn twelve_from(lowest: Int, lowest_subtotal: Int = 4) -> Text {
  twelve((name, at) => "{name},{lowest + at},{lowest_subtotal + at}") + "\n"
}

pub fn class_from(lowest: Int) -> Text { twelve_from(lowest) + "Zed,absent\n" }

// Both classes do equally well on the shared questions, and both exams are out of 60. This term's
// marks are 20 to 31, and last term's are six higher, so a mark m deserves (m + 6) / 60.
pub fn open_small_school() -> BrowserTab {
  tab = open_tab("/")
  tab.click("Marks")
  replace_text(tab, "Last term's marks", class_from(26))
  replace_text(tab, "This term's marks", class_from(20))
  tab.click("Curve")
  tab
}

// Starts from empty terms, and ends on the Marks screen. Unless it's given others, it has the small
// school's marks, with nobody absent. Last term's exam is always out of 60.
pub fn open_own_terms(
  last: Str = twelve_from(26),
  this: Str = twelve_from(20),
  mode: Mode = :one_subtotal,
  full_marks: Int = 60,
) -> BrowserTab {
  tab = open_tab("/")
  tab.click("Paste your own")
  if mode == :by_question { tab.click(mode.label) }
  for (term, out_of, marks) in [("Last term", 60, last), ("This term", full_marks, this)] {
    tab.type("{term}'s exam out of", "{out_of}")
    if not marks.is_empty() { tab.paste("{term}'s marks", marks) }
  }

  tab
}

// The commands in the Terms menu, each with the button that agrees to its question.
pub table Command | label: Str                               | agreement: Str {
  next_term       | "Move on to next term"                   | "Move on"
  clear           | "Clear both terms"                       | "Erase"
  example         | "Load the example"                       | "Erase"
  leaked_example  | "Load an example with a leaked question" | "Erase"
}

pub fn choose_command(tab: BrowserTab, command: Command) {
  tab.click("Terms")
  tab.click(command.label)
}

pub fn carry_out(tab: BrowserTab, command: Command) {
  choose_command(tab, command)
  tab.click(command.agreement)
}

pub fn move_on(tab: BrowserTab) { carry_out(tab, :next_term) }

// This is for this term's exam, and ends on the Marks screen.
pub fn set_full_marks(tab: BrowserTab, marks: Int) {
  tab.click("Marks")
  tab.type("This term's exam out of", "{marks}")
  tab.press("enter")
}

// The counts on a term's card. It doesn't go to the Marks screen, since a click would also commit
// whatever was being typed.
pub fn tally(tab: BrowserTab, term: Str = "this") -> List<Text> {
  tab.texts(css(".term-{term} .badge"))
}

// Each learner's name, mark, score and level, from the download.
pub fn results(tab: BrowserTab) -> List<Text> {
  text = download_from(tab, "Learners")
  text.lines()[1..].map(line => line.split(',').list()[..4].join(","))
}

// The marks at which the Curve screen estimates that Pass, Merit and Distinction begin.
pub fn estimated_cuts(tab: BrowserTab) -> List<Int> {
  tab.click("Curve")
  tab.texts(css(".cuts small"))
    .filter_map(text => (try text.strip_prefix("Estimate ")).replace(",", " ").cut(' ').0.to_int())
    .reversed()
}

pub fn download_from(tab: BrowserTab, screen: Str) -> Text {
  tab.click(screen)
  tab.click("Download CSV")
  tab.downloads().last()?.text() else panic("nothing was downloaded")
}

pub fn replace_text(tab: BrowserTab, field: Str, text: Str) {
  tab.type(field, "")
  tab.paste(field, text)
}

// These are for an exam out of 60, in a wide window.
pub fn x_of(mark: Int) -> F64 { 44.0 + 14.0 * F64(mark) }
pub fn y_of(score: Int) -> F64 { 394.0 - 3.8 * F64(score) }

pub fn point_at(tab: BrowserTab, mark: Int, score: Int) {
  tab.point_at(css(".chart"), x_of(mark), y_of(score))
}

// Each point is a mark and a score.
pub fn begin_pull(tab: BrowserTab, from: (Int, Int), to: (Int, Int)) {
  point_at(tab, from.0, from.1)
  tab.pointer_down()
  point_at(tab, to.0, to.1)
}

pub fn pull(tab: BrowserTab, from: (Int, Int), to: (Int, Int)) {
  begin_pull(tab, from, to)
  tab.pointer_up()
}

pub fn set_score(tab: BrowserTab, mark: Int, score: Int) {
  tab.click("Set a score…")
  tab.type("Raw mark", "{mark}")
  tab.type("Its score", "{score}")
  tab.press("enter")
}

pub const last_questions = """
  Name,Total,Q1,Q2,Q3,Q4,Q5
  Ann,26,1,1,1,1,1
  Bo,27,2,1,1,1,1
  Cy,28,2,2,1,1,1
  Di,29,2,2,2,1,1
  Ed,30,2,2,2,2,1
  Flo,31,3,2,2,2,1
  Gus,32,3,3,2,2,2
  Hal,33,3,3,3,2,2
  Ida,34,3,3,3,3,2
  Jo,35,4,3,3,3,2
  Kim,36,4,4,3,3,2
  Lou,37,4,4,4,3,2
  """

pub const this_questions = """
  Name,Q1,Q2,Q3,Q4,Q5,Q6,Total
  Ann,4,0,1,1,1,1,20
  Bo,4,1,2,1,1,1,21
  Cy,4,1,2,2,1,1,22
  Di,4,2,2,2,2,1,23
  Ed,4,2,2,2,2,2,24
  Flo,4,2,3,2,2,2,25
  Gus,5,3,3,3,2,2,26
  Hal,5,3,3,3,3,2,27
  Ida,5,3,3,3,3,3,28
  Jo,5,4,4,3,3,3,29
  Kim,5,4,4,4,3,3,30
  Lou,5,5,4,4,4,3,31
  """

pub const four_lines = "Q1, Q3, 5\nQ2, Q4, 5\nQ3, Q5, 5\nQ4, Q6, 5\n"

// This question leaked.
pub const fifth_line = "Q5, Q1, 5"
pub const use_fifth = "Use Q5, Q1"

pub fn open_questions(
  last: Str = last_questions,
  this: Str = this_questions,
  list: Str = four_lines + fifth_line,
) -> BrowserTab {
  tab = open_own_terms(last: last, this: this, mode: :by_question)
  if not list.is_empty() { set_list(tab, list) }
  tab
}

// This is one edit, as when she pastes over the whole list.
pub fn set_list(tab: BrowserTab, list: Str) {
  tab.click("Marks")
  tab.press_in("List of shared questions", "ctrl+a")
  tab.paste("List of shared questions", list)
}

// This term has one learner of each kind that a card counts, and a total that's too high.
pub fn open_mixed_class() -> BrowserTab {
  open_questions(
    last: "Name,Total,Q1,Q2\nZed,30,3,3",
    this: "Name,Total,Q1,Q2\nAna,41,3,4\nBo,30,0,0\nCy,35,,4\nDi,61,3,3\nEd,0,0,0\nFlo,absent",
    list: "Q1, Q1, 5\nQ2, Q2, 5",
  )
}

pub fn open_marks() -> BrowserTab {
  tab = open_tab("/")
  tab.click("Marks")
  tab
}
