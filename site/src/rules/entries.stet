// Decides what a learner's two cells mean. This is where an absence is kept apart from a zero.
import unicode
import ./units { FullMarks, Mark }

// A list of questions may come to any number, but there's no estimate unless it fits the exam.
pub data Paper { full_marks: FullMarks, shared_marks: Size }

// Only a learner whose subtotal is counted shapes the estimate. A 0 waits for the teacher's word,
// since the learner may have missed the shared questions.
pub type Subtotal =
  | counted(Mark)
  | blank
  | waiting
  // The rest are for a subtotal that the page adds up. These questions have no proper mark.
  | gaps(headings: List<Text>)
  | over_total
  // No question is in use, or the list is faulty.
  | not_added

// Each of these has a tick of its own. The tick for a total covers its subtotal too.
pub type Zero = total | subtotal

pub type Entry =
  | sat(mark: Mark, shared: Subtotal)
  | absent
  // A spreadsheet adds up an absent learner's empty cells to 0, so a 0 waits for the teacher's
  // word.
  | unconfirmed_zero
  | unreadable(Fault)

pub table Fault       | message: Str {
  no_columns          | "Put a tab or a comma between the name, the total and the subtotal."
  extra_columns       | "There are too many columns. Keep three, or head them Name, Total and Shared."
  missing_columns     | "There are too few columns. Give this row a cell for each heading."
  unclear_headings    | "The headings leave a doubt. On line 1, head the raw marks Total and Shared."
  bad_total           | "The total has to be a whole number, or “absent”."
  bad_subtotal        | "The shared subtotal has to be a whole number, or blank."
  no_total            | "There's a shared subtotal but no total."
  partly_absent       | "There's a total, but the shared questions are marked absent."
  total_too_high      | "The total is more than the exam is out of."
  subtotal_too_high   | "The subtotal is more than the shared questions are out of."
  subtotal_over_total | "The shared subtotal is more than the total."
  no_headings         | "Question by question needs clear headings. On line 1, head the names Name and the raw marks Total."
  unheaded_cells      | "There are more cells than headings."
  marks_without_total | "There's a mark on a listed question, but the total is blank, absent or 0."
  marks_in_name       | "The total is blank, but the name ends in what may be marks. Delete this line's tabs, and put commas between its columns. Or correct it in your spreadsheet, and paste again."
}

pub type Cell = blank | absence | number(Int) | other

const absence_words: List<Text> = [
  "absent", "abs", "a", "ab", "dns", "dna", "no show", "sick", "ill", "excused", "n/a", "#n/a",
  "na", "x", "-", "–", "—",
]

pub fn read_cell(text: Str) -> Cell {
  // No word or sign is ever read as a number, whether or not it's known to mean an absence.
  claim (result is :blank) == text.is_empty()
  claim if result is :number(_) { text.bytes.any(byte => byte.is_digit()) }

  if text.is_empty() { return :blank }
  word = text.strip_suffix(".") else text
  if absence_words.has(unicode.lower(word)) { return :absence }

  // A spreadsheet may show a whole number as 34.0 or 34,00.
  (whole, fraction) = if word.has(',') { word.cut(',') } else { word.cut('.') }
  if (fraction else "0") is not "0" | "00" { return :other }
  :number(whole.to_int() else return :other)
}

pub fn is_number(text: Str) -> Bool { read_cell(text) is :number(_) }

// Reads any number, even one such as 34.5 or 34,5 that can't be a mark.
pub fn figure_in(text: Str) -> F64? {
  if not text.bytes.any(byte => byte.is_digit()) { return none }
  text.replace(",", ".").to_float()
}

pub fn is_figure(text: Str) -> Bool { figure_in(text) is not none }

pub fn read_entry(
  total: Cell,
  shared: Cell,
  paper: Paper,
  is_zero_confirmed: Bool,
  is_zero_subtotal_confirmed: Bool,
) -> Entry {
  // Nobody gets a mark but the one that's written for them, and a 0 only once it's confirmed.
  claim if result is :sat(mark, _) {
    total == :number(mark) and mark <= paper.full_marks and (mark > 0 or is_zero_confirmed)
  }

  claim if result is :sat(mark, :counted(subtotal)) {
    shared == :number(subtotal) and (subtotal > 0 or mark == 0 or is_zero_subtotal_confirmed)
  }

  claim if total is :absence or shared is :absence { result is not :sat(_, _) }

  // Whoever has a proper mark gets it, and nobody who has earned anything is called absent.
  claim if total is :number(mark)
      and 0 <= mark <= paper.full_marks
      and (mark > 0 or is_zero_confirmed) {
    match shared {
      :number(0) if mark > 0 and not is_zero_subtotal_confirmed => result is :sat(_, :waiting)
      :number(subtotal) if 0 <= subtotal <= min(mark, paper.shared_marks) =>
        result is :sat(_, :counted(_))
      :blank => result is :sat(_, :blank)
      else => result is not :sat(_, _)
    }
  }

  claim if result is :absent {
    [total, shared].all(cell => cell is :blank | :absence | :number(0))
  }

  claim if total is :blank | :absence and shared is :blank | :absence { result is :absent }

  match (total, shared) {
    (:other, _) => :unreadable(:bad_total)
    (_, :other) => :unreadable(:bad_subtotal)
    (:blank | :absence, :blank | :absence | :number(0)) => :absent
    (:blank | :absence, :number(_)) => :unreadable(:no_total)
    (:number(0), :absence) => :absent
    (:number(_), :absence) => :unreadable(:partly_absent)
    (:number(0), :blank | :number(0)) if not is_zero_confirmed => :unconfirmed_zero
    (:number(mark), :blank) => check_marks(mark, none, paper, is_zero_subtotal_confirmed)
    (:number(mark), :number(subtotal)) =>
      check_marks(mark, subtotal, paper, is_zero_subtotal_confirmed)
  }
}

fn check_marks(mark: Int, shared: Int?, paper: Paper, is_zero_subtotal_confirmed: Bool) -> Entry {
  if mark < 0 { return :unreadable(:bad_total) }
  if mark > paper.full_marks { return :unreadable(:total_too_high) }
  subtotal = shared else return :sat(mark, :blank)
  if subtotal < 0 { return :unreadable(:bad_subtotal) }
  if subtotal > paper.shared_marks { return :unreadable(:subtotal_too_high) }
  if subtotal > mark { return :unreadable(:subtotal_over_total) }
  if subtotal == 0 and mark > 0 and not is_zero_subtotal_confirmed { return :sat(mark, :waiting) }
  :sat(mark, :counted(Mark(subtotal)))
}

pub fn Entry.mark(self) -> Mark? {
  if self is :sat(mark, _) { mark } else { none }
}

// Whether this has that kind of 0, and it has been ticked.
pub fn Entry.counts(self, zero: Zero) -> Bool {
  match zero {
    :total => self is :sat(0, _)
    :subtotal => self is :sat(mark, :counted(0)) and mark > 0
  }
}
