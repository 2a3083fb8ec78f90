// Reads a term's pasted marks as a list of learners.
import unicode
import ./entries { Entry, Paper, read_cell, read_entry }
import ./pasted { Row }

pub data Learner { key line: Int, name: Text, entry: Entry, has_repeated_name: Bool = false }

// A name may be spread over several columns, such as a first name and a surname.
data Columns { names: List<Size> = [0], total: Size = 1, shared: Size = 2, count: Size = 3 }

// Every row but the headings becomes a learner, even if it can't be read, so that nobody drops out
// unseen. `real_zeros` names the learners who are known to have sat the exam and earned nothing.
pub fn read(text: Str, paper: Paper, real_zeros: [Text] = []) -> List<Learner> {
  rows = pasted.rows(text)
  headings = read_headings(rows.first() else return [])
  columns = headings else Columns {}
  var learners = List<Learner>(), uses = Map<Text, Int>()
  for row in rows[if headings is none { 0 } else { 1 }..] {
    written = columns.name_in(row)
    edit count = uses.get_or_insert(unicode.name_key(written), 0)
    count += 1
    name = if count > 1 { "{written} ({count})" } else { written }
    entry = columns.entry_in(row, paper, real_zeros.has(name))
    learners.push(Learner { line: row.line, name, entry, has_repeated_name: count > 1 })
  }

  learners
}

fn Columns.name_in(self, row: Row) -> Text {
  parts = @names.map(column => Text(row.cell(column))).filter(part => not part.is_empty())
  if parts.is_empty() { "Unnamed" } else { parts.join(" ") }
}

fn Columns.entry_in(self, row: Row, paper: Paper, is_zero_confirmed: Bool) -> Entry {
  if row.cells.size < 2 { return :unreadable(:no_columns) }
  if row.cells.size > @count and row.cells[@count..].any(cell => not cell.is_empty()) {
    return :unreadable(:extra_columns)
  }

  read_entry(read_cell(row.cell(@total)), read_cell(row.cell(@shared)), paper, is_zero_confirmed)
}

// Returns none unless the row says beyond doubt which column is which.
fn read_headings(row: Row) -> Columns? {
  if row.cells.any(cell => read_cell(cell) is :number(_)) { return none }
  var headings = row.cells.map(cell => unicode.lower(cell))
  shared = try only_column(headings, ["shared", "anchor", "common", "subtotal"])
  headings[shared] = ""
  total = try only_column(headings, ["total", "raw", "mark", "score", "exam"])
  headings[total] = ""
  var names = columns_with(headings, "name")
  if names.is_empty() and total != 0 and shared != 0 { names.push(0) }
  Columns { names, total, shared, count: headings.size }
}

// Tries the words in order. A heading that's just the word beats one that only contains it.
fn only_column(headings: [Text], words: [Str]) -> Size? {
  for word in words {
    matching = columns_with(headings, word)
    if matching is [only] { return only }
    if matching.filter(column => headings[column] == word) is [exact] { return exact }
    if not matching.is_empty() { return none }
  }

  none
}

fn columns_with(headings: [Text], word: Str) -> List<Size> {
  var found = List<Size>()
  for column, heading in headings {
    if heading.contains(word) { found.push(column) }
  }

  found
}
