// Reads a term's pasted marks as a list of learners.
import unicode
import ./entries { Entry, Paper, read_cell, read_entry }
import ./pasted { Row }

pub data Learner {
  key line: Int,
  name: Text,
  cells: List<Text>,
  entry: Entry,
  has_repeated_name: Bool = false,
}

// A name may be spread over several columns, such as a first name and a surname.
data Columns { names: List<Size> = [0], total: Size = 1, shared: Size = 2, count: Size = 3 }

// Every row but the headings becomes a learner, even if it can't be read, so that nobody drops out
// unseen. `real_zeros` names the learners who are known to have sat the exam and earned nothing.
pub fn read(text: Str, paper: Paper, real_zeros: [Text] = []) -> List<Learner> {
  // A 0 only counts for a learner whose name is ticked, and nobody else has that name or line.
  claim every learner in result {
    if learner.entry is :sat(mark, _) {
      mark <= paper.full_marks and (mark > 0 or real_zeros.has(learner.name))
    }
  }

  claim every later, learner in result {
    every earlier in 0..later {
      result[earlier].name != learner.name and result[earlier].line < learner.line
    }
  }

  // Each learner has the line and the cells of their own row.
  spec all = pasted.rows(text)
  spec found = read_headings(all)
  spec body = all[if found is none { 0 } else { 1 }..]
  claim result.size == body.size
  claim every at, learner in result {
    learner.line == body[at].line
      and learner.cells == body[at].cells
      and learner.entry
        == (found else Columns {}).entry_in(body[at], paper, real_zeros.has(learner.name))
  }

  rows = pasted.rows(text)
  headings = read_headings(rows)
  columns = headings else Columns {}
  learner_rows = rows[if headings is none { 0 } else { 1 }..]
  written = learner_rows.map(row => columns.name_in(row))
  names = told_apart(written)
  List.filled_by(names.size, at => Learner {
    line: learner_rows[at].line,
    name: names[at],
    cells: learner_rows[at].cells,
    entry: columns.entry_in(learner_rows[at], paper, real_zeros.has(names[at])),
    has_repeated_name: names[at] != written[at],
  })
}

// Numbers each name that's on an earlier row too, as in "Ana (2)". A number is skipped if someone
// is really called that.
fn told_apart(written: [Text]) -> List<Text> {
  claim result.size == written.size
  claim every later, name in result {
    every earlier in 0..later { result[earlier] != name }
  }

  spoken_for = Set.of(written.map(name => unicode.name_key(name)))
  var names = List<Text>(), given = Set<Text>(), uses = Map<Text, Int>()
  for own in written {
    edit count = uses.get_or_insert(unicode.name_key(own), 0)
    loop {
      count += 1
      name = if count > 1 { "{own} ({count})" } else { own }
      if given.has(name) or (count > 1 and spoken_for.has(unicode.name_key(name))) { continue }
      given.add(name)
      names.push(name)
      break
    }
  }

  names
}

fn Columns.name_in(self, row: Row) -> Text {
  parts = @names.map(column => Text(row.cell(column))).filter(part => not part.is_empty())
  if parts.is_empty() { "Unnamed" } else { parts.join(" ") }
}

fn Columns.entry_in(self, row: Row, paper: Paper, is_zero_confirmed: Bool) -> Entry {
  // Nobody gets a mark or a subtotal but the one in that column of their row.
  claim if result is :sat(mark, shared) {
    read_cell(row.cell(@total)) == :number(mark)
      and if shared is some(subtotal) { read_cell(row.cell(@shared)) == :number(subtotal) }
  }

  if row.cells.size < 2 { return :unreadable(:no_columns) }
  if row.cells.size > @count and row.cells[@count..].any(cell => not cell.is_empty()) {
    return :unreadable(:extra_columns)
  }

  read_entry(read_cell(row.cell(@total)), read_cell(row.cell(@shared)), paper, is_zero_confirmed)
}

// Returns none unless the first row says beyond doubt which column is which.
fn read_headings(rows: [Row]) -> Columns? {
  row = try rows.first()
  if row.cells.any(cell => read_cell(cell) is :number(_)) { return none }
  var headings = row.cells.map(cell => unicode.lower(cell))
  shared = try only_column(headings, ["shared", "anchor", "common", "subtotal"])
  headings[shared] = ""
  total = try only_column(headings, ["total", "raw", "mark", "score", "exam"])
  headings[total] = ""
  var names = columns_with(headings, "name")
  if names.is_empty() and total != 0 and shared != 0 { names.push(0) }
  Columns { names, total, shared, count: headings.size }
}

// Tries the words in order. A heading that's just the word beats one that only contains it.
fn only_column(headings: [Text], words: [Str]) -> Size? {
  for word in words {
    matching = columns_with(headings, word)
    if matching is [only] { return only }
    if matching.filter(column => headings[column] == word) is [exact] { return exact }
    if not matching.is_empty() { return none }
  }

  none
}

fn columns_with(headings: [Text], word: Str) -> List<Size> {
  var found = List<Size>()
  for column, heading in headings {
    if heading.contains(word) { found.push(column) }
  }

  found
}
