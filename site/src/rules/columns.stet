// Works out which of the pasted columns have the name, the total and the shared subtotal.
import unicode
import ./entries { is_figure, read_cell }
import ./heading_words {
  could_be_overall, could_be_total, is_percentage, is_plain, mentions, names_part, naming,
  shared_words, total_words,
}
import ./mode { Mode }
import ./pasted { Row }

// Only a sheet that's read question by question can do without a column of subtotals.
pub data Columns { total: Size, shared: Size?, count: Size }

// With no headings, a row is a name, a total and a subtotal.
const by_position = Columns { total: 1, shared: 2, count: 3 }
pub const first_column: List<Size> = [0]

// The headings that are in doubt, as they were written.
pub type Doubt = totals(List<Text>) | subtotals(List<Text>) | merged(Text)

// What a term's marks are found by. A doubt lists the headings to blame, if there are any.
pub type Basis = headings(Row, Columns) | position | doubt(List<Doubt>)

// The columns that could have the totals, and those that could have the shared subtotals.
data Candidates { totals: List<Size>, shared: List<Size> }

// `names` has the columns of the learners' names, which a later row of headings mustn't move.
pub fn Basis.of(rows: [Row], names: [Size], mode: Mode) -> Basis {
  claim if result.columns() is some(columns) { columns.total != columns.shared }
  claim if result is :position {
    result.columns() == Columns { total: 1, shared: 2, count: 3 }
  }

  claim if result is :headings(row, _) { rows.first() == row }
  claim if mode == :one_subtotal and result.columns() is some(it) { it.shared is not none }
  claim if mode == :by_question { rows.is_empty() or result != :position }

  first = rows.first() else return :position
  basis = headed_by(first, rows[1..], mode)
  if mode == :by_question and basis == :position { return :doubt([]) }
  columns = basis.columns() else return basis
  for at in 1..rows.size {
    (row, below) = (rows[at], rows[at + 1..])
    leaves_doubt = match mode {
      :one_subtotal => heads_others(row, below, columns, names)
      :by_question => heads_other_questions(row, first, columns, names)
    }

    if leaves_doubt { return :doubt(headed_by(row, below, mode).doubts()) }
  }

  basis
}

// Nothing is read from a term while it's in doubt.
pub fn Basis.columns(self) -> Columns? {
  match self {
    :headings(_, columns) => columns
    :position => by_position
    :doubt(_) => none
  }
}

pub fn Basis.doubts(self) -> List<Doubt> {
  if self is :doubt(doubts) { doubts } else { [] }
}

// Returns none unless this could be a row of headings, even one that leaves a doubt.
pub fn name_columns(row: Row, mode: Mode) -> List<Size>? {
  headings = lowered(row)
  found = Candidates.of(headings, [])
  is_heading = found.make_headings(headings, mode)
    or (heads_names(headings) and Basis.of([row], [], mode) is :doubt(_))
  if is_heading { names_among(headings, found) } else { none }
}

fn headed_by(first: Row, body: [Row], mode: Mode) -> Basis {
  // A column of percentages is never taken for marks.
  claim if result is :headings(_, columns) and lowered(first) returns words {
    not is_percentage(words[columns.total])
      and if columns.shared is some(shared) { not is_percentage(words[shared]) }
  }

  headings = lowered(first)
  found = Candidates.of(headings, body)
  doubts = found.doubts(first, body, mode)
  if not found.make_headings(headings, mode) {
    is_in_doubt = (not doubts.is_empty() and heads_names(headings))
      or (not has_number(headings) and belie_position(headings, found, doubts))
    return if is_in_doubt { :doubt(doubts) } else { :position }
  }

  if not doubts.is_empty() { return :doubt(doubts) }
  columns = Columns {
    total: found.totals[0],
    shared: if found.shared is [only] { only } else { none },
    count: headings.size,
  }

  if is_guess(headings, columns, mode) and has_other_numbers(body, headings, columns) {
    return :doubt([])
  }

  :headings(first, columns)
}

// "Spring total" is right, but "Exam no" and "Reading subtotal" look just as good.
fn is_guess(headings: [Text], found: Columns, mode: Mode) -> Bool {
  total = headings[found.total]
  if not is_plain(total, total_words) or names_part(total) { return true }
  shared = headings[found.shared else return false]
  mode == :one_subtotal
    and not (is_plain(shared, shared_words)
      or mentions(shared.replace("subtotal", ""), shared_words))
}

// The first column doesn't count, since it's often the learners' numbers.
fn has_other_numbers(body: [Row], headings: [Text], found: Columns) -> Bool {
  any column in 1..headings.size {
    column != found.total
      and column != found.shared
      and not is_percentage(headings[column])
      and body.any(row => is_number(row.cell(column)))
  }
}

// Whether this is a later row of headings, as under a title, which puts a column somewhere else.
fn heads_others(row: Row, below: [Row], found: Columns, names: [Size]) -> Bool {
  if read_cell(row.cell(found.total)) != :other { return false }
  headings = lowered(row)
  heads_marks = headings.any(it => {
    if is_percentage(it) {
      mentions(it, total_words)
    } else {
      mentions(it, shared_words) and is_plain(it, shared_words)
    }
  })

  if not heads_marks and not heads_names(headings) { return false }
  own = headed_by(row, below, :one_subtotal)
  if not heads_marks and own == :position { return false }
  columns = own.columns() else return true
  (columns.total, columns.shared) != (found.total, found.shared)
    or (name_columns(row, :one_subtotal) else first_column) != names
}

// Whether this is a later row of headings, as over a second class, that isn't just like the first.
// Its questions could be in another order.
fn heads_other_questions(row: Row, first: Row, found: Columns, names: [Size]) -> Bool {
  lacks_total = read_cell(row.cell(found.total)) == :other
  is_heading = any column, cell in row.cells {
    not names.has(column)
      and (cell == first.cell(found.total) or (lacks_total and heads_totals(unicode.lower(cell))))
  }

  is_heading and any column in 0..max(row.cells.size, first.cells.size) {
    unicode.lower(row.cell(column)) != unicode.lower(first.cell(column))
  }
}

fn heads_totals(heading: Str) -> Bool {
  mentions(heading, total_words) and (is_plain(heading, total_words) or is_percentage(heading))
}

// Among several, only a heading that's just "Total" or just "Shared" rules out the others, and
// "Total" only rules out parts of the exam.
fn Candidates.of(headings: [Text], body: [Row]) -> Candidates {
  claim every column in result.totals {
    not is_percentage(headings[column]) and not result.shared.has(column)
  }

  claim every column in result.shared { not is_percentage(headings[column]) }

  usable = columns_where(headings, heading => not is_percentage(heading))
  var shared = usable.filter(column => mentions(headings[column], shared_words))
  if shared.filter(column => headings[column] == "shared") is [exact] { shared = [exact] }
  others = usable.filter(column => not shared.has(column))
  if not others.any(column => could_be_total(headings[column])) {
    return Candidates { totals: [], shared }
  }

  totals = others.filter(column => {
    could_be_total(headings[column])
      or (could_be_overall(headings[column]) and has_figures(body, column))
  })

  wholes = totals.filter(column => not names_part(headings[column]))
  is_settled = wholes is [only] and headings[only] == "total"
  Candidates { totals: if is_settled { wholes } else { totals }, shared }
}

// Question by question, no column of subtotals is read, so none is in doubt.
fn Candidates.doubts(self, row: Row, body: [Row], mode: Mode) -> List<Doubt> {
  var found = List<Doubt>()
  if @totals.size > 1 {
    found.push(:totals(@totals.map(column => row.cells[column])))
  }

  if @totals is [total] and is_merged(total, row, body) { found.push(:merged(row.cells[total])) }
  if mode == :by_question { return found }
  if @shared.size > 1 {
    found.push(:subtotals(@shared.map(column => row.cells[column])))
  }

  if @shared is [shared] and is_merged(shared, row, body) { found.push(:merged(row.cells[shared])) }
  found
}

// A spreadsheet copies a merged heading as its text, and then a blank for each other column.
fn is_merged(column: Size, row: Row, body: [Row]) -> Bool {
  for next in column + 1..row.cells.size {
    if not row.cells[next].is_empty() { break }
    if has_figures(body, next) { return true }
  }

  false
}

fn Candidates.make_headings(self, headings: [Text], mode: Mode) -> Bool {
  if @totals.is_empty() { return false }
  if @shared.is_empty() {
    others = columns_where(headings, heading => not is_percentage(heading))
      .filter(column => not @totals.has(column))
    if mode == :one_subtotal or not has_headings(others.map(it => headings[it])) { return false }
  }

  // A row with a number in it is a learner's, unless it plainly heads some numbered questions.
  not has_number(headings)
    or (@totals.any(column => is_plain(headings[column], total_words))
      and (mode == :by_question or @shared.any(it => is_plain(headings[it], shared_words))))
}

fn names_among(headings: [Text], found: Candidates) -> List<Size> {
  names = learners_columns(headings)
  if names.is_empty() and not found.cover_first_column(headings) { first_column } else { names }
}

fn heads_names(headings: [Text]) -> Bool { not learners_columns(headings).is_empty() }

fn learners_columns(headings: [Text]) -> List<Size> {
  // Without its partner, "Family" is more likely a question's topic.
  has_partner = headings.has("given") or headings.has("first")
  own = columns_where(headings, it => naming(it) is not none and (it != "family" or has_partner))

  // Where others have the whole name, "Student" may well be over the learners' numbers.
  named = own.filter(column => naming(headings[column]) != :learner)
  is_complete = named.size > 1 or named.any(column => naming(headings[column]) == :whole)
  if is_complete { named } else { own }
}

// "Max marks" before "Total 60" is a summary's name, and not a rival.
fn Candidates.cover_first_column(self, headings: [Text]) -> Bool {
  @shared.has(0) or (@totals.has(0) and (@totals.size == 1 or is_plain(headings[0], total_words)))
}

// "Total" alone doesn't make a row of headings, since it may begin a summary row, as "Mark" may a
// learner's. The other cells have to have a word, or be questions that are numbered from 1.
fn has_headings(others: [Text]) -> Bool {
  others.filter(cell => not cell.is_empty()) is ["1", "2", ..] or others.any(cell => {
    read_cell(cell) == :other
      and not cell.starts_with("#")
      and cell.bytes.any(byte => byte is 'a'..='z' or byte > 127)
  })
}

fn belie_position(headings: [Text], found: Candidates, doubts: [Doubt]) -> Bool {
  [_, second, ..] = headings else return false
  if read_cell(second) != :other { return false }
  totals = found.totals.filter(column => column > 0)
  mentions(second, shared_words)
    or totals.size > 1
    or totals.any(it => is_plain(headings[it], total_words) and (it > 1 or not doubts.is_empty()))
    or headings[1..min(3, headings.size)].any(heading => is_percentage(heading))
    or headings[min(3, headings.size)..].any(
      it => mentions(it, total_words) or mentions(it, shared_words)
    )
}

fn is_number(cell: Str) -> Bool { read_cell(cell) is :number(_) }

fn has_number(cells: [Text]) -> Bool { cells.any(cell => is_number(cell)) }

fn has_figures(body: [Row], column: Size) -> Bool { body.any(row => is_figure(row.cell(column))) }

fn lowered(row: Row) -> List<Text> { row.cells.map(cell => unicode.lower(cell)) }

fn columns_where(headings: [Text], is_wanted: fn(Str) -> Bool) -> List<Size> {
  List
    .filled_by(headings.size, column => Size(column))
    .filter(column => is_wanted(headings[column]))
}
