// Settles which of a term's columns have the total and the shared subtotal, or that it's in doubt.
import unicode
import ./candidates { Candidates, Doubt, first_column, lowered }
import ./entries { is_number }
import ./heading_words { is_percentage, is_plain, mentions, names_part, shared_words, total_words }
import ./headings { is_later_headings, kind_of }
import ./mode { Mode }
import ./pasted { Row }

// Only a sheet that's read question by question can do without a column of subtotals.
pub data Columns { total: Size, shared: Size?, count: Size }

// With no headings, a row is a name, a total and a subtotal.
const by_position = Columns { total: 1, shared: 2, count: 3 }

// What a term's marks are found by. A doubt lists the headings to blame, if there are any.
pub type Basis = headings(Row, Columns) | position | doubt(List<Doubt>)

// `names` has the columns of the learners' names, which a later row of headings mustn't move.
pub fn Basis.of(rows: [Row], names: [Size], mode: Mode) -> Basis {
  claim if result.columns() is some(columns) { columns.total != columns.shared }
  claim if result is :headings(row, _) { rows.first() == row }
  claim if mode == :one_subtotal and result.columns() is some(it) { it.shared is not none }
  claim if mode == :by_question { rows.is_empty() or result != :position }

  // A column of percentages is never taken for marks.
  claim if result is :headings(row, columns) and lowered(row) returns words {
    not is_percentage(words[columns.total])
      and if columns.shared is some(shared) { not is_percentage(words[shared]) }
  }

  first = rows.first() else return :position
  basis = basis_under(first, Candidates.of(first, rows[1..], mode), rows[1..], mode)
  if mode == :by_question and basis == :position { return :doubt([]) }
  columns = basis.columns() else return basis
  for at in 1..rows.size {
    (row, below) = (rows[at], rows[at + 1..])
    if not is_later_headings(row, below, first, columns.total, names, mode) { continue }
    agrees = match mode {
      :one_subtotal => keeps_columns(row, below, columns, names)
      // A second class's questions could be in another order.
      :by_question => is_just_like(row, first)
    }

    if not agrees {
      return :doubt(basis_under(row, Candidates.of(row, below, mode), below, mode).doubts())
    }
  }

  basis
}

// Nothing is read from a term while it's in doubt.
pub fn Basis.columns(self) -> Columns? {
  claim if self is :position { result == Columns { total: 1, shared: 2, count: 3 } }

  match self {
    :headings(_, columns) => columns
    :position => by_position
    :doubt(_) => none
  }
}

pub fn Basis.doubts(self) -> List<Doubt> {
  if self is :doubt(doubts) { doubts } else { [] }
}

// What one row would settle, if there were no other headings.
fn basis_under(row: Row, found: Candidates, below: [Row], mode: Mode) -> Basis {
  match kind_of(found, mode) {
    :learner => :position
    :partial_headings => :doubt(found.doubts)
    :headings if not found.doubts.is_empty() => :doubt(found.doubts)
    :headings => {
      columns = Columns {
        total: found.totals[0],
        shared: if found.shared is [only] { only } else { none },
        count: row.cells.size,
      }

      is_unsafe =
        is_guess(found.words, columns, mode) and has_other_numbers(below, found.words, columns)
      if is_unsafe { :doubt([]) } else { :headings(row, columns) }
    }
  }
}

// "Spring total" is right, but "Exam no" and "Reading subtotal" look just as good.
fn is_guess(words: [Text], columns: Columns, mode: Mode) -> Bool {
  total = words[columns.total]
  if not is_plain(total, total_words) or names_part(total) { return true }
  shared = words[columns.shared else return false]
  mode == :one_subtotal
    and not (is_plain(shared, shared_words)
      or mentions(shared.replace("subtotal", ""), shared_words))
}

// The first column doesn't count, since it's often the learners' numbers.
fn has_other_numbers(below: [Row], words: [Text], columns: Columns) -> Bool {
  any column in 1..words.size {
    column != columns.total
      and column != columns.shared
      and not is_percentage(words[column])
      and below.any(row => is_number(row.cell(column)))
  }
}

// Whether a later row of headings leaves the names, the total and the subtotal where they were.
fn keeps_columns(row: Row, below: [Row], columns: Columns, names: [Size]) -> Bool {
  found = Candidates.of(row, below, :one_subtotal)
  basis = basis_under(row, found, below, :one_subtotal)
  own = basis.columns() else return false
  own_names = if basis is :position { first_column } else { found.names() }
  own.total == columns.total and own.shared == columns.shared and own_names == names
}

fn is_just_like(row: Row, first: Row) -> Bool {
  every column in 0..max(row.cells.size, first.cells.size) {
    unicode.lower(row.cell(column)) == unicode.lower(first.cell(column))
  }
}
