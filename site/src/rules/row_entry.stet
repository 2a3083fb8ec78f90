// Reads one learner's row. Both ways of giving the shared questions take the same steps, and differ
// only in `fault_for`, in `least_cells`, and in the last step of `entry_in`.
import ./columns { Columns }
import ./entries { Entry, Fault, Paper, is_figure, read_cell, read_entry }
import ./layout { Layout }
import ./mode { Mode }
import ./pasted { Row }
import ./sums { Recipe, has_every_mark, has_marks, subtotal_in, sum_of }
import ./units { FullMarks }

// Why a row's cells can't be matched to the columns.
type Misfit = headings_in_doubt | marks_in_name | one_cell | too_few_cells | too_many_cells

table fault_for(misfit: Misfit, mode: Mode) -> Fault {
  :headings_in_doubt | :one_subtotal => :unclear_headings
  :headings_in_doubt | :by_question  => :no_headings
  :marks_in_name     | _             => :marks_in_name
  :one_cell          | :one_subtotal => :no_columns
  :one_cell          | :by_question  => :missing_columns
  :too_few_cells     | _             => :missing_columns
  :too_many_cells    | :one_subtotal => :extra_columns
  :too_many_cells    | :by_question  => :unheaded_cells
}

// A short row was probably typed as a name, a total and a subtotal, whatever the headings say. That
// does no harm if the columns that are read are in those places.
fn least_cells(columns: Columns, mode: Mode) -> Size {
  match mode {
    :one_subtotal if (columns.total, subtotal_column(columns)) == (1, 2) => 2
    :one_subtotal => max(columns.total, subtotal_column(columns)) + 1
    :by_question if columns.total == 1 => 2
    // It may leave off the questions after its total, unless that leaves three cells or fewer.
    :by_question => max(columns.total + 1, min(4, columns.count))
  }
}

pub fn entry_in(
  row: Row,
  layout: Layout,
  recipe: Recipe,
  paper: Paper,
  is_zero_confirmed: Bool,
  is_zero_subtotal_confirmed: Bool,
) -> Entry {
  // Nobody gets a mark or a subtotal but the one in that column of their row.
  claim if result is :sat(mark, shared) {
    layout.basis.columns() is some(columns)
      and read_cell(row.cell(columns.total)) == :number(mark)
      and if shared is :counted(subtotal) and layout.mode == :one_subtotal {
        columns.shared is some(column) and read_cell(row.cell(column)) == :number(subtotal)
      }
  }

  // Question by question, the mark doesn't depend on the questions in use.
  claim if layout.mode == :by_question and layout.basis.columns() is some(columns) {
    result.mark()
      == if misfit_in(row, layout.names, columns, layout.mode) is none {
        total_in(row, columns, recipe.listed, paper.full_marks, is_zero_confirmed).mark()
      } else {
        none
      }
  }

  claim if layout.mode == :by_question and result is :sat(_, :counted(subtotal)) {
    has_every_mark(row, recipe.used) and subtotal == sum_of(row, recipe.used)
  }

  // Nobody with a mark on a listed question is called absent, or given a total of 0.
  claim if layout.mode == :by_question and has_marks(row, recipe.listed) {
    result is not :absent | :unconfirmed_zero | :sat(0, _)
  }

  // Whether the headings leave a doubt doesn't depend on the row.
  claim (result is :unreadable(:unclear_headings | :no_headings)) == (layout.basis is :doubt(_))

  mode = layout.mode
  columns = layout.basis.columns() else return :unreadable(fault_for(:headings_in_doubt, mode))
  if misfit_in(row, layout.names, columns, mode) is some(misfit) {
    return :unreadable(fault_for(misfit, mode))
  }

  match mode {
    :one_subtotal => read_entry(
      read_cell(row.cell(columns.total)),
      read_cell(row.cell(subtotal_column(columns))),
      paper,
      is_zero_confirmed,
      is_zero_subtotal_confirmed,
    )
    :by_question => {
      entry = total_in(row, columns, recipe.listed, paper.full_marks, is_zero_confirmed)
      mark = entry.mark() else return entry
      :sat(mark, subtotal_in(row, recipe.used, mark, is_zero_subtotal_confirmed))
    }
  }
}

fn misfit_in(row: Row, names: [Size], columns: Columns, mode: Mode) -> Misfit? {
  size = row.cells.size
  if has_marks_in_name(row, names, columns) { return :marks_in_name }
  if size < 2 { return :one_cell }

  // "Ana, absent" is clear under any headings.
  if size < least_cells(columns, mode) and read_cell(row.cells[size - 1]) != :absence {
    return :too_few_cells
  }

  if size > columns.count and row.cells[columns.count..].any(cell => not cell.is_empty()) {
    return :too_many_cells
  }

  none
}

// The box can't take a tab from the keyboard, so marks that are typed into a pasted row end up in
// the cell of its name.
fn has_marks_in_name(row: Row, names: [Size], columns: Columns) -> Bool {
  row.cell(columns.total).is_empty() and names.any(column => {
    text = row.cell(column).replace(";", ",")
    (text.strip_suffix(",") else text).cut_last(',').1 is some(last) and is_figure(last.trim())
  })
}

// Reads a row of questions as far as its total.
fn total_in(
  row: Row,
  columns: Columns,
  listed: [Size],
  full_marks: FullMarks,
  is_zero_confirmed: Bool,
) -> Entry {
  total = read_cell(row.cell(columns.total))
  if total is :blank | :absence | :number(0) and has_marks(row, listed) {
    return :unreadable(:marks_without_total)
  }

  read_entry(total, :blank, Paper { full_marks, shared_marks: 0 }, is_zero_confirmed, false)
}

fn subtotal_column(columns: Columns) -> Size {
  columns.shared else panic("a Layout for One subtotal has that column")
}
