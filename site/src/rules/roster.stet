// Reads a term's pasted marks as a list of learners.
import unicode
import ./columns { Columns }
import ./entries { Entry, Paper, is_figure, read_cell, read_entry }
import ./estimate { Term }
import ./layout { Layout, name_in }
import ./mode { Mode }
import ./pasted { Row }
import ./questions { QuestionList }
import ./sums { Recipe, adds_up, has_every_mark, has_marks, subtotal_in, sum_of }
import ./units { FullMarks }

// Where a term's subtotals come from.
pub type Source = column | questions(QuestionList, Term)

pub data Learner {
  key line: Int,
  name: Text,
  cells: List<Text>,
  entry: Entry,
  has_repeated_name: Bool = false,
  is_joined: Bool = false,
}

pub fn Source.mode(self) -> Mode {
  if self is :column { :one_subtotal } else { :by_question }
}

// Every row but the headings and the summaries becomes a learner, even if it can't be read.
// `real_zeros` names the learners who are known to have sat the exam and earned nothing, and
// `real_zero_subtotals` those who are known to have earned nothing on the shared questions.
pub fn read(
  text: Str,
  paper: Paper,
  real_zeros: [Text] = [],
  real_zero_subtotals: [Text] = [],
  source: Source = :column,
) -> List<Learner> {
  // A 0 only counts for a learner whose name is ticked, and nobody else has that name or line.
  claim every learner in result {
    if learner.entry is :sat(mark, _) {
      mark <= paper.full_marks and (mark > 0 or real_zeros.has(learner.name))
    }
  }

  claim every learner in result {
    if learner.entry is :sat(mark, :counted(0)) {
      mark == 0 or real_zero_subtotals.has(learner.name)
    }
  }

  claim every later, learner in result {
    every earlier in 0..later {
      result[earlier].name != learner.name and result[earlier].line < learner.line
    }
  }

  // Each learner has the line and the cells of their own row.
  spec found = Layout.of(text, source.mode())
  spec body = found.learners
  claim result.size == body.size
  claim every at, learner in result {
    learner.line == body[at].line
      and learner.cells == body[at].cells
      and learner.entry == entry_in(
        body[at],
        found,
        recipe_for(source, found),
        paper,
        real_zeros.has(learner.name),
        real_zero_subtotals.has(learner.name),
      )
  }

  claim if source is :questions(list, term) and list.used() returns used {
    every learner in result {
      if learner.entry is :sat(_, :counted(subtotal)) {
        adds_up(subtotal, used, term, found, learner.cells)
      }
    }
  }

  // The names don't depend on the list, the ticks or the paper.
  claim if told_apart(names_in(found)) returns own {
    every at, learner in result { learner.name == own[at] }
  }

  sheet = Layout.of(text, source.mode())
  (learner_rows, recipe) = (sheet.learners, recipe_for(source, sheet))
  prove every row in learner_rows {
    if source is :questions(list, term)
        and list.used() returns used
        and recipe is some(given)
        and has_every_mark(row, given.used) {
      adds_up(sum_of(row, given.used), used, term, sheet, row.cells)
    }
  }

  written = names_in(sheet)
  names = told_apart(written)
  List.filled_by(names.size, at => Learner {
    line: learner_rows[at].line,
    name: names[at],
    cells: learner_rows[at].cells,
    entry: entry_in(
      learner_rows[at],
      sheet,
      recipe,
      paper,
      real_zeros.has(names[at]),
      real_zero_subtotals.has(names[at]),
    ),
    has_repeated_name: names[at] != written[at],
    is_joined: learner_rows[at].is_joined,
  })
}

fn names_in(sheet: Layout) -> List<Text> { sheet.learners.map(row => name_in(row, sheet.names)) }

// Numbers each name that's on an earlier row too, as in "Ana (2)". A number is skipped if someone
// is really called that.
fn told_apart(written: [Text]) -> List<Text> {
  claim result.size == written.size
  claim every later, name in result {
    every earlier in 0..later { result[earlier] != name }
  }

  spoken_for = Set.of(written.map(name => unicode.name_key(name)))
  var names = List<Text>(), given = Set<Text>(), uses = Map<Text, Int>()
  for own in written {
    edit count = uses.get_or_insert(unicode.name_key(own), 0)
    loop {
      count += 1
      name = if count > 1 { "{own} ({count})" } else { own }
      if given.has(name) or (count > 1 and spoken_for.has(unicode.name_key(name))) { continue }
      given.add(name)
      names.push(name)
      break
    }
  }

  names
}

fn recipe_for(source: Source, sheet: Layout) -> Recipe? {
  :questions(list, term) = source else return none
  Recipe.of(list, term, sheet)
}

fn entry_in(
  row: Row,
  layout: Layout,
  recipe: Recipe?,
  paper: Paper,
  is_zero_confirmed: Bool,
  is_zero_subtotal_confirmed: Bool,
) -> Entry {
  // Nobody gets a mark or a subtotal but the one in that column of their row.
  claim if result is :sat(mark, shared) {
    layout.basis.columns() is some(columns)
      and read_cell(row.cell(columns.total)) == :number(mark)
      and if shared is :counted(subtotal) and recipe is none {
        columns.shared is some(column) and read_cell(row.cell(column)) == :number(subtotal)
      }
  }

  claim if recipe is some(given) {
    result.mark() == total_in(row, layout, given.listed, paper.full_marks, is_zero_confirmed).mark()
  }

  claim if recipe is some(given) and result is :sat(_, :counted(subtotal)) {
    has_every_mark(row, given.used) and subtotal == sum_of(row, given.used)
  }

  // Whether the headings leave a doubt doesn't depend on the row.
  claim (result is :unreadable(:unclear_headings | :no_headings))
    == if recipe is none {
      layout.basis.columns()?.shared is none
    } else {
      layout.basis is not :headings(_, _)
    }

  if recipe is some(given) {
    entry = total_in(row, layout, given.listed, paper.full_marks, is_zero_confirmed)
    mark = entry.mark() else return entry
    return :sat(mark, subtotal_in(row, given.used, mark, is_zero_subtotal_confirmed))
  }

  columns = layout.basis.columns() else return :unreadable(:unclear_headings)
  shared_column = columns.shared else return :unreadable(:unclear_headings)
  if has_marks_in_name(row, layout.names, columns) { return :unreadable(:marks_in_name) }
  if row.cells.size < 2 { return :unreadable(:no_columns) }
  if may_be_shifted(row, columns.total, shared_column) { return :unreadable(:missing_columns) }
  if has_extra_cells(row, columns) { return :unreadable(:extra_columns) }
  read_entry(
    read_cell(row.cell(columns.total)),
    read_cell(row.cell(shared_column)),
    paper,
    is_zero_confirmed,
    is_zero_subtotal_confirmed,
  )
}

// Reads a row of questions as far as its total, which doesn't depend on the questions in use.
fn total_in(
  row: Row,
  layout: Layout,
  listed: [Size],
  full_marks: FullMarks,
  is_zero_confirmed: Bool,
) -> Entry {
  // Nobody with a mark on a listed question is called absent, or given a total of 0.
  claim if has_marks(row, listed) { result is not :absent | :unconfirmed_zero | :sat(0, _) }

  :headings(_, columns) = layout.basis else return :unreadable(:no_headings)
  if has_marks_in_name(row, layout.names, columns) { return :unreadable(:marks_in_name) }
  if row.cells.size < 2 or may_be_short(row, columns) { return :unreadable(:missing_columns) }
  if has_extra_cells(row, columns) { return :unreadable(:unheaded_cells) }
  total = read_cell(row.cell(columns.total))
  if total is :blank | :absence | :number(0) and has_marks(row, listed) {
    return :unreadable(:marks_without_total)
  }

  read_entry(total, :blank, Paper { full_marks, shared_marks: 0 }, is_zero_confirmed, false)
}

// The box can't take a tab from the keyboard, so marks that are typed into a pasted row end up in
// the cell of its name.
fn has_marks_in_name(row: Row, names: [Size], columns: Columns) -> Bool {
  row.cell(columns.total).is_empty() and names.any(column => {
    text = row.cell(column).replace(";", ",")
    (text.strip_suffix(",") else text).cut_last(',').1 is some(last) and is_figure(last.trim())
  })
}

fn has_extra_cells(row: Row, columns: Columns) -> Bool {
  row.cells.size > columns.count and row.cells[columns.count..].any(cell => not cell.is_empty())
}

// A row of questions may leave off those after its total. But if that leaves just three cells, it
// could have been typed as a name, a total and a subtotal.
fn may_be_short(row: Row, columns: Columns) -> Bool {
  columns.total != 1
    and row.cells.size <= max(columns.total, min(3, columns.count - 1))
    and read_cell(row.cell(row.cells.size - 1)) != :absence
}

// A short row was probably typed as a name, a total and a subtotal, whatever the headings say.
fn may_be_shifted(row: Row, total: Size, shared: Size) -> Bool {
  (total, shared) != (1, 2)
    and row.cells.size <= max(total, shared)
    and read_cell(row.cell(row.cells.size - 1)) != :absence
}
