// Sorts a term's pasted rows into its headings, its learners and a spreadsheet's summary rows.
import ./candidates { first_column }
import ./columns { Basis }
import ./headings { name_columns }
import ./mode { Mode }
import ./pasted { Row }

// Max and Min are people's names.
const summary_names: List<Text> = [
  "average", "class average", "mean", "median", "total", "totals", "sum", "out of", "full marks",
  "max marks", "maximum", "minimum", "highest", "lowest",
]

pub data Summary { key line: Int, name: Text, is_joined: Bool }

// A name may be spread over several columns, such as a first name and a surname. `names` has those,
// and `name_headings` what's written over them, even if the other headings leave a doubt.
pub type Layout {
  pub readonly mode: Mode,
  pub readonly basis: Basis,
  pub readonly names: List<Size>,
  pub readonly name_headings: List<Text>,
  pub readonly learners: List<Row>,
  pub readonly summaries: List<Summary>,
}
  claim every later, row in @learners {
    every earlier in 0..later { @learners[earlier].line < row.line }
  }
  // One subtotal always has its column, and question by question nobody is read by position.
  claim if @mode == :one_subtotal and @basis.columns() is some(it) { it.shared is not none }
  claim if @mode == :by_question { @learners.is_empty() or @basis != :position }

// The summary rows are taken out first, so that they have no say in which column is which.
pub fn Layout.of(text: Str, mode: Mode) -> Layout {
  claim result.mode == mode
  claim every row in result.learners { not is_summary_name(name_in(row, result.names)) }

  // Nobody drops out unseen.
  claim every row in rows_in(text, mode) {
    (result.basis is :headings(headings, _) and headings == row)
      or result.learners.has(row)
      or result.summaries.any(summary => summary.line == row.line)
  }

  claim every summary in result.summaries { is_summary_name(summary.name) }

  rows = rows_in(text, mode)
  found = headings_in(rows, mode)
  (top, names) = found else (0, first_column)
  name_headings: List<Text> = if found is none {
    []
  } else {
    names.map(column => Text(rows[top].cell(column)))
  }

  above = rows[..top].filter_map(row => summary_above(row, names))
  (below, others) = sorted_out(rows[top..], names)
  summaries = above + below
  basis = Basis.of(others, names, mode)
  learners: List<Row> = if basis is :headings(_, _) { others[1..] } else { others }
  Layout { mode, basis, names, name_headings, learners, summaries }
}

pub fn name_in(row: Row, names: [Size]) -> Text {
  parts = names.map(column => Text(row.cell(column))).filter(part => not part.is_empty())
  if parts.is_empty() { "Unnamed" } else { parts.join(" ") }
}

pub fn is_summary_name(name: Str) -> Bool {
  bare = name.strip_suffix(":") else name.strip_suffix(".") else name
  summary_names.has(bare.trim().lower_ascii())
}

fn rows_in(text: Str, mode: Mode) -> List<Row> {
  pasted.rows(text, is_aside: row => may_be_summary(row, mode))
}

// Returns the summaries, and the other rows.
fn sorted_out(rows: [Row], names: [Size]) -> (List<Summary>, List<Row>) {
  claim result.0 == rows.filter_map(row => summary_in(row, names))
  claim result.1 == rows.filter(row => summary_in(row, names) is none)

  var summaries = List<Summary>(), others = List<Row>()
  for row in rows {
    if summary_in(row, names) is some(summary) { summaries.push(summary) } else { others.push(row) }
  }

  (summaries, others)
}

// Returns the place of the headings and their columns of names, if only summaries are above them.
fn headings_in(rows: [Row], mode: Mode) -> (Size, List<Size>)? {
  claim if result is some((top, names)) {
    top < rows.size and every row in rows[..top] { summary_above(row, names) is not none }
  }

  top = try rows.find_where(row => not may_be_summary(row, mode))
  names = try names_headed_by(rows[top], mode)
  if rows[..top].all(row => summary_above(row, names) is not none) { (top, names) } else { none }
}

// "Total, Shared, Name" is a row of headings, but "Out of, Total 60, Shared 20" is a summary.
fn names_headed_by(row: Row, mode: Mode) -> List<Size>? {
  names = try name_columns(row, mode)
  if summary_in(row, names) is none { names } else { none }
}

// Until the headings have been found, the names could be in any column.
fn may_be_summary(row: Row, mode: Mode) -> Bool {
  row.cells.any(cell => is_summary_name(cell)) and names_headed_by(row, mode) is none
}

// A row above the headings needn't follow them.
fn summary_above(row: Row, names: [Size]) -> Summary? {
  summary_in(row, names) else summary_in(row, first_column)
}

fn summary_in(row: Row, names: [Size]) -> Summary? {
  name = name_in(row, names)
  if is_summary_name(name) {
    Summary { line: row.line, name, is_joined: row.is_joined }
  } else {
    none
  }
}
