// Which cells of one row could head the total, the shared subtotal and the names, if that row is
// headings. README.md has these rules, under "Which column is which".
import unicode
import ./entries { is_figure }
import ./heading_words {
  could_be_overall, could_be_total, is_percentage, is_plain, mentions, names_part, naming,
  shared_words, total_words,
}
import ./mode { Mode }
import ./pasted { Row }

// The headings that are in doubt, as they were written.
pub type Doubt = totals(List<Text>) | subtotals(List<Text>) | merged(Text)

// `words` has the row's cells in lower case, and `totals` and `shared` have columns.
pub data Candidates {
  words: List<Text>,
  totals: List<Size>,
  shared: List<Size>,
  doubts: List<Doubt>,
}

// With no heading that's the learner's, the names are here.
pub const first_column: List<Size> = [0]

pub fn Candidates.of(row: Row, below: [Row], mode: Mode) -> Candidates {
  // Percentages are never taken, and are never rivals.
  claim every column in result.totals {
    not is_percentage(result.words[column]) and not result.shared.has(column)
  }

  claim every column in result.shared { not is_percentage(result.words[column]) }
  claim if lowered(row) returns words { result.words == words }

  words = lowered(row)
  usable = columns_where(words, word => not is_percentage(word))
  shared = subtotals_among(usable, words)
  totals = totals_among(usable.filter(column => not shared.has(column)), words, below)

  var doubts = List<Doubt>()
  if totals.size > 1 {
    doubts.push(:totals(totals.map(column => row.cells[column])))
  }

  if totals is [only] and is_merged(only, row, below) { doubts.push(:merged(row.cells[only])) }

  // Question by question, no column of subtotals is read, so none is in doubt.
  if mode == :one_subtotal {
    if shared.size > 1 {
      doubts.push(:subtotals(shared.map(column => row.cells[column])))
    }

    if shared is [only] and is_merged(only, row, below) { doubts.push(:merged(row.cells[only])) }
  }

  Candidates { words, totals, shared, doubts }
}

// The total: one that's just "Total" rules out the others, but only if they name parts of the exam.
// A heading such as Overall is a rival if it has numbers under it, but is never taken by itself.
fn totals_among(columns: [Size], words: [Text], below: [Row]) -> List<Size> {
  likely = columns.filter(column => could_be_total(words[column]))
  if likely.is_empty() { return [] }
  totals = columns.filter(column => {
    likely.has(column) or (could_be_overall(words[column]) and has_figures(below, column))
  })

  if totals.size == 1 { return totals }
  wholes = totals.filter(column => not names_part(words[column]))
  if wholes is [only] and words[only] == "total" { wholes } else { totals }
}

// The shared subtotal: one that's just "Shared" rules out the others.
fn subtotals_among(columns: [Size], words: [Text]) -> List<Size> {
  subtotals = columns.filter(column => mentions(words[column], shared_words))
  if subtotals.filter(column => words[column] == "shared") is [only] { [only] } else { subtotals }
}

// Merged headings: a spreadsheet copies one as its text, and then a blank for each other column.
fn is_merged(column: Size, row: Row, below: [Row]) -> Bool {
  for next in column + 1..row.cells.size {
    if not row.cells[next].is_empty() { break }
    if has_figures(below, next) { return true }
  }

  false
}

// Names: the columns that are headed as the learner's, or else the first, unless that has marks.
pub fn Candidates.names(self) -> List<Size> {
  names = learners_columns(@words)
  if names.is_empty() and not @has_marks_first() { first_column } else { names }
}

// "Max marks" before "Total 60" is a summary's name, and not a rival.
fn Candidates.has_marks_first(self) -> Bool {
  @shared.has(0) or (@totals.has(0) and (@totals.size == 1 or is_plain(@words[0], total_words)))
}

pub fn heads_names(words: [Text]) -> Bool { words.any(word => is_learners(word, words)) }

fn learners_columns(words: [Text]) -> List<Size> {
  own = columns_where(words, word => is_learners(word, words))

  // Where others have the whole name, "Student" may well be over the learners' numbers.
  named = own.filter(column => naming(words[column]) != :learner)
  is_complete = named.size > 1 or named.any(column => naming(words[column]) == :whole)
  if is_complete { named } else { own }
}

// Without its partner, "Family" is more likely a question's topic.
fn is_learners(word: Str, words: [Text]) -> Bool {
  naming(word) is not none and (word != "family" or words.has("given") or words.has("first"))
}

// The cells that are neither percentages nor likely totals.
pub fn Candidates.other_words(self) -> List<Text> {
  columns_where(@words, word => not is_percentage(word))
    .filter(column => not @totals.has(column))
    .map(column => @words[column])
}

pub fn lowered(row: Row) -> List<Text> { row.cells.map(cell => unicode.lower(cell)) }

fn has_figures(rows: [Row], column: Size) -> Bool { rows.any(row => is_figure(row.cell(column))) }

fn columns_where(words: [Text], is_wanted: fn(Str) -> Bool) -> List<Size> {
  List.filled_by(words.size, column => Size(column)).filter(column => is_wanted(words[column]))
}
