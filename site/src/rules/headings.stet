// Is this row headings, or a learner's? `kind_of` says for a term's first row, and
// `is_later_headings` for the rows under it.
import unicode
import ./candidates { Candidates, heads_names, lowered }
import ./entries { is_number, read_cell }
import ./heading_words { is_percentage, is_plain, mentions, shared_words, total_words }
import ./mode { Mode }
import ./pasted { Row }

// Partial headings don't say where all the marks are, but show that going by position is wrong.
pub type RowKind = headings | partial_headings | learner

pub fn kind_of(found: Candidates, mode: Mode) -> RowKind {
  if heads_all_marks(found, mode) { return :headings }

  // "Student" could be a learner's cell, so it only counts if there's no going by position anyway,
  // or if other cells are in doubt as headings.
  if (mode == :by_question or not found.doubts.is_empty()) and heads_names(found.words) {
    return :partial_headings
  }

  if not has_number(found.words) and rules_out_position(found) {
    :partial_headings
  } else {
    :learner
  }
}

// Returns none unless this first row says where the names are, which it may even if it leaves the
// marks in doubt. It can't look at the rows below, since its names say which of those are
// summaries.
pub fn name_columns(row: Row, mode: Mode) -> List<Size>? {
  found = Candidates.of(row, [], mode)
  match kind_of(found, mode) {
    :headings => found.names()
    :partial_headings if heads_names(found.words) => found.names()
    else => none
  }
}

// A later row may be headings under a title, or over a second class. Few are, so this asks for more
// than `kind_of` does. `total` and `names` are the columns that are being read.
pub fn is_later_headings(
  row: Row,
  below: [Row],
  first: Row,
  total: Size,
  names: [Size],
  mode: Mode,
) -> Bool {
  lacks_total = read_cell(row.cell(total)) == :other
  match mode {
    // It has no total, and heads the subtotals or some percentages, or else the names among other
    // headings.
    :one_subtotal => {
      if not lacks_total { return false }
      words = lowered(row)
      words.any(word => heads_subtotals(word) or heads_percentages(word))
        or (heads_names(words) and kind_of(Candidates.of(row, below, mode), mode) != :learner)
    }

    // It heads the totals. It may seem to have a total of its own, since a question's heading can
    // be a number, but then it has to repeat the first row's word. A learner may be called Mark.
    :by_question => any column, cell in row.cells {
      not names.has(column)
        and (cell == first.cell(total) or (lacks_total and heads_totals(unicode.lower(cell))))
    }
  }
}

// Whether some cell could head the total, and another the subtotal or, if none is read, a question.
fn heads_all_marks(found: Candidates, mode: Mode) -> Bool {
  if found.totals.is_empty() { return false }
  if found.shared.is_empty()
      and not (mode == :by_question and heads_questions(found.other_words())) {
    return false
  }

  // A row with a number in it is a learner's, unless it plainly heads some numbered questions.
  not has_number(found.words)
    or (found.totals.any(it => is_plain(found.words[it], total_words))
      and (mode == :by_question or found.shared.any(it => is_plain(found.words[it], shared_words))))
}

// "Total" alone doesn't make a row of headings, since it may begin a summary row, as "Mark" may a
// learner's. The other cells have to have a word, or be questions that are numbered from 1.
fn heads_questions(others: [Text]) -> Bool {
  others.filter(cell => not cell.is_empty()) is ["1", "2", ..] or others.any(cell => {
    read_cell(cell) == :other
      and not cell.starts_with("#")
      and cell.bytes.any(byte => byte is 'a'..='z' or byte > 127)
  })
}

// Going by position takes the second column for the total, and the third for the subtotal. These
// are the signs that it would be wrong.
fn rules_out_position(found: Candidates) -> Bool {
  // A learner's second cell is a mark, a blank or an absence.
  [_, second, ..] = found.words else return false
  if read_cell(second) != :other { return false }

  // The subtotal is where the total would be.
  if mentions(second, shared_words) { return true }

  // Several columns could be the total. The first doesn't count, since a learner may be called
  // Mark.
  totals = found.totals.filter(column => column > 0)
  if totals.size > 1 { return true }

  // The total is plainly further along, or is there but in doubt.
  if totals is [only] and is_plain(found.words[only], total_words) {
    if only > 1 or not found.doubts.is_empty() { return true }
  }

  // Percentages would be taken for marks.
  end = min(3, found.words.size)
  if found.words[1..end].any(word => is_percentage(word)) { return true }

  // The total or the subtotal may be in a column that wouldn't be read.
  found.words[end..].any(word => mentions(word, total_words) or mentions(word, shared_words))
}

fn heads_totals(word: Str) -> Bool {
  (mentions(word, total_words) and is_plain(word, total_words)) or heads_percentages(word)
}

fn heads_subtotals(word: Str) -> Bool {
  mentions(word, shared_words) and is_plain(word, shared_words) and not is_percentage(word)
}

fn heads_percentages(word: Str) -> Bool { mentions(word, total_words) and is_percentage(word) }

fn has_number(cells: [Text]) -> Bool { cells.any(cell => is_number(cell)) }
