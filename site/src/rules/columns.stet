// Works out which of the pasted columns have the name, the total and the shared subtotal.
import unicode
import ./entries { read_cell }
import ./heading_words { is_percentage, is_plain, learner_words, mentions, shared_words, total_words }
import ./mode { Mode }
import ./pasted { Row }

// `doubt` is for headings that don't settle it, but show that going by position would be wrong.
pub type Basis = headings | position | doubt

// A name may be spread over several columns, such as a first name and a surname. Only a sheet
// that's read question by question can do without a column of subtotals.
pub data Columns {
  basis: Basis = :position,
  names: List<Size> = [0],
  total: Size = 1,
  shared: Size? = 2,
  count: Size = 3,
}

pub fn Columns.of(rows: [Row], mode: Mode) -> Columns {
  claim result.total != result.shared
  claim if result.basis != :headings { result.total == 1 and result.shared == 2 }
  claim if result.basis == :headings { not rows.is_empty() }
  claim if mode == :one_subtotal { result.shared is not none }
  claim if mode == :by_question { rows.is_empty() or result.basis != :position }

  first = rows.first() else return Columns {}
  found = headed_by(first, rows[1..], mode)
  is_in_doubt = match mode {
    :one_subtotal => rows[1..].any(row => heads_others(row, found))
    :by_question =>
      found.basis != :headings or rows[1..].any(row => heads_other_questions(row, first, found))
  }

  if is_in_doubt { Columns { basis: :doubt } } else { found }
}

// Returns none unless this could be a row of headings.
pub fn name_columns(row: Row, mode: Mode) -> List<Size>? {
  found = headed_by(row, [], mode)
  if found.basis == :headings { found.names } else { none }
}

fn headed_by(first: Row, body: [Row], mode: Mode) -> Columns {
  headings = lowered(first)
  named = named_by(headings, mode)

  // A row with a number in it is a learner's, unless it plainly heads some numbered questions.
  if first.cells.any(cell => is_number(cell)) {
    found = named else return Columns {}
    is_heading = is_plain(headings[found.total], total_words)
      and (mode == :by_question
        or (found.shared is some(shared) and is_plain(headings[shared], shared_words)))
    return if is_heading { found } else { Columns {} }
  }

  found = named
    else return Columns { basis: if belie_position(headings) { :doubt } else { :position } }
  if is_guess(headings, found, mode) and has_other_numbers(body, headings, found) {
    return Columns { basis: :doubt }
  }

  found
}

// "Spring total" is right, but "Exam no" and "Reading subtotal" look just as good.
fn is_guess(headings: [Text], found: Columns, mode: Mode) -> Bool {
  if not is_plain(headings[found.total], total_words) { return true }
  shared = headings[found.shared else return false]
  mode == :one_subtotal
    and not (is_plain(shared, shared_words)
      or mentions(shared.replace("subtotal", ""), shared_words))
}

// The first column doesn't count, since it's often the learners' numbers.
fn has_other_numbers(body: [Row], headings: [Text], found: Columns) -> Bool {
  any column in 1..headings.size {
    column != found.total
      and column != found.shared
      and not is_percentage(headings[column])
      and body.any(row => is_number(row.cell(column)))
  }
}

// Whether this is a later row of headings, as under a title, which puts the marks somewhere else.
fn heads_others(row: Row, found: Columns) -> Bool {
  if read_cell(row.cell(found.total)) != :other { return false }
  headings = lowered(row)
  is_heading = headings.any(it => {
    if is_percentage(it) {
      mentions(it, total_words)
    } else {
      mentions(it, shared_words) and is_plain(it, shared_words)
    }
  })

  own = headed_by(row, [], :one_subtotal)
  is_heading and (own.basis == :doubt or own.total != found.total or own.shared != found.shared)
}

// Whether this is a later row of headings, as over a second class, that isn't just like the first.
// Its questions could be in another order.
fn heads_other_questions(row: Row, first: Row, found: Columns) -> Bool {
  lacks_total = read_cell(row.cell(found.total)) == :other
  is_heading = any column, cell in row.cells {
    not found.names.has(column)
      and (cell == first.cell(found.total) or (lacks_total and heads_totals(unicode.lower(cell))))
  }

  is_heading and any column in 0..max(row.cells.size, first.cells.size) {
    unicode.lower(row.cell(column)) != unicode.lower(first.cell(column))
  }
}

fn heads_totals(heading: Str) -> Bool {
  mentions(heading, total_words) and (is_plain(heading, total_words) or is_percentage(heading))
}

fn named_by(headings: [Text], mode: Mode) -> Columns? {
  // A column of percentages is never taken for marks.
  claim if result is some(found) {
    not is_percentage(headings[found.total])
      and if found.shared is some(shared) { not is_percentage(headings[shared]) }
  }

  usable = columns_where(headings, heading => not is_percentage(heading))
  shared = choose(headings, usable, shared_words)
  if shared is none and mode == :one_subtotal { return none }
  total = try choose(headings, usable.filter(column => column != shared), total_words)
  if shared is none and not has_headings(usable.filter(it => it != total).map(it => headings[it])) {
    return none
  }

  var names = columns_where(headings, heading => heading.contains("name"))
  if names.is_empty() {
    names = columns_where(headings, heading => learner_words.has(heading))
  }

  names.retain(column => column != total and column != shared)
  if names.is_empty() and total != 0 and shared != 0 { names.push(0) }
  Columns { basis: :headings, names, total, shared, count: headings.size }
}

// "Total" alone doesn't make a row of headings, since it may begin a summary row, as "Mark" may a
// learner's. The other cells have to have a word, or be questions that are numbered from 1.
fn has_headings(others: [Text]) -> Bool {
  others.filter(cell => not cell.is_empty()) is ["1", "2", ..] or others.any(cell => {
    read_cell(cell) == :other
      and not cell.starts_with("#")
      and cell.bytes.any(byte => byte is 'a'..='z' or byte > 127)
  })
}

// If several headings have one of the words, only a plain one will do, such as "Raw mark".
fn choose(headings: [Text], among: [Size], words: [Text]) -> Size? {
  claim if result is some(column) { among.has(column) }

  candidates = among.filter(column => mentions(headings[column], words))
  if candidates is [only] { return only }
  plain = candidates.filter(column => is_plain(headings[column], words))
  for word in words {
    matching = plain.filter(column => headings[column].contains(word))
    if matching is [only] { return only }
    if matching.filter(column => headings[column] == word) is [exact] { return exact }
    if not matching.is_empty() { return none }
  }

  none
}

fn belie_position(headings: [Text]) -> Bool {
  [_, second, ..] = headings else return false
  if read_cell(second) != :other { return false }
  mentions(second, shared_words)
    or headings[1..min(3, headings.size)].any(heading => is_percentage(heading))
    or headings[min(3, headings.size)..].any(
      it => mentions(it, total_words) or mentions(it, shared_words)
    )
}

fn is_number(cell: Str) -> Bool { read_cell(cell) is :number(_) }

fn lowered(row: Row) -> List<Text> { row.cells.map(cell => unicode.lower(cell)) }

fn columns_where(headings: [Text], is_wanted: fn(Str) -> Bool) -> List<Size> {
  List
    .filled_by(headings.size, column => Size(column))
    .filter(column => is_wanted(headings[column]))
}
