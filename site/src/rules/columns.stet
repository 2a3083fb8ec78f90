// Works out which of the pasted columns have the name, the total and the shared subtotal.
import unicode
import ./entries { read_cell }
import ./pasted { Row }

// `doubt` is for headings that don't settle it, but show that going by position would be wrong.
pub type Basis = headings | position | doubt

// A name may be spread over several columns, such as a first name and a surname.
pub data Columns {
  basis: Basis = :position,
  names: List<Size> = [0],
  total: Size = 1,
  shared: Size = 2,
  count: Size = 3,
}

// The likeliest word comes first.
const total_words: List<Text> = ["raw", "total", "mark", "score", "exam"]
const shared_words: List<Text> = ["shared", "anchor", "common", "subtotal"]

// These don't narrow a heading to a part of the exam, as "Reading" does.
const filler_words: List<Text> = ["out", "of", "overall", "final", "grand", "point", "question"]

pub fn Columns.of(rows: [Row]) -> Columns {
  claim result.total != result.shared
  claim if result.basis != :headings { result.total == 1 and result.shared == 2 }
  claim if result.basis == :headings { not rows.is_empty() }

  first = rows.first() else return Columns {}
  if first.cells.any(cell => read_cell(cell) is :number(_)) { return Columns {} }
  headings = first.cells.map(cell => unicode.lower(cell))
  named_by(headings)
    else Columns { basis: if belie_position(headings) { :doubt } else { :position } }
}

fn named_by(headings: [Text]) -> Columns? {
  // A column of percentages is never taken for marks.
  claim if result is some(found) {
    not is_percentage(headings[found.total]) and not is_percentage(headings[found.shared])
  }

  usable = columns_where(headings, heading => not is_percentage(heading))
  shared = try choose(headings, usable, shared_words)
  total = try choose(headings, usable.filter(column => column != shared), total_words)
  var names = columns_where(headings, heading => heading.contains("name"))
  names.retain(column => column != total and column != shared)
  if names.is_empty() and total != 0 and shared != 0 { names.push(0) }
  Columns { basis: :headings, names, total, shared, count: headings.size }
}

// If several headings have one of the words, only a plain one will do, such as "Raw mark".
fn choose(headings: [Text], among: [Size], words: [Text]) -> Size? {
  claim if result is some(column) { among.has(column) }

  candidates = among.filter(column => mentions(headings[column], words))
  if candidates is [only] { return only }
  plain = candidates.filter(column => is_plain(headings[column], words))
  for word in words {
    matching = plain.filter(column => headings[column].contains(word))
    if matching is [only] { return only }
    if matching.filter(column => headings[column] == word) is [exact] { return exact }
    if not matching.is_empty() { return none }
  }

  none
}

fn belie_position(headings: [Text]) -> Bool {
  [_, second, ..] = headings else return false
  if read_cell(second) != :other { return false }
  mentions(second, shared_words)
    or headings[1..min(3, headings.size)].any(heading => is_percentage(heading))
    or headings[min(3, headings.size)..].any(
      it => mentions(it, total_words) or mentions(it, shared_words)
    )
}

// A cell such as "55%" is a learner's, and not a heading.
fn is_percentage(heading: Str) -> Bool {
  claim if heading.contains("%") and heading.bytes.any(byte => byte is 'a'..='z') { result }

  ["%", "percent", "per cent", "pct"].any(sign => heading.contains(sign))
    and not heading[0].is_digit()
}

fn mentions(heading: Str, words: [Text]) -> Bool { words.any(word => heading.contains(word)) }

fn is_plain(heading: Str, words: [Text]) -> Bool {
  allowed = words + total_words + filler_words
  letters = heading.bytes.map(byte => if byte is 'a'..='z' or byte > 127 { byte } else { ' ' })
  letters.words()
    .list()
    .all(word => allowed.any(it => it.bytes == (word.strip_suffix("s") else word)))
}

fn columns_where(headings: [Text], is_wanted: fn(Str) -> Bool) -> List<Size> {
  List
    .filled_by(headings.size, column => Size(column))
    .filter(column => is_wanted(headings[column]))
}
