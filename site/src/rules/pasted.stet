// Splits text from a spreadsheet or a CSV file into rows of cells.
import csv
import unicode

// A row is joined if a cell in quotes runs over several lines.
pub data Row { line: Int, cells: List<Text>, is_joined: Bool }

// Leaves out the rows that have nothing in them. The first that isn't an aside says whether this is
// a sheet with commas.
pub fn rows(text: Str, is_aside: fn(Row) -> Bool = is_never_aside) -> List<Row> {
  claim every later, row in result {
    every earlier in 0..later { result[earlier].line < row.line }
  }

  lines = text.replace("\r\n", "\n").replace("\r", "\n").lines()
  var found = List<Row>(), next = 0, is_comma_sheet = false, is_settled = false
  for index in 0..lines.size {
    if index < next { continue }
    (cells, line_count) = first_row(lines[index..], is_comma_sheet)
    next = index + line_count
    if cells.all(cell => cell.is_empty()) { continue }
    row = Row { line: index + 1, cells, is_joined: line_count > 1 }
    if not is_settled and not is_aside(row) {
      is_comma_sheet = separator_in(lines[index..next].join(""), false) == ','
      is_settled = true
    }

    found.push(row)
  }

  found
}

pub fn is_never_aside(_row: Row) -> Bool { false }

// A row may leave off the empty cells at its end.
pub fn Row.cell(self, column: Size) -> Str { @cells.get(column) else "" }

// Returns the cells, and how many lines they took, since a cell in quotes may hold line breaks. A
// quote that isn't closed as a spreadsheet would close it is ordinary text.
fn first_row(lines: [Str], is_comma_sheet: Bool) -> (List<Text>, Size) {
  var text = ""
  for at, line in lines {
    text.add("{line}\n")
    if at > 0 and not line.has('"') { continue }
    separator = separator_in(text, is_comma_sheet)
    repaired = csv.repair(text, separator, csv.Leniency { quotes: :allow_bare })
    parsed = csv.rows(repaired, separator) catch e {
      if e.kind == :unclosed_quote { continue } else { break }
    }

    // A tab in a cell means that two stray quotes, such as ditto marks, have joined two rows.
    if parsed is [cells] and not cells.any(cell => cell.has('\t')) {
      return (trimmed(cells), at + 1)
    }

    break
  }

  parts = lines[0].split(separator_in(lines[0], is_comma_sheet)).list()
  (trimmed(parts.map(part => Text(part))), 1)
}

// Each row has its own separator, since the Tab key can't type a tab in a text box. A row that's
// added by hand to a spreadsheet's will have commas. In a sheet that starts with commas, a
// semicolon is likely to be part of a note.
fn separator_in(row: Str, is_comma_sheet: Bool) -> csv.Separator {
  if row.has('\t') { return '\t' }
  if row.has(';') and not (is_comma_sheet and row.has(',')) { ';' } else { ',' }
}

fn trimmed(cells: [Text]) -> List<Text> { cells.map(cell => Text(unicode.trim(cell))) }
