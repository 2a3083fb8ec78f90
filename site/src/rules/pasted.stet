// Splits text from a spreadsheet or a CSV file into rows of cells.
import csv
import unicode

pub data Row { line: Int, cells: List<Text> }

// Leaves out the rows that have nothing in them.
pub fn rows(text: Str) -> List<Row> {
  claim every later, row in result {
    every earlier in 0..later { result[earlier].line < row.line }
  }

  var found = List<Row>()
  for index, line in (text.strip_prefix("\u{feff}") else text).lines() {
    cells = split(line)
    if cells.any(cell => not cell.is_empty()) { found.push(Row { line: index + 1, cells }) }
  }

  found
}

// A row may leave off the empty cells at its end.
pub fn Row.cell(self, column: Size) -> Str { @cells.get(column) else "" }

// Each line has its own separator, since the Tab key can't type a tab in a text box. A row that's
// added by hand to a spreadsheet's will have commas.
fn split(line: Str) -> List<Text> {
  separator: csv.Separator = if line.has('\t') { '\t' } else if line.has(';') { ';' } else { ',' }
  repaired = csv.repair(line, separator, csv.Leniency { quotes: :allow_bare })
  parsed = csv.rows(repaired, separator) catch _ {
    return line.split(separator).list().map(cell => Text(unicode.trim(cell)))
  }

  parsed.flat_map(cells => cells.map(cell => Text(unicode.trim(cell))))
}
