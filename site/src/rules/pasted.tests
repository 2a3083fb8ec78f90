type Sign = comma | semicolon | quote | line_break | digit | word
type Note = List<Sign> where it.size <= 6
type Notes = List<(Note, Note)> where it.size <= 25

fn text_of(note: Note) -> Text {
  note.map(sign => [",", ";", "\"", "\n", "7", "late"][Int(sign)]).join("")
}

test "whatever a spreadsheet writes is read back, cell for cell" (notes: Notes) {
  separator: csv.Separator = each(',', ';', '\t')
  var sheet: List<List<Text>> = [["Name", "Notes", "Total", "Shared"]]
  for (name, note) in notes { sheet.push([text_of(name), text_of(note), "34", "12"]) }
  var writer = csv.Writer.for_programs(separator)
  for cells in sheet { writer.write_row(cells) }
  text = writer.take_text().replace("\r\n", each("\r\n", "\n", "\r"))
  expect rows(text).map(row => row.cells)
    == sheet.map(cells => cells.map(cell => Text(cell.trim())))
}
