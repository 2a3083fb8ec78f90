type Sign = comma | semicolon | quote | line_break | digit | word
type Note = List<Sign> where it.size <= 6
type Notes = List<(Note, Note)> where it.size <= 25

fn text_of(note: Note) -> Text {
  note.map(sign => [",", ";", "\"", "\n", "7", "late"][Int(sign)]).join("")
}

test "whatever a spreadsheet writes is read back, cell for cell" (notes: Notes) {
  separator: csv.Separator = each(',', ';', '\t')
  var sheet: List<List<Text>> = [["Name", "Notes", "Total", "Shared"]]
  for (name, note) in notes { sheet.push([text_of(name), text_of(note), "34", "12"]) }
  var writer = csv.Writer.for_programs(separator)
  for cells in sheet { writer.write_row(cells) }
  text = writer.take_text().replace("\r\n", each("\r\n", "\n", "\r"))
  expect rows(text).map(row => row.cells)
    == sheet.map(cells => cells.map(cell => Text(cell.trim())))
}

test "a stray quote doesn't swallow the rows below it" {
  text = each(
    "\"Di,0,0\nAl,9,1\nBo,8,1",
    "\"Di,0,0\nAl,9,1\n\"Roy, Bo\",8,1",
    "Di\t0\t0\t\"\nAl\t9\t1\nBo\t8\t1\t\"",
  )
  expect rows(text).map(row => (row.line, row.cells[2])) == [(1, "0"), (2, "1"), (3, "1")]
}

test "semicolons still separate a sheet with commas in its names and its numbers" {
  text = each("Lee, Ann;34,0;12,0", "Name;Total;Shared\nLee, Ann;34,0;12,0")
  expect rows(text).last()?.cells == ["Lee, Ann", "34,0", "12,0"]
}

test "commas and line breaks in quotes don't change a sheet's separator" {
  expect rows("Name;Notes;Total\n;\",\n\";34\n\",\n\";\",\n\";20").map(row => row.cells[2])
    == ["Total", "34", "20"]
}
