// The rows that are shown, printed and downloaded.
import csv
import fields
import ./curve { Curve }
import ./estimate { Estimate }
import ./levels { Levels }
import ./units { Mark, Score }

pub data TableRow { mark: Mark, score: Score, rank: Size, is_thin: Bool }
pub TableRow is fields.Fields

// With no estimate, nothing supports any of the marks.
pub fn table_rows(curve: Curve, levels: Levels, estimate: Estimate?) -> List<TableRow> {
  // Every possible mark is listed once, in order, with its own score and level.
  claim result.size == curve.full_marks() + 1
  claim every mark, row in result {
    row.mark == mark and row.score == curve.score(mark) and row.rank == levels.rank(row.score)
  }

  List.filled_by(curve.full_marks() + 1, mark => {
    score = curve.score(mark)
    TableRow { mark, score, rank: levels.rank(score), is_thin: estimate?.is_thin(mark) else true }
  })
}

pub fn table_csv(rows: [TableRow], levels: Levels) -> Text {
  spreadsheet(["Mark", "Score", "Level", "Note"], rows.map(row => [
    "{row.mark}",
    "{row.score}",
    levels.all[row.rank].name,
    if row.is_thin { "Too few learners" } else { "" },
  ]))
}

// Excel needs the mark at the start to read the accents in names.
fn spreadsheet(headings: [Text], rows: [List<Text>]) -> Text {
  var writer = csv.Writer.for_people(',')
  writer.write_row(headings)
  for row in rows { writer.write_row(row) }
  "\u{feff}{writer.take_text()}"
}
