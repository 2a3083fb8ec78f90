// The rows that are shown, printed and downloaded.
import csv
import fields
import ./awards { award }
import ./curve { Curve }
import ./estimate { Estimate }
import ./levels { Levels }
import ./near_misses { NearMiss, near_miss }
import ./roster { Learner }
import ./units { Mark, Score }

pub data TableRow { mark: Mark, score: Score, rank: Size, is_thin: Bool, note: Text }
pub TableRow is fields.Fields

pub fn table_rows(curve: Curve, levels: Levels, estimate: Estimate?) -> List<TableRow> {
  // Every possible mark is listed once, in order, with its own score and level.
  claim result.size == curve.full_marks() + 1
  claim every mark, row in result {
    row.mark == mark and row.score == curve.score(mark) and row.rank == levels.rank(row.score)
  }

  // It's flagged if the estimate is thin there, or if there's no estimate.
  claim every mark, row in result { row.is_thin == lacks_support(estimate, mark) }
  claim every mark, row in result { row.note == due_note(estimate, mark, "Too few learners") }

  List.filled_by(curve.full_marks() + 1, mark => {
    score = curve.score(mark)
    note = note_for(estimate, mark, "Too few learners")
    TableRow { mark, score, rank: levels.rank(score), is_thin: not note.is_empty(), note }
  })
}

pub fn table_csv(rows: [TableRow], levels: Levels) -> Text {
  spreadsheet(["Mark", "Score", "Level", "Note"], rows.map(row => [
    "{row.mark}",
    "{row.score}",
    levels.all[row.rank].name,
    row.note,
  ]))
}

pub data LearnerRow {
  line: Int,
  name: Text,
  mark: Mark? = none,
  score: Score? = none,
  rank: Size? = none,
  result: Text,
  note: Text = "",
  near_miss: NearMiss? = none,
}

pub LearnerRow is fields.Fields

pub fn learner_row(
  learner: Learner,
  curve: Curve,
  levels: Levels,
  estimate: Estimate?,
) -> LearnerRow {
  claim result.line == learner.line and result.name == learner.name

  // Whoever sat gets the score, the level and the flag that the table has for their mark.
  claim if learner.entry is :sat(mark, _) {
    rank = levels.rank(curve.score(mark))
    result.mark == mark
      and result.score == curve.score(mark)
      and result.rank == rank
      and result.result == levels.all[rank].name
      and result.note == due_note(estimate, mark, "Too few learners near this mark")
      and result.near_miss == near_miss(mark, curve, levels)
  }

  // Nobody else gets a number or a level, and only the absent are called absent.
  claim if learner.entry is not :sat(_, _) {
    result.mark is none
      and result.score is none
      and result.rank is none
      and result.near_miss is none
      and result.result == if learner.entry is :absent { "Absent" } else { "Not checked" }
  }

  row = LearnerRow { line: learner.line, name: learner.name, result: "Not checked" }
  if award(learner, curve, levels) is some(given) {
    return LearnerRow {
      ..row,
      mark: given.mark,
      score: given.score,
      rank: given.rank,
      result: levels.all[given.rank].name,
      note: note_for(estimate, given.mark, "Too few learners near this mark"),
      near_miss: near_miss(given.mark, curve, levels),
    }
  }

  match learner.entry {
    :absent => LearnerRow { ..row, result: "Absent" }
    :unconfirmed_zero => LearnerRow { ..row, note: "A total of 0 may be an absence." }
    :unreadable(fault) => LearnerRow { ..row, note: fault.message }
    :sat(_, _) => panic("whoever sat has an award")
  }
}

pub fn learners_csv(rows: [LearnerRow]) -> Text {
  spreadsheet(["Learner", "Mark", "Score", "Result", "Note"], rows.map(row => [
    row.name,
    or_blank(row.mark),
    or_blank(row.score),
    row.result,
    row.note,
  ]))
}

fn or_blank(number: Int?) -> Text { number.map(it => "{it}") else "" }

spec fn lacks_support(estimate: Estimate?, mark: Int) -> Bool {
  found = estimate else return true
  any stretch in found.thin { stretch.from <= mark <= stretch.to }
}

// A row only blames the learners' numbers if an estimate has counted them.
spec fn due_note(estimate: Estimate?, mark: Int, too_few: Str) -> Str {
  if estimate is none { return "No estimate to check it against" }
  if lacks_support(estimate, mark) { too_few } else { "" }
}

// With no estimate, nothing supports any of the marks.
fn note_for(estimate: Estimate?, mark: Mark, too_few: Str) -> Text {
  found = estimate else return "No estimate to check it against"
  if found.is_thin(mark) { too_few } else { "" }
}

// Excel needs the mark at the start to read the accents in names.
fn spreadsheet(headings: [Text], rows: [List<Text>]) -> Text {
  var writer = csv.Writer.for_people(',')
  writer.write_row(headings)
  for row in rows { writer.write_row(row) }
  "\u{feff}{writer.take_text()}"
}
