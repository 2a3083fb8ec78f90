import random
import ./advice { Advice }
import ./curve { Curve, Handle }
import ./entries { Entry, Paper }
import ./equating { Group, Script }
import ./evidence { Evidence }
import ./layout { Layout, name_in }
import ./mode { Mode }
import ./obstacles { advice_from }
import ./questions { QuestionList }
import ./roster { Learner }
import ./sheet { Sheet }
import ./sums { no_questions }

pub const usual_paper = Paper { full_marks: 60, shared_marks: 20 }

// No question is listed, and no subtotal is ticked.
pub fn learners_in(
  text: Str,
  mode: Mode = :one_subtotal,
  paper: Paper = usual_paper,
  real_zeros: [Text] = [],
) -> List<Learner> {
  roster.read(Layout.of(text, mode), no_questions, paper, real_zeros, [])
}

pub fn handles_of(points: [(Int, Int)]) -> List<Handle> {
  points.map(((mark, score)) => Handle { mark, score })
}

pub fn curve_of(points: [(Int, Int)]) -> Curve {
  Curve.through(handles_of(points)) else panic("those points don't make a curve")
}

pub fn group_of(full_marks: Int, shared_marks: Int, pairs: [(Int, Int)]) -> Group {
  Group {
    paper: Paper { full_marks, shared_marks },
    scripts: pairs.map(((mark, shared)) => Script { mark, shared }),
  }
}

// A group for which the truth is known: on an exam out of 100, `handicap` marks were taken off
// everyone, and the shared questions, which are out of 30, were left alone.
pub fn simulated_group(seed: Int, size: Size, ability: F64, handicap: F64) -> Group {
  var rng = random.new(seed), pairs = List<(Int, Int)>()
  for _ in 0..size {
    own = ability + 11.0 * rng.normal()
    mark = (own - handicap + 3.0 * rng.normal()).round().to_int_clamped(0, 100)
    pairs.push((mark, (0.3 * own + rng.normal()).round().to_int_clamped(0, 30)))
  }

  group_of(100, 30, pairs)
}

pub fn advice_in(evidence: Evidence) -> Advice {
  advice_from(evidence) else panic("there's no estimate")
}

pub fn by_question(last: Str, this: Str, list: Str) -> Evidence {
  Evidence {
    last: Sheet("", 60, last),
    this: Sheet("", 60, this),
    mode: :by_question,
    questions: QuestionList(list),
  }
}

pub fn set_use(edit evidence: Evidence, line: Size, is_used: Bool) {
  question = copy evidence.questions.all()[line - 1]
  evidence.questions.set_use(question, is_used)
}

pub fn entries_in(text: Str) -> List<(Text, Entry)> {
  learners_in(text).map(learner => (learner.name, learner.entry))
}

// The heading of the totals, and each learner's name and total, when read question by question.
pub fn found_in(text: Str) -> (Text, List<Text>)? {
  layout = Layout.of(text, :by_question)
  :headings(headings, columns) = layout.basis else return none
  rows = layout.learners.map(row => "{name_in(row, layout.names)} {row.cell(columns.total)}")
  (Text(headings.cell(columns.total)), rows)
}

// A heading, and Ana's cell under it.
pub data Column { heading: Text, cell: Text }

pub fn ana_under(columns: [Column], mode: Mode) -> Learner {
  text = "{columns.map(it => it.heading).join("\t")}\n{columns.map(it => it.cell).join("\t")}"
  learners_in(text, mode: mode).last() else panic("Ana was skipped")
}

// The first has Ana's own cell, and the rest have a number that would pass for it.
pub fn columns_of(headings: [Text], cell: Str) -> List<Column> {
  List.filled_by(headings.size, at => {
    Column { heading: headings[at], cell: if at == 0 { cell } else { "15" } }
  })
}
