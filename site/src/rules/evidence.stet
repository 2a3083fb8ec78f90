// All that the estimate rests on: both terms' marks, the shared questions and last term's
// conversion.
import json { Json }
import ./curve { Curve }
import ./entries { Paper }
import ./equating { Group }
import ./estimate { Term }
import ./findings { Finding, Sample, Samples, judge }
import ./first_version { EvidenceV1 }
import ./layout { Layout }
import ./mode { Mode }
import ./questions { FaultyLine, Question, QuestionList, faulty_lines }
import ./roster { Learner }
import ./sheet { Sheet, empty_sheet }
import ./standard { Standard }
import ./sums { parts_in }
import ./units { FullMarks }

// Whether last term's subtotals are on the questions that this term's exam shares. That's only
// asked after moving on, since they were entered for the exam before.
pub type Confirmation = not_asked | waiting | given
pub Confirmation is Json

// This is apart from the curve, so that a pull doesn't make the page estimate again.
pub data Evidence {
  last: Sheet = empty_sheet,
  this: Sheet = empty_sheet,
  shared_marks: FullMarks = 20,
  standard: Standard = :typed(""),
  last_subtotals: Confirmation = :not_asked,
  mode: Mode = :one_subtotal,
  questions: QuestionList = QuestionList(""),
}

pub Evidence is Json {
  version = 2
  fn upgrade(take old: EvidenceV1) -> Evidence { old.upgraded() }
}

pub fn Evidence.sheet(self, term: Term) -> edit Sheet {
  match term {
    :last => @last
    :this => @this
  }
}

pub fn Evidence.title(self, term: Term) -> Text {
  name = @sheet(term).name.trim()
  if name.is_empty() { term.label } else { name }
}

pub fn Evidence.paper(self, term: Term) -> Paper {
  shared_marks: Size = if @mode == :by_question { @questions.full_marks() } else { @shared_marks }
  Paper { full_marks: @sheet(term).full_marks, shared_marks }
}

pub fn Evidence.layout(self, term: Term) -> Layout { @sheet(term).layout(@mode) }

pub fn Evidence.learners(self, term: Term) -> List<Learner> {
  @sheet(term).learners(@paper(term), @mode, @questions, term)
}

pub fn Evidence.group(self, term: Term) -> Group { Group.of(@learners(term), @paper(term)) }

pub fn Evidence.last_curve(self) -> Curve { @standard.curve(@last.full_marks) }

pub fn Evidence.edit_marks(edit self, term: Term, text: Str) {
  mode = @mode
  @sheet(term).edit_marks(text, mode)
}

pub fn Evidence.choose(edit self, mode: Mode) {
  // Switching erases nothing but the ticks on subtotals of 0.
  claim if mode == old @mode {
    identical(self, old self)
  } else {
    identical(self, Evidence { ..without_subtotal_ticks(old self), mode })
  }

  if mode == @mode { return }
  @mode = mode
  @untick_subtotals()
}

pub fn Evidence.edit_questions(edit self, text: Str) {
  claim @questions.text == text
  claim identical(self, Evidence { ..without_subtotal_ticks(old self), questions: @questions })

  @questions.edit_text(text)
  @untick_subtotals()
}

// A tick is her word about a 0 on certain questions, and not on any others.
fn Evidence.untick_subtotals(edit self) {
  @last.untick_subtotals()
  @this.untick_subtotals()
}

spec fn without_subtotal_ticks(evidence: Evidence) -> Evidence {
  Evidence {
    ..evidence,
    last: evidence.last.without_subtotal_ticks(),
    this: evidence.this.without_subtotal_ticks(),
  }
}

pub fn Evidence.faulty_lines(self) -> List<FaultyLine> {
  faulty_lines(@questions.all(), @layout(:last), @layout(:this))
}

// Has every listed question, used or not, unless the list is faulty or set aside.
pub fn Evidence.findings(self) -> List<Finding> {
  if @mode == :one_subtotal { return [] }
  listed = @questions.all()
  (last, this) = (@samples(listed, :last) else return [], @samples(listed, :this) else return [])
  judge(List.filled_by(listed.size, at => Samples {
    question: listed[at],
    last: last[at],
    this: this[at],
  }))
}

fn Evidence.samples(self, listed: [Question], term: Term) -> List<Sample>? {
  parts = try parts_in(listed, term, @layout(term))
  learners = @learners(term)
  parts.map(part => Sample.of(part, learners))
}

// Question by question, a new list takes the place of the tick.
pub fn Evidence.confirmation(self) -> Confirmation {
  if @mode == :by_question { :not_asked } else { @last_subtotals }
}

pub fn Evidence.confirm_subtotals(edit self, is_ticked: Bool) {
  claim identical(self, Evidence { ..old self, last_subtotals: @last_subtotals })
  claim (@last_subtotals == :not_asked) == (old @last_subtotals == :not_asked)
  claim @last_subtotals != if is_ticked { :waiting } else { :given }

  if @last_subtotals == :not_asked { return }
  @last_subtotals = if is_ticked { :given } else { :waiting }
}
