// All that the teacher has entered. Everything that the page shows is worked out from this.
import json { Json }
import ./advice { Advice }
import ./awards { is_covered }
import ./curve { Curve }
import ./entries { Paper, Zero }
import ./equating { Group }
import ./estimate { Estimate, NoEstimate, Term, check_groups }
import ./findings { Finding, Sample, Samples, judge }
import ./layout { Layout }
import ./levels { Levels }
import ./mode { Mode }
import ./questions { FaultyLine, Question, QuestionList, faulty_lines }
import ./roster { Learner }
import ./standard { Standard }
import ./sums { Recipe, adds_up, no_questions, parts_in }
import ./table_text { TableError }
import ./ticks { inherits_tick }
import ./units { FullMarks, max_mark }

// Ticks are kept by this, so that a slip in what the exam is out of doesn't cost a row its tick.
const longest_paper = Paper { full_marks: max_mark, shared_marks: max_mark }

// Other files can't write the marks or the ticks, so none can change the one and forget the other.
pub type Sheet {
  pub name: Text = "",
  pub full_marks: FullMarks = 100,
  pub readonly pasted: Text = "",
  real_zeros: List<Text> = [],
  real_zero_subtotals: List<Text> = [],
}

pub Sheet is Json

// Whether last term's subtotals are on the questions that this term's exam shares. That's only
// asked after moving on, since they were entered for the exam before.
pub type Confirmation = not_asked | waiting | given
pub Confirmation is Json

// This is apart from the curve, so that a pull doesn't make the page estimate again.
pub data Evidence {
  last: Sheet = Sheet {},
  this: Sheet = Sheet {},
  shared_marks: FullMarks = 20,
  standard: Standard = :typed(""),
  last_subtotals: Confirmation = :not_asked,
  mode: Mode = :one_subtotal,
  questions: QuestionList = QuestionList(""),
}

pub Evidence is Json {
  version = 2
  fn upgrade(take old: EvidenceV1) -> Evidence {
    standard = Standard.of_first_version(old.last_table, old.last.full_marks)
    Evidence { last: old.last, this: old.this, shared_marks: old.shared_marks, standard }
  }
}

data EvidenceV1 {
  last: Sheet = Sheet {},
  this: Sheet = Sheet {},
  shared_marks: FullMarks = 20,
  last_table: Text = "",
}

pub EvidenceV1 is Json

pub data Workbook {
  evidence: Evidence = Evidence {},
  levels: Levels = Levels.usual(),
  drawn: Curve? = none,
}

pub Workbook is Json { is_saved = true }

pub type Obstacle =
  | unconfirmed_subtotals
  | faulty_list
  | no_question_in_use
  | no_estimate(NoEstimate)
  | bad_last_table(TableError)

pub fn Sheet.new(name: Str, full_marks: FullMarks, pasted: Str) -> Sheet {
  claim result.real_zeros.is_empty() and result.real_zero_subtotals.is_empty()

  Sheet { name, full_marks, pasted }
}

pub fn Sheet.set_tick(edit self, zero: Zero, name: Str, is_ticked: Bool) {
  claim @ticked(zero).has(name) == is_ticked
  claim every kind: Zero {
    every other: Text {
      (kind == zero and other == name) or @ticked(kind).has(other) == old @ticked(kind).has(other)
    }
  }

  claim @pasted == old @pasted

  edit names = @ticked(zero)
  names.retain(other => other != name)
  if is_ticked { names.push(name) }
}

pub fn Sheet.edit_marks(edit self, text: Str, mode: Mode) {
  // No change to the marks makes a 0 count, unless the same row of the same class was ticked.
  spec ticked_before = if mode == :by_question { old @real_zero_subtotals } else { [] }
  claim every paper: Paper {
    every recipe: Recipe {
      if (old self).for_ticks(mode) returns before
          and Sheet("", @full_marks, text).for_ticks(mode) returns unticked
          and @read(@layout(mode), recipe, paper) returns after {
        every at, learner in after {
          (if learner.entry is :sat(0, _) {
            inherits_tick(:total, unticked[at], before, unticked, [])
          })
            and if learner.entry is :sat(mark, :counted(0)) and mark > 0 {
              inherits_tick(:subtotal, unticked[at], before, unticked, ticked_before)
            }
        }
      }
    }
  }

  claim @pasted == text

  if not (@real_zeros.is_empty() and @real_zero_subtotals.is_empty()) {
    before = @for_ticks(mode)
    after = Sheet("", @full_marks, text).for_ticks(mode)

    // A subtotal that the page adds up may be 0 again once a question is taken out of use.
    resting: List<Text> = if mode == :by_question { @real_zero_subtotals } else { [] }
    @real_zeros = ticks.kept(:total, before, after)
    @real_zero_subtotals = ticks.kept(:subtotal, before, after, resting: resting)
  }

  @pasted = text
}

// Ticks are kept as if no question were listed, so that they don't depend on the list.
fn Sheet.for_ticks(self, mode: Mode) -> List<Learner> {
  @read(@layout(mode), no_questions, longest_paper)
}

fn Sheet.ticked(self, zero: Zero) -> edit List<Text> {
  match zero {
    :total => @real_zeros
    :subtotal => @real_zero_subtotals
  }
}

fn Sheet.layout(self, mode: Mode) -> Layout { Layout.of(@pasted, mode) }

fn Sheet.learners(self, paper: Paper, mode: Mode, list: QuestionList, term: Term) -> List<Learner> {
  claim if mode == :by_question and list.used() returns used and @layout(mode) returns layout {
    every learner in result {
      if learner.entry is :sat(_, :counted(subtotal)) {
        adds_up(subtotal, used, term, layout, learner.cells)
      }
    }
  }

  found = @layout(mode)
  @read(found, Recipe.of(list, term, found), paper)
}

fn Sheet.read(self, layout: Layout, recipe: Recipe, paper: Paper) -> List<Learner> {
  roster.read(layout, recipe, paper, @real_zeros, @real_zero_subtotals)
}

pub fn Evidence.sheet(self, term: Term) -> edit Sheet {
  match term {
    :last => @last
    :this => @this
  }
}

pub fn Evidence.title(self, term: Term) -> Text {
  name = @sheet(term).name.trim()
  if name.is_empty() { term.label } else { name }
}

pub fn Evidence.paper(self, term: Term) -> Paper {
  shared_marks: Size = if @mode == :by_question { @questions.full_marks() } else { @shared_marks }
  Paper { full_marks: @sheet(term).full_marks, shared_marks }
}

pub fn Evidence.layout(self, term: Term) -> Layout { @sheet(term).layout(@mode) }

pub fn Evidence.learners(self, term: Term) -> List<Learner> {
  @sheet(term).learners(@paper(term), @mode, @questions, term)
}

pub fn Evidence.group(self, term: Term) -> Group { Group.of(@learners(term), @paper(term)) }

pub fn Evidence.edit_marks(edit self, term: Term, text: Str) {
  mode = @mode
  @sheet(term).edit_marks(text, mode)
}

pub fn Evidence.choose(edit self, mode: Mode) {
  // Switching erases nothing but the ticks on subtotals of 0.
  claim if mode == old @mode {
    identical(self, old self)
  } else {
    identical(self, Evidence { ..without_subtotal_ticks(old self), mode })
  }

  if mode == @mode { return }
  @mode = mode
  @untick_subtotals()
}

pub fn Evidence.edit_questions(edit self, text: Str) {
  claim @questions.text == text
  claim identical(self, Evidence { ..without_subtotal_ticks(old self), questions: @questions })

  @questions.edit_text(text)
  @untick_subtotals()
}

// A tick is her word about a 0 on certain questions, and not on any others.
fn Evidence.untick_subtotals(edit self) {
  @last.real_zero_subtotals.clear()
  @this.real_zero_subtotals.clear()
}

spec fn without_subtotal_ticks(evidence: Evidence) -> Evidence {
  Evidence {
    ..evidence,
    last: Sheet { ..evidence.last, real_zero_subtotals: [] },
    this: Sheet { ..evidence.this, real_zero_subtotals: [] },
  }
}

pub fn Evidence.faulty_lines(self) -> List<FaultyLine> {
  faulty_lines(@questions.all(), @layout(:last), @layout(:this))
}

// Has every listed question, used or not, unless the list is faulty or set aside.
pub fn Evidence.findings(self) -> List<Finding> {
  if @mode == :one_subtotal { return [] }
  listed = @questions.all()
  (last, this) = (@samples(listed, :last) else return [], @samples(listed, :this) else return [])
  judge(List.filled_by(listed.size, at => Samples {
    question: listed[at],
    last: last[at],
    this: this[at],
  }))
}

fn Evidence.samples(self, listed: [Question], term: Term) -> List<Sample>? {
  parts = try parts_in(listed, term, @layout(term))
  learners = @learners(term)
  parts.map(part => Sample.of(part, learners))
}

// Question by question, a new list takes the place of the tick.
pub fn Evidence.confirmation(self) -> Confirmation {
  if @mode == :by_question { :not_asked } else { @last_subtotals }
}

pub fn Evidence.confirm_subtotals(edit self, is_ticked: Bool) {
  claim identical(self, Evidence { ..old self, last_subtotals: @last_subtotals })
  claim (@last_subtotals == :not_asked) == (old @last_subtotals == :not_asked)
  claim @last_subtotals != if is_ticked { :waiting } else { :given }

  if @last_subtotals == :not_asked { return }
  @last_subtotals = if is_ticked { :given } else { :waiting }
}

// Says why there's no advice. Unlike the advice itself, this is quick enough to follow typing.
pub fn Evidence.obstacles(self) -> List<Obstacle> {
  var found = List<Obstacle>()
  if @confirmation() == :waiting { found.push(:unconfirmed_subtotals) }
  if @flaw() is some(flaw) { found.push(flaw) }
  found
}

fn Evidence.flaw(self) -> Obstacle? {
  _ = @last_curve() catch e { return :bad_last_table(e) }
  if @list_flaw() is some(flaw) { return flaw }
  check_groups(@group(:this), @group(:last)) catch e { return :no_estimate(e) }
  none
}

fn Evidence.list_flaw(self) -> Obstacle? {
  if @mode == :one_subtotal { return none }
  if not @faulty_lines().is_empty() { return :faulty_list }
  if @questions.used().is_empty() { :no_question_in_use } else { none }
}

pub fn Evidence.advice(self) -> Advice? {
  claim if @mode == :one_subtotal and @last_subtotals == :waiting { result is none }
  claim if @mode == :by_question and result is not none {
    (if @faulty_lines() returns lines { lines.is_empty() })
      and if @questions.used() returns used { not used.is_empty() }
  }

  claim if result is some(advice) { advice.band.size == @this.full_marks + 1 }
  claim if result is some(advice) and @last_curve() returns curve { advice.last_curve == curve }
  claim if result is some(advice) and @group(:this) returns this and @group(:last) returns last {
    min(this.scripts.size, last.scripts.size) >= 10 and advice.estimate.flags_thin_marks(this, last)
  }

  if @confirmation() == :waiting or @list_flaw() is not none { return none }
  Advice(Estimate(@group(:this), @group(:last)), @last_curve()) catch _ { return none }
}

pub fn Evidence.last_curve(self) -> Curve { @standard.curve(@last.full_marks) }

// A curve that was drawn for other full marks is kept but not used, in case that was a slip.
pub fn Workbook.curve(self) -> Curve {
  claim result.full_marks() == @evidence.this.full_marks
  claim if @drawn is some(drawn) and drawn.full_marks() == result.full_marks() { result == drawn }

  full_marks = @evidence.this.full_marks
  if @drawn is some(curve) and curve.full_marks() == full_marks { return curve }
  Curve.percentages(full_marks)
}

// Her own curve, if it isn't the one in use.
pub fn Workbook.set_aside(self) -> Curve? {
  claim result == if @drawn == @curve() { none } else { @drawn }

  drawn = try @drawn
  if drawn.full_marks() == @evidence.this.full_marks { none } else { drawn }
}

pub proof fn curve_covers_every_learner(workbook: Workbook) {
  claim if workbook.evidence.learners(:this) returns learners {
    every learner in learners { is_covered(learner, workbook.curve()) }
  }
}

// The group is all that the estimate sees of a term, and each 0 in it is a ticked learner's.
pub proof fn no_zero_shapes_the_estimate_unticked(evidence: Evidence, term: Term) {
  claim if evidence.learners(term) returns learners and evidence.group(term) returns group {
    every script in group.scripts {
      (script.mark > 0 and script.shared > 0) or any learner in learners {
        learner.entry == :sat(script.mark, :counted(script.shared))
          and evidence.sheet(term)
            .ticked(if script.mark == 0 { :total } else { :subtotal })
            .has(learner.name)
      }
    }
  }
}

// Whichever way the page asks, by naming headings or on a learner's line, it asks of the whole
// term. Only a learner who sat gets a score, and the group is all that the estimate sees.
pub proof fn no_row_counts_while_headings_are_in_doubt(evidence: Evidence, term: Term) {
  claim if evidence.layout(term) returns layout
      and evidence.learners(term) returns learners
      and evidence.group(term) returns group
      and (layout.basis is :doubt(_)
        or not layout.basis.doubts().is_empty()
        or learners.any(it => it.entry is :unreadable(:unclear_headings | :no_headings))) {
    learners.all(it => it.entry is :unreadable(:unclear_headings | :no_headings))
      and group.scripts.is_empty()
  }
}

// This term and its conversion become the standard that the next exam is held to.
pub fn Workbook.next_term(self) -> Workbook {
  // It hands over the very curve that the table was printed from, with the same levels and marks.
  claim result.evidence.last_curve() == @curve()
  claim result.levels == @levels and result.evidence.last == @evidence.this
  claim result.evidence.shared_marks == @evidence.shared_marks
  claim result.evidence.mode == @evidence.mode

  // So the only curve that it erases is one that's set aside, of which she has to be told.
  claim if @drawn is some(drawn) {
    (result.evidence.last_curve() == drawn) == (@set_aside() is none)
  }

  // Nothing of this term's is taken for the next one's.
  claim result.evidence.this.pasted.is_empty() and result.evidence.this.real_zeros.is_empty()
  claim result.evidence.this.real_zero_subtotals.is_empty()
  claim result.drawn is none and result.evidence.last_subtotals == :waiting
  claim result.evidence.questions == QuestionList("")

  evidence = Evidence {
    last: @evidence.this,
    this: Sheet("", @evidence.this.full_marks, ""),
    shared_marks: @evidence.shared_marks,
    standard: :carried(@curve()),
    last_subtotals: :waiting,
    mode: @evidence.mode,
    questions: QuestionList(""),
  }

  Workbook { evidence, levels: @levels }
}

// Only the teacher knows which questions the next exam shares, so no marks can speak for her, and
// nor can switching.
pub proof fn no_marks_give_an_estimate_after_moving_on(workbook: Workbook, other: Evidence) {
  claim if workbook.next_term() returns next
      and with_marks_of(next.evidence, other).advice() returns advice {
    advice is none
  }
}

spec fn with_marks_of(evidence: Evidence, other: Evidence) -> Evidence {
  Evidence {
    ..evidence,
    last: other.last,
    this: other.this,
    shared_marks: other.shared_marks,
    standard: other.standard,
    mode: other.mode,
  }
}
