// All that the teacher has entered. Everything that the page shows is worked out from this.
import json { Json }
import ./advice { Advice }
import ./curve { Curve }
import ./entries { Paper }
import ./equating { Group }
import ./estimate { Estimate, NoEstimate, Term, check_groups }
import ./levels { Levels }
import ./roster { Learner }
import ./table_text { TableError }
import ./units { FullMarks }

pub data Sheet {
  name: Text = "",
  full_marks: FullMarks = 100,
  pasted: Text = "",
  real_zeros: List<Text> = [],
}

pub Sheet is Json

// This is apart from the curve, so that a pull doesn't make the page estimate again.
pub data Evidence {
  last: Sheet = Sheet {},
  this: Sheet = Sheet {},
  shared_marks: FullMarks = 20,
  last_table: Text = "",
}

pub Evidence is Json

pub data Workbook {
  evidence: Evidence = Evidence {},
  levels: Levels = Levels.usual(),
  drawn: Curve? = none,
}

pub Workbook is Json

pub type Obstacle = no_estimate(NoEstimate) | bad_last_table(TableError)

pub fn Evidence.sheet(self, term: Term) -> edit Sheet {
  match term {
    :last => @last
    :this => @this
  }
}

pub fn Evidence.title(self, term: Term) -> Text {
  name = @sheet(term).name.trim()
  if name.is_empty() { term.label } else { name }
}

pub fn Evidence.paper(self, term: Term) -> Paper {
  Paper { full_marks: @sheet(term).full_marks, shared_marks: @shared_marks }
}

pub fn Evidence.learners(self, term: Term) -> List<Learner> {
  roster.read(@sheet(term).pasted, @paper(term), @sheet(term).real_zeros)
}

pub fn Evidence.group(self, term: Term) -> Group { Group.of(@learners(term), @paper(term)) }

// Says why there's no advice. Unlike the advice itself, this is quick enough to follow typing.
pub fn Evidence.obstacle(self) -> Obstacle? {
  _ = @last_curve() catch e { return :bad_last_table(e) }
  check_groups(@group(:this), @group(:last)) catch e { return :no_estimate(e) }
  none
}

pub fn Evidence.advice(self) -> Advice? {
  Advice(Estimate(@group(:this), @group(:last)), @last_curve()) catch _ { return none }
}

fn Evidence.last_curve(self) -> Curve { table_text.read(@last_table, @last.full_marks) }

// A curve that was drawn for other full marks is kept but not used, in case that was a slip.
pub fn Workbook.curve(self) -> Curve {
  claim result.full_marks() == @evidence.this.full_marks

  full_marks = @evidence.this.full_marks
  if @drawn is some(curve) and curve.full_marks() == full_marks { return curve }
  Curve.percentages(full_marks)
}

// This term and its conversion become the standard that the next exam is held to.
pub fn Workbook.next_term(self) -> Workbook {
  evidence = Evidence {
    last: @evidence.this,
    this: Sheet { full_marks: @evidence.this.full_marks },
    shared_marks: @evidence.shared_marks,
    last_table: table_text.write(@curve()),
  }

  Workbook { evidence, levels: @levels }
}
