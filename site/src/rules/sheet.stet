// One term's pasted marks, and the teacher's ticks on its zeros.
import json { Json }
import ./entries { Paper, Zero }
import ./estimate { Term }
import ./layout { Layout }
import ./mode { Mode }
import ./questions { QuestionList }
import ./roster { Learner }
import ./sums { Recipe, adds_up, has_every_mark, no_questions, sum_of }
import ./ticks { inherits_tick }
import ./units { FullMarks, max_mark }

// Ticks are kept by this, so that a slip in what the exam is out of doesn't cost a row its tick.
const longest_paper = Paper { full_marks: max_mark, shared_marks: max_mark }

// Other files can't write the marks or the ticks, so none can change the one and forget the other.
pub type Sheet {
  pub name: Text = "",
  pub full_marks: FullMarks = 100,
  pub readonly pasted: Text = "",
  pub readonly real_zeros: List<Text> = [],
  pub readonly real_zero_subtotals: List<Text> = [],
}

pub Sheet is Json

pub const empty_sheet = Sheet {}

pub fn Sheet.new(name: Str, full_marks: FullMarks, pasted: Str) -> Sheet {
  claim result.real_zeros.is_empty() and result.real_zero_subtotals.is_empty()

  Sheet { name, full_marks, pasted }
}

pub fn Sheet.set_tick(edit self, zero: Zero, name: Str, is_ticked: Bool) {
  claim @ticked(zero).has(name) == is_ticked
  claim every kind: Zero {
    every other: Text {
      (kind == zero and other == name) or @ticked(kind).has(other) == old @ticked(kind).has(other)
    }
  }

  claim @pasted == old @pasted

  edit names = @ticked(zero)
  names.retain(other => other != name)
  if is_ticked { names.push(name) }
}

pub fn Sheet.edit_marks(edit self, text: Str, mode: Mode) {
  // No change to the marks makes a 0 count, unless the same row of the same class was ticked.
  spec ticked_before = if mode == :by_question { old @real_zero_subtotals } else { [] }
  claim every paper: Paper {
    every list: QuestionList {
      every term: Term {
        if (old self).for_ticks(mode) returns before
            and Sheet("", @full_marks, text).for_ticks(mode) returns unticked
            and @learners(paper, mode, list, term) returns after {
          every at, learner in after {
            (if learner.entry is :sat(0, _) {
              inherits_tick(:total, unticked[at], before, unticked, [])
            })
              and if learner.entry is :sat(mark, :counted(0)) and mark > 0 {
                inherits_tick(:subtotal, unticked[at], before, unticked, ticked_before)
              }
          }
        }
      }
    }
  }

  claim @pasted == text

  if not (@real_zeros.is_empty() and @real_zero_subtotals.is_empty()) {
    before = @for_ticks(mode)
    after = Sheet("", @full_marks, text).for_ticks(mode)

    // A subtotal that the page adds up may be 0 again once a question is taken out of use.
    resting: List<Text> = if mode == :by_question { @real_zero_subtotals } else { [] }
    @real_zeros = ticks.kept(:total, before, after)
    @real_zero_subtotals = ticks.kept(:subtotal, before, after, resting: resting)
  }

  @pasted = text
}

pub fn Sheet.untick_subtotals(edit self) {
  claim identical(self, (old self).without_subtotal_ticks())

  @real_zero_subtotals.clear()
}

pub spec fn Sheet.without_subtotal_ticks(self) -> Sheet {
  Sheet { ..self, real_zero_subtotals: [] }
}

pub fn Sheet.layout(self, mode: Mode) -> Layout { Layout.of(@pasted, mode) }

pub fn Sheet.learners(
  self,
  paper: Paper,
  mode: Mode,
  list: QuestionList,
  term: Term,
) -> List<Learner> {
  claim if mode == :by_question and list.used() returns used and @layout(mode) returns layout {
    every learner in result {
      if learner.entry is :sat(_, :counted(subtotal)) {
        adds_up(subtotal, used, term, layout, learner.cells)
      }
    }
  }

  found = @layout(mode)
  recipe = Recipe.of(list, term, found)
  prove every row in found.learners {
    if list.used() returns used and has_every_mark(row, recipe.used) {
      adds_up(sum_of(row, recipe.used), used, term, found, row.cells)
    }
  }

  @read(found, recipe, paper)
}

// Ticks are kept as if no question were listed, so that they don't depend on the list.
fn Sheet.for_ticks(self, mode: Mode) -> List<Learner> {
  @read(@layout(mode), no_questions, longest_paper)
}

fn Sheet.read(self, layout: Layout, recipe: Recipe, paper: Paper) -> List<Learner> {
  roster.read(layout, recipe, paper, @real_zeros, @real_zero_subtotals)
}

fn Sheet.ticked(self, zero: Zero) -> edit List<Text> {
  match zero {
    :total => @real_zeros
    :subtotal => @real_zero_subtotals
  }
}
