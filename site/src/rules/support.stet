// Finds the stretches of marks where too few learners stand behind the estimate.
import ./equating { Group }
import ./units { FullMarks, Mark }

pub const least_support = 5

// Both ends are included.
pub data Stretch { key from: Size, to: Size }

pub fn Stretch.has(self, mark: Int) -> Bool { @from <= mark <= @to }

pub fn Stretch.text(self) -> Text {
  if @from == @to { "{@from}" } else { "{@from}–{@to}" }
}

// A learner supports the marks that are this close to their own, which is 5% of the paper.
pub fn reach(full_marks: FullMarks) -> Int { full_marks.ceil_div(20) }

pub fn learners_near(group: Group, mark: Size) -> Int {
  // Near means within a twentieth of full marks, rounded up.
  claim result
    == group.scripts.count(it => 20 * ((it.mark - mark).abs() - 1) < group.paper.full_marks)

  group.scripts.count(script => (script.mark - mark).abs() <= reach(group.paper.full_marks))
}

// `equivalents` has last term's nearest equivalent for each of this term's marks.
pub fn thin_stretches(this: Group, last: Group, equivalents: [Mark]) -> List<Stretch> {
  // A mark is flagged exactly if either term has too few learners near it.
  claim every mark in 0..equivalents.size {
    result.any(stretch => stretch.has(mark))
      == (learners_near(this, mark) < 5 or learners_near(last, equivalents[mark]) < 5)
  }

  runs(List.filled_by(equivalents.size, mark => {
    min(learners_near(this, mark), learners_near(last, equivalents[mark])) < least_support
  }))
}

fn runs(flags: [Bool]) -> List<Stretch> {
  claim every at in 0..flags.size { result.any(stretch => stretch.has(at)) == flags[at] }

  var found = List<Stretch>(), from: Size = 0
  for at, flag in flags {
    invariant from <= at and every open in from..at { flags[open] }
    invariant from == at or flags.get(at) == true
    invariant every stretch in found { stretch.to < from }
    invariant every done in 0..from { found.any(stretch => stretch.has(done)) == flags[done] }

    if flag and flags.get(at + 1) == true { continue }
    if flag { found.push(Stretch { from, to: at }) }
    from = at + 1
  }

  found
}
