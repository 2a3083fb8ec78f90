// Which ticks outlast a change to the pasted marks. A tick is the teacher's word about one row of
// one class, so if it's in any doubt which row that now is, she's asked again.
import ./entries { Zero }
import ./roster { Learner }

// Returns the names, in `after`, of the learners who stay ticked for this kind of 0. `resting`
// names those in `before` whose tick stands even though they have no such 0 just now.
pub fn kept(zero: Zero, before: [Learner], after: [Learner], resting: [Text] = []) -> List<Text> {
  claim every name in result {
    any learner in after {
      learner.name == name and inherits_tick(zero, learner, before, after, resting)
    }
  }

  claim every learner in after {
    if inherits_tick(zero, learner, before, after, resting) { result.has(learner.name) }
  }

  if count_missing(before, after) > 1 or count_missing(after, before) > 1 { return [] }
  ticked = before.filter(learner => learner.entry.counts(zero) or resting.has(learner.name))
  after.filter_map(learner => {
    is_kept = ticked.any(earlier => earlier.cells == learner.cells)
      and count_alike(before, learner) == 1
      and count_alike(after, learner) == 1
    if is_kept { learner.name } else { none }
  })
}

// This very row counted with this 0 before or had a resting tick, it can't be taken for another,
// and it's still the same class, since at most one row has gone and one has come.
pub spec fn inherits_tick(
  zero: Zero,
  learner: Learner,
  before: [Learner],
  after: [Learner],
  resting: [Text],
) -> Bool {
  (any earlier in before {
    earlier.cells == learner.cells
      and (resting.has(earlier.name) or match earlier.entry {
        :sat(0, _) => zero == :total
        :sat(_, :counted(0)) => zero == :subtotal
        else => false
      })
  })
    and before.count(other => other.cells == learner.cells) == 1
    and after.count(other => other.cells == learner.cells) == 1
    and before.count(gone => not after.any(other => other.cells == gone.cells)) <= 1
    and after.count(added => not before.any(other => other.cells == added.cells)) <= 1
}

fn count_missing(learners: [Learner], others: [Learner]) -> Int {
  claim result == learners.count(learner => not others.any(other => other.cells == learner.cells))

  rows = Set.of(others.map(other => other.cells))
  learners.count(learner => not rows.has(learner.cells))
}

fn count_alike(learners: [Learner], learner: Learner) -> Int {
  learners.count(other => other.cells == learner.cells)
}
