import ./entries { Paper }
import ./helpers { curve_of, learners_in }

fn moved(after: Curve) -> List<Text> {
  text = "Ann,4,1\nBo,5,1\nCy,absent\nDi,0,0\nEd,9,1\nFlo,lost,1"
  learners = learners_in(text, paper: Paper { full_marks: 10, shared_marks: 5 })
  moves(learners, Curve.percentages(10), after, Levels.usual()).map(move => {
    "{move.name} {move.before.score} to {move.after.score} {if move.is_up() { "up" } else { "down" }}"
  })
}

test "a new score is only a move if it's in another level" {
  expect moved(curve_of([(0, 0), (4, 50), (9, 80), (10, 100)]))
    == ["Ann 40 to 50 up", "Ed 90 to 80 down"]
  expect moved(Curve.percentages(10)).is_empty()
}

test "even if no marks were a pass, the absent wouldn't pass" {
  expect moved(curve_of([(0, 50), (5, 50), (10, 100)])) == ["Ann 40 to 50 up"]
}
