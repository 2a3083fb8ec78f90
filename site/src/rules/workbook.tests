import ./example
import ./helpers { curve_of }

fn advice_in(evidence: Evidence) -> Advice { evidence.advice() else panic("there's no estimate") }

// These figures come from a separate program, which inverts the blurred percentiles by bisection.
test "the example's estimate agrees with another way of working it out" {
  estimate = advice_in(example.workbook().evidence).estimate
  for (mark, expected) in [(10, 14.6), (23, 29.6), (30, 37.6), (45, 51.4), (60, 60.0)] {
    expect (estimate.equivalents[mark].best - expected).abs() < 0.1
  }

  expect (estimate.harder_by.best - 11.57).abs() < 0.1
  expect estimate.thin.map(stretch => stretch.text()) == ["0–12", "47–60"]
}

test "absent learners make no difference to the estimate, but a real zero does" {
  var evidence = example.workbook().evidence
  before = advice_in(evidence)
  term = each(Term.last, Term.this)
  evidence.sheet(term).pasted += "A, absent\nB,,\nC,-,-\nD,0,\nE,0,0\n"
  expect advice_in(evidence) == before
  evidence.sheet(term).real_zeros = ["E"]
  expect advice_in(evidence) != before
}

test "a table that can't be read isn't replaced by percentages" {
  evidence = Evidence { ..example.workbook().evidence, last_table: "99, 50" }
  expect evidence.advice() is none and evidence.obstacle() == :bad_last_table(:bad_row(1))
}

test "next term is held to this term's conversion" {
  drawn = curve_of([(0, 0), (24, 50), (60, 100)])
  var next = Workbook { ..example.workbook(), drawn }.next_term()
  expect next.evidence.title(:last) == "Spring B1" and next.curve() == Curve.percentages(60)
  next.evidence.this.pasted = next.evidence.last.pasted
  advice = advice_in(next.evidence)
  expect List.filled_by(61, mark => advice.fair_score(mark).best) == drawn.scores()
}
