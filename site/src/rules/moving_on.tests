import ./curve { Curve }
import ./example
import ./helpers { advice_in, curve_of }

test "next term is held to this term's conversion" {
  drawn = curve_of([(0, 0), (24, 50), (60, 100)])
  var next = next_term(Workbook { ..example.workbook(), drawn })
  expect next.evidence.title(:last) == "Spring B1" and next.curve() == Curve.percentages(60)
  next.evidence.edit_marks(:this, example.workbook().evidence.this.pasted)
  next.evidence.confirm_subtotals(true)
  advice = advice_in(next.evidence)
  expect List.filled_by(61, mark => advice.fair_score(mark).best) == drawn.scores()
}
