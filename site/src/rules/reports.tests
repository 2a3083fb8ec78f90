import ./curve { Handle }
import ./entries { Paper }
import ./estimate { Range }
import ./helpers { learners_in }
import ./support { Stretch }
import ./table_text

fn thin_from(mark: Size) -> Estimate {
  harder_by = Range { low: 0.0, best: 0.0, high: 0.0 }
  thin = [Stretch { from: mark, to: 4 }]
  Estimate { equivalents: [], harder_by, thin, is_weakly_linked: false }
}

test "the downloaded table has each mark's score, level and flag, up to full marks" {
  rows = table_rows(Curve.percentages(4), Levels.usual(), thin_from(3))
  expect table_csv(rows, Levels.usual()).lines() == [
    "Mark,Score,Level,Note",
    "0,0,Repeat,",
    "1,25,Repeat,",
    "2,50,Pass,",
    "3,75,Merit,Too few learners",
    "4,100,Distinction,Too few learners",
  ]
}

test "any downloaded table can be given as last term's conversion" (pulls: List<Handle>) {
  var curve = Curve.percentages(200)
  for to in pulls { curve = curve.pulled(Handle { ..to, mark: to.mark % 201 }) }
  text = table_csv(table_rows(curve, Levels.usual(), none), Levels.usual())
  expect table_text.read(text, 200).scores() == curve.scores()
}

test "in the downloaded results, only a ticked zero is a zero" {
  text = "Al,abs\nBo,0,0\nCy,0,0\nDi,2,1\nEd,3"
  rows = learners_in(text, paper: Paper { full_marks: 4, shared_marks: 2 }, real_zeros: ["Cy"])
    .map(learner => learner_row(learner, Curve.percentages(4), Levels.usual(), thin_from(3)))

  expect learners_csv(rows).lines() == [
    "Learner,Mark,Score,Result,Note",
    "Al,,,Absent,",
    "Bo,,,Not checked,A total of 0 may be an absence.",
    "Cy,0,0,Repeat,",
    "Di,2,50,Pass,",
    "Ed,3,75,Merit,Too few learners near this mark",
  ]
}
