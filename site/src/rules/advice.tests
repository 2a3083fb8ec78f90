import ./curve { Handle }
import ./fitting { miss }
import ./helpers { curve_of, simulated_group }

// This exam is out of 10, and each mark is worth 4 more than its double was, give or take 2.
fn advice_for(last_curve: Curve) -> Advice {
  equivalents = List.filled_by(11, mark => {
    best = F64(2 * mark + 4)
    Range { low: best - 2.0, best, high: min(best + 2.0, 25.0) }
  })

  harder_by = Range { low: 0.0, best: 0.0, high: 0.0 }
  Advice(Estimate { equivalents, harder_by, thin: [], is_weakly_linked: false }, last_curve)
}

const pass = Level { name: "Pass", from: 50 }

test "a fair score is what last term's conversion gave the equivalent mark" {
  expect advice_for(Curve.percentages(25)).fair_score(3)
    == FairScore { low: 32, best: 40, high: 48 }
  bent = curve_of([(0, 0), (10, 70), (25, 100)])
  expect advice_for(bent).fair_score(3) == FairScore { low: 56, best: 70, high: 74 }
}

test "the band gives a range of marks at which a level could begin" {
  advice = advice_for(Curve.percentages(25))
  expect advice.fair_cut(pass) == FairCut { earliest: 4, best: 5, latest: 6 }
  expect advice.fair_cut(Level { ..pass, from: 95 })
    == FairCut { earliest: 9, best: 10, latest: none }
  expect advice.fair_cut(Level { ..pass, from: 97 }) is none
}

test "a pass mark is fair anywhere in that range" {
  advice = advice_for(Curve.percentages(25))
  curves = [3, 4, 6, 7].map(cut => curve_of([(0, 0), (cut, 50), (10, 100)]))
  expect curves.map(curve => advice.fairness(pass, curve)) == [:generous, :fair, :fair, :harsh]
  expect advice.fairness(pass, curve_of([(0, 0), (10, 40)])) == :harsh
}

test "a level that's just on the band's edge counts as reached there" {
  // Mark 4 may be worth 56, and mark 6 is worth at least that.
  (advice, level) = (advice_for(Curve.percentages(25)), Level { ..pass, from: 56 })
  curves = [3, 4, 6, 7].map(cut => curve_of([(0, 0), (cut, 56), (10, 100)]))
  expect curves.map(curve => advice.fairness(level, curve)) == [:generous, :fair, :fair, :harsh]
  expect advice.fair_cut(level) == FairCut { earliest: 4, best: 5, latest: 6 }
}

test "the suggestion gives each mark its fair level, and nearly its fair score" {
  this = simulated_group(each(1..=3), 40, 55.0, each(-9.0, 9.0))
  last_curve = curve_of([(0, 5), (40, 50), (100, 98)])
  advice = Advice(Estimate(this, simulated_group(9, 40, 55.0, 0.0)), last_curve)
  levels = Levels.usual()
  curve = advice.suggestion(levels)
  expect curve.score(0) == 5 and curve.score(100) == 98 and curve.handles.size < 20
  for handle in curve.handles[1..curve.handles.size - 1] {
    simpler = curve.without(handle.mark)
    expect any mark in 1..100 {
      miss(simpler, Handle { mark, score: advice.fair_score(mark).best }, levels) > 1
    }
  }

  for mark in 1..100 {
    (score, fair) = (curve.score(mark), advice.fair_score(mark).best)
    expect (score - fair).abs() <= 1 and levels.rank(score) == levels.rank(fair)
  }
}

test "an estimate that dips doesn't give a higher mark a lower fair score" {
  equivalents = [2.0, 5.0, 4.0, 9.0].map(best => Range { low: best, best, high: best })
  estimate = Estimate { ..advice_for(Curve.percentages(25)).estimate, equivalents }
  advice = Advice(estimate, Curve.percentages(10))
  expect List.filled_by(4, mark => advice.fair_score(mark).best) == [20, 50, 50, 90]
  expect advice.suggestion(Levels.usual()).scores() == [0, 50, 50, 100]
}
