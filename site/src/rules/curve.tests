import ./helpers { curve_of, handles_of }

test "percentages are rounded to the nearest score, and a half goes up" {
  expect Curve.percentages(8).scores() == [0, 13, 25, 38, 50, 63, 75, 88, 100]
  expect Curve.percentages(3).scores() == [0, 33, 67, 100]
  expect Curve.percentages(1).scores() == [0, 100]
}

test "a pull bends the lines on both sides of it" {
  curve = Curve.percentages(6).pulled(Handle { mark: 2, score: 60 })
  expect curve.scores() == [0, 30, 60, 70, 80, 90, 100]
}

test "a pull pushes only the handles that are in its way" {
  curve = curve_of([(0, 0), (2, 20), (4, 40), (6, 60), (8, 100)])
  raised = curve.pulled(Handle { mark: 2, score: 50 })
  expect raised == curve_of([(0, 0), (2, 50), (4, 50), (6, 60), (8, 100)])
  lowered = curve.pulled(Handle { mark: 8, score: 30 })
  expect lowered == curve_of([(0, 0), (2, 20), (4, 30), (6, 30), (8, 30)])
}

test "any handle but those at the ends can be taken out" {
  curve = curve_of([(0, 0), (2, 60), (6, 100)])
  expect curve.without(2) == Curve.percentages(6)
  expect curve.without(each(0, 3, 6)) == curve
}

test "points that fall, repeat a mark or leave out 0 aren't a curve" {
  expect Curve.through(handles_of([(0, 10), (5, 9)])) is none
  expect Curve.through(handles_of([(0, 0), (5, 9), (5, 10)])) is none
  expect Curve.through(handles_of([(1, 0), (5, 9)])) is none
  expect Curve.through(handles_of([(0, 0)])) is none
}

test "raising a mark takes along the higher marks that scored less, and no others" {
  curve = Curve.percentages(8)
  expect curve.raised(Handle { mark: 2, score: 45 }).scores()
    == [0, 13, 45, 45, 50, 63, 75, 88, 100]
  expect curve.raised(Handle { mark: 0, score: 13 }).scores()[..3] == [13, 13, 25]
  expect curve.raised(Handle { mark: 4, score: 50 }) == curve
}

test "raising a mark keeps the handles that were there" {
  expect curve_of([(0, 0), (2, 20), (4, 40), (10, 100)]).raised(Handle { mark: 4, score: 50 })
    == curve_of([(0, 0), (2, 20), (3, 30), (4, 50), (5, 50), (10, 100)])
}

test "a raised curve has few enough handles to drag" {
  full_marks = each(37, 60, 75, 150, 333, 499, 500)
  curve = Curve.percentages(full_marks)
  for score in [50, 70, 85] {
    cut = curve.scores().find_where(it => it >= score) else panic("full marks score 100")
    for mark in cut - 2..cut {
      expect curve.raised(Handle { mark, score }).handles.size <= 10
    }
  }
}

test "any curve can be raised without lowering a score, or changing one that needn't" (
  full_marks: FullMarks,
  pulls: List<Handle>,
  wanted: Handle,
) {
  var curve = Curve.percentages(full_marks)
  for to in pulls {
    curve = curve.pulled(Handle { ..to, mark: to.mark % (full_marks + 1) })
  }

  first = wanted.mark % (full_marks + 1)
  raised = curve.raised(Handle { ..wanted, mark: first })
  for mark, was in curve.scores() {
    expect raised.score(mark)
      == if mark >= first and was < wanted.score { wanted.score } else { was }
  }
}
