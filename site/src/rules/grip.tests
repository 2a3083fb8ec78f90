import ./helpers { curve_of }

const start = curve_of([(0, 0), (4, 30), (7, 60), (10, 100)])

test "a handle stops short of its neighbors" {
  expect Grip(start, 4).moved(9, 5).curve() == curve_of([(0, 0), (6, 35), (7, 60), (10, 100)])
  expect Grip(start, 4).moved(-9, -99).curve() == curve_of([(0, 0), (1, 0), (7, 60), (10, 100)])
}

test "the ends only move up and down" {
  expect Grip(start, 0).moved(2, 5).to == Handle { mark: 0, score: 5 }
  expect Grip(start, 10).moved(-2, 5).curve() == start
}

test "a point between handles only becomes one if it moves" {
  expect Grip(start, 2).moved(0, 80).moved(0, 0).curve() == start
  expect Grip(start, 2).moved(0, 1).curve().handles[1] == Handle { mark: 2, score: 16 }
}
