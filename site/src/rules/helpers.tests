import ./curve { Curve, Handle }

pub fn handles_of(points: [(Int, Int)]) -> List<Handle> {
  points.map(((mark, score)) => Handle { mark, score })
}

pub fn curve_of(points: [(Int, Int)]) -> Curve {
  Curve.through(handles_of(points)) else panic("those points don't make a curve")
}
