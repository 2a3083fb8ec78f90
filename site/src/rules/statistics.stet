// This keeps floating-point error from deciding a figure that's exactly on a limit, or a half.
pub const hair = 1e-9

// A half is rounded away from 0.
pub fn rounded(figure: F64) -> F64 {
  (figure + if figure < 0.0 { -hair } else { hair }).round()
}

pub fn mean(numbers: [Int]) -> F64 {
  require not numbers.is_empty()

  F64(numbers.sum()) / F64(numbers.size)
}

pub fn standard_deviation(numbers: [Int]) -> F64 { covariance(numbers, numbers).sqrt() }

// The sample variance, divided by how many numbers there are.
pub fn variance_of_mean(numbers: [Int]) -> F64 {
  require numbers.size >= 2

  covariance(numbers, numbers) / F64(numbers.size - 1)
}

pub fn median(take numbers: List<F64>) -> F64 {
  require not numbers.is_empty()

  numbers.sort_with((a, b) => a < b)
  (numbers[(numbers.size - 1) / 2] + numbers[numbers.size / 2]) / 2.0
}

pub fn correlation(first: [Int], second: [Int]) -> F64 {
  covariance(first, second) / (standard_deviation(first) * standard_deviation(second))
}

// Reads a list at a position that may fall between its items, or beyond either end.
pub fn interpolate(values: [F64], position: F64) -> F64 {
  require values.size >= 2

  at = position.floor().to_int_clamped(0, values.size - 2)
  values[at] + (position - F64(at)) * (values[at + 1] - values[at])
}

// The inverse of `interpolate`, for a list that rises.
pub fn position_of(values: [F64], wanted: F64) -> F64 {
  require values.size >= 2

  at = (values.partition_point(value => value < wanted) - 1).clamp(0, values.size - 2)
  F64(at) + (wanted - values[at]) / (values[at + 1] - values[at])
}

fn covariance(first: [Int], second: [Int]) -> F64 {
  require first.size == second.size

  (first_mean, second_mean) = (mean(first), mean(second))
  var total = 0.0
  for at, number in first {
    total += (F64(number) - first_mean) * (F64(second[at]) - second_mean)
  }

  total / F64(first.size)
}
