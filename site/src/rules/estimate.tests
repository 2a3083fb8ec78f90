import ./helpers { group_of, simulated_group }

fn estimate_for(seed: Int, size: Size, ability: F64, handicap: F64) -> Estimate {
  Estimate(simulated_group(seed, size, ability, handicap), simulated_group(-seed, size, 55.0, 0.0))
}

test "the verdict follows the exam, and not the group" {
  set_time_limit(120s)
  expect estimate_for(1, 100, 62.0, 6.0).verdict() == :harder
  expect estimate_for(1, 100, 48.0, -6.0).verdict() == :easier
  expect estimate_for(1, 100, 50.0, 0.0).verdict() == :unclear
}

test "the band holds the truth about nine times in ten" {
  set_time_limit(240s)
  var hits = 0
  for seed in 1..=60 {
    range = estimate_for(seed, 40, 55.0, 6.0).equivalents[50]
    if range.low <= 56.0 <= range.high { hits += 1 }
  }

  expect 50 <= hits <= 58
}

// This exam is six marks harder, so the usual levels truly begin at marks 44, 64 and 79. A true 90%
// band would hold each in 270 of 300 pairs of classes, with a standard deviation of 5.
test "with small classes, the band still holds each level's first mark nine times in ten" {
  set_time_limit(240s)
  (this_size, last_size) = each((10, 10), (15, 15), (25, 25), (25, 10))
  var hits = [0, 0, 0]
  for seed in 1..=300 {
    this = simulated_group(seed, this_size, 52.0, 6.0)
    estimate = Estimate(this, simulated_group(-seed, last_size, 55.0, 0.0))
    for at, score in [50, 70, 85] {
      range = estimate.equivalents[score - 6]
      if range.low <= F64(score) <= range.high { hits[at] += 1 }
    }
  }

  expect hits.all(count => 258 <= count <= 282)
}

test "the band leaves out a twentieth of the resamples on each side, or fewer for a small class" {
  others = List.filled_by(100, at => F64(100 - at))
  expect range_of(50.0, others, 1000) == Range { low: 6.0, best: 50.0, high: 95.0 }
  expect range_of(50.0, others, 25) == Range { low: 5.0, best: 50.0, high: 96.0 }
  expect range_of(50.0, others, 10) == Range { low: 4.0, best: 50.0, high: 97.0 }
}

test "the order of the rows makes no difference" {
  (this, last) = (simulated_group(1, 20, 55.0, 3.0), simulated_group(2, 20, 55.0, 0.0))
  expect Estimate(Group { ..this, scripts: this.scripts.reversed() }, last) == Estimate(this, last)
}

const rising = group_of(40, 10, List.filled_by(10, at => (10 + 2 * at, at)))

test "difficulty is measured as a share of each paper" {
  longer = group_of(80, 10, List.filled_by(10, at => (28 + 4 * at, at)))
  expect (Estimate(rising, longer).harder_by.best - 10.0).abs() < 0.001
}

test "shared questions that don't track the totals are a weak link" {
  unrelated = group_of(40, 10, List.filled_by(10, at => (10 + 2 * at, at % 2)))
  expect not Estimate(rising, rising).is_weakly_linked
  expect Estimate(rising, unrelated).is_weakly_linked
    and Estimate(unrelated, rising).is_weakly_linked
}

test "there's no estimate without enough evidence" {
  nine = Group { ..rising, scripts: rising.scripts[1..] }
  expect Estimate(nine, rising) fails NoEstimate.too_few(:this, 9)
  alike = group_of(40, 10, List.filled_by(10, at => (10 + at, 4)))
  expect Estimate(rising, alike) fails NoEstimate.all_alike(:last)
  expect Estimate(group_of(5, 10, []), rising) fails NoEstimate.shared_over_total(:this)
}
