import clock { FakeRandom }
import ./statistics { is_plausible, laplace_above }

with Random = FakeRandom.new()

const trials = 20_000

test "with next to no noise, only a count that's over the threshold exceeds it" {
  noisy = draw(10, Int.max_value())
  expect not noisy.is_exceeded_by(9)
  expect not noisy.is_exceeded_by(10)
  expect noisy.is_exceeded_by(11)
}

test "at epsilon 0.5, the threshold's noise has scale 4" {
  drawn = List.filled_by(trials, _ => draw(100, 500_000).unsealed())
  for bound in -12..=12 by 3 {
    hits = drawn.count(noisy => noisy > 100 + bound)
    expect is_plausible(hits, trials, laplace_above(4.0, bound))
  }
}

test "at epsilon 0.5, a count's noise has scale 8" {
  noisy = NoisyThreshold { threshold: 100, noise: Hidden(0), share: 500_000 }
  count = each(80, 95, 100, 101, 115)
  hits = List.filled_by(trials, _ => noisy.is_exceeded_by(count)).count(hit => hit)
  expect is_plausible(hits, trials, laplace_above(8.0, 100 - count))
}

test "the most noise doesn't overflow the furthest threshold or count" {
  for _ in 0..100 {
    expect draw(Int.min_value(), 1).is_exceeded_by(Int.max_value())
    expect not draw(Int.max_value(), 1).is_exceeded_by(Int.min_value())
  }
}
