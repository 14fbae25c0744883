import clock { FakeRandom }
import ./statistics { is_plausible, laplace_above }

with Random = FakeRandom.new()

const trials = 40_000

test "exp_chance is true as often as it should be" {
  (numerator, denominator) = each((0, 1), (1, 1), (1, 3), (9, 10))
  hits = List.filled_by(trials, _ => exp_chance(numerator, denominator)).count(hit => hit)
  expect is_plausible(hits, trials, (-F64(numerator) / F64(denominator)).exp())
}

test "the noise has the discrete Laplace distribution" {
  scale = each(
    Scale { numerator: 1, denominator: 1 },
    Scale { numerator: 2, denominator: 3 },
    Scale { numerator: 4_000_000, denominator: 333_333 },
    Scale { numerator: u32.max_value(), denominator: 1 },
  )
  width = F64(scale.numerator) / F64(scale.denominator)
  draws = List.filled_by(trials, _ => laplace(scale))

  // Both tails are compared, at each half of the scale out to four times the scale.
  for halves in 0..=8 {
    bound = halves * Int(scale.numerator) / (2 * scale.denominator)
    tail = laplace_above(width, bound)
    expect is_plausible(draws.count(draw => draw > bound), trials, tail)
    expect is_plausible(draws.count(draw => draw < -bound), trials, tail)
  }
}

test "the smallest scale gives no noise" {
  for _ in 0..1_000 {
    expect laplace(Scale { numerator: 1, denominator: Int.max_value() }) == 0
  }
}

// Sampling never gets this far, so the draws are scripted.
test "noise of a thousand times the scale is still possible" {
  (coin, sign) = each((0, 1), (1, -1))
  var draws: List<Int> = [7, 7]                  // a remainder of 7, which is kept
  for _ in 0..1_000 { draws.extend([0, 0, 1]) }  // each adds 1 to the quotient
  draws.extend([0, 1, coin])
  for draw in draws { Random.below.answer_next(draw) }

  expect laplace(Scale { numerator: 10, denominator: 1 }) == sign * 10_007
}
