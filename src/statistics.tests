// Helpers for tests of how often something happens. They share no code with the sampler.

// The probability that discrete Laplace noise with this scale is more than `bound`.
pub fn laplace_above(scale: F64, bound: Int) -> F64 {
  if bound < 0 { return 1.0 - laplace_above(scale, -bound - 1) }
  (-F64(bound + 1) / scale).exp() / (1.0 + (-1.0 / scale).exp())
}

// Whether `hits` is within five standard deviations of what's expected. Chance alone puts it
// further away less than once in a million tries.
pub fn is_plausible(hits: Int, trials: Int, probability: F64) -> Bool {
  expected = F64(trials) * probability
  (F64(hits) - expected).abs() <= 5.0 * (expected * (1.0 - probability)).sqrt()
}

expect is_plausible(5_200, 10_000, 0.5) and not is_plausible(5_300, 10_000, 0.5)
expect (laplace_above(1.0, 0) - 0.268941).abs() < 0.000001
