// The noisy threshold. It's sealed, so only this module can look at it. All that leaves here is one
// Bool for each comparison, and the number that a kept gate saves in its file.
//
// The noise is that of AboveThreshold, algorithm 1 in Dwork and Roth, "The Algorithmic Foundations
// of Differential Privacy". Comparing counts with one threshold, up to and including the first that
// goes over it, then loses at most epsilon of privacy.
import ./ledger { Millionths }
import ./noise { Scale }

const one_epsilon = 1_000_000

// The privacy that one threshold may lose.
pub type Share = Millionths where it >= 1

sealed Hidden

// The steward's threshold, and the noise that's added to it.
pub type NoisyThreshold {
  pub readonly threshold: Int,
  noise: Hidden<Int>,
  pub readonly share: Share,
}

// The threshold plus its noise. This has to stay private, which test/misuse.sh checks. It's an i128
// so that the sum can't overflow, since a panic would say something about the noise.
fn NoisyThreshold.unsealed(self) -> i128 { i128(@threshold) + reveal @noise }

// Adds noise of scale 2 / epsilon to the threshold.
pub fn draw(threshold: Int, share: Share) -> NoisyThreshold uses Random {
  claim result.threshold == threshold and result.share == share
  claim noise.laplace.calls.size == 1
  claim before noise.laplace(scale) { scale.numerator == 2_000_000 and scale.denominator == share }
  claim last noise.laplace returned drawn and result.unsealed() == threshold + drawn

  threshold_noise = noise.laplace(Scale { numerator: 2 * one_epsilon, denominator: share })
  NoisyThreshold { threshold, noise: Hidden(threshold_noise), share }
}

// Adds fresh noise of scale 4 / epsilon to the count, and compares it. A tie isn't over.
pub fn NoisyThreshold.is_exceeded_by(self, count: Int) -> Bool uses Random {
  claim noise.laplace.calls.size == 1
  claim before noise.laplace(scale) { scale.numerator == 4_000_000 and scale.denominator == @share }
  claim last noise.laplace returned drawn and result == (count + drawn > @unsealed())

  count_noise = noise.laplace(Scale { numerator: 4 * one_epsilon, denominator: @share })
  i128(count) + count_noise > @unsealed()
}

// Moves to another threshold with the same noise. Fresh noise would start a round that nobody pays
// for.
pub fn NoisyThreshold.move_to(edit self, threshold: Int) uses nothing {
  claim @threshold == threshold and @share == old @share and @has_noise_of(old self)
  claim @unsealed() - (old self).unsealed() == threshold - old @threshold

  @threshold = threshold
}

pub spec fn NoisyThreshold.has_noise_of(self, other: NoisyThreshold) -> Bool {
  identical(@noise, other.noise)
}

// This breaks the seal, so package.stet only lets it lead to a gate's file.
pub fn NoisyThreshold.to_saved(self) -> i128 { @unsealed() }

// Seals a saved noisy threshold again. It draws no noise.
pub fn restore(threshold: Int, saved: i128, share: Share) -> NoisyThreshold uses nothing {
  require i128(threshold) + Int.min_value() <= saved <= i128(threshold) + Int.max_value()

  NoisyThreshold { threshold, noise: Hidden(Int(saved - threshold)), share }
}
