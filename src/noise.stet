// Discrete Laplace noise, by algorithms 1 and 2 of Canonne, Kamath and Steinke, "The Discrete
// Gaussian for Differential Privacy" (2020). They're exact and use only integers. Noise that's made
// from floats has gaps, which can give away the value that it was added to.

// The fraction numerator / denominator. A small numerator keeps the arithmetic far from overflow.
pub data Scale { numerator: u32, denominator: Int } where numerator >= 1 and denominator >= 1

// Returns each integer k with a probability in proportion to exp(-|k| / scale).
pub fn laplace(scale: Scale) -> Int uses Random {
  // The noise is the last draw, scaled and given a sign by a fair coin. Nothing caps or rounds it,
  // since an output that one count can cause and its neighbor can't would lose all privacy.
  claim before geometric(drawn_scale) { drawn_scale == scale.numerator }
  claim last geometric returned drawn and result.abs() == drawn / scale.denominator
  claim last flip_coin returned is_negative and is_negative == (result < 0)

  // Each draw gets one flip, since a second chance would favor one sign.
  claim never uses Random except [geometric, flip_coin]
  claim before flip_coin() { geometric.calls.size == flip_coin.calls.size + 1 }
  claim flip_coin.calls.size == geometric.calls.size

  // Only a negative zero is drawn again.
  claim before geometric(_) {
    not geometric called
      or (last geometric returned drawn
        and drawn < scale.denominator
        and last flip_coin returned true)
  }

  loop {
    magnitude = geometric(scale.numerator) / scale.denominator
    if not flip_coin() { return magnitude }

    // Zero would be twice as likely as it should be if both signs could give it.
    if magnitude != 0 { return -magnitude }
  }
}

fn flip_coin() -> Bool {
  claim Random.below.calls.size == 1
  claim last Random.below(sides) returned side and sides == 2 and result == (side == 1)

  Random.below(2) == 1
}

// Returns each k from 0 up with a probability in proportion to exp(-k / scale). It draws k's
// remainder and quotient separately, so a large scale takes no longer than a small one.
fn geometric(scale: Int) -> Int {
  require scale >= 1

  // The remainder is the first uniform draw that passes its own test.
  claim before exp_chance(numerator, denominator) {
    if exp_chance returned true {
      numerator == 1 and denominator == 1
    } else {
      denominator == scale
        and last uniform(limit) returned drawn
        and limit == scale
        and drawn == numerator
    }
  }

  // No draw is thrown away untested, which could leave some remainders impossible.
  claim never uses Random except [uniform, exp_chance]
  claim before uniform(_) { uniform.calls.size == exp_chance.calls.size }

  claim exp_chance(result % scale, scale) returned true

  // The quotient counts the successes before the first failure, however many there are.
  claim result >= 0 and result / scale == exp_chance(1, 1).calls.size - 1
  claim before exp_chance(_, _) { not exp_chance(1, 1) returned false }
  claim exp_chance(1, 1) returned false

  var remainder = uniform(scale)
  while not exp_chance(remainder, scale) { remainder = uniform(scale) }

  var quotient = 0
  while exp_chance(1, 1) { quotient += 1 }

  quotient * scale + remainder
}

// The draws for a remainder go through here, so that claims can tell them from exp_chance's.
fn uniform(limit: Int) -> Int {
  require limit >= 1
  claim Random.below.calls.size == 1
  claim Random.below(limit) returned result
  claim 0 <= result < limit

  Random.below(limit)
}

// Returns true with probability exp(-numerator / denominator).
fn exp_chance(numerator: Int, denominator: Int) -> Bool {
  require 0 <= numerator <= denominator and denominator >= 1

  // Trial k goes on with probability numerator / (denominator * k), and the first to stop decides.
  claim before Random.below(limit) { limit == denominator * (Random.below.calls.size + 1) }
  claim before Random.below(_) {
    every Random.below(_) returned drawn { drawn < numerator }
  }

  claim last Random.below returned drawn and drawn >= numerator
  claim result == (Random.below.calls.size % 2 == 1)

  var trial = 1
  while Random.below(denominator * trial) < numerator { trial += 1 }
  trial % 2 == 1
}
