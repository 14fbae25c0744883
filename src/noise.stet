// Discrete Laplace noise, by algorithms 1 and 2 of Canonne, Kamath and Steinke, "The Discrete
// Gaussian for Differential Privacy" (2020). They're exact and use only integers. Noise that's made
// from floats has gaps, which can give away the value that it was added to.

// The fraction numerator / denominator. A small numerator keeps the arithmetic far from overflow.
pub data Scale { numerator: u32, denominator: Int } where numerator >= 1 and denominator >= 1

// Returns each integer k with a probability in proportion to exp(-|k| / scale).
pub fn laplace(scale: Scale) -> Int uses Random {
  loop {
    magnitude = geometric(scale.numerator) / scale.denominator
    if Random.below(2) == 0 { return magnitude }

    // Zero would be twice as likely as it should be if both signs could give it.
    if magnitude != 0 { return -magnitude }
  }
}

// Returns each k from 0 up with a probability in proportion to exp(-k / scale). It draws k's
// remainder and quotient separately, so a large scale takes no longer than a small one.
fn geometric(scale: Int) -> Int {
  require scale >= 1

  var remainder = Random.below(scale)
  while not exp_chance(remainder, scale) { remainder = Random.below(scale) }

  var quotient = 0
  while exp_chance(1, 1) { quotient += 1 }

  quotient * scale + remainder
}

// Returns true with probability exp(-numerator / denominator).
fn exp_chance(numerator: Int, denominator: Int) -> Bool {
  require 0 <= numerator <= denominator and denominator >= 1

  var trial = 1
  while Random.below(denominator * trial) < numerator { trial += 1 }
  trial % 2 == 1
}
