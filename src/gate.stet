// A sparse vector gate, which tells analysts whether counts are over a threshold.
//
//     var gate = Gate(Policy { budget: 1_000_000, threshold: 100, cutoff: 3 })
//     answer = gate.ask("ann", 250) catch Closed { return }
//     spent = gate.ledger.spent_by("ann")
//
// This is Sparse, algorithm 2 in Dwork and Roth, "The Algorithmic Foundations of Differential
// Privacy". It runs in rounds. Each has its own noisy threshold and its own share of the budget,
// and ends with a positive answer.
pub module

import bytes { Bytes }
import ./ledger { Ledger, Millionths }
import ./threshold { NoisyThreshold }

// A comparison that skipped `ask` would be a free answer, even after the cutoff.
claim never uses NoisyThreshold.is_exceeded_by except [Gate.ask]
claim never uses threshold.draw except [Gate.new, Gate.ask]
claim never uses NoisyThreshold.move_to except [Gate.set_threshold]
claim never uses NoisyThreshold.to_saved except [Gate.to_saved]
claim never uses threshold.restore except [Gate.restore]

pub type Share = threshold.Share
pub type Cutoff = Int where it >= 1

// What the data steward sets. The gate closes after `cutoff` positive answers.
pub data Policy { budget: Millionths, threshold: Int, cutoff: Cutoff } where budget >= cutoff

// What one positive answer costs. It's rounded down, and what's left over is never spent.
pub fn Policy.share(self) -> Share {
  claim result * @cutoff <= @budget < (result + 1) * @cutoff

  @budget / @cutoff
}

pub type Answer = below | above

// The cutoff has been reached.
pub data Closed {}

// A Gate is unique because a copy could spend the same budget again. test/misuse.sh checks that.
pub unique type Gate {
  pub readonly policy: Policy,
  pub readonly ledger: Ledger,
  pub readonly positives: Int,
  noisy: NoisyThreshold,
}
  claim 0 <= @positives <= @policy.cutoff
  claim @ledger.budget == @policy.budget
  claim @ledger.total == @positives * @policy.share()

  // Counts are compared with the policy's threshold, give or take the noise.
  claim @noisy.threshold == @policy.threshold

  // The noise is sized for just what a positive answer is charged.
  claim @noisy.share == @policy.share()

  // Even a round that never gets its positive answer loses privacy, so the budget has room for it.
  claim if @positives < @policy.cutoff { @ledger.total + @noisy.share <= @policy.budget }

  // These also bind any method that's added later. None can change the budget or the cutoff, give
  // budget back, or replace the noise without a positive answer. Only one can change the threshold.
  claim every method {
    @policy.budget == old @policy.budget
      and @policy.cutoff == old @policy.cutoff
      and @positives >= old @positives
      and (@positives > old @positives or @noisy.has_noise_of(old @noisy))
  }

  claim every method except [set_threshold] { @policy.threshold == old @policy.threshold }

pub fn Gate.new(policy: Policy) -> Gate uses Random {
  claim result.policy == policy and result.positives == 0 and result.ledger.by_analyst.size == 0
  claim threshold.draw.calls.size == 1
  claim last threshold.draw(policy.threshold, _) returned first and identical(result.noisy, first)
  claim never panics except [noise.geometric, noise.exp_chance]

  noisy = threshold.draw(policy.threshold, policy.share())
  Gate { policy, ledger: Ledger(policy.budget), positives: 0, noisy }
}

pub fn Gate.is_closed(self) -> Bool { @positives == @policy.cutoff }

// Answers whether a query's true `count` is over the threshold, give or take the noise. It fails
// with Closed once the cutoff is reached. One person's data must change the count by at most 1.
pub fn Gate.ask(edit self, analyst: Str, count: Int) -> Answer fails Closed uses Random {
  claim @policy == old @policy

  // Every query is answered until the cutoff. After it, no count is even looked at.
  claim fails == (old @positives >= @policy.cutoff)
  claim if fails {
    identical(self, old self) and NoisyThreshold.is_exceeded_by never called
  }

  // The answer comes from one comparison, with the threshold that was drawn before this query.
  claim NoisyThreshold.is_exceeded_by.calls.size <= 1
  claim before NoisyThreshold.is_exceeded_by(noisy, compared) {
    identical(noisy, old @noisy) and compared == count
  }

  claim if succeeds {
    last NoisyThreshold.is_exceeded_by returned is_over and is_over == (result is :above)
  }

  // The threshold is redrawn after a positive answer, and at no other time.
  claim if succeeds and result is :above {
    threshold.draw.calls.size == 1
      and last threshold.draw(@policy.threshold, _) returned fresh
      and identical(@noisy, fresh)
  } else {
    threshold.draw never called and identical(@noisy, old @noisy)
  }

  // Only a positive answer costs anything, and only the analyst who asked pays.
  claim if succeeds {
    added = if result is :above { 1 } else { 0 }
    @positives == old @positives + added
      and @ledger.by_analyst.get(analyst)
        == (old @ledger).spent_by(analyst) + added * @policy.share()
  }

  claim every other: Text {
    other == analyst or @ledger.by_analyst.get(other) == (old @ledger).by_analyst.get(other)
  }

  claim Ledger.charge never failed

  // A panic would leave a query unanswered, and its message could hold the noisy threshold. The
  // sampler's counters can only overflow after a billion lucky draws in a row.
  claim never panics except [noise.geometric, noise.exp_chance]

  if @is_closed() { fail Closed {} }

  is_above = @noisy.is_exceeded_by(count)
  cost = if is_above { @policy.share() } else { 0 }
  @ledger.charge(analyst, cost) catch _ { panic("an open gate has a share left") }
  if not is_above { return :below }

  @positives += 1
  @noisy = threshold.draw(@policy.threshold, @policy.share())
  :above
}

// Sets the threshold for the queries that follow, and returns the one that it replaces. It's free
// because the round goes on with the same noise, just as if each count had moved the other way.
internal fn Gate.set_threshold(edit self, new_threshold: Int) -> Int uses nothing {
  claim @policy.threshold == new_threshold and result == old @policy.threshold
  claim @positives == old @positives and identical(@ledger, old @ledger)
  claim never panics

  previous = @policy.threshold
  @policy.threshold = new_threshold
  @noisy.move_to(new_threshold)
  previous
}

// All that a gate remembers, including its noisy threshold. It's only for a gate's file: anyone
// else could read the threshold from it, or restore it twice and spend the budget again.
internal data SavedGate { policy: Policy, ledger: Ledger, positives: Int, noisy_threshold: i128 }
  where 0 <= positives <= policy.cutoff
    and ledger.budget == policy.budget
    and ledger.total == positives * policy.share()

// A field's name is part of its bytes, and gates' files have always called this one "level".
SavedGate is Bytes {
  is_saved = true
  noisy_threshold as "level"
}

// Noise is an Int, so a noisy threshold that's any further from the plain one was never drawn.
internal fn SavedGate.has_possible_noise(self) -> Bool {
  plain = i128(@policy.threshold)
  plain + Int.min_value() <= @noisy_threshold <= plain + Int.max_value()
}

internal fn Gate.to_saved(self) -> SavedGate uses nothing {
  SavedGate {
    policy: @policy,
    ledger: @ledger,
    positives: @positives,
    noisy_threshold: @noisy.to_saved(),
  }
}

internal fn Gate.restore(take saved: SavedGate) -> Gate uses nothing {
  require saved.has_possible_noise()

  SavedGate { policy, ledger, positives, noisy_threshold } = take saved
  noisy = threshold.restore(policy.threshold, noisy_threshold, policy.share())
  Gate { policy, ledger, positives, noisy }
}

// Stopping and continuing a gate changes nothing about it.
pub proof fn restoring_changes_nothing(stopped: Gate) {
  claim identical(Gate.restore(stopped.to_saved()), stopped)
}
