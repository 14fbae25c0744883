import clock { FakeRandom }

with Random = FakeRandom.new()

// No noise that will ever be drawn can carry these across a threshold near 0.
pub const far_above = 1_000_000_000_000
pub const far_below = -far_above

test "positive answers cost a share each, until the cutoff closes the gate" {
  var gate = Gate(Policy { budget: 1_000_001, threshold: 100, cutoff: 2 })
  expect gate.ask("cy", far_below) == :below
  expect gate.ledger.total == 0
  expect gate.ask("ann", far_above) == :above
  expect not gate.is_closed()
  expect gate.ask("bo", far_above) == :above
  expect gate.is_closed()

  expect gate.ask("di", each(far_below, far_above)) fails Closed {}
  expect gate.ledger.by_analyst == Map.of_pairs([("cy", 0), ("ann", 500_000), ("bo", 500_000)])
  expect gate.ledger.total == 1_000_000
}

test "a gate stays open and free through many answers below the threshold" {
  var gate = Gate(Policy { budget: 1, threshold: 0, cutoff: 1 })
  for _ in 0..10_000 { expect gate.ask("ann", far_below) == :below }
  expect gate.ledger.total == 0

  expect gate.ask("ann", far_above) == :above
  expect gate.ledger.total == 1 and gate.is_closed()
}

type Analyst = ann | bo | cy
type SmallCutoff = Int where 1 <= it <= 6

test "matches a simple model" (queries: List<(Analyst, Bool)>, cutoff: SmallCutoff, spare: u32) {
  budget = cutoff + spare
  var gate = Gate(Policy { budget, threshold: 0, cutoff }), payers = List<Analyst>()
  for (analyst, is_high) in queries {
    count = if is_high { far_above } else { far_below }
    if payers.size == cutoff {
      expect gate.ask(analyst.name, count) fails Closed {}
    } else if is_high {
      expect gate.ask(analyst.name, count) == :above
      payers.push(analyst)
    } else {
      expect gate.ask(analyst.name, count) == :below
    }
  }

  for analyst in Analyst.all {
    paid = payers.count(payer => payer == analyst) * (budget / cutoff)
    expect gate.ledger.spent_by(analyst.name) == paid
  }

  expect gate.ledger.total == gate.ledger.by_analyst.values().sum()
  expect gate.ledger.total <= budget
}

test "a restored gate has the same policy, ledger and noisy threshold" {
  var stopped = Gate(Policy { budget: 3, threshold: 0, cutoff: 3 })
  expect stopped.ask("cy", far_below) == :below
  expect stopped.ask("ann", far_above) == :above

  draws = Random.below.calls.size
  restored = Gate.restore(stopped.to_saved())
  expect Random.below.calls.size == draws
  expect restored.policy == stopped.policy and restored.positives == 1
  expect restored.ledger.by_analyst.keys() == ["cy", "ann"] and restored.ledger == stopped.ledger
  expect restored.noisy.to_saved() == stopped.noisy.to_saved()
  expect restored.noisy.share == 1
}

test "a change of threshold moves the noisy one by just as much, and draws nothing" (
  first: Int,
  changes: List<Int>,
) {
  var changed = Gate(Policy { budget: 3, threshold: first, cutoff: 3 }), current = first
  noise = changed.noisy.to_saved() - first
  draws = Random.below.calls.size
  for next in changes + [Int.max_value(), Int.min_value(), Int.max_value(), first, first] {
    expect changed.set_threshold(next) == current
    expect changed.policy == Policy { budget: 3, threshold: next, cutoff: 3 }
    expect changed.noisy.to_saved() - next == noise
    current = next
  }

  expect Random.below.calls.size == draws
}
