import clock { FakeRandom }
import ./gate { Policy }

with Random = FakeRandom.new()

test "with next to no noise, a difference of 1 in a count decides its answer" {
  threshold = each(-17, 0, 1234, Int.max_value() - 1)
  var gate = Gate(Policy { budget: Int.max_value(), threshold, cutoff: 2 })
  queries = [
    Query { line: 2, analyst: "ann", count: threshold },
    Query { line: 3, analyst: "bo", count: threshold + 1 },
    Query { line: 4, analyst: "bo", count: threshold - 1 },
    Query { line: 5, analyst: "Bo", count: threshold + 1 },
    Query { line: 6, analyst: "cy", count: threshold + 1 },
  ]

  expect run(edit gate, queries) == [:below, :above, :below, :above]
  share = Int.max_value() / 2
  expect gate.ledger.by_analyst == Map.of_pairs([("ann", 0), ("bo", share), ("Bo", share)])
  expect run(edit gate, queries).is_empty()
}
