// Sends a log's queries through a gate.
import ./gate { Answer, Closed, Gate }
import ./query_log { Query }

// Returns the answers in order. There are fewer answers than queries if the gate closes first.
pub fn run(edit gate: Gate, queries: [Query]) -> List<Answer> uses Random {
  claim gate.policy == old gate.policy
  claim result.size <= queries.size
  claim result.size == queries.size or gate.positives == gate.policy.cutoff

  // The gate is asked each query once, in order, and just as it was logged. Even rounding a count
  // would let one person move it by more than the noise is sized for.
  claim before Gate.ask(_, analyst, count) {
    next = Gate.ask.calls.size
    next < queries.size and analyst == queries[next].analyst and count == queries[next].count
  }

  // The answers are the gate's own, and none is left out.
  claim result == Gate.ask.calls.filter_map(call => call.result)

  // Every positive answer that's returned has been paid for, by the analyst who asked.
  claim gate.positives == old gate.positives + result.count(answer => answer is :above)
  claim every analyst: Text {
    gate.ledger.spent_by(analyst)
      == (old gate).ledger.spent_by(analyst)
        + owed_by(analyst, queries, result, gate.policy.share())
  }

  var answers = List<Answer>()
  for at, query in queries {
    invariant answers.size == at and Gate.ask.calls.size == at

    answers.push(gate.ask(query.analyst, query.count) catch Closed { break })
  }

  answers
}

// One share for each of the analyst's queries that got a positive answer.
spec fn owed_by(analyst: Str, queries: [Query], answers: [Answer], share: Int) -> Int {
  answer = answers.last() else return 0
  at = answers.size - 1
  is_owed = answer is :above and at < queries.size and queries[at].analyst == analyst
  owed_by(analyst, queries, answers[..at], share) + if is_owed { share } else { 0 }
}
