// Sends a log's queries through a gate.
import ./gate { Answer, Closed, Gate }
import ./query_log { Query }

// Returns the answers in order. There are fewer answers than queries if the gate closes first.
pub fn run(edit replayed: Gate, queries: [Query]) -> List<Answer> uses Random {
  claim replayed.policy == old replayed.policy
  claim result.size <= queries.size
  claim result.size == queries.size or replayed.is_closed()

  // Every positive answer that's returned has been paid for.
  claim replayed.positives == old replayed.positives + result.count(answer => answer is :above)

  var answers = List<Answer>()
  for query in queries {
    answers.push(replayed.ask(query.analyst, query.count) catch Closed { break })
  }

  answers
}
