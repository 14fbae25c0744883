// The text that the command prints. A name comes last in its row, so that a long one doesn't widen
// all the others.
import unicode
import ./gate { Answer, Gate }
import ./query_log { Query }

// The queries that `given` has no answer for came after the gate had closed.
pub fn answers(queries: [Query], given: [Answer]) -> Text uses nothing {
  var rows: List<List<Text>> = [["line", "answer", "analyst"]]
  for at, query in queries {
    outcome = given.get(at)?.name else "refused"
    rows.push(["{query.line}", outcome, query.analyst])
  }

  unicode.format_table(rows, [:right])
}

pub fn ledger(replayed: Gate, refused: Int) -> Text uses nothing {
  var rows: List<List<Text>> = [["spent", "analyst"]]
  for analyst, spent in replayed.ledger.by_analyst { rows.push(["{spent}", analyst]) }

  state = if replayed.is_closed() { "closed" } else { "open" }
  unicode.format_table(rows, [:right])
    + "\nTotal spent: {replayed.ledger.total} of {replayed.ledger.budget} millionths of epsilon\n"
    + "Positive answers: {replayed.positives} of {replayed.policy.cutoff}, so the gate is {state}\n"
    + "Queries refused: {refused}\n"
}
