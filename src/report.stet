// The text that the command prints. A name comes last in its row, so that a long one doesn't widen
// all the others.
import unicode
import ./gate { Answer, Gate }
import ./query_log { Query }

// The queries that `given` has no answer for came after the gate had closed.
pub fn answers(queries: [Query], given: [Answer]) -> Text uses nothing {
  // Each query has a row, in order and with its own answer.
  claim last unicode.format_table returned formatted and result == formatted
  claim before unicode.format_table(listed, _) {
    listed.size == queries.size + 1 and every at, query in queries {
      listed[at + 1] == ["{query.line}", outcome_of(given, at), query.analyst]
    }
  }

  var rows: List<List<Text>> = [["line", "answer", "analyst"]]
  for at, query in queries {
    outcome = given.get(at)?.name else "refused"
    rows.push(["{query.line}", outcome, query.analyst])
  }

  unicode.format_table(rows, [:right])
}

pub fn ledger(gate: Gate, refused: Int) -> Text uses nothing {
  // Each of the ledger's analysts has a row, in order and with just what they spent.
  claim last unicode.format_table returned formatted and result.starts_with(formatted)
  claim before unicode.format_table(listed, _) {
    listed.size == gate.ledger.by_analyst.size + 1
      and every at, entry in gate.ledger.by_analyst.entry_list() {
        listed[at + 1] == ["{entry.value}", entry.key]
      }
  }

  var rows: List<List<Text>> = [["spent", "analyst"]]
  for analyst, spent in gate.ledger.by_analyst { rows.push(["{spent}", analyst]) }

  state = if gate.is_closed() { "closed" } else { "open" }
  unicode.format_table(rows, [:right])
    + "\nTotal spent: {gate.ledger.total} of {gate.ledger.budget} millionths of epsilon\n"
    + "Positive answers: {gate.positives} of {gate.policy.cutoff}, so the gate is {state}\n"
    + "Queries refused: {refused}\n"
}

pub fn threshold_change(current: Int, previous: Int) -> Text uses nothing {
  "Threshold: {current}, was {previous}\n"
}

spec fn outcome_of(given: [Answer], at: Int) -> Str {
  if at < 0 or at >= given.size {
    "refused"
  } else if given[at] is :above {
    "above"
  } else {
    "below"
  }
}

// Gates that differ only in their noisy thresholds get the same report.
pub proof fn ledger_hides_the_threshold(one: Gate, other: Gate, refused: Int) {
  require one.policy == other.policy and one.positives == other.positives
  require identical(one.ledger, other.ledger)

  claim ledger(one, refused) == ledger(other, refused)
}

// Logs that differ only in their true counts get the same list, if they got the same answers.
pub proof fn answers_hide_the_counts(one: [Query], other: [Query], given: [Answer]) {
  require one.size == other.size
  require every at in 0..one.size {
    one[at].line == other[at].line and one[at].analyst == other[at].analyst
  }

  claim answers(one, given) == answers(other, given)
}
