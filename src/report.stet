// The text that the command prints. A name comes last in its row, so that a long one doesn't widen
// all the others.
import unicode
import ./gate { Gate }

pub fn ledger(replayed: Gate) -> Text uses nothing {
  var rows: List<List<Text>> = [["spent", "analyst"]]
  for analyst, spent in replayed.ledger.by_analyst { rows.push(["{spent}", analyst]) }

  state = if replayed.is_closed() { "closed" } else { "open" }
  unicode.format_table(rows, [:right])
    + "\nTotal spent: {replayed.ledger.total} of {replayed.ledger.budget} millionths of epsilon\n"
    + "Positive answers: {replayed.positives} of {replayed.policy.cutoff}, so the gate is {state}\n"
}
