// Replays a query log through a new gate, and prints the ledger.
import cli
import io
import ./gate { Cutoff, Gate, Policy }
import ./ledger { Millionths }
import ./query_log { InvalidLog }
import ./replay
import ./report

// Replays a query log through a sparse vector gate, and prints what each analyst spent.
data Options {
  log: cli.FileOrDash,  // CSV with the columns analyst and count, or - for standard input
  budget: Millionths,   // the privacy budget, in millionths of epsilon
  threshold: Int,       // a count that's over this gets a positive answer, give or take the noise
  cutoff: Cutoff,       // how many positive answers close the gate
  answers: Bool,        // also print each query's answer
} where budget >= cutoff, "--budget needs at least one millionth for each positive answer"

Options is cli.Cli { log as "LOG" }

fn main() -> u8 {
  options = cli.read<Options>("query-gate") catch e { return cli.report(e) }
  bytes = io.reader_or_stdin(options.log.path()).read_all() catch e {
    return io.report(2, "query-gate: {e}")
  }

  text = bytes.utf8() else return io.report(1, "query-gate: the log isn't UTF-8")
  queries = query_log.parse(text) catch InvalidLog(e) { return io.report(1, "query-gate: {e}") }

  policy = Policy { budget: options.budget, threshold: options.threshold, cutoff: options.cutoff }
  var replayed = Gate(policy)
  given = replay.run(edit replayed, queries)

  var output = if options.answers { report.answers(queries, given) + "\n" } else { "" }
  output.add(report.ledger(replayed, refused: queries.size - given.size))
  io.write_stdout(output) catch e { return io.report(3, "query-gate: output was lost: {e}") }

  0
}
