// Replays a query log through a new gate, and prints the ledger.
import cli
import io
import ./gate { Cutoff, Gate, Policy }
import ./ledger { Millionths }
import ./query_log { InvalidLog }
import ./replay
import ./report

// Replays a query log through a sparse vector gate, and prints what each analyst spent.
data Options {
  log: cli.FileOrDash,  // CSV with the columns analyst and count, or - for standard input
  budget: Millionths,   // the privacy budget, in millionths of epsilon
  threshold: Int,       // a count that's over this gets a positive answer, give or take the noise
  cutoff: Cutoff,       // how many positive answers close the gate
  answers: Bool,        // also print each query's answer
} where budget >= cutoff, "--budget needs at least one millionth for each positive answer"

Options is cli.Cli { log as "LOG" }

fn main() -> u8 {
  // There's one gate, and its policy is what the steward asked for.
  claim Gate.new.calls.size <= 1
  claim before Gate.new(policy) {
    any cli.read<Options>(_, _, _, _, _) returned options {
      policy.budget == options.budget
        and policy.threshold == options.threshold
        and policy.cutoff == options.cutoff
    }
  }

  // The whole log goes through it once, and it's asked nothing else.
  claim before query_log.parse(text) { last io.Reader.read_all returned log and text.bytes == log }
  claim before replay.run(_, queries) { last query_log.parse returned logged and queries == logged }
  claim replay.run.calls.size <= 1
  claim never uses Gate.ask except [replay.run]

  // A valid log always gets its report, which is about that replay.
  claim never panics except [noise.geometric, noise.exp_chance]
  claim after query_log.parse(_) returned _ { io.write_stdout called }
  claim (result == 0) == io.write_stdout returned _
  claim before report.answers(queries, given) {
    any replay.run(_, asked) returned answers { queries == asked and given == answers }
  }

  claim before report.ledger(reported, refused) {
    any replay.run(asked, queries) returned given {
      identical(reported, asked) and refused == queries.size - given.size
    }
  }

  // Nothing else is printed, apart from help and errors.
  claim io.write_stdout.calls.size <= 1
  claim before io.write_stdout(output) { is_the_report(output) }
  claim never uses Stdout except [io.write_stdout, cli.read, cli.report]
  claim never uses Log except [io.report, cli.report]
  claim before io.report(_, _) { not query_log.parse returned _ or io.write_stdout failed _ }

  options = cli.read<Options>("query-gate") catch e { return cli.report(e) }
  bytes = io.reader_or_stdin(options.log.path()).read_all() catch e {
    return io.report(2, "query-gate: {e}")
  }

  text = bytes.utf8() else return io.report(1, "query-gate: the log isn't UTF-8")
  queries = query_log.parse(text) catch InvalidLog(e) { return io.report(1, "query-gate: {e}") }

  policy = Policy { budget: options.budget, threshold: options.threshold, cutoff: options.cutoff }
  var replayed = Gate(policy)
  given = replay.run(edit replayed, queries)

  var output = if options.answers { report.answers(queries, given) + "\n" } else { "" }
  output.add(report.ledger(replayed, refused: queries.size - given.size))
  io.write_stdout(output) catch e { return io.report(3, "query-gate: output was lost: {e}") }

  0
}

// The ledger, after the answers if they were asked for.
spec fn is_the_report(output: [u8]) -> Bool {
  any cli.read<Options>(_, _, _, _, _) returned options {
    last report.ledger returned ledger
      and if options.answers {
        last report.answers returned answers and output == answers.bytes + ['\n'] + ledger.bytes
      } else {
        output == ledger.bytes
      }
  }
}
