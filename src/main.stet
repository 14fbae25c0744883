// Replays a query log through a new gate or a kept one, and prints the ledger.
import cli
import io
import ./gate { Answer, Cutoff, Gate, Policy }
import ./gate_file { Damaged }
import ./ledger { Millionths }
import ./query_log { InvalidLog, Query }
import ./replay
import ./report

// Replays a query log through a sparse vector gate, and prints what each analyst spent.
// It needs LOG, --budget, --threshold and --cutoff. With --gate, LOG is optional:
// all three of those options make a new gate in FILE, and none of them continues it.
data Options {
  log: cli.FileOrDash?,  // CSV with the columns analyst and count, or - for standard input
  gate: cli.File?,       // the private file that keeps the gate from one run to the next
  budget: Millionths?,   // the privacy budget, in millionths of epsilon
  threshold: Int?,       // a count that's over this gets a positive answer, give or take the noise
  cutoff: Cutoff?,       // how many positive answers close the gate
  new_threshold: Int?,   // change a continued gate's threshold, before LOG is answered
  answers: Bool,         // also print each query's answer
}

Options is cli.Cli { log as "LOG", gate as "--gate FILE" }

// Which gate answers the log.
type Source = unkept(Policy) | create(Path, Policy) | resume(Path, new_threshold: Int?)

fn Options.source(self) -> Source fails cli.Error {
  if @gate is some(file) and @budget is none and @threshold is none and @cutoff is none {
    return :resume(file.path(), @new_threshold)
  }

  if @new_threshold is not none {
    fail wrong_usage("--new-threshold needs --gate, and none of --budget, --threshold and --cutoff")
  }

  if @gate is some(file) { return :create(file.path(), @policy()) }

  policy = @policy()
  if @log is none { fail wrong_usage("too few arguments for LOG: expected 1") }
  :unkept(policy)
}

fn Options.policy(self) -> Policy fails cli.Error {
  budget = @budget else fail wrong_usage("--budget is needed")
  threshold = @threshold else fail wrong_usage("--threshold is needed")
  cutoff = @cutoff else fail wrong_usage("--cutoff is needed")
  if budget < cutoff {
    fail wrong_usage("--budget needs at least one millionth for each positive answer")
  }

  Policy { budget, threshold, cutoff }
}

fn wrong_usage(message: LogLine) -> cli.Error { cli.invalid("query-gate", message) }

// The ways that a run can fail. A wrong option is left to cli.report, which exits with 2.
table Exit        | code: u8 {
  invalid_log     | 1
  unreadable_log  | 2
  wrong_gate_name | 2
  output_lost     | 3
  unusable_gate   | 4
}

fn exit_with(exit: Exit, reason: LogLine) -> u8 { io.report(exit.code, "query-gate: {reason}") }

fn main() -> u8 {
  // There's one gate, and its policy is what the steward asked for.
  claim Gate.new.calls.size <= 1
  claim before Gate.new(policy) {
    any cli.read<Options>(_, _, _, _, _) returned options {
      options.budget == policy.budget
        and options.threshold == policy.threshold
        and options.cutoff == policy.cutoff
    }
  }

  // The whole log goes through it once, and it's asked nothing else. An update that starts over
  // reads the gate again.
  claim before query_log.parse(text) { last io.Reader.read_all returned log and text.bytes == log }
  claim before answer_all(_, queries) {
    (last query_log.parse returned logged and queries == logged)
      or (has_no_log() and queries.is_empty())
  }

  claim answer_all.calls.size <= 1
  claim never uses Gate.ask except [replay.run]
  claim never uses replay.run except [answer_all]
  claim never uses Gate.set_threshold except [answer_all]

  // The gate is kept just when the steward says so, and is continued if there's no policy.
  claim before answer_all(source, _) {
    any cli.read<Options>(_, _, _, _, _) returned options {
      (source is :unkept(_)) == (options.gate is none)
        and (source is :resume(_, _)) == (options.budget is none)
        and new_threshold_of(source) == options.new_threshold
    }
  }

  // A valid log always gets its report, unless a gate's file fails. The report is about that
  // replay.
  claim never panics except [noise.geometric, noise.exp_chance]
  claim after query_log.parse(_) returned _ { io.write_stdout called or answer_all failed _ }
  claim (result == 0) == io.write_stdout returned _
  claim before report.answers(queries, given) {
    any answer_all(_, asked) returned outcome { queries == asked and given == outcome.answers }
  }

  claim before report.ledger(reported, refused) {
    any answer_all(_, queries) returned outcome {
      identical(reported, outcome.gate) and refused == queries.size - outcome.answers.size
    }
  }

  claim before report.threshold_change(current, previous) {
    any answer_all(_, _) returned outcome {
      current == outcome.gate.policy.threshold and previous == outcome.previous_threshold
    }
  }

  // Nothing else is printed, apart from help, errors and the notice of a long wait for a turn.
  claim io.write_stdout.calls.size <= 1
  claim before io.write_stdout(output) { is_the_report(output) }
  claim never uses Stdout except [io.write_stdout, cli.read, cli.report]
  claim never uses Log except [io.report, cli.report, io.save_new_private, io.update_private]
  claim before io.report(_, _) {
    not query_log.parse returned _ or answer_all failed _ or io.write_stdout failed _
  }

  options = cli.read<Options>("query-gate") catch e { return cli.report(e) }
  source = options.source() catch e { return cli.report(e) }

  // The log is read first, so that a slow pipe doesn't hold up the gate's other users.
  queries = read_log(options.log) catch e {
    return match e {
      io.Error(error) => exit_with(:unreadable_log, "{error}")
      NotUtf8(_) => exit_with(:invalid_log, "the log isn't UTF-8")
      InvalidLog(invalid) => exit_with(:invalid_log, "{invalid}")
    }
  }

  outcome = answer_all(source, queries) catch e {
    return match e {
      Damaged(damage) => exit_with(:unusable_gate, "{damage}")
      io.Error(error) if is_wrong_name(source, error) => exit_with(:wrong_gate_name, "{error}")
      io.Error(error) => exit_with(:unusable_gate, "the gate can't be read or saved: {error}")
    }
  }

  output = whole_report(queries, outcome, has_answers: options.answers)
  io.write_stdout(output) catch e { return exit_with(:output_lost, "output was lost: {e}") }

  0
}

type NotUtf8 {}

// A run with no log has no queries.
fn read_log(log: cli.FileOrDash?) -> List<Query> {
  file = log else return []
  bytes = io.reader_or_stdin(file.path()).read_all()
  query_log.parse(bytes.utf8() else fail NotUtf8 {})
}

// What a run did.
type Outcome {
  gate: Gate,                       // as the run left it
  answers: List<Answer>,            // one for each query, until the gate closed
  previous_threshold: Int? = none,  // if the run set a new one
}

// Makes or continues the gate, sets any new threshold, and then asks the queries. A kept gate has
// been saved by the time that this returns.
fn answer_all(source: Source, queries: [Query]) -> Outcome {
  claim if source is :unkept(_) { succeeds and replay.run.calls.size == 1 }

  // Each replay is of all the queries, on a gate of its own.
  claim before replay.run(replayed, asked) {
    asked == queries
      and if source is :resume(_, some(wanted)) {
        last Gate.set_threshold(changed, _) returned _
          and identical(replayed, changed)
          and replayed.policy.threshold == wanted
          and every_read_was_changed()
      } else if source is :resume(_, none) {
        gate_file.was_just_read(replayed)
      } else {
        any Gate.new(_) returned made { identical(replayed, made) }
      }
  }

  claim before replay.run(_, _) {
    replay.run.calls.size < Gate.new.calls.size + Gate.restore.calls.size
  }

  claim if source is :resume(_, _) { Gate.new never called }

  // The threshold is changed only on request, in the gate that's in the file.
  claim before Gate.set_threshold(changed, wanted) {
    gate_file.was_just_read(changed) and new_threshold_of(source) == wanted
  }

  // It's changed just once for each time that the gate is read, even if the update starts over.
  claim before Gate.set_threshold(_, _) { Gate.set_threshold.calls.size < Gate.restore.calls.size }
  claim before Gate.restore(_) { new_threshold_of(source) is none or every_read_was_changed() }

  claim if succeeds {
    if new_threshold_of(source) is some(wanted) {
      result.gate.policy.threshold == wanted
        and last Gate.restore(saved) returned _
        and result.previous_threshold == saved.policy.threshold
    } else {
      result.previous_threshold is none
    }
  }

  // With no queries and no change, a gate that exists is only read.
  spec only_reads = source is :resume(_, none) and queries.is_empty()

  claim if only_reads {
    io.update_private never called and io.save_new_private never called
  }

  claim if succeeds and only_reads {
    gate_file.was_just_read(result.gate) and result.answers.is_empty()
  }

  // Otherwise what's returned is a replay's outcome, and it has been saved if the gate is kept.
  claim if succeeds and not only_reads {
    any replay.run(replayed, _) returned given {
      identical(result.gate, replayed) and result.answers == given
    }
  }

  claim if succeeds and not only_reads and source is not :unkept(_) {
    gate_file.was_saved(result.gate)
  }

  match source {
    :unkept(policy) => {
      var gate = Gate(policy)
      answers = replay.run(edit gate, queries)
      Outcome { gate, answers }
    }
    :create(path, policy) => {
      (made, answers) = gate_file.create(path, policy, analysts_in(queries), (edit gate) => {
        replay.run(edit gate, queries)
      })

      Outcome { gate: made, answers }
    }
    :resume(path, new_threshold) => resume(path, new_threshold, queries)
  }
}

fn resume(path: Path, new_threshold: Int?, queries: [Query]) -> Outcome {
  if new_threshold is none and queries.is_empty() {
    return Outcome { gate: gate_file.load(path), answers: [] }
  }

  analysts = analysts_in(queries)
  (updated, (previous_threshold, answers)) = gate_file.update(path, analysts, (edit gate) => {
    previous: Int? = if new_threshold is some(wanted) { gate.set_threshold(wanted) } else { none }
    (previous, replay.run(edit gate, queries))
  })

  Outcome { gate: updated, answers, previous_threshold }
}

fn analysts_in(queries: [Query]) -> Set<Str> {
  var analysts = Set<Str>()
  for query in queries { analysts.add(query.analyst) }
  analysts
}

// Whether the steward asked to make a gate that exists, or to continue one that doesn't.
fn is_wrong_name(source: Source, error: io.Error) -> Bool {
  match source {
    :create(_, _) => error.reason is :exists
    :resume(_, _) => error.reason is :missing
    :unkept(_) => false
  }
}

fn whole_report(queries: [Query], outcome: Outcome, has_answers: Bool) -> Text {
  var output = if has_answers { report.answers(queries, outcome.answers) + "\n" } else { "" }
  output.add(report.ledger(outcome.gate, refused: queries.size - outcome.answers.size))
  if outcome.previous_threshold is some(previous) {
    output.add(report.threshold_change(outcome.gate.policy.threshold, previous))
  }

  output
}

// The ledger, after the answers if they were asked for, and before any change of threshold.
spec fn is_the_report(output: [u8]) -> Bool {
  any cli.read<Options>(_, _, _, _, _) returned options {
    if options.new_threshold is none {
      is_report_ending_with(output, options.answers, [])
    } else {
      last report.threshold_change returned change
        and is_report_ending_with(output, options.answers, change.bytes)
    }
  }
}

// Whether the output is just the answers, if it should have them, then the ledger, and then
// `ending`.
spec fn is_report_ending_with(output: [u8], has_answers: Bool, ending: [u8]) -> Bool {
  last report.ledger returned ledger
    and if has_answers {
      last report.answers returned answers
        and output == answers.bytes + ['\n'] + ledger.bytes + ending
    } else {
      output == ledger.bytes + ending
    }
}

// Whether a threshold has been set since each time that a gate was read from its file.
spec fn every_read_was_changed() -> Bool {
  after Gate.restore(_) returned _ { Gate.set_threshold called }
}

spec fn new_threshold_of(source: Source) -> Int? {
  if source is :resume(_, new_threshold) { new_threshold } else { none }
}

spec fn has_no_log() -> Bool {
  any cli.read<Options>(_, _, _, _, _) returned options { options.log is none }
}
