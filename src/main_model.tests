// Compares the command's reports with a simple model's, and with each other, on generated logs.
// There's no noise here. src/privacy.tests checks that a kept gate keeps its noise, even through a
// change of threshold.
import server/scenarios { CommandResult, run_command }
import ./main { answers_in, run_rows, with_tool }

// This is so large that there's no noise.
const budget = Int.max_value()

type Analyst = ann | bo | cy
type Distance = Int where -2 <= it <= 2
type SmallCutoff = Int where 1 <= it <= 4
type Distances = List<(Analyst, Distance)> where it.size <= 12

fn queries_near(center: Int, distances: Distances) -> List<(Analyst, Int)> {
  distances.map(((analyst, distance)) => (analyst, center + distance))
}

fn rows_of(queries: [(Analyst, Int)]) -> List<Text> {
  queries.map(((analyst, count)) => "{analyst},{count}")
}

// A gate and its report, written from the spec. It shares no code with the program.
type Model {
  threshold: Int,
  cutoff: SmallCutoff,
  positives: Int = 0,
  spent: Map<Text, Int> = Map(),
}

// Returns the report of one run with --answers, without its padding.
fn Model.run(edit self, queries: [(Analyst, Int)], new_threshold: Int? = none) -> Text {
  var last_line = ""
  if new_threshold is some(wanted) {
    last_line = "Threshold: {wanted}, was {@threshold}\n"
    @threshold = wanted
  }

  share = budget / @cutoff
  var answers = "line answer analyst\n", refusals = 0
  for at, (analyst, count) in queries {
    if @positives == @cutoff {
      answers.add("{at + 2} refused {analyst}\n")
      refusals += 1
    } else if count > @threshold {
      answers.add("{at + 2} above {analyst}\n")
      @spent.get_or_insert(analyst.name, 0) += share
      @positives += 1
    } else {
      answers.add("{at + 2} below {analyst}\n")
      _ = @spent.get_or_insert(analyst.name, 0)
    }
  }

  state = if @positives == @cutoff { "closed" } else { "open" }
  "{answers}\nspent analyst\n"
    + @spent.map((analyst, amount) => "{amount} {analyst}\n").join("")
    + "\nTotal spent: {@positives * share} of {budget} millionths of epsilon\n"
    + "Positive answers: {@positives} of {@cutoff}, so the gate is {state}\n"
    + "Queries refused: {refusals}\n{last_line}"
}

fn unpadded_report(result: CommandResult) -> Text {
  expect result.exit_code == 0 and result.stderr == ""
  result.stdout.lines().map(line => line.words().list().join(" ") + "\n").join("")
}

test "the whole report matches a simple model" (
  distances: Distances,
  threshold: i32,
  cutoff: SmallCutoff,
) with scenarios {
  queries = queries_near(threshold, distances)
  var model = Model { threshold, cutoff }
  expected = model.run(queries)

  with_tool(() => {
    options = "--budget {budget} --threshold {threshold} --cutoff {cutoff} --answers"
    expect unpadded_report(run_rows(rows_of(queries), options)) == expected
  })
}

type Runs = List<(Distance?, Distances)> where it.size <= 5

test "runs that change the threshold match a simple model" (runs: Runs, cutoff: SmallCutoff)
    with scenarios {
  with_tool(() => {
    expect run_command("--gate g --budget {budget} --threshold 0 --cutoff {cutoff}").exit_code == 0
    var model = Model { threshold: 0, cutoff }
    for (change, distances) in runs {
      queries = queries_near(0, distances)
      var options = "--gate g --answers"
      if change is some(wanted) { options.add(" --new-threshold {wanted}") }
      expect unpadded_report(run_rows(rows_of(queries), options)) == model.run(queries, change)
    }
  })
}

type Days = List<Distances> where it.size <= 4

test "several logs are answered as one joined log is" (days: Days, cutoff: SmallCutoff)
    with scenarios {
  options = "--budget {budget} --threshold 0 --cutoff {cutoff}"
  with_tool(() => {
    expect run_command("--gate g {options}").exit_code == 0
    var joined = List<Text>(), answers = List<Text>()
    for distances in days {
      rows = rows_of(queries_near(0, distances))
      joined.extend(rows)
      answers.append(answers_in(run_rows(rows, "--gate g --answers")))
    }

    expect answers == answers_in(run_rows(joined, "{options} --answers"))
    expect run_command("--gate g").stdout.cut_text("Queries refused").0
      == run_rows(joined, options).stdout.cut_text("Queries refused").0
  })
}
