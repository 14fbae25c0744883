// These tests run the real main on a simulated machine.
import server/scenarios { CommandResult, run_command, start_command }

// The counts are so far from a threshold of 5000 that noise won't change an answer.
const log = "analyst,count\ncy,10\nann,9000\nbo,9000\ncy,20\nann,9000\ndi,9000\n"

fn with_tool(scene: fn()) {
  scenarios.run(main, autostart: false, files: [("log.csv", log)], scene)
}

fn printed(lines: Str) -> CommandResult { CommandResult { stdout: "{lines}\n" } }

fn refused(exit_code: u8, message: Str) -> CommandResult {
  CommandResult { exit_code, stderr: "query-gate: {message}\n" }
}

test "the ledger stops at the cutoff" with scenarios {
  with_tool(() => {
    expect run_command("log.csv --budget 1000000 --threshold 5000 --cutoff 3") == printed("""
       spent  analyst
           0  cy
      666666  ann
      333333  bo

      Total spent: 999999 of 1000000 millionths of epsilon
      Positive answers: 3 of 3, so the gate is closed
      Queries refused: 1
      """)
  })
}

test "--answers lists every query, and no count" with scenarios {
  with_tool(() => {
    expect run_command("log.csv --budget 1000000 --threshold 5000 --cutoff 2 --answers")
      == printed("""
        line  answer   analyst
           2  below    cy
           3  above    ann
           4  above    bo
           5  refused  cy
           6  refused  ann
           7  refused  di

         spent  analyst
             0  cy
        500000  ann
        500000  bo

        Total spent: 1000000 of 1000000 millionths of epsilon
        Positive answers: 2 of 2, so the gate is closed
        Queries refused: 3
        """)
  })
}

test "a log with no queries spends nothing" with scenarios {
  with_tool(() => {
    expect run_command("- --budget 5 --threshold -3 --cutoff 2", input: "analyst,count\n")
      == printed("""
        spent  analyst

        Total spent: 0 of 5 millionths of epsilon
        Positive answers: 0 of 2, so the gate is open
        Queries refused: 0
        """)
  })
}

test "a name can't forge a row of the ledger" with scenarios {
  input = "analyst,count\n\"ann\n    7  bo\",0\n"
  with_tool(() => {
    result = run_command("- --budget 1000000 --threshold 5000 --cutoff 1", input: input)
    expect result.stdout.starts_with("spent  analyst\n    0  ann\u{FFFD}    7  bo\n\n")
  })
}

test "a bad log gets no answers, and its counts aren't repeated" with scenarios {
  options = "--budget 1 --threshold 0 --cutoff 1"
  with_tool(() => {
    expect run_command("- {options}", input: "{log}bo,41.5\n")
      == refused(1, "line 8: the count isn't a whole number that fits in 64 bits")
    expect run_command("- {options}", input: "{log}bo,41,500\n")
      == refused(1, "line 8: a row has a different number of cells than the header")
    expect run_command("- {options}", input: "{log},41\n")
      == refused(1, "line 8: the analyst is blank")
    expect run_command("- {options}", input: "ann,41\n")
      == refused(1, "line 1: the header needs the columns analyst and count")
    expect run_command("- {options}", input: [0xff]) == refused(1, "the log isn't UTF-8")
    expect run_command("gone.csv {options}") == refused(2, "\"gone.csv\": no such file or folder")
  })
}

test "ditto marks for an analyst don't get a count printed" with scenarios {
  input = "analyst,count\nann,212\n\",4810\n\",37\n"
  with_tool(() => {
    expect run_command("- --budget 1000000 --threshold 5000 --cutoff 1", input: input)
      == refused(1, "line 3: a quote in the analyst's name runs on into another row")
  })
}

// Nothing else in these logs or their reports has a 7 in it.
test "no two stray quotes get a count printed" with scenarios {
  input = each(
    "analyst,count\nann,77\nbo,77\ncy,77\n",
    "count,analyst\r\n77,ann\r\n77,bo\r\n",
    "note,analyst,count\na,ann,77\nb,bo,77\n",
  )
  with_tool(() => {
    for second in 0..=input.size {
      for first in 0..=second {
        var damaged = copy input
        damaged.insert(second, "\"")
        damaged.insert(first, "\"")
        result = run_command("- --budget 1 --threshold 0 --cutoff 1 --answers", input: damaged)
        expect not (result.stdout + result.stderr).has('7')
      }
    }
  })
}

test "a policy that can't work is refused" with scenarios {
  (options, complaint) = each(
    ("--budget 2 --threshold 0 --cutoff 3", "--budget needs at least one millionth"),
    ("--budget 0 --threshold 0 --cutoff 1", "--budget needs at least one millionth"),
    ("--budget 0.5 --threshold 0 --cutoff 1", "--budget"),
    ("--budget 2 --threshold 0 --cutoff 0", "--cutoff"),
    ("--budget 2 --cutoff 1", "--threshold"),
  )
  with_tool(() => {
    result = run_command("log.csv {options}")
    expect result.exit_code == 2 and result.stdout == ""
    expect result.stderr.lines()[0].contains(complaint)
  })
}

test "a report that can't be written isn't a success" with scenarios {
  with_tool(() => {
    tool = start_command("- --budget 1000000 --threshold 5000 --cutoff 3")
    tool.close_output()
    tool.type_text(log)
    tool.close_input()
    expect tool.wait_for_exit(1s) == 3
    expect tool.stderr().starts_with("query-gate: output was lost: ")
  })
}

type Analyst = ann | bo | cy
type Distance = Int where -2 <= it <= 2
type SmallCutoff = Int where 1 <= it <= 4
type Queries = List<(Analyst, Distance)> where it.size <= 12

// The budget is so large that there's no noise, and each count is within 2 of the threshold.
test "the whole report matches a simple model" (
  queries: Queries,
  threshold: i32,
  cutoff: SmallCutoff,
) with scenarios {
  budget = Int.max_value()
  share = budget / cutoff
  var input = "analyst,count\n", listed = "line answer analyst\n"
  var answered = List<Analyst>(), payers = List<Analyst>()
  for at, (analyst, distance) in queries {
    input.add("{analyst},{Int(threshold) + distance}\n")
    answer = if payers.size == cutoff {
      "refused"
    } else if distance > 0 {
      "above"
    } else {
      "below"
    }

    listed.add("{at + 2} {answer} {analyst}\n")
    if answer != "refused" { answered.push(analyst) }
    if answer == "above" { payers.push(analyst) }
  }

  rows = Set.of(answered).map(analyst => {
    "{payers.count(payer => payer == analyst) * share} {analyst}\n"
  })

  state = if payers.size == cutoff { "closed" } else { "open" }
  expected = "{listed}\nspent analyst\n{rows.join("")}\n"
    + "Total spent: {payers.size * share} of {budget} millionths of epsilon\n"
    + "Positive answers: {payers.size} of {cutoff}, so the gate is {state}\n"
    + "Queries refused: {queries.size - answered.size}\n"

  with_tool(() => {
    options = "--budget {budget} --threshold {threshold} --cutoff {cutoff} --answers"
    result = run_command("- {options}", input: input)
    expect result.exit_code == 0 and result.stderr == ""
    expect without_padding(result.stdout) == expected
  })
}

fn without_padding(report: Str) -> Text {
  report.lines().map(line => line.words().list().join(" ") + "\n").join("")
}
