// These tests run the real main on a simulated machine.
import server/scenarios { CommandResult, check_concurrent, read_file_bytes, run_command }

// The counts are so far from a threshold of 5000 that noise won't change an answer.
pub const log = "analyst,count\ncy,10\nann,9000\nbo,9000\ncy,20\nann,9000\ndi,9000\n"

// No noise will carry a count that's 1000 or more from this threshold across it.
pub const policy = "--budget 1000000 --threshold 1000 --cutoff 3"

// Runs the scene on a machine that has these logs.
pub fn with_tool(scene: fn()) {
  files: [(Str, [u8])] = [
    ("log.csv", log),
    ("monday", "analyst,count\nann,1000000\ncy,0\n"),
    ("tuesday", "analyst,count\nbo,0\nann,1000000\n"),
    ("wednesday", "analyst,count\nbo,1000000\ndi,1000000\nann,0\n"),
    ("high", "analyst,count\nann,1000000\n"),
    ("low", "analyst,count\nann,0\n"),
    ("invalid", "analyst,count\nann,1000000\nbo,many\n"),
  ]

  scenarios.run(main, autostart: false, files: files, scene)
}

// Makes a gate in g with Monday's log, which spends 333333, and continues it with one more run.
// Returns its bytes.
pub fn gate_after_monday_and(arguments: Str) -> List<u8> {
  expect run_command("monday --gate g {policy}").exit_code == 0
  expect run_command("{arguments} --gate g").exit_code == 0
  read_file_bytes("g") else panic("the gate was made")
}

// Gives the command a log of these rows, on standard input.
pub fn run_rows(rows: [Text], arguments: Str) -> CommandResult {
  run_command("- {arguments}", input: "analyst,count\n" + rows.map(row => "{row}\n").join(""))
}

fn printed(lines: Str) -> CommandResult { CommandResult { stdout: "{lines}\n" } }

pub fn refused(exit_code: u8, message: Str) -> CommandResult {
  CommandResult { exit_code, stderr: "query-gate: {message}\n" }
}

pub fn is_refused(result: CommandResult, exit_code: Int) -> Bool {
  result.exit_code == exit_code and result.stdout == "" and result.stderr != ""
}

// The rows of the first table, without their line numbers.
pub fn answers_in(result: CommandResult) -> List<Text> {
  expect result.exit_code == 0
  result.stdout.cut_text("\n\n").0.lines()[1..].map(row => row.words().list()[1..].join(" "))
}

// How the report begins once ann has had two positive answers and bo one.
const closed_ledger = """
   spent  analyst
  666666  ann
       0  cy
  333333  bo

  Total spent: 999999 of 1000000 millionths of epsilon
  Positive answers: 3 of 3, so the gate is closed
  """

test "the ledger stops at the cutoff" with scenarios {
  with_tool(() => {
    expect run_command("log.csv --budget 1000000 --threshold 5000 --cutoff 3") == printed("""
       spent  analyst
           0  cy
      666666  ann
      333333  bo

      Total spent: 999999 of 1000000 millionths of epsilon
      Positive answers: 3 of 3, so the gate is closed
      Queries refused: 1
      """)
  })
}

test "--answers lists every query, and no count" with scenarios {
  with_tool(() => {
    expect run_command("log.csv --budget 1000000 --threshold 5000 --cutoff 2 --answers")
      == printed("""
        line  answer   analyst
           2  below    cy
           3  above    ann
           4  above    bo
           5  refused  cy
           6  refused  ann
           7  refused  di

         spent  analyst
             0  cy
        500000  ann
        500000  bo

        Total spent: 1000000 of 1000000 millionths of epsilon
        Positive answers: 2 of 2, so the gate is closed
        Queries refused: 3
        """)
  })
}

test "a log with no queries spends nothing" with scenarios {
  with_tool(() => {
    expect run_rows([], "--budget 5 --threshold -3 --cutoff 2") == printed("""
      spent  analyst

      Total spent: 0 of 5 millionths of epsilon
      Positive answers: 0 of 2, so the gate is open
      Queries refused: 0
      """)
  })
}

test "a name can't forge a row of the ledger" with scenarios {
  with_tool(() => {
    result = run_rows(["\"ann\n    7  bo\",0"], "--budget 1000000 --threshold 5000 --cutoff 1")
    expect result.stdout.starts_with("spent  analyst\n    0  ann\u{FFFD}    7  bo\n\n")
  })
}

test "a kept gate goes on from one day's log to the next" with scenarios {
  with_tool(() => {
    expect run_command("monday --gate g {policy}") == run_command("monday {policy}")
    expect run_command("tuesday --gate g --answers") == printed("""
      line  answer  analyst
         2  below   bo
         3  above   ann

       spent  analyst
      666666  ann
           0  cy
           0  bo

      Total spent: 666666 of 1000000 millionths of epsilon
      Positive answers: 2 of 3, so the gate is open
      Queries refused: 0
      """)
  })
}

test "a kept gate that has closed stays closed" with scenarios {
  with_tool(() => {
    _ = gate_after_monday_and("tuesday")
    answers = "line  answer   analyst\n   2  above    bo\n   3  refused  di\n   4  refused  ann\n"
    expect run_command("wednesday --gate g --answers")
      == printed("{answers}\n{closed_ledger}\nQueries refused: 2")

    closed = read_file_bytes("g")
    expect run_command("--gate g") == printed("{closed_ledger}\nQueries refused: 0")
    expect read_file_bytes("g") == closed
    expect run_command("monday --gate g") == printed("{closed_ledger}\nQueries refused: 2")
  })
}

test "a gate can be made with no log" with scenarios {
  empty = printed("""
    spent  analyst

    Total spent: 0 of 1000000 millionths of epsilon
    Positive answers: 0 of 3, so the gate is open
    Queries refused: 0
    """)

  with_tool(() => {
    expect run_command("--gate g {policy}") == empty
    expect run_command("--gate g") == empty
  })
}

test "two runs on one gate take turns" with scenarios {
  second = each("high --gate g --answers", "--gate g")
  with_tool(() => {
    _ = gate_after_monday_and("tuesday")
    check_concurrent("wednesday --gate g --answers", second, reads: ["--gate g"])
  })
}

test "a run that makes a gate takes turns too" with scenarios {
  second = each("high --gate g {policy}", "high --gate g")
  with_tool(() => check_concurrent("monday --gate g {policy}", second, reads: ["--gate g"]))
}

test "a new threshold holds for this run's log and later ones, and a closed gate stays closed"
    with scenarios {
  with_tool(() => {
    expect answers_in(run_rows(["ann,3000", "cy,0"], "--gate g {policy} --answers"))
      == ["above ann", "below cy"]
    expect run_command("--gate g --new-threshold 5000") == printed("""
       spent  analyst
      333333  ann
           0  cy

      Total spent: 333333 of 1000000 millionths of epsilon
      Positive answers: 1 of 3, so the gate is open
      Queries refused: 0
      Threshold: 5000, was 1000
      """)

    expect run_rows(["bo,3000", "ann,7000", "cy,3000"], "--gate g --answers") == printed("""
      line  answer  analyst
         2  below   bo
         3  above   ann
         4  below   cy

       spent  analyst
      666666  ann
           0  cy
           0  bo

      Total spent: 666666 of 1000000 millionths of epsilon
      Positive answers: 2 of 3, so the gate is open
      Queries refused: 0
      """)

    answers = "line  answer   analyst\n   2  above    bo\n   3  refused  di\n"
    expect run_rows(["bo,0", "di,0"], "--gate g --new-threshold -2000 --answers")
      == printed("{answers}\n{closed_ledger}\nQueries refused: 1\nThreshold: -2000, was 5000")
    expect run_command("--gate g --new-threshold 9000")
      == printed("{closed_ledger}\nQueries refused: 0\nThreshold: 9000, was -2000")
    expect run_command("high --gate g --new-threshold 9000")
      == printed("{closed_ledger}\nQueries refused: 1\nThreshold: 9000, was 9000")
  })
}

test "the threshold can go from one end of its range to the other" with scenarios {
  with_tool(() => {
    expect run_command("--gate g {policy}").exit_code == 0
    highest = run_rows(["ann,1000000"], "--gate g --new-threshold 9223372036854775807 --answers")
    expect answers_in(highest) == ["below ann"]

    lowest = run_rows(["ann,0"], "--gate g --new-threshold -9223372036854775808 --answers")
    expect answers_in(lowest) == ["above ann"]
    expect lowest.stdout.ends_with("\nThreshold: -9223372036854775808, was 9223372036854775807\n")
  })
}

test "a change takes its turn with queries and with other changes" with scenarios {
  second = each("low --gate g --answers", "high --gate g --new-threshold 7000", "--gate g")
  with_tool(() => {
    _ = gate_after_monday_and("--new-threshold 5000")
    check_concurrent("--gate g --new-threshold -2000", second, reads: ["low --gate g --answers"])
  })
}
