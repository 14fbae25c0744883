// The command's tests run the real main on a simulated machine. This file has the helpers that they
// share, and the tests of the report's layout. The rest are in these files:
//
//     main_input.tests     wrong command lines and invalid logs
//     main_kept.tests      continuing a kept gate, changing its threshold and taking turns
//     main_faults.tests    damaged files, failing disks, kills and lost reports
//     main_meddling.tests  a gate's links, mode and owner, and moving or removing its files
//     main_model.tests     generated logs, against a simple model
import server/scenarios { CommandResult, main_host, read_file_bytes, run_command }

// The counts are so far from a threshold of 5000 that noise won't change an answer.
pub const log = "analyst,count\ncy,10\nann,9000\nbo,9000\ncy,20\nann,9000\ndi,9000\n"

// No noise will carry a count that's 1000 or more from this threshold across it.
pub const policy = "--budget 1000000 --threshold 1000 --cutoff 3"

// The report of a gate that has that policy and has answered nothing.
pub const empty_report = """
  spent  analyst

  Total spent: 0 of 1000000 millionths of epsilon
  Positive answers: 0 of 3, so the gate is open
  Queries refused: 0
  """

// Runs the scene on a machine that has these logs.
pub fn with_tool(scene: fn()) {
  files: [(Str, [u8])] = [
    ("log.csv", log),
    ("monday", "analyst,count\nann,1000000\ncy,0\n"),
    ("tuesday", "analyst,count\nbo,0\nann,1000000\n"),
    ("wednesday", "analyst,count\nbo,1000000\ndi,1000000\nann,0\n"),
    ("high", "analyst,count\nann,1000000\n"),
    ("low", "analyst,count\nann,0\n"),
    ("invalid", "analyst,count\nann,1000000\nbo,many\n"),
  ]

  scenarios.run(main, autostart: false, files: files, scene)
}

// Makes a gate in g with Monday's log, which spends 333333, and continues it with one more run.
// Returns its bytes.
pub fn gate_after_monday_and(arguments: Str) -> List<u8> {
  expect run_command("monday --gate g {policy}").exit_code == 0
  expect run_command("{arguments} --gate g").exit_code == 0
  read_file_bytes("g") else panic("the gate was made")
}

// Gives the command a log of these rows, on standard input.
pub fn run_rows(rows: [Text], arguments: Str) -> CommandResult {
  run_command("- {arguments}", input: "analyst,count\n" + rows.map(row => "{row}\n").join(""))
}

pub fn on_machine<R>(action: fn() -> R fails io.Error) -> R {
  main_host().run_function(() => action() catch e { panic("{e}") })
}

pub fn printed(lines: Str) -> CommandResult { CommandResult { stdout: "{lines}\n" } }

pub fn refused(exit_code: u8, message: Str) -> CommandResult {
  CommandResult { exit_code, stderr: "query-gate: {message}\n" }
}

pub fn is_refused(result: CommandResult, exit_code: Int) -> Bool {
  result.exit_code == exit_code and result.stdout == "" and result.stderr != ""
}

// The rows of the first table, without their line numbers.
pub fn answers_in(result: CommandResult) -> List<Text> {
  expect result.exit_code == 0
  result.stdout.cut_text("\n\n").0.lines()[1..].map(row => row.words().list()[1..].join(" "))
}

test "the ledger stops at the cutoff" with scenarios {
  with_tool(() => {
    expect run_command("log.csv --budget 1000000 --threshold 5000 --cutoff 3") == printed("""
       spent  analyst
           0  cy
      666666  ann
      333333  bo

      Total spent: 999999 of 1000000 millionths of epsilon
      Positive answers: 3 of 3, so the gate is closed
      Queries refused: 1
      """)
  })
}

test "--answers lists every query, and no count" with scenarios {
  with_tool(() => {
    expect run_command("log.csv --budget 1000000 --threshold 5000 --cutoff 2 --answers")
      == printed("""
        line  answer   analyst
           2  below    cy
           3  above    ann
           4  above    bo
           5  refused  cy
           6  refused  ann
           7  refused  di

         spent  analyst
             0  cy
        500000  ann
        500000  bo

        Total spent: 1000000 of 1000000 millionths of epsilon
        Positive answers: 2 of 2, so the gate is closed
        Queries refused: 3
        """)
  })
}

test "a log with no queries spends nothing" with scenarios {
  with_tool(() => {
    expect run_rows([], "--budget 5 --threshold -3 --cutoff 2") == printed("""
      spent  analyst

      Total spent: 0 of 5 millionths of epsilon
      Positive answers: 0 of 2, so the gate is open
      Queries refused: 0
      """)
  })
}

test "a name can't forge a row of the ledger" with scenarios {
  with_tool(() => {
    result = run_rows(["\"ann\n    7  bo\",0"], "--budget 1000000 --threshold 5000 --cutoff 1")
    expect result.stdout.starts_with("spent  analyst\n    0  ann\u{FFFD}    7  bo\n\n")
  })
}
