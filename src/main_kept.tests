// Tests the command on a kept gate: making and continuing it, changing its threshold, and runs that
// take turns at it.
import server/scenarios { check_concurrent, read_file_bytes, run_command }
import ./main {
  answers_in, empty_report, gate_after_monday_and, policy, printed, run_rows, with_tool,
}

// How the report begins once ann has had two positive answers and bo one.
const closed_ledger = """
   spent  analyst
  666666  ann
       0  cy
  333333  bo

  Total spent: 999999 of 1000000 millionths of epsilon
  Positive answers: 3 of 3, so the gate is closed
  """

test "a gate can be made with no log" with scenarios {
  with_tool(() => {
    expect run_command("--gate g {policy}") == printed(empty_report)
    expect run_command("--gate g") == printed(empty_report)
  })
}

test "a kept gate goes on from one day's log to the next" with scenarios {
  with_tool(() => {
    expect run_command("monday --gate g {policy}") == run_command("monday {policy}")
    expect run_command("tuesday --gate g --answers") == printed("""
      line  answer  analyst
         2  below   bo
         3  above   ann

       spent  analyst
      666666  ann
           0  cy
           0  bo

      Total spent: 666666 of 1000000 millionths of epsilon
      Positive answers: 2 of 3, so the gate is open
      Queries refused: 0
      """)
  })
}

test "a kept gate that has closed stays closed" with scenarios {
  with_tool(() => {
    _ = gate_after_monday_and("tuesday")
    answers = "line  answer   analyst\n   2  above    bo\n   3  refused  di\n   4  refused  ann\n"
    expect run_command("wednesday --gate g --answers")
      == printed("{answers}\n{closed_ledger}\nQueries refused: 2")

    closed = read_file_bytes("g")
    expect run_command("--gate g") == printed("{closed_ledger}\nQueries refused: 0")
    expect read_file_bytes("g") == closed
    expect run_command("monday --gate g") == printed("{closed_ledger}\nQueries refused: 2")
  })
}

test "a new threshold holds for this run's log and later ones, and a closed gate stays closed"
    with scenarios {
  with_tool(() => {
    expect answers_in(run_rows(["ann,3000", "cy,0"], "--gate g {policy} --answers"))
      == ["above ann", "below cy"]
    expect run_command("--gate g --new-threshold 5000") == printed("""
       spent  analyst
      333333  ann
           0  cy

      Total spent: 333333 of 1000000 millionths of epsilon
      Positive answers: 1 of 3, so the gate is open
      Queries refused: 0
      Threshold: 5000, was 1000
      """)

    expect run_rows(["bo,3000", "ann,7000", "cy,3000"], "--gate g --answers") == printed("""
      line  answer  analyst
         2  below   bo
         3  above   ann
         4  below   cy

       spent  analyst
      666666  ann
           0  cy
           0  bo

      Total spent: 666666 of 1000000 millionths of epsilon
      Positive answers: 2 of 3, so the gate is open
      Queries refused: 0
      """)

    answers = "line  answer   analyst\n   2  above    bo\n   3  refused  di\n"
    expect run_rows(["bo,0", "di,0"], "--gate g --new-threshold -2000 --answers")
      == printed("{answers}\n{closed_ledger}\nQueries refused: 1\nThreshold: -2000, was 5000")
    expect run_command("--gate g --new-threshold 9000")
      == printed("{closed_ledger}\nQueries refused: 0\nThreshold: 9000, was -2000")
    expect run_command("high --gate g --new-threshold 9000")
      == printed("{closed_ledger}\nQueries refused: 1\nThreshold: 9000, was 9000")
  })
}

test "the threshold can go from one end of its range to the other" with scenarios {
  with_tool(() => {
    expect run_command("--gate g {policy}").exit_code == 0
    highest = run_rows(["ann,1000000"], "--gate g --new-threshold 9223372036854775807 --answers")
    expect answers_in(highest) == ["below ann"]

    lowest = run_rows(["ann,0"], "--gate g --new-threshold -9223372036854775808 --answers")
    expect answers_in(lowest) == ["above ann"]
    expect lowest.stdout.ends_with("\nThreshold: -9223372036854775808, was 9223372036854775807\n")
  })
}

test "two runs on one gate take turns" with scenarios {
  second = each("high --gate g --answers", "--gate g")
  with_tool(() => {
    _ = gate_after_monday_and("tuesday")
    check_concurrent("wednesday --gate g --answers", second, reads: ["--gate g"])
  })
}

test "a run that makes a gate takes turns too" with scenarios {
  second = each("high --gate g {policy}", "high --gate g")
  with_tool(() => check_concurrent("monday --gate g {policy}", second, reads: ["--gate g"]))
}

test "a change takes its turn with queries and with other changes" with scenarios {
  second = each("low --gate g --answers", "high --gate g --new-threshold 7000", "--gate g")
  with_tool(() => {
    _ = gate_after_monday_and("--new-threshold 5000")
    check_concurrent("--gate g --new-threshold -2000", second, reads: ["low --gate g --answers"])
  })
}
