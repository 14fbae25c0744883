// Tests which command lines and logs the command refuses, and that a refusal prints no count and
// changes no gate.
import file_details
import io
import server/scenarios { read_file_bytes, run_command, write_file }
import ./main {
  gate_after_monday_and, is_refused, log, on_machine, policy, printed, refused, run_rows, with_tool,
}

test "a policy that can't work is refused" with scenarios {
  (options, complaint) = each(
    ("--budget 2 --threshold 0 --cutoff 3", "--budget needs at least one millionth"),
    ("--budget 0 --threshold 0 --cutoff 1", "--budget needs at least one millionth"),
    ("--budget 0.5 --threshold 0 --cutoff 1", "--budget"),
    ("--budget 2 --threshold 0 --cutoff 0", "--cutoff"),
    ("--budget 2 --cutoff 1", "--threshold"),
  )
  with_tool(() => {
    result = run_command("log.csv {options}")
    expect result.exit_code == 2 and result.stdout == ""
    expect result.stderr.lines()[0].contains(complaint)
  })
}

test "a wrong command line or an invalid log makes and changes no gate" with scenarios {
  (arguments, exit_code) = each(
    ("--gate g {policy}", 2),
    ("high --gate g {policy}", 2),
    ("--gate h", 2),
    ("high --gate h", 2),
    ("high --gate h/g", 2),
    ("high --gate g/g", 2),
    ("--gate g --cutoff 9", 2),
    ("high --gate g --threshold 9", 2),
    ("high --gate g --budget 9", 2),
    ("--gate h --budget 1000000 --cutoff 3", 2),
    ("--gate h --budget 2 --threshold 0 --cutoff 3", 2),
    ("{policy}", 2),
    ("high", 2),
    ("gone --gate h {policy}", 2),
    ("high {policy} --new-threshold 5000", 2),
    ("high --new-threshold 5000", 2),
    ("--new-threshold 5000", 2),
    ("--gate h --new-threshold 5000", 2),
    ("--gate h {policy} --new-threshold 5000", 2),
    ("--gate g {policy} --new-threshold 5000", 2),
    ("--gate g --threshold 5000", 2),
    ("--gate g --new-threshold 5000 --cutoff 9", 2),
    ("--gate g --new-threshold 5000 --budget 9", 2),
    ("--gate g --new-threshold 5000 --threshold 9", 2),
    ("--gate g --new-threshold lots", 2),
    ("--gate g --new-threshold 9223372036854775808", 2),
    ("gone --gate g --new-threshold 0", 2),
    ("invalid --gate g", 1),
    ("invalid --gate g --new-threshold 0", 1),
    ("invalid --gate h {policy}", 1),
  )
  earlier_run = each("tuesday", "--new-threshold 5000")
  with_tool(() => {
    before = gate_after_monday_and(earlier_run)
    expect is_refused(run_command(arguments), exit_code)
    expect read_file_bytes("g") == before and read_file_bytes("h") is none
  })
}

test "a name that can't be a gate's is refused, and no file is made" with scenarios {
  damaged = refused(4, "the gate's file is damaged, or isn't a gate")
  with_tool(() => {
    on_machine(() => io.make_folders("d"))
    on_machine(() => file_details.make_symlink("nothing", "dl"))
    names = on_machine(() => io.list_names("."))

    expect run_command("--gate d") == damaged
    expect run_command("--gate d --new-threshold 3") == damaged
    expect run_command("--gate d {policy}") == refused(2, `"d": it already exists`)
    expect run_command("--gate dl") == refused(2, `"dl": no such file or folder`)
    expect run_command("--gate dl {policy}") == refused(2, `"dl": it already exists`)
    expect is_refused(run_command("--gate no/g {policy}"), 4)
    expect on_machine(() => io.list_names(".")) == names
  })
}

test "the log is checked before the gate's file is looked at" with scenarios {
  name = each("j", "nope")
  with_tool(() => {
    write_file("j", "junk")
    expect run_rows(["ann,x"], "--gate {name}")
      == refused(1, "line 2: the count isn't a whole number that fits in 64 bits")
    expect run_command("gone.csv --gate {name}") == refused(2, `"gone.csv": no such file or folder`)
    expect read_file_bytes("j") == "junk".bytes
  })
}

test "a bad log gets no answers, and its counts aren't repeated" with scenarios {
  options = "--budget 1 --threshold 0 --cutoff 1"
  with_tool(() => {
    expect run_command("- {options}", input: "{log}bo,41.5\n")
      == refused(1, "line 8: the count isn't a whole number that fits in 64 bits")
    expect run_command("- {options}", input: "{log}bo,41,500\n")
      == refused(1, "line 8: a row has a different number of cells than the header")
    expect run_command("- {options}", input: "{log},41\n")
      == refused(1, "line 8: the analyst is blank")
    expect run_command("- {options}", input: "ann,41\n")
      == refused(1, "line 1: the header needs the columns analyst and count")
    expect run_command("- {options}", input: [0xff]) == refused(1, "the log isn't UTF-8")
    expect run_command("gone.csv {options}") == refused(2, "\"gone.csv\": no such file or folder")
  })
}

test "ditto marks for an analyst don't get a count printed" with scenarios {
  with_tool(() => {
    expect run_rows(["ann,212", `",4810`, `",37`], "--budget 1000000 --threshold 5000 --cutoff 1")
      == refused(1, "line 3: a quote in the analyst's name runs on into another row")
  })
}

// Nothing else in these logs or their reports has a 7 in it.
test "no two stray quotes get a count printed" with scenarios {
  input = each(
    "analyst,count\nann,77\nbo,77\ncy,77\n",
    "count,analyst\r\n77,ann\r\n77,bo\r\n",
    "note,analyst,count\na,ann,77\nb,bo,77\n",
  )
  with_tool(() => {
    for second in 0..=input.size {
      for first in 0..=second {
        var damaged = copy input
        damaged.insert(second, "\"")
        damaged.insert(first, "\"")
        result = run_command("- --budget 1 --threshold 0 --cutoff 1 --answers", input: damaged)
        expect not (result.stdout + result.stderr).has('7')
      }
    }
  })
}

test "stray quotes around a row that ends in a lone CR make and change no gate" with scenarios {
  input = each("analyst,count\n\"ann,4810\rbo\",0\n", "count,analyst\n0,\"ann\r4810,bo\"\n")
  refusal = refused(1, "line 2: a quote in the analyst's name runs on into another row")
  with_tool(() => {
    before = gate_after_monday_and("tuesday")
    expect run_command("- --gate h {policy}", input: input) == refusal
    expect run_command("- --gate g", input: input) == refusal
    expect read_file_bytes("g") == before and read_file_bytes("h") is none
  })
}

test "a name can have a comma or a lone CR" with scenarios {
  with_tool(() => {
    result = run_rows([`"Lee, Ann",0`, "\"bo\rcy\",0"], "--gate g {policy}")
    expect result.stdout.starts_with("spent  analyst\n    0  Lee, Ann\n    0  bo\u{FFFD}cy\n\n")
  })
}

test "a log can have a byte-order mark, spaces, signs, blank lines and no last line ending"
    with scenarios {
  input = "\u{FEFF}Analyst,COUNT\r\n ann ,+9999\r\n\r\nAnn,-9999"
  with_tool(() => {
    expect run_command("- {policy} --answers", input: input) == printed("""
      line  answer  analyst
         2  above   ann
         4  below   Ann

       spent  analyst
      333333  ann
           0  Ann

      Total spent: 333333 of 1000000 millionths of epsilon
      Positive answers: 1 of 3, so the gate is open
      Queries refused: 0
      """)
  })
}
