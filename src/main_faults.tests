// Tests the command when a gate's file is damaged, the disk fails, a run is killed or its report is
// lost.
import server/scenarios {
  check_all_or_nothing, main_host, read_file_bytes, run_command, set_disk_fault, start_command,
  write_file,
}
import ./main { gate_after_monday_and, is_refused, log, policy, refused, run_rows, with_tool }

test "a file that's damaged or isn't a gate is refused and left alone" with scenarios {
  arguments = each("--gate g", "high --gate g", "--gate g --new-threshold 0")
  with_tool(() => {
    intact = gate_after_monday_and("tuesday")
    var damaged: List<List<u8>> = [read_file_bytes("monday") else panic("it's one of the logs")]
    for at in 0..intact.size {
      var changed = copy intact
      changed[at] ^= 1
      damaged.extend([changed, copy intact[..at]])
    }

    for contents in damaged {
      write_file("g", contents)
      expect run_command(arguments) == refused(4, "the gate's file is damaged, or isn't a gate")
      expect read_file_bytes("g") == contents
    }
  })
}

test "on a full disk, no answer is given or given away" with scenarios {
  with_tool(() => {
    before = gate_after_monday_and("tuesday")
    main_host().edit_disk((edit disk) => disk.free_bytes = 0)
    above = run_command("high --gate g")
    expect is_refused(above, 4) and run_command("low --gate g") == above
    expect is_refused(run_command("high --gate h {policy}"), 4) and read_file_bytes("h") is none

    expect read_file_bytes("g") == before
    expect run_command("--gate g").stdout.contains("Total spent: 666666 ")
  })
}

test "on a full disk, the threshold stays as it was" with scenarios {
  arguments = each("--new-threshold 100", "--new-threshold 5000", "high --new-threshold 100")
  with_tool(() => {
    before = gate_after_monday_and("--new-threshold 5000")
    main_host().edit_disk((edit disk) => disk.free_bytes = 0)
    expect is_refused(run_command("--gate g {arguments}"), 4)
    expect read_file_bytes("g") == before

    main_host().edit_disk((edit disk) => disk.free_bytes = 1_000_000)
    expect run_command("--gate g --new-threshold 7000").stdout
      .ends_with("\nThreshold: 7000, was 5000\n")
  })
}

test "a wrong name is still a wrong name where nothing can be written" with scenarios {
  with_tool(() => {
    _ = gate_after_monday_and("tuesday")
    set_disk_fault(each(:full, :error), optional: true)
    expect run_command("high --gate typo") == refused(2, "\"typo\": no such file or folder")
    expect run_command("high --gate g {policy}") == refused(2, "\"g\": it already exists")
  })
}

test "a gate is made whole or not at all" with scenarios {
  with_tool(() => {
    check_all_or_nothing("monday --gate g {policy}", reads: ["--gate g"], ignored_files: ["g"])
  })
}

test "a run that's killed or whose disk fails leaves the gate as before it or after"
    with scenarios {
  with_tool(() => {
    _ = gate_after_monday_and("tuesday")
    check_all_or_nothing("wednesday --gate g", reads: ["--gate g"], ignored_files: ["g"])
  })
}

// Only a change prints the threshold, so check_all_or_nothing has no way to just read it.
test "whatever fails, a change and its run's answers are saved together or not at all"
    with scenarios {
  with_tool(() => {
    _ = gate_after_monday_and("--new-threshold 5000")
    tried = simulate(() => run_rows(["bo,0"], "--gate g --new-threshold -2000"))
    scenarios.power_loss()

    after = run_command("--gate g --new-threshold 0").stdout
    if after.ends_with("was -2000\n") {
      expect after.contains("333333  bo\n") and after.contains("Total spent: 666666 ")
    } else {
      expect after.ends_with("was 5000\n") and after.contains("Total spent: 333333 ")
      expect not after.contains("bo") and tried.stdout == "" and tried.exit_code is not 0 | 3
    }
  })
}

// Gives the command this log with its output closed, and expects it to say that it lost its report.
fn lose_report(arguments: Str, input: Str) {
  tool = start_command("- {arguments}")
  tool.close_output()
  tool.type_text(input)
  tool.close_input()
  expect tool.wait_for_exit(1s) == 3
  expect tool.stderr().starts_with("query-gate: output was lost: ")
}

test "a report that can't be written isn't a success" with scenarios {
  with_tool(() => lose_report("--budget 1000000 --threshold 5000 --cutoff 3", log))
}

test "spending stands when its report is lost" with scenarios {
  with_tool(() => {
    _ = gate_after_monday_and("tuesday")
    lose_report("--gate g", "analyst,count\nann,1000000\n")

    shown = run_command("--gate g").stdout
    expect shown.contains("999999  ann") and shown.contains("the gate is closed")
  })
}

test "a change stands when its report is lost" with scenarios {
  with_tool(() => {
    _ = gate_after_monday_and("--new-threshold 5000")
    lose_report("--gate g --new-threshold 100", "analyst,count\n")

    expect run_command("--gate g --new-threshold 0").stdout.ends_with("\nThreshold: 0, was 100\n")
  })
}
