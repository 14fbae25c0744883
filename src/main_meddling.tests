// Tests the command on a kept gate that's linked, moved, removed or given another mode or owner,
// even in the middle of a run.
import file_details
import io
import sim
import server/scenarios { CommandResult, read_file_bytes, run_command }
import ./main {
  gate_after_monday_and, empty_report, is_refused, on_machine, policy, printed, refused, run_rows,
  with_tool,
}

fn files_in(folder: Path) -> List<Text> {
  on_machine(() => io.walk(folder, _ => true))
    .filter_map(entry => if entry.stat.kind is :file { entry.name } else { none })
}

fn owner_and_mode(path: Path) -> (Int, Int) {
  found = on_machine(() => file_details.metadata(path, follow: false)) else panic("it's there")
  (found.user, found.mode)
}

// `was_saved` is whether the run had replaced the gate by the time that it was paused.
data Meddled { folder: Path, before: List<u8>, was_saved: Bool, result: CommandResult }

// Runs a command once for each of its file operations, on a new gate that it calls `name`, and
// calls `meddle` with the gate's folder just before that operation. Each gate starts as home/g in
// a folder of its own, where `link` leads to it.
fn meddle_at_each_step(
  arguments: Str,
  name: Str,
  meddle: concurrent fn(Path) fails io.Error,
) -> List<Meddled> {
  var runs = List<Meddled>()
  loop {
    step = runs.size + 1
    folder: Path = "./{step}"
    on_machine(() => io.make_folders("{folder}/home"))
    on_machine(() => file_details.make_symlink("home/g", "{folder}/link"))
    expect run_command("--gate {step}/home/g {policy}").exit_code == 0
    before = on_machine(() => io.read("{folder}/home/g"))

    (result, some(was_saved)) = sim.pause_at_file_operation(
      step,
      1m,
      () => run_command("{arguments} --gate {step}/{name}"),
      _ => on_machine(() => {
        held = io.read("{folder}/home/g")
        meddle(folder)
        held != before
      }),
    ) else return runs

    runs.push(Meddled { folder, before, was_saved, result })
  }
}

// Leaves out the run that was paused just before its rename, which is too late to be noticed.
// README.md gives that limit.
fn except_last_instant(runs: [Meddled]) -> List<Meddled> {
  first_saved = runs.find_where(run => run.was_saved) else panic("a run goes on after its rename")
  runs[..first_saved - 1] + runs[first_saved..]
}

test "a symbolic link is the same gate, and a hard link becomes a copy" with scenarios {
  with_tool(() => {
    expect run_command("--gate g {policy}").exit_code == 0
    on_machine(() => file_details.make_hard_link("g", "h"))
    on_machine(() => file_details.make_symlink("g", "l"))

    expect run_rows(["ann,9999"], "--gate l").exit_code == 0
    expect on_machine(() => file_details.link_target("l")) == "g".bytes
    expect run_command("--gate g").stdout.contains("Total spent: 333333 ")
    expect run_command("--gate h").stdout.contains("Total spent: 0 ")
  })
}

type Move = file | file_leaving_link | file_and_its_link | folder | folder_leaving_link

// Each of these puts the gate at safe/g.
fn move_gate(top: Path, move: Move) fails io.Error {
  if move is :folder | :folder_leaving_link {
    io.rename("{top}/home", "{top}/safe")
  } else {
    io.make_folders("{top}/safe")
    io.rename("{top}/home/g", "{top}/safe/g")
  }

  match move {
    :file | :folder => {}
    :file_leaving_link => file_details.make_symlink("../safe/g", "{top}/home/g")
    :folder_leaving_link => file_details.make_symlink("safe", "{top}/home")
    :file_and_its_link => {
      io.remove("{top}/link")
      file_details.make_symlink("safe/g", "{top}/link")
    }
  }
}

test "however and whenever a gate is moved, it's one gate and has paid for what was shown"
    with scenarios {
  move = each(Move.all)
  name = each("home/g", "link")
  arguments = each("high", "high --new-threshold 5000")
  with_tool(() => {
    runs = meddle_at_each_step(arguments, name, folder => move_gate(folder, move))
    for run in except_last_instant(runs) {
      expect files_in(run.folder) == ["safe/g"]
      if run.result.exit_code == 0 {
        expect run_command("--gate {run.folder.display()}/safe/g").stdout.contains("333333  ann")
      } else {
        expect is_refused(run.result, 2) or is_refused(run.result, 4)
        expect on_machine(() => io.read("{run.folder}/safe/g")) == run.before
      }
    }
  })
}

type Upset = remove_hidden_file | swap_folder | remove_gate | moved(Move)

fn upset_gate(top: Path, upset: Upset) fails io.Error {
  match upset {
    :remove_hidden_file => for name in io.list_names("{top}/home") {
      if name != "g" { io.remove("{top}/home/{name}") }
    }
    :swap_folder => {
      io.make_folders("{top}/new")
      io.copy_file("{top}/home/g", "{top}/new/g")
      io.remove_tree("{top}/home")
      io.rename("{top}/new", "{top}/home")
    }
    :remove_gate => io.remove("{top}/home/g")
    :moved(move) => move_gate(top, move)
  }
}

test "whatever happens during a run, it calls a gate missing just when it is" with scenarios {
  upset = each(
    [Upset.remove_hidden_file, :swap_folder, :remove_gate] + Move.all.map(it => Upset.moved(it))
  )
  name = each("home/g", "link")
  arguments = each("high", "")
  with_tool(() => {
    for run in meddle_at_each_step(arguments, name, top => upset_gate(top, upset)) {
      if run.result.exit_code == 0 { continue }
      is_missing = run_command("--gate {run.folder.display()}/{name}").exit_code == 2
      expect is_refused(run.result, if is_missing { 2 } else { 4 })
      expect run.result.stderr.contains("no such file") == is_missing
    }
  })
}

test "a gate that others can read stays so until its next save" with scenarios {
  with_tool(() => {
    expect run_command("--gate g {policy}").exit_code == 0
    on_machine(() => file_details.chmod("g", 0o644))
    before = read_file_bytes("g")

    expect run_rows([], "--gate g --answers") == printed("line  answer  analyst\n\n{empty_report}")
    expect owner_and_mode("g").1 == 0o644

    expect run_rows([], "--gate g --new-threshold 1000")
      == printed("{empty_report}\nThreshold: 1000, was 1000")
    expect owner_and_mode("g").1 == 0o600 and read_file_bytes("g") == before
  })
}

// The simulated machine runs commands as root.
const steward = 1234

test "root can look at a steward's gate, but can't save it" with scenarios {
  arguments = each("high", "low", "--new-threshold 5000")
  with_tool(() => {
    before = gate_after_monday_and("tuesday")
    on_machine(() => file_details.chown("g", steward, none))
    files = files_in(".")

    reason = `"g (only its owner can save it)": access is denied`
    expect run_command("{arguments} --gate g")
      == refused(4, "the gate can't be read or saved: {reason}")
    expect owner_and_mode("g") == (steward, 0o600) and read_file_bytes("g") == before
    expect files_in(".") == files
    expect run_command("--gate g").stdout.contains("666666  ann")
    expect run_rows([], "--gate g") == run_command("--gate g")
  })
}

test "a gate that's given away during a run stays its new owner's" with scenarios {
  name = each("home/g", "link")
  with_tool(() => {
    runs =
      meddle_at_each_step("high", name, top => file_details.chown("{top}/home/g", steward, none))
    for run in except_last_instant(runs) {
      expect files_in(run.folder) == ["home/g"]
      expect owner_and_mode("{run.folder}/home/g") == (steward, 0o600)
      expect if run.was_saved { run.result.exit_code == 0 } else { is_refused(run.result, 4) }
    }
  })
}
