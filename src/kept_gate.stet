// A gate that's kept in a file, so that it outlasts a run. The command's --gate uses the same
// files.
//
//     counts = KeptGate.open(path)
//     answer = counts.ask("ann", 250) catch Closed { return }
//     previous = counts.set_threshold(500)
//     spent = counts.ledger().spent_by("ann")
pub module

import io
import tasks
import server/slots { Slots }
import ./gate { Answer, Closed, Gate, Policy }
import ./gate_file
import ./ledger { Ledger }

pub type Damaged = gate_file.Damaged

// This remembers nothing of the gate, and each call goes to the file. So any number of them, in any
// tasks or processes, are one gate with one budget.
pub type KeptGate { path: Path }

// Fails with :exists if something already has that name.
pub fn KeptGate.create(path: Path, policy: Policy) -> KeptGate fails io.Error
    uses Clock, Log, Random, Timer, files {
  _ = gate_file.create(path, policy, Set(), (edit _) => {})
  KeptGate { path }
}

// Fails with :missing if there's no such file.
pub fn KeptGate.open(path: Path) -> KeptGate fails io.Error | Damaged
    uses Clock, Log, Slots, files, tasks {
  _ = in_line(path, :reading, () => gate_file.load(path))
  KeptGate { path }
}

// Answers as Gate.ask does, once the answer is on disk. If it can't be saved, there's no answer.
pub fn KeptGate.ask(self, analyst: Str, count: Int) -> Answer fails Closed | io.Error | Damaged
    uses Clock, Log, Random, Slots, Timer, files, tasks, Disk.implement {
  // The gate that's in the file is asked this query.
  claim before Gate.ask(asked, who, compared) {
    gate_file.was_just_read(asked) and who == analyst and compared == count
  }

  // The answer is that gate's, and the gate has been saved as the answer left it.
  claim if succeeds { last Gate.ask returned given and result == given }
  claim if succeeds {
    any Gate.ask(asked, _, _) returned given { result == given and gate_file.was_saved(asked) }
  }

  claim never panics except [noise.geometric, noise.exp_chance]

  (_, answer) = in_line(@path, :saving, () => {
    gate_file.update<Answer?>(@path, Set.of([analyst]), (edit gate) => {
      gate.ask(analyst, count) catch Closed { none }
    })
  })

  answer else fail Closed {}
}

// Sets the threshold for every caller's next query, even if the gate is closed. It costs nothing.
// Returns the threshold that it replaced, once the change is on disk.
pub fn KeptGate.set_threshold(self, threshold: Int) -> Int fails io.Error | Damaged
    uses Clock, Log, Random, Slots, Timer, files, tasks, Disk.implement {
  // The gate that's in the file is changed, and has been saved as the change left it.
  claim before Gate.set_threshold(changed, wanted) {
    gate_file.was_just_read(changed) and wanted == threshold
  }

  claim if succeeds {
    last Gate.set_threshold(changed, _) returned previous
      and result == previous
      and gate_file.was_saved(changed)
  }

  claim never panics

  in_line(@path, :saving, () => {
    gate_file.update(@path, Set(), (edit gate) => gate.set_threshold(threshold)).1
  })
}

// What has been spent so far, by this caller and all the others.
pub fn KeptGate.ledger(self) -> Ledger fails io.Error | Damaged
    uses Clock, Log, Slots, files, tasks {
  in_line(@path, :reading, () => gate_file.load(@path)).ledger
}

// Readers have a line of their own, so that they never wait for another program's save.
type Line = reading | saving

// How many of a line's tasks may be at the file.
const tasks_at_once = 1

// Lets this program's tasks go to a gate's file one at a time. Otherwise each would hold a file
// open while it waited, and keep trying for the lock. It's still that lock that keeps saves apart.
fn in_line<R>(path: Path, line: Line, use_file: fn() -> R fails io.Error | Damaged) -> R {
  key = "query-gate {line} {path.display()}"
  slots.run_when_free(key, max_slots: () => tasks_at_once, timeout: forever, use_file)
    else fail io.error(path, if tasks.cancel_reason() is :timed_out { :busy } else { :canceled })
}
