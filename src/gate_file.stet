// Makes, updates and loads the file that a kept gate lives in. src/gate_format.stet has its bytes.
part gate_format

import bytes
import crc
import io
import system { Disk }
import ./checked_disk { CheckedDisk }
import ./gate { Gate, Policy, SavedGate }

// Makes a gate, lets `change` work on it, and saves it. Returns the gate and `change`'s result once
// the gate is on disk. `analysts` is everyone whose queries `change` may ask, since the file's size
// is settled first. It fails with :exists if the name is taken.
pub fn create<R: Owned>(
  path: Path,
  policy: Policy,
  analysts: Set<Str>,
  change: fn(edit Gate) -> R,
) -> (Gate, R) fails io.Error {
  claim before io.save_new_private(saved_at, saved, _) {
    saved_at.display() == path.display() and last encode returned contents and saved == contents
  }

  claim if succeeds { io.save_new_private returned _ }

  var gate = Gate(policy)
  size = size_after(gate, analysts) else fail io.error(path, :too_large)
  value = change(edit gate)
  io.save_new_private(path, encode(gate, size))
  (gate, value)
}

// Does the same with the gate that's in the file, while other updates wait, so `change` may ask it
// queries or set its threshold. It fails with :missing if there's no gate. If some other program
// changes the file meanwhile, it drops the result and starts over. It fails and saves nothing if
// the file is moved meanwhile, or is another user's.
pub fn update<R: Owned>(
  path: Path,
  analysts: Set<Str>,
  change: readonly fn(edit Gate) -> R,
) -> (Gate, R) fails io.Error | Damaged {
  claim before io.update_private(updated, _, _, _) { updated.display() == path.display() }
  claim if succeeds { io.update_private returned _ }

  check_is_file(path)
  var outcome: (Gate, R)? = none, disk = CheckedDisk()

  // Unlike io.update, this writes even the same bytes again. So an answer below the threshold fails
  // to be saved whenever a positive one would.
  // allow(bypassed-provider): only the rename is checked, so reads needn't go through it
  with Disk = edit disk {
    io.update_private(path, f: contents => {
      // What's saved comes from what the file holds now, and never from an earlier look at it.
      claim before decode(read_now) { contents is some(held) and read_now == held }
      claim if succeeds { last encode returned encoded and result == encoded }

      var gate = decode(contents else fail io.error(path, :missing))
      size = size_after(gate, analysts) else fail io.error(path, :too_large)
      value = change(edit gate)
      updated = encode(gate, size)
      outcome = (gate, value)
      updated
    })
  } catch io.Error(e) {
    fail disk.error_for(path, e)
  }

  outcome else panic("an update that succeeds has read the gate")
}

// Returns the gate only to be looked at, since nothing would save its answers.
pub fn load(path: Path) -> Gate fails io.Error | Damaged {
  claim never uses files except [files.read, io.sync_parent]
  claim if succeeds {
    any decode(_) returned found { identical(result, found) }
  }

  check_is_file(path)
  gate = decode(io.read(path))

  // The run that saved this may not have synced its name yet, and a power cut would then take back
  // spending that has been shown.
  io.sync_parent(path)
  gate
}

// A pipe or a device might never end. And a wrong name should fail as missing even where nothing
// can be written.
fn check_is_file(path: Path) fails io.Error | Damaged {
  stat = io.stat(path) else fail io.error(path, :missing)
  if stat.kind is not :file { fail Damaged {} }
}

// Whether the gate is the latest one that was read from a file.
pub spec fn was_just_read(gate: Gate) -> Bool {
  last Gate.restore(saved) returned _ and identical(gate, Gate.restore(saved))
}

// Whether the gate is the latest one that was encoded for a file, and a save has succeeded.
pub spec fn was_saved(gate: Gate) -> Bool {
  last Gate.to_saved returned saved
    and identical(gate, Gate.restore(saved))
    and (io.save_new_private returned _ or io.update_private returned _)
}
