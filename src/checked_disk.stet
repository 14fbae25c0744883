// The disk that a kept gate is saved through. io.update_private only compares a file's bytes before
// it replaces it. So it would rename over a symbolic link that was left when the gate was moved,
// and would make someone else's gate this user's.
//
// A check in its closure would miss a move while the new file is written and synced, which is much
// of a busy service's time. So this wraps the port, and checks just before the rename.
import io
import system { At, Disk, FsError, OpenFile, Overwrite }
import unix { FileInfo }

// The ways that a save can fail, and the error that each gives. Any other failure is passed on as
// the disk gave it. The draft is the hidden file that a save writes, and then renames over the
// gate.
//
// A library caller gets an io.Error, whose reasons are fixed. Where one doesn't say enough, io's
// convention is to end the error's path with a note in parentheses.
table Failure | reason: FsError | note: Str? {
  // The gate was removed, or was moved and left no link.
  gate_gone   | :missing        | none

  // This mustn't be :missing, or a steward would make a new gate, with a fresh budget.
  draft_gone  | :changed        | none

  // Something else, such as a symbolic link, has taken the gate's place.
  not_a_file  | :changed        | none

  // Saving would make the gate this user's.
  other_owner | :denied         | "only its owner can save it"

  // io.update_private always makes its draft by draft_in_turn. If it ever used another way, there
  // would be no target to check, so the save would be refused.
  no_target   | :invalid        | none
}

pub type CheckedDisk {
  target: At? = none,        // the name that the draft will be given
  refused: Failure? = none,  // what the latest check found wrong
}

pub fn CheckedDisk.new() -> CheckedDisk { CheckedDisk {} }

pub CheckedDisk is Disk {
  forward open, open_like, open_to_change, open_above, keep_open, close, lock, is_locked
  forward save_target, real_path, draft, draft_like, create_to_replace, unlink
  forward read_at, read_at_yielding, size, stat_file, free_space
  forward write_at, copy_range, resize, reserve, truncate_and_reopen
  forward sync, sync_yielding, sync_parent

  // This is the rename.
  fn publish(edit self, draft: OpenFile, even_if_canceled: Bool, stays_open: Bool) -> Disk.publish {
    if @check(draft) is some(reason) { return :failed(reason) }
    Disk.publish(draft, even_if_canceled, stays_open)
  }

  // The same check is made as soon as there's a draft, since one of root's would lock the gate's
  // owner out for as long as it's there.
  fn draft_in_turn(
    edit self,
    folder: OpenFile,
    name: [u8],
    overwrite: Overwrite,
    mode: Int?,
  ) -> Disk.draft_in_turn {
    @target = folder.entry(name)
    made = Disk.draft_in_turn(folder, name, overwrite, mode)
    if made is :ok(draft) and @check(draft) is some(reason) {
      _ = Disk.unlink(draft)
      return :failed(reason)
    }

    made
  }
}

// Returns the reason to refuse the draft, if there is one. The port can carry only that reason, so
// this also remembers the failure for `error_for`.
fn CheckedDisk.check(edit self, draft: OpenFile) -> FsError? {
  @refused = @refusal(draft) catch reason { return reason }
  @refused?.reason
}

// A draft may only replace a plain file that has the same owner. This fails if either of them can't
// be looked at.
fn CheckedDisk.refusal(self, draft: OpenFile) -> Failure? fails FsError {
  target = @target else return :no_target
  match (FileInfo.stat_of(draft), FileInfo.stat(target, follow: false)) {
    (:failed(reason), _) | (_, :failed(reason)) => fail reason
    (_, :ok(found)) if found.kind is not :file => :not_a_file
    (:ok(drafted), :ok(found)) => if found.user != drafted.user { :other_owner } else { none }
  }
}

// The error to give when a save through this disk has failed with `cause`. Only a fresh look says
// whether the gate is missing, since `cause` is also :missing if the draft has gone.
pub fn CheckedDisk.error_for(self, path: Path, cause: io.Error) -> io.Error {
  is_gone = (io.stat(path) is none) catch _ { false }
  if is_gone {
    io.error(path, Failure.gate_gone.reason)
  } else if cause.reason is :missing {
    io.error(path, Failure.draft_gone.reason)
  } else if @refused is some(failure) and failure.note is some(note) {
    io.Error { ..cause, path: "{cause.path} ({note})" }
  } else {
    cause
  }
}
