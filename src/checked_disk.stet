// The disk that a kept gate is saved through. io.update_private only compares a file's bytes before
// it replaces it. So it would rename over a symbolic link that was left when the gate was moved,
// and would make someone else's gate this user's.
//
// A check in its closure would miss a move while the new file is written and synced, which is much
// of a busy service's time. So this wraps the port, and checks just before the rename.
import system { At, Disk, FsError, OpenFile, Overwrite }
import unix { FileInfo }

pub type CheckedDisk {
  target: At? = none,  // the name that the draft, which is the hidden file, will be given
  pub readonly found_other_owner: Bool = false,
}

pub fn CheckedDisk.new() -> CheckedDisk { CheckedDisk {} }

pub CheckedDisk is Disk {
  forward open, open_like, open_to_change, open_above, keep_open, close, lock, is_locked
  forward save_target, real_path, draft, draft_like, create_to_replace, unlink
  forward read_at, read_at_yielding, size, stat_file, free_space
  forward write_at, copy_range, resize, reserve, truncate_and_reopen
  forward sync, sync_yielding, sync_parent

  // This checks too, since a draft of root's would lock the gate's owner out for as long as it's
  // there.
  fn draft_in_turn(
    edit self,
    folder: OpenFile,
    name: [u8],
    overwrite: Overwrite,
    mode: Int?,
  ) -> Disk.draft_in_turn {
    @target = folder.entry(name)
    made = Disk.draft_in_turn(folder, name, overwrite, mode)
    if made is :ok(draft) and @refusal(draft) is some(reason) {
      _ = Disk.unlink(draft)
      return :failed(reason)
    }

    made
  }

  fn publish(edit self, draft: OpenFile, even_if_canceled: Bool, stays_open: Bool) -> Disk.publish {
    if @refusal(draft) is some(reason) { return :failed(reason) }
    Disk.publish(draft, even_if_canceled, stays_open)
  }
}

// A draft may only replace a plain file that has the same owner.
fn CheckedDisk.refusal(edit self, draft: OpenFile) -> FsError? {
  at = @target else return :invalid
  match (FileInfo.stat_of(draft), FileInfo.stat(at, follow: false)) {
    (:failed(reason), _) | (_, :failed(reason)) => reason
    (_, :ok(found)) if found.kind is not :file => :changed
    (:ok(drafted), :ok(found)) => {
      @found_other_owner = found.user != drafted.user
      if @found_other_owner { :denied } else { none }
    }
  }
}
