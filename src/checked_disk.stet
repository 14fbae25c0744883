// The disk that a kept gate is saved through. io.update_private only compares a file's bytes before
// it replaces it, so it would rename over a symbolic link that was left when the gate was moved.
//
// A check in its closure would miss a move while the new file is written and synced, which is much
// of a busy service's time. So this wraps the port, and checks just before the rename.
import system { At, Disk, OpenFile, Overwrite }
import unix { FileInfo }

// `replaced` is the name that the draft, which is the hidden file, will be given.
pub type CheckedDisk { replaced: At? = none }

pub fn CheckedDisk.new() -> CheckedDisk { CheckedDisk {} }

pub CheckedDisk is Disk {
  forward open, open_like, open_to_change, open_above, keep_open, close, lock, is_locked
  forward save_target, real_path, draft, draft_like, create_to_replace, unlink
  forward read_at, read_at_yielding, size, stat_file, free_space
  forward write_at, copy_range, resize, reserve, truncate_and_reopen
  forward sync, sync_yielding, sync_parent

  fn draft_in_turn(
    edit self,
    folder: OpenFile,
    name: [u8],
    overwrite: Overwrite,
    mode: Int?,
  ) -> Disk.draft_in_turn {
    @replaced = folder.entry(name)
    Disk.draft_in_turn(folder, name, overwrite, mode)
  }

  fn publish(self, draft: OpenFile, even_if_canceled: Bool, stays_open: Bool) -> Disk.publish {
    at = @replaced else return :failed(:invalid)
    match FileInfo.stat(at, follow: false) {
      :ok(found) if found.kind is :file => Disk.publish(draft, even_if_canceled, stays_open)
      :ok(_) => :failed(:changed)
      :failed(reason) => :failed(reason)
    }
  }
}
