// The file that a kept gate lives in. It has these parts, with the numbers in big-endian order:
//
//     the signature | the file's size | the saved gate | zeros | a CRC-64 of all that's before it
//
// The size shows any cut, and the CRC any changed byte.
import bytes
import crc
import io
import system { Disk }
import ./checked_disk { CheckedDisk }
import ./gate { Gate, Policy, SavedGate }

const signature = "query-gate 1\n"
const number_size = 8
const header_size = signature.size + number_size

// The most that a file needs if its ledger is empty, and that each row adds beside its name.
const max_base_size = 256
const max_row_size = 18

// The file is empty, cut short, changed or not a gate. This says no more, since what's there may be
// a noisy threshold or a log's counts.
pub type Damaged {}

Damaged is Shown {
  fn text(self) -> LogLine { "the gate's file is damaged, or isn't a gate" }
}

// Makes a gate, lets `ask` put these analysts' queries to it, and saves it. Returns the gate and
// the answers once they're on disk. It fails with :exists if the name is taken.
pub fn create<Answers: Owned>(
  path: Path,
  policy: Policy,
  analysts: Set<Str>,
  ask: fn(edit Gate) -> Answers,
) -> (Gate, Answers) fails io.Error {
  claim before io.save_new_private(saved_at, saved, _) {
    saved_at.display() == path.display() and last encode returned contents and saved == contents
  }

  claim if succeeds { io.save_new_private returned _ }

  var kept = Gate(policy)
  size = size_after(kept, analysts) else fail io.error(path, :too_large)
  answers = ask(edit kept)
  io.save_new_private(path, encode(kept, size))
  (kept, answers)
}

// Does the same with the gate that's in the file, while other updates wait. It fails with :missing
// if there's none. If some other program changes the file meanwhile, it drops the answers and
// starts over. It fails and saves nothing if the file is moved meanwhile, or is another user's.
pub fn update<Answers: Owned>(
  path: Path,
  analysts: Set<Str>,
  ask: readonly fn(edit Gate) -> Answers,
) -> (Gate, Answers) fails io.Error | Damaged {
  claim before io.update_private(updated, _, _, _) { updated.display() == path.display() }
  claim if succeeds { io.update_private returned _ }

  check_is_file(path)
  var outcome: (Gate, Answers)? = none, disk = CheckedDisk()

  // Unlike io.update, this writes even the same bytes again. So an answer below the threshold fails
  // to be saved whenever a positive one would.
  // allow(bypassed-provider): only the rename is checked, so reads needn't go through it
  with Disk = edit disk {
    io.update_private(path, f: contents => {
      // What's saved comes from what the file holds now, and never from an earlier look at it.
      claim before decode(read_now) { contents is some(held) and read_now == held }
      claim if succeeds { last encode returned encoded and result == encoded }

      var kept = decode(contents else fail io.error(path, :missing))
      size = size_after(kept, analysts) else fail io.error(path, :too_large)
      answers = ask(edit kept)
      updated = encode(kept, size)
      outcome = (kept, answers)
      updated
    })
  } catch io.Error(e) {
    fail failure_to_save(path, e, disk)
  }

  outcome else panic("an update that succeeds has read the gate")
}

// Only a fresh look says whether the gate is missing. A save also fails with :missing if its hidden
// file has gone, and a steward who was told that would make a new gate, with a fresh budget.
fn failure_to_save(path: Path, cause: io.Error, disk: CheckedDisk) -> io.Error {
  is_gone = (io.stat(path) is none) catch _ { false }
  if is_gone {
    io.error(path, :missing)
  } else if disk.found_other_owner {
    io.Error { ..cause, path: "{cause.path} (only its owner can save it)" }
  } else if cause.reason is :missing {
    io.error(path, :changed)
  } else {
    cause
  }
}

// Returns the gate only to be looked at, since nothing would save its answers.
pub fn load(path: Path) -> Gate fails io.Error | Damaged {
  claim never uses files except [files.read, io.sync_parent]
  claim if succeeds {
    any decode(_) returned found { identical(result, found) }
  }

  check_is_file(path)
  kept = decode(io.read(path))

  // The run that saved this may not have synced its name yet, and a power cut would then take back
  // spending that has been shown.
  io.sync_parent(path)
  kept
}

// A pipe or a device might never end. And a wrong name should fail as missing even where nothing
// can be written.
fn check_is_file(path: Path) fails io.Error | Damaged {
  stat = io.stat(path) else fail io.error(path, :missing)
  if stat.kind is not :file { fail Damaged {} }
}

// The size that the file will have once these analysts have asked their queries. It's settled
// before they do, or a disk with room for some answers and not for others would give them away.
// It's none if the file would be too large to hold in a list.
fn size_after(kept: Gate, analysts: Set<Str>) -> Size? uses nothing {
  listed = kept.ledger.by_analyst
  var size: Size = max_base_size
  for analyst, _ in listed { size = try Size.of(size + analyst.size + max_row_size) }
  if kept.is_closed() { return size }

  for analyst in analysts {
    if not listed.has(analyst) { size = try Size.of(size + analyst.size + max_row_size) }
  }

  size
}

fn encode(kept: Gate, size: Size) -> List<u8> uses nothing {
  claim is_file_of(result, kept)

  saved = bytes.encode(kept.to_saved())
  checked_size = max(size - number_size, header_size + saved.size)
  var contents = copy signature.bytes
  contents.put_be64(u64(checked_size + number_size))
  contents.extend(saved)
  contents.grow_to(checked_size, 0)
  contents.put_be64(crc.crc64(0, contents))
  contents
}

fn decode(contents: [u8]) -> Gate fails Damaged uses nothing {
  claim if succeeds { is_intact(contents) }

  // Stopping and continuing a gate changes nothing about it, even the order of its ledger.
  claim every stopped: Gate {
    if is_file_of(contents, stopped) { succeeds and is_same_gate(result, stopped) }
  }

  if not is_intact(contents) { fail Damaged {} }

  var at = header_size
  saved = bytes.try_decode_at<SavedGate>(contents, edit at) else fail Damaged {}
  if not saved.has_possible_level() { fail Damaged {} }
  Gate.restore(saved)
}

fn is_intact(contents: [u8]) -> Bool {
  checked_size = contents.size - number_size
  checked_size >= header_size
    and contents.starts_with(signature)
    and contents.be64(signature.size) == u64(contents.size)
    and contents.be64(checked_size) == crc.crc64(0, contents[..checked_size])
}

spec fn is_file_of(contents: [u8], kept: Gate) -> Bool {
  is_intact(contents) and any end in header_size..=contents.size {
    bytes.spells(contents[header_size..end], kept.to_saved())
  }
}

// A gate's other fields follow from these.
spec fn is_same_gate(one: Gate, other: Gate) -> Bool {
  one.to_saved() == other.to_saved()
    and one.ledger.by_analyst.entry_list() == other.ledger.by_analyst.entry_list()
}

pub proof fn a_cut_is_noticed(contents: [u8], size: Size) {
  require is_intact(contents) and size < contents.size

  claim not is_intact(contents[..size])
}

pub proof fn a_changed_byte_is_noticed(contents: [u8], at: Size, byte: u8) {
  require is_intact(contents) and at < contents.size and byte != contents[at]

  claim not is_intact(contents.with_item_at(at, byte))

  checked_size = contents.size - number_size
  if at < checked_size {
    crc.crc64_shows_change(0, contents[..checked_size], at, byte)
  }
}

// Whether the gate is the latest one that was read from a file.
pub spec fn was_just_read(kept: Gate) -> Bool {
  last Gate.restore(saved) returned _ and identical(kept, Gate.restore(saved))
}

// Whether the gate is the latest one that was encoded for a file, and a save has succeeded.
pub spec fn was_saved(kept: Gate) -> Bool {
  last Gate.to_saved returned saved
    and identical(kept, Gate.restore(saved))
    and (io.save_new_private returned _ or io.update_private returned _)
}
