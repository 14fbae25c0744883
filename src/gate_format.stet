// The bytes of a gate's file. It has these fields, with the numbers in big-endian order:
//
//     the signature | the file's size | the saved gate | zeros | a CRC-64 of all that's before it
//
// The size shows any cut, and the CRC any changed byte.
//
// This is a part of gate_file, and not a module, so that `encode` and `decode` stay private. One
// would show a caller the noisy threshold, and the other would give it a second copy of a budget.
part of gate_file

const signature = "query-gate 1\n"
const number_size = 8
const header_size = signature.size + number_size

// The most that a file needs if its ledger is empty, and that each row adds beside its name.
const max_base_size = 256
const max_row_size = 18

// The file is empty, cut short, changed or not a gate. This says no more, since what's there may be
// a noisy threshold or a log's counts.
pub type Damaged {}

Damaged is Shown {
  fn text(self) -> LogLine { "the gate's file is damaged, or isn't a gate" }
}

// The size that the file will have once these analysts have asked their queries. It's settled
// before they do, or a disk with room for some answers and not for others would give them away.
// It's none if the file would be too large to hold in a list.
fn size_after(gate: Gate, analysts: Set<Str>) -> Size? uses nothing {
  listed = gate.ledger.by_analyst
  var size: Size = max_base_size
  for analyst, _ in listed { size = try Size.of(size + analyst.size + max_row_size) }
  if gate.is_closed() { return size }

  for analyst in analysts {
    if not listed.has(analyst) { size = try Size.of(size + analyst.size + max_row_size) }
  }

  size
}

fn encode(gate: Gate, size: Size) -> List<u8> uses nothing {
  claim is_file_of(result, gate)

  saved = bytes.encode(gate.to_saved())
  checked_size = max(size - number_size, header_size + saved.size)
  var contents = copy signature.bytes
  contents.put_be64(u64(checked_size + number_size))
  contents.extend(saved)
  contents.grow_to(checked_size, 0)
  contents.put_be64(crc.crc64(0, contents))
  contents
}

fn decode(contents: [u8]) -> Gate fails Damaged uses nothing {
  claim if succeeds { is_intact(contents) }

  // Stopping and continuing a gate changes nothing about it, even the order of its ledger.
  claim every stopped: Gate {
    if is_file_of(contents, stopped) { succeeds and is_same_gate(result, stopped) }
  }

  if not is_intact(contents) { fail Damaged {} }

  var at = header_size
  saved = bytes.try_decode_at<SavedGate>(contents, edit at) else fail Damaged {}
  if not saved.has_possible_noise() { fail Damaged {} }
  Gate.restore(saved)
}

fn is_intact(contents: [u8]) -> Bool {
  checked_size = contents.size - number_size
  checked_size >= header_size
    and contents.starts_with(signature)
    and contents.be64(signature.size) == u64(contents.size)
    and contents.be64(checked_size) == crc.crc64(0, contents[..checked_size])
}

spec fn is_file_of(contents: [u8], gate: Gate) -> Bool {
  is_intact(contents) and any end in header_size..=contents.size {
    bytes.spells(contents[header_size..end], gate.to_saved())
  }
}

// A gate's other fields follow from these.
spec fn is_same_gate(one: Gate, other: Gate) -> Bool {
  one.to_saved() == other.to_saved()
    and one.ledger.by_analyst.entry_list() == other.ledger.by_analyst.entry_list()
}

pub proof fn a_cut_is_noticed(contents: [u8], size: Size) {
  require is_intact(contents) and size < contents.size

  claim not is_intact(contents[..size])
}

pub proof fn a_changed_byte_is_noticed(contents: [u8], at: Size, byte: u8) {
  require is_intact(contents) and at < contents.size and byte != contents[at]

  claim not is_intact(contents.with_item_at(at, byte))

  checked_size = contents.size - number_size
  if at < checked_size {
    crc.crc64_shows_change(0, contents[..checked_size], at, byte)
  }
}
