// The file that a kept gate lives in. It has these parts, with the numbers in big-endian order:
//
//     the signature | the file's size | the saved gate | zeros | a CRC-64 of all that's before it
//
// The size shows any cut, and the CRC any changed byte.
import bytes
import crc
import ./gate { Gate, SavedGate }

const signature = "query-gate 1\n"
const number_size = 8
const header_size = signature.size + number_size

// The most that a file needs if its ledger is empty, and that each row adds beside its name.
const max_base_size = 256
const max_row_size = 18

// The file is empty, cut short, changed or not a gate. This says no more, since what's there may be
// a noisy threshold or a log's counts.
pub type Damaged {}

Damaged is Shown {
  fn text(self) -> LogLine { "the gate's file is damaged, or isn't a gate" }
}

// The size that the file will have once these analysts have asked their queries. It's settled
// before they do, or a disk with room for some answers and not for others would give them away.
fn size_after(kept: Gate, analysts: Set<Str>) -> Int uses nothing {
  listed = kept.ledger.by_analyst
  var size = max_base_size
  for analyst, _ in listed { size += analyst.size + max_row_size }
  if kept.is_closed() { return size }

  for analyst in analysts {
    if not listed.has(analyst) { size += analyst.size + max_row_size }
  }

  size
}

fn encode(kept: Gate, size: Int) -> List<u8> uses nothing {
  saved = bytes.encode(kept.to_saved())
  checked_size = max(size - number_size, header_size + saved.size)
  var contents = copy signature.bytes
  contents.put_be64(u64(checked_size + number_size))
  contents.extend(saved)
  contents.grow_to(checked_size, 0)
  contents.put_be64(crc.crc64(0, contents))
  contents
}

fn decode(contents: [u8]) -> Gate fails Damaged uses nothing {
  if not is_intact(contents) { fail Damaged {} }

  var at = header_size
  Gate.restore(bytes.try_decode_at<SavedGate>(contents, edit at) else fail Damaged {})
}

fn is_intact(contents: [u8]) -> Bool {
  checked_size = contents.size - number_size
  checked_size >= header_size
    and contents.starts_with(signature)
    and contents.be64(signature.size) == u64(contents.size)
    and contents.be64(checked_size) == crc.crc64(0, contents[..checked_size])
}
