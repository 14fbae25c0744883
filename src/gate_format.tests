import clock { FakeRandom }
import codec
import ./gate { Closed, Policy, far_above, far_below }

with Random = FakeRandom.new()

fn planned_size(gate: Gate, analysts: Set<Str>) -> Size {
  size_after(gate, analysts) else panic("a test's names fit in a file")
}

fn file_of(gate: Gate) -> List<u8> { encode(gate, planned_size(gate, Set())) }

fn used_gate() -> Gate {
  var used = Gate(Policy { budget: 1_000_000, threshold: 1000, cutoff: 3 })
  _ = used.ask("cy", far_below) catch Closed { panic("a new gate is open") }
  _ = used.ask("ann", far_above) catch Closed { panic("no share was spent") }
  used
}

test "a gate reads back as it was" (policy: Policy, queries: List<(Text, Int)>) {
  var stopped = Gate(policy)
  for (analyst, count) in queries {
    _ = stopped.ask(analyst, count) catch Closed { break }
  }

  continued = decode(file_of(stopped))
  expect continued.to_saved() == stopped.to_saved()
  expect continued.ledger.by_analyst.keys() == stopped.ledger.by_analyst.keys()
}

// The first release that kept gates wrote this. Its threshold is 1000, and its noisy one is 995.
fn first_release_file() -> List<u8> {
  start = "71756572792d6761746520310a000000000000012984bf34447cab9ef0f2833299429ac1ba1a40"
    + "420f0319e80319e3030183630f2d9632996443616e6e1a151605426379001a1516051a40420f"
  var contents = codec.from_hex(start) else panic("that's hex")
  contents.grow_to(289, 0)
  contents.put_be64(0xc67e3a24d9080846)
  contents
}

test "a gate from the first release still opens, and is saved as it was" {
  gate = decode(first_release_file())
  expect gate.policy == Policy { budget: 1_000_000, threshold: 1000, cutoff: 3 }
  expect gate.ledger.by_analyst == Map.of_pairs([("ann", 333_333), ("cy", 0)])
  expect gate.positives == 1 and gate.to_saved().noisy_threshold == 995
  expect file_of(gate) == first_release_file()
}

test "a gate still opens if it has a name that a log can't have now" {
  var gate = used_gate()
  expect gate.ask("ann,4810\rbo", far_below) == :below
  expect decode(file_of(gate)).ledger.by_analyst.has("ann,4810\rbo")
}

test "a noisy threshold reads back even if it's too far out for an Int" {
  threshold = each(Int.min_value(), Int.max_value())
  for _ in 0..100 {
    stopped = Gate(Policy { budget: 1, threshold, cutoff: 1 })
    expect decode(file_of(stopped)).to_saved() == stopped.to_saved()
  }
}

test "a file that's cut short, has grown or has any byte changed is refused" {
  contents = file_of(used_gate())
  expect decode(contents + [0]) fails Damaged {}
  for at in 0..contents.size {
    expect decode(contents[..at]) fails Damaged {}
    for flipped in 1..=255 {
      var changed = copy contents
      changed[at] ^= u8(flipped)
      expect decode(changed) fails Damaged {}
    }
  }
}

test "a file that's made to match its CRC still has to keep the gate's rules" {
  contents = file_of(used_gate())
  for at in header_size..contents.size - number_size {
    var forged = copy contents[..contents.size - number_size]
    forged[at] ^= 1
    forged.put_be64(crc.crc64(0, forged))

    found = decode(forged) catch Damaged { continue }
    expect found.ledger.total == found.ledger.by_analyst.values().sum()
    expect found.ledger.total == found.positives * found.policy.share()
    expect found.ledger.total <= found.policy.budget
  }
}

test "a noisy threshold that no noise could reach is refused, even with the right CRC" {
  noisy_threshold =
    each(i128(Int.max_value()) + 1001, i128(Int.min_value()) + 999, i128.max_value())
  saved = bytes.encode(SavedGate { ..used_gate().to_saved(), noisy_threshold })
  var forged = copy signature.bytes
  forged.put_be64(u64(header_size + saved.size + number_size))
  forged.extend(saved)
  forged.put_be64(crc.crc64(0, forged))

  expect is_intact(forged)
  expect decode(forged) fails Damaged {}
}

test "the answers don't change the file's size" (policy: Policy, queries: List<(Text, Int)>) {
  var gate = Gate(policy)
  size = planned_size(gate, Set.of(queries.map(query => query.0[..])))
  for (analyst, count) in queries {
    _ = gate.ask(analyst, count) catch Closed { break }
  }

  expect encode(gate, size).size == size
}

test "the largest numbers and a long name fit the size too" {
  name = "x".repeat(70_000)
  var gate = Gate(Policy { budget: Int.max_value(), threshold: Int.min_value(), cutoff: 1 })
  size = planned_size(gate, Set.of([name[..]]))
  expect gate.ask(name, 0) == :above

  expect encode(gate, size).size == size
}
