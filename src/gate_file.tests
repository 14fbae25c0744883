import clock { FakeRandom }
import ./gate { Closed, Policy }

with Random = FakeRandom.new()

// No noise that will ever be drawn can carry these across a threshold near 0.
const far_above = 1_000_000_000_000
const far_below = -far_above

fn planned_size(kept: Gate, analysts: Set<Str>) -> Size {
  size_after(kept, analysts) else panic("a test's names fit in a file")
}

fn file_of(kept: Gate) -> List<u8> { encode(kept, planned_size(kept, Set())) }

fn used_gate() -> Gate {
  var used = Gate(Policy { budget: 1_000_000, threshold: 1000, cutoff: 3 })
  _ = used.ask("cy", far_below) catch Closed { panic("a new gate is open") }
  _ = used.ask("ann", far_above) catch Closed { panic("no share was spent") }
  used
}

test "a gate reads back as it was" (policy: Policy, queries: List<(Text, Int)>) {
  var stopped = Gate(policy)
  for (analyst, count) in queries {
    _ = stopped.ask(analyst, count) catch Closed { break }
  }

  continued = decode(file_of(stopped))
  expect continued.to_saved() == stopped.to_saved()
  expect continued.ledger.by_analyst.keys() == stopped.ledger.by_analyst.keys()
}

test "a file that's cut short, has grown or has any byte changed is refused" {
  contents = file_of(used_gate())
  expect decode(contents + [0]) fails Damaged {}
  for at in 0..contents.size {
    expect decode(contents[..at]) fails Damaged {}
    for flipped in 1..=255 {
      var changed = copy contents
      changed[at] ^= u8(flipped)
      expect decode(changed) fails Damaged {}
    }
  }
}

test "a file that's made to match its CRC still has to keep the gate's rules" {
  contents = file_of(used_gate())
  for at in header_size..contents.size - number_size {
    var forged = copy contents[..contents.size - number_size]
    forged[at] ^= 1
    forged.put_be64(crc.crc64(0, forged))

    found = decode(forged) catch Damaged { continue }
    expect found.ledger.total == found.ledger.by_analyst.values().sum()
    expect found.ledger.total == found.positives * found.policy.share()
    expect found.ledger.total <= found.policy.budget
  }
}

test "the answers don't change the file's size" (policy: Policy, queries: List<(Text, Int)>) {
  var kept = Gate(policy)
  size = planned_size(kept, Set.of(queries.map(query => query.0[..])))
  for (analyst, count) in queries {
    _ = kept.ask(analyst, count) catch Closed { break }
  }

  expect encode(kept, size).size == size
}

test "the largest numbers and a long name fit the size too" {
  name = "x".repeat(70_000)
  var kept = Gate(Policy { budget: Int.max_value(), threshold: Int.min_value(), cutoff: 1 })
  size = planned_size(kept, Set.of([name[..]]))
  expect kept.ask(name, 0) == :above

  expect encode(kept, size).size == size
}
