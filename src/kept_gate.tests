import clock { FakeRandom }
import file_details
import sim
import system { FakeDisk }
import tasks

with Random = FakeRandom.new(), Fs, Disk, FileInfo, FileControl = FakeDisk.new()

// No noise will carry a count of 0 or 1000000 across this threshold.
const policy = Policy { budget: 1_000_000, threshold: 1000, cutoff: 3 }
const high = 1_000_000

type Call = low_query | high_query | new_threshold | ledger | open_and_ask

const calls_that_save: List<Call> = [:low_query, :high_query, :new_threshold]

fn call_on(kept: KeptGate, call: Call) {
  match call {
    :low_query => _ = kept.ask("ann", 0)
    :high_query => _ = kept.ask("ann", high)
    :new_threshold => _ = kept.set_threshold(5000)
    :ledger => _ = kept.ledger()
    :open_and_ask => _ = KeptGate.open("g").ask("ann", 0)
  }
}

test "a gate that's opened again goes on where it stopped" {
  first = KeptGate.create("g", policy)
  expect first.ask("cy", 0) == :below
  expect first.ask("ann", high) == :above

  second = KeptGate.open("g")
  expect second.ledger().total == 333_333
  expect second.ask("bo", high) == :above

  // The two share one budget.
  expect first.ask("ann", high) == :above
  expect second.ask("di", each(0, high)) fails Closed {}
  expect first.ledger().by_analyst.keys() == ["cy", "ann", "bo"]
  expect first.ledger().by_analyst.values() == [0, 666_666, 333_333]
}

test "a new threshold holds for everyone who has the gate open, and spends nothing" {
  first = KeptGate.create("g", policy)
  second = KeptGate.open("g")
  expect first.ask("ann", 3000) == :above
  spent = first.ledger()

  expect second.set_threshold(5000) == 1000
  expect first.ledger() == spent
  expect first.ask("ann", 3000) == :below

  // The threshold that's drawn after a positive answer is around the new one too.
  expect first.ask("bo", 7000) == :above
  expect second.ask("bo", 3000) == :below

  expect first.set_threshold(-2000) == 5000
  expect second.ask("cy", 0) == :above

  expect first.set_threshold(high) == -2000
  expect second.ask("di", 0) fails Closed {}
  expect second.ledger().by_analyst.values() == [333_333, 333_333, 333_333]
}

test "a gate is never made over another, or by opening it" {
  expect KeptGate.open("g") fails io.Error { reason: :missing, .. }
  kept = KeptGate.create("g", policy)
  expect kept.ask("ann", high) == :above
  expect KeptGate.create("g", policy) fails io.Error { reason: :exists, .. }
  expect kept.ledger().total == 333_333

  io.remove("g")
  expect kept.ask("ann", high) fails io.Error { reason: :missing, .. }
  expect kept.set_threshold(0) fails io.Error { reason: :missing, .. }
  expect Fs.files.size == 0
}

test "a damaged gate is refused and left alone" {
  kept = KeptGate.create("g", policy)
  io.save("g", "analyst,count\n")
  expect KeptGate.open("g") fails Damaged {}
  expect kept.ask("ann", high) fails Damaged {}
  expect kept.set_threshold(0) fails Damaged {}
  expect kept.ledger() fails Damaged {}
  expect io.read_text("g") == "analyst,count\n"
}

test "whoever calls, a gate stays its owner's, and just its owner can save it" {
  owner = each(0, 1234)
  caller = each(0, 1234, 5678)
  _ = KeptGate.create("g", policy)
  file_details.chown("g", owner, none)
  file_details.chmod("g", each(0o600, 0o666))
  file_details.make_symlink("g", "link")
  before = io.read("g")

  Fs.user = caller
  kept = KeptGate.open(if each(true, false) { "g" } else { "link" })
  var was_saved = true
  call_on(kept, each(calls_that_save)) catch io.Error { reason: :denied, .. } { was_saved = false }

  found = file_details.metadata("g", follow: false) else panic("the gate is still there")
  expect found.user == owner and was_saved == (caller == owner)
  expect if was_saved { found.mode == 0o600 } else { io.read("g") == before }

  // A hidden file of someone else's would lock the owner out too.
  expect io.list_names(".") == ["g", "link"]
}

test "another user's call is refused before it writes anything" {
  kept = KeptGate.create("g", policy)
  file_details.chown("g", 1234, none)
  writes_before = Disk.write_at.calls.size

  expect call_on(kept, each(calls_that_save)) fails io.Error { reason: :denied, .. }
  expect writes_before > 0 and Disk.write_at.calls.size == writes_before
}

test "how much room the disk has decides whether there's an answer, and the count doesn't" {
  analyst = each("ann", "someone new")
  var was_saved = Set<Bool>()
  for room in 0..400 {
    outcomes = [0, high].map(count => {
      Fs.free_bytes = 1_000_000
      io.remove("g")
      kept = KeptGate.create("g", policy)
      _ = kept.ask("ann", 0)
      Fs.free_bytes = room
      _ = kept.ask(analyst, count) catch io.Error { reason: :full, .. } { return false }
      true
    })

    expect outcomes[0] == outcomes[1]
    was_saved.add(outcomes[0])
  }

  expect was_saved.size == 2
}

test "tasks that ask at once take turns" {
  kept = KeptGate.create("g", policy)
  was_answered = simulate(only: [], () => tasks.map_index(5, at => {
    (kept.ask("analyst {at}", high) catch Closed { return false }) is :above
  }))

  expect was_answered.count(it => it) == 3
  for at, is_paid in was_answered {
    expect kept.ledger().spent_by("analyst {at}") == if is_paid { 333_333 } else { 0 }
  }
}

test "tasks that change the threshold while others ask lose no change and no spending" {
  kept = KeptGate.create("g", policy)
  previous = simulate(only: [], () => tasks.map_index(3, at => {
    expect kept.ask("analyst {at}", high) == :above
    kept.set_threshold(at)
  }))

  // Each threshold was replaced just once.
  expect (previous + [kept.set_threshold(0)]).sorted() == [0, 1, 2, 1000]
  expect kept.ledger().by_analyst.values() == [333_333, 333_333, 333_333]
}

test "a crowd of calls holds only a few files open, and never has to try again for a turn" {
  // A crowd of high queries would close the gate. test/library.sh tries that.
  call = each(Call.low_query, :new_threshold, :ledger, :open_and_ask)
  kept = KeptGate.create("g", policy)
  call_on(kept, call)
  tries_alone = Disk.draft_in_turn.calls.size

  always(
    () => Fs.open_count() <= 5,
    () => {
      simulate(only: [], () => tasks.each_index(20, _ => call_on(kept, call)))
    },
  )

  expect Disk.draft_in_turn.calls.size == tries_alone + if call is :ledger { 0 } else { 20 }
}

// Has the turn at g for a minute, as another program might.
fn hold_turn() {
  io.update_private("g", f: contents => {
    _ = tasks.sleep(1m)
    copy contents else []
  })
}

test "a gate isn't called missing when it's only its hidden file that has gone" {
  call = each(calls_that_save)
  kept = KeptGate.create("g", policy)
  before = io.read("g")
  Disk.publish.answer_next(:failed(:missing))

  expect call_on(kept, call) fails io.Error { reason: :changed, .. }
  expect io.read("g") == before
}

test "calls that wait for a gate can give up, and hold up no reader and no other gate" {
  kept = KeptGate.create("g", policy)
  other = KeptGate.create("h", policy)
  start = Clock.monotonic()
  _ = tasks.all(hold_turn, () => tasks.each_index(4, at => {
    _ = tasks.sleep(1s * (at + 1))
    match at {
      0 | 2 => expect kept.ask("ann", high) == :above
      1 => expect tasks.limit_waits(5s, () => kept.ask("bo", high)) fails io.Error {
        reason: :busy,
        ..,
      }
      else => {
        expect KeptGate.open("g").ledger().total == 0 and other.ask("cy", 0) == :below
        expect Clock.monotonic() - start < 5s
      }
    }
  }))

  expect kept.ledger().by_analyst == Map.of_pairs([("ann", 666_666)])
}

// What the analysts have been shown, which outlasts a crash.
port Screen {
  positive()
  ledger(total: Int)
}

shared type Audience { positives: Int = 0, total: Int = 0 }

Audience is Screen {
  fn positive(edit self) { @positives += 1 }

  fn ledger(edit self, total: Int) {
    expect total >= @total
    @total = total
  }
}

fn look_and_ask() {
  kept = KeptGate.open("g")
  Screen.ledger(kept.ledger().total)
  if kept.ask("ann", high) is :above { Screen.positive() }
}

test "whatever fails, all that was shown has been paid for" with Screen = Audience {} {
  _ = KeptGate.create("g", policy)
  simulate(() => sim.with_crashes(() => {
    // A crash ends the program's lines too.
    with Slots = slots.SlotTable.new() {
      look_and_ask() catch _ {}
    }
  }))

  Disk.restart(Sim.below(9))
  total = KeptGate.open("g").ledger().total
  expect total >= Screen.positives * 333_333 and total >= Screen.total
}

test "a ledger that was shown survives a power cut, even if its save had failed" {
  kept = KeptGate.create("g", policy)
  Fs.failing_changes = [each(0..8)]
  _ = kept.ask("ann", high) catch io.Error(_) { :below }
  Fs.failing_changes = []
  shown = kept.ledger().total

  Disk.restart(each(0..10))
  expect kept.ledger().total == shown
}
