// Tests rule 7 of NOTES.md in two halves. The gate gives each run of answers as often as an exact
// model of the algorithm says, and in that model one person can't change those odds by more than
// the budget.
import clock { FakeRandom }
import io
import system { FakeDisk }
import ./gate { Answer, Closed, Gate, Policy }
import ./kept_gate { KeptGate }
import ./statistics { is_plausible, laplace_above }

with Random = FakeRandom.new()

// A budget of epsilon 2 makes each share epsilon 1, so the noise has scales 2 and 4.
const policy = Policy { budget: 2_000_000, threshold: 10, cutoff: 2 }

// Every run of answers that four queries can get. A 1 is a positive answer, and the second ends it.
const runs: List<Text> = [
  "0000", "0001", "0010", "0011", "0100", "0101", "011", "1000", "1001", "101", "11",
]

// The probability of one round's answers, summed over all the noisy thresholds that matter.
fn round_probability(answers: Str, counts: [Int]) -> F64 {
  var total = 0.0
  for noise in -100..=100 {
    var probability = laplace_above(2.0, noise - 1) - laplace_above(2.0, noise)
    for at, answer in answers.bytes {
      above = laplace_above(4.0, 10 + noise - counts[at])
      probability *= if answer == '1' { above } else { 1.0 - above }
    }

    total += probability
  }

  total
}

// A round ends with a positive answer, and the next one is independent of it.
fn run_probability(run: Str, counts: [Int]) -> F64 {
  positive = run.find('1') else return round_probability(run, counts)
  end = positive + 1
  round_probability(run[..end], counts) * run_probability(run[end..], counts[end..])
}

fn run_of_a_new_gate(counts: [Int]) -> Text {
  var asked = Gate(policy), run = ""
  for count in counts {
    answer = asked.ask("ann", count) catch Closed { break }
    run.add(if answer is :above { "1" } else { "0" })
  }

  run
}

// This fails if the threshold is redrawn too often or too seldom, or if either noise is off scale.
test "each run of answers comes as often as the model says" {
  counts = each([10, 10, 10, 10], [4, 14, 7, 11])
  trials = 40_000
  seen = List.filled_by(trials, _ => run_of_a_new_gate(counts))

  expect seen.all(run => runs.has(run))
  for run in runs {
    expect is_plausible(seen.count(other => other == run), trials, run_probability(run, counts))
  }
}

// `stays_open` asks a new kept gate six counts that are at its threshold, and returns whether they
// were all below it. That should happen about 8.9% of the time. With new noise for each query, it
// would be about 2.5%.
fn check_odds_of_staying_open<E>(stays_open: fn(KeptGate) -> Bool fails E) {
  trials = 1_000
  var still_open = 0
  for _ in 0..trials {
    kept = KeptGate.create("g", Policy { budget: 1_000_000, threshold: 10, cutoff: 1 })
    if stays_open(kept) { still_open += 1 }
    io.remove("g")
  }

  expected = round_probability("000000", [10; 6])
  expect (expected - 0.089).abs() < 0.001 and is_plausible(still_open, trials, expected)
}

// A kept gate is saved and read back between any two queries.
test "a kept gate stays open as often as the model says"
    with Fs, Disk, FileInfo, FileControl = FakeDisk.new() {
  check_odds_of_staying_open(kept => [10; 6].all(count => kept.ask("ann", count) is :below))
}

// If a change drew new noise, the steward could start rounds that nobody pays for.
test "a gate whose threshold keeps changing stays open as often as the model says"
    with Fs, Disk, FileInfo, FileControl = FakeDisk.new() {
  check_odds_of_staying_open(kept => [500, 500, -70, 10, 11, 1_000_000].all(threshold => {
    _ = kept.set_threshold(threshold)
    kept.ask("ann", threshold) is :below
  }))
}

type NearThreshold = Int where -10 <= it <= 30
type OnePerson = Int where -1 <= it <= 1

test "one person changes the odds of any answers by at most exp(budget)" (
  queries: [(NearThreshold, OnePerson); 4],
) {
  without = queries.map(((count, _)) => Int(count))
  with_them = queries.map(((count, change)) => count + change)
  for run in runs {
    loss = (run_probability(run, with_them) / run_probability(run, without)).ln()
    expect loss.abs() <= 2.0
  }
}
