# Above Threshold Query Gate

A sparse vector gate: analysts ask whether counts are over a threshold, and the gate answers with
differential privacy. A data steward sets a budget, a threshold and a cutoff. Answers below the
threshold are free. Each positive answer costs the budget divided by the cutoff, and after that many
of them the gate closes. Amounts are whole millionths of epsilon, so 1000000 is epsilon 1.

One person's data must change each count by at most 1. NOTES.md has the open questions and the finer
rules.

## The command

The log is CSV with the columns `analyst` and `count`, where the count is the query's true value.
Other columns are ignored, and `-` reads standard input.

    stet build -o tmp/query-gate
    tmp/query-gate example.csv --budget 1000000 --threshold 1000 --cutoff 3

```text
 spent  analyst
333333  ann
666666  bo
     0  cy

Total spent: 999999 of 1000000 millionths of epsilon
Positive answers: 3 of 3, so the gate is closed
Queries refused: 1
```

Add `--answers` to list each query as `above`, `below` or `refused`. The noise is fresh each time, so
counts near the threshold can get different answers, and **without `--gate`, each run spends a whole
new budget**.

| Exit | Why |
|-|-|
| 1 | The log is invalid. No gate is made or changed. |
| 2 | An option is wrong, the log can't be read, a gate to make exists, or one to continue doesn't. |
| 3 | The output was lost. A kept gate's spending stands, and so does a new threshold. |
| 4 | The gate's file is damaged, or can't be read or saved, as when it's another user's. There's no report. |

It holds the log in memory: ten million queries take about 7 seconds and 750 MB, or 2.4 GB with
`--answers`. Keeping the gate adds about a tenth to that time, and half a second for each million
analysts.

## The daily routine

`--gate FILE` keeps one gate for as long as its data lasts. Make it once, with the whole policy:

    tmp/query-gate --gate survey.gate --budget 1000000 --threshold 1000 --cutoff 3

Then give it each day's log, with no policy:

    tmp/query-gate monday.csv --gate survey.gate --answers
    tmp/query-gate tuesday.csv --gate survey.gate --answers

Leave the log out to see the ledger, which changes nothing:

    tmp/query-gate --gate survey.gate

The logs are answered as one joined log would be. The ledger, the total and the positive answers cover
the gate's whole life, and `--answers` and "Queries refused" cover that run's log. A run prints only
once its spending is on disk, and runs at the same time take turns. One that's killed leaves the gate as
it was before that run or after it.

Its limits:
- **Guard the file like the data.** It holds the noisy threshold, so only its owner can read it (mode
  0600). Its checksum catches damage, but not someone who rewrites it on purpose. A killed run may
  leave a hidden, equally private file beside it, which the next save removes.
- **A gate that others can read stays so until its next save.** Nothing warns of it, and looking at the
  ledger doesn't mend it, so check the mode after a restore.
- **Don't remove the hidden file while a run is going.** That run exits with 4, prints no report and
  changes nothing. But the file is also its turn, so if it goes in the last instant of a save, another
  run can save at the same time, and an answer can go unpaid.
- **Only a gate's owner can save it.** For anyone else, even root, a run that has a query or a new
  threshold exits with 4, says why, and changes nothing. Root can still look at the ledger. To hand a
  gate over, `chown` it when nothing is using it, since a save can't notice that in its last instant.
- **A copy or a restored backup can spend again.** So can a hard link, which becomes a copy at the next
  save. A symbolic link is the same gate.
- **Move a gate when nothing is using it.** If its file is moved while a run is answering or waiting for
  its turn, the run prints no report and changes nothing. It exits with 4 if you left a symbolic link, and
  with 2 if you didn't. But a move in the last instant of a save, just before the new file is renamed into
  place, can't be noticed, and leaves two gates. A move to another disk is a copy, and misses what's saved
  while it's under way.
- **A log that's run twice is charged twice.** After exit 3, or a kill, look at the ledger before you
  run it again.
- Only runs on one machine take turns, so don't share the file over a network.

## Changing the threshold

Give a gate that exists `--new-threshold`, with or without a log, and with no policy:

    tmp/query-gate --gate survey.gate --new-threshold 5000
    tmp/query-gate june.csv --gate survey.gate --new-threshold 6000 --answers

The change comes first, so that run's log and all later ones are answered against the new threshold.
The report gets one more line at its end:

```text
Threshold: 6000, was 5000
```

A change is free, and can be made as often as you like. The budget, the cutoff, the positive answers and
the ledger stay as they were, so a closed gate stays closed. The noise stays too, and the noisy
threshold moves by just as much as the plain one. The change is saved together with the run's answers,
before anything is printed. After a kill or exit 4 it may or may not have been made, and it's safe to
make it again without the log.

**Don't work the new threshold out from the true counts.** It's printed and it shapes the answers, and
the budget doesn't pay for what it gives away. Public figures and the gate's earlier answers are safe
to use.

## The library

The library is src/gate.stet, with the modules that it builds on: ledger, threshold and noise.

```stet
import ./gate { Closed, Gate, Policy }

fn main() {
  var counts = Gate(Policy { budget: 1_000_000, threshold: 1000, cutoff: 3 })
  answer = counts.ask("ann", 4810) catch Closed { return }
  Console.print("{answer}, and ann has spent {counts.ledger.spent_by("ann")}")
}
```

To use it from another project, run `stet add DIR/src team/gate`, where DIR is this folder. Then put
`may use Random` below its entry in package.stet, and import `team/gate`.

A service keeps its gate with src/kept_gate.stet, and can share the file with the command. Call
`KeptGate.create(path, policy)` once, and after that:

```stet
import ./gate { Closed }
import ./kept_gate { KeptGate }

fn main() {
  counts = KeptGate.open("survey.gate")
  answer = counts.ask("ann", 4810) catch Closed { return }
  Console.print("{answer}, and ann has spent {counts.ledger().spent_by("ann")}")
}
```

Each `ask` takes its turn, reads the whole file and saves it before it returns. So two `KeptGate`s on
one file are one gate, with one budget. `counts.set_threshold(5000)` changes the threshold as the command
does, and returns the one that it replaced. Every `KeptGate` on that file uses it from its next query on.

Any number of tasks can call at once. They wait in line, and take about as long as the same calls would
one after another. That holds even if each opens the gate for itself, so long as they spell its path
alike. Each other spelling, core or process has a line of its own, whose first task waits with a file
open. So hundreds of those are slow, and can reach the limit on open files.

A call fails with `Damaged` or an `io.Error` if the file can't be used. The command's limits hold here
too, so `ask` and `set_threshold` fail with `:denied`, and change nothing, if the gate is another user's.

In another project, import `team/gate/kept_gate`, and end the package's entry with `trusted` in place of
the `may use` line, since only a trusted package can lock a file. `stet needs` lists the opt-out
`Disk.implement`, which is how a save checks the gate's file just before it replaces it.

A policy needs a budget of at least one millionth for each positive answer, which is checked when it's
made.

## What's proved, and what isn't

**Proved of a `Gate`,** for every policy and every sequence of queries:
- The analysts' ledgers add up to the total spent, and the total never goes over the budget.
- An answer below the threshold costs nothing. A positive one costs one share, and only the analyst
  who asked pays it. While the gate is open, the budget has room for another share. No method of a
  gate changes its budget or its cutoff, or gives budget back.
- The noisy threshold is drawn when the gate is made, after each positive answer, and at no other time.
- A gate's noisy threshold is always the threshold that it was given last, plus the noise that was drawn
  last. A change of threshold draws nothing, and leaves the budget, the cutoff, the positive answers and
  the ledger as they were.
- No answer is given once the cutoff is reached, and no query is refused before then.
- Each answer compares the count, plus fresh noise, with the current noisy threshold. The sampler is
  asked for a scale of 2 / share for the threshold and 4 / share for the count, with the share in
  epsilon.
- The sampler, which draws the noise, takes the steps of its published algorithm, and never caps or
  rounds the result.
- Making a `Gate` and asking it can't panic, except in the sampler (below).

**Proved of a kept gate,** which is a `Gate` in a file:
- The bytes that are saved read back as the same gate, with the same policy, the same ledger in the same
  order, and the same noisy threshold. Reading them draws no noise, and any gate that's read has a
  ledger that adds up and is within its budget.
- Those bytes are refused if they're cut short, or if any one of them is changed.
- Each query and each change of threshold goes to the gate that has just been read from the file, or
  just been made. The library returns an answer or confirms a change, and the command prints one, only
  after it has been saved. That a save lasts, and that runs take turns, is only tested.
- `KeptGate.ask` can't panic except in the sampler, and `set_threshold` can't panic at all. That takes
  for granted that the library which keeps waiting tasks in line doesn't panic.

The rest of `KeptGate` is only tested: that it uses the file that you named, that `create` uses your
policy, that `ledger` returns that gate's ledger, and that `ask` fails with `Closed` only at the cutoff.

**Proved of the command,** for every log:
- It makes at most one gate, with the budget, threshold and cutoff in its options, and none when it's
  continuing one.
- It changes the threshold just when `--new-threshold` is given, to that number, and before any of the
  log's queries.
- Each row that the CSV reader finds after the header becomes one query, with the analyst and the
  count that are written there.
- The gate is asked each query once, in order and unchanged, until it closes. It's asked nothing else,
  and each analyst is charged for just their own positive answers.
- Once a log is accepted, the command prints its report and nothing else, or else an error if the
  gate's file or the output fails. A long wait for a turn is also noted on standard error.
- The report's tables have each analyst's spending, and with `--answers`, each query's own answer. The
  lines below them, from "Total spent" to "Threshold", are only tested.
- Given the same names, answers, ledger and plain thresholds, the report is the same whatever the noise
  and the true counts are.
- It can't panic, except in the sampler.

These proofs start from what the libraries for options, files and CSV return, and end at the rows that
are laid out as tables. They don't say that a run finishes: the sampler loops until a draw is accepted,
and a log or a gate's file that's too large for memory crashes the program.

A run or a call drops its answers unseen and starts over if another program changes the gate's file
meanwhile. It's proved that the answers you get are the ones that were paid for, but not that it starts
over only then.

**Enforced by the compiler:**
- The noisy threshold is sealed inside src/threshold.stet. Neither that module nor the sampler can
  print or log. Other modules can only draw it, compare a count with it, move it, save it and restore it.
- Saving shows it to just two other modules, src/gate.stet and src/gate_file.stet. The compiler doesn't
  stop those two from passing it on, so check any change to them.
- The library only compares a count with the threshold in `Gate.ask`.
- A gate can't be printed or copied, and a caller can't set its fields. test/misuse.sh checks that
  code which tries those, or tries to read the noisy threshold or to load a kept gate into memory,
  still doesn't compile.

**Only tested:**
- That the sampler's steps give the discrete Laplace distribution.
- That the answers lose no more privacy than the budget. This is the published result for the algorithm
  (Sparse, in Dwork and Roth). For one small policy, tests compare the gate's odds with an exact model,
  even while its threshold changes, and that model's privacy loss with the budget.
- That the command reads its options and the right file, finds the header's columns and accepts every
  valid log, and that its error messages repeat no count.
- That two stray quotes in a log can't make a count part of a name, which would print it, whatever the
  log's line endings.
- The report's layout. Tests compare the whole report with a simple model's.
- That a gate's file from before thresholds could change still opens.
- That no answer goes unpaid, no spending comes back and no reported change of threshold is lost, through
  kills, power cuts, failing disks and runs that overlap.
- That a gate which is moved during a run stays one gate, and that a save never changes whose it is.
- That a gate is called missing only when it is.
- That all of a crowd of tasks get their turn, with only a few files open.
- That a gate's file is private, and that its size doesn't depend on the answers, so that a full disk
  gives none away.

**Checked at run time:** overflow in the sampler, which would take over a billion lucky draws in a row.

**Not covered:**
- The time that an answer takes. Larger noise takes longer to draw, so someone who can time a call
  closely learns something about the noise.
- A caller of the library that replaces the `Random` port with numbers that it can see or predict, that
  makes a second gate for the same data, or that reads, copies or intercepts a gate's file by itself.
- A ledger that you look at through a symbolic link in another folder. It may show a save that hasn't
  finished, which a power cut can still undo.
