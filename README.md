# Above Threshold Query Gate

This program lets analysts ask yes-or-no questions about sensitive data, while it limits how much the
answers give away about any one person. Each question, or *query*, asks whether a count is over a
threshold. The gate adds random noise to both numbers, and answers "above" or "below". It comes as a
command, which answers a log of queries and prints what each analyst spent, and as a library.

The limit is the one that's known as differential privacy, and it's measured by a number called
*epsilon*. Adding or removing one person's data can make any run of answers at most e^epsilon times as
likely, so a smaller epsilon means more privacy and more noise. Amounts here are whole millionths of
epsilon, so 1000000 is epsilon 1.

The *steward*, who looks after the data, gives each gate a *policy* of three numbers:
- The **budget** is the most privacy that all of the gate's answers together may lose.
- The **threshold** is the number that counts are compared with.
- The **cutoff** is how many positive ("above") answers the gate gives before it closes.

Answers below the threshold are free. Each positive answer costs one *share*, which is the budget divided
by the cutoff, and the gate's *ledger* charges it to the analyst who asked. This method is called the
*sparse vector* technique, because it suits a long list of queries in which few are positive.

Read [Limits and warnings](#limits-and-warnings) before you use real data.
[What's proved, and what isn't](#whats-proved-and-what-isnt) comes last, and NOTES.md has the finer rules.

## Answering a log

A log is a CSV file with the columns `analyst` and `count`, where the count is the query's true value.
Other columns are ignored, and `-` in place of the file's name reads standard input. Run these commands
in this folder, to build the program and answer the log in example.csv:

```sh
stet build -o tmp/query-gate
tmp/query-gate example.csv --budget 1000000 --threshold 1000 --cutoff 3
```

```text
 spent  analyst
333333  ann
666666  bo
     0  cy

Total spent: 999999 of 1000000 millionths of epsilon
Positive answers: 3 of 3, so the gate is closed
Queries refused: 1
```

Add `--answers` to list each query as `above`, `below` or `refused`. The noise is fresh each time, so
counts near the threshold can get different answers, and **without `--gate`, each run spends a whole
new budget**.

| Exit | Why |
|-|-|
| 0 | The report was printed. Reaching the cutoff isn't an error. |
| 1 | The log is invalid. No gate is made or changed. |
| 2 | An option is wrong, the log can't be read, a gate to make exists, or one to continue doesn't. |
| 3 | The output was lost. A kept gate's spending stands, and so does a new threshold. |
| 4 | The gate's file is damaged, is a folder or a pipe, or can't be read or saved, as when it's another user's. There's no report. |

## The daily routine

`--gate FILE` keeps one gate, with one budget, for as long as its data lasts. Make it once, with the
whole policy:

```sh
tmp/query-gate --gate tmp/survey.gate --budget 1000000 --threshold 1000 --cutoff 3
```

Then give it each day's log, with no policy. The first two lines here write small logs to try it with:

```sh
printf 'analyst,count\nann,4810\ncy,212\n' > tmp/monday.csv
printf 'analyst,count\nbo,37\n' > tmp/tuesday.csv
tmp/query-gate tmp/monday.csv --gate tmp/survey.gate --answers
tmp/query-gate tmp/tuesday.csv --gate tmp/survey.gate --answers
```

Leave the log out to see the ledger, which changes nothing:

```sh
tmp/query-gate --gate tmp/survey.gate
```

```text
 spent  analyst
333333  ann
     0  cy
     0  bo

Total spent: 333333 of 1000000 millionths of epsilon
Positive answers: 1 of 3, so the gate is open
Queries refused: 0
```

The logs are answered as one joined log would be. The ledger, the total and the positive answers cover
the gate's whole life, and `--answers` and "Queries refused" cover that run's log. A run prints only
once its spending is on disk, and runs at the same time take turns. One that's killed leaves the gate as
it was before that run or after it.

## Changing the threshold

Give a gate that exists `--new-threshold`, with or without a log, and with no policy:

```sh
tmp/query-gate --gate tmp/survey.gate --new-threshold 5000
printf 'analyst,count\nbo,2950\nann,9120\n' > tmp/june.csv
tmp/query-gate tmp/june.csv --gate tmp/survey.gate --new-threshold 6000 --answers
```

The change comes first, so that run's log and all later ones are answered against the new threshold.
The report gets one more line at its end:

```text
Threshold: 6000, was 5000
```

A change is free, and can be made as often as you like. The budget, the cutoff, the positive answers and
the ledger stay as they were, so a closed gate stays closed. The noise stays too, so the *noisy
threshold*, which is the threshold plus its noise, moves by just as much as the plain one. The change is
saved together with the run's answers, before anything is printed.

## Limits and warnings

### The data and the policy
- **One person's data must change each count by at most 1.** The noise is sized for that, so a value that
  one person can move by more has to be scaled down first.
- **Don't work a new threshold out from the true counts.** It's printed and it shapes the answers, and
  the budget doesn't pay for what it gives away. Public figures and the gate's earlier answers are safe
  to use.
- **The time that an answer takes isn't protected.** Larger noise takes longer to draw, so someone who
  can time a call closely learns something about the noise. A service whose analysts can time it should
  send each answer after a fixed delay.
- A policy needs a budget of at least one millionth for each positive answer, which is checked when it's
  made.
- The command holds the log in memory. Ten million queries take about 7 seconds and 750 MB, or 2.4 GB
  with `--answers`. Keeping the gate adds about a tenth to that time, and half a second for each million
  analysts. A log or a gate's file that's too large for memory crashes the program, and so does any other
  file of that size that's given to `--gate` by mistake.

### A gate's file
- **Guard the file like the data.** It holds the noisy threshold, so only its owner can read it (mode
  0600). Its checksum catches damage, but not someone who rewrites it on purpose. A killed run may
  leave a hidden, equally private file beside it, which the next save removes.
- **A gate that others can read stays so until its next save.** Nothing warns of it, and looking at the
  ledger doesn't mend it, so check the mode after a restore.
- **Don't remove the hidden file while a run is going.** That run exits with 4, prints no report and
  changes nothing. But the file is also its turn, so if it goes in the last instant of a save, another
  run can save at the same time, and an answer can go unpaid.
- **Only a gate's owner can save it.** For anyone else, even root, a run that has a query or a new
  threshold exits with 4, says why, and changes nothing. Root can still look at the ledger. To hand a
  gate over, `chown` it when nothing is using it, since a save can't notice that in its last instant.
- **A copy or a restored backup can spend again.** So can a hard link, which becomes a copy at the next
  save. A symbolic link is the same gate.
- **Move a gate when nothing is using it.** If its file is moved while a run is answering or waiting for
  its turn, the run prints no report and changes nothing. It exits with 4 if you left a symbolic link, and
  with 2 if you didn't. But a move in the last instant of a save, just before the new file is renamed into
  place, can't be noticed, and leaves two gates. A move to another disk is a copy, and misses what's saved
  while it's under way.
- A ledger that you look at through a symbolic link in another folder may show a save that hasn't
  finished, which a power cut can still undo.

### Runs that fail or overlap
- **A log that's run twice is charged twice.** After exit 3, or a kill, look at the ledger before you
  run it again.
- After a kill or exit 4, a change of threshold may or may not have been made. It's safe to make it again
  without the log.
- **A suspended run holds up the others.** If it's stopped during its turn, as by Ctrl-Z, every run that
  would save that gate waits for as long as it takes, and says so after 10 seconds. Resume it or kill it.
  A run that only reads doesn't wait.
- **Another user's refused run can make the owner's run fail if the two overlap.** That happened once in
  500 runs beside root's, with exit 4 and nothing spent.
- Only runs on one machine take turns, so don't share the file over a network.

## The library

The library is src/gate.stet and src/kept_gate.stet, with the modules that they build on. Your program
lives in another project. Run these commands in this folder, to make one, add the library to it as
`team/gate`, and let the library draw random numbers:

```sh
library=$PWD/src
stet new ../survey tool empty
cd ../survey
stet add "$library" team/gate
echo '  may use Random' >> package.stet
```

Put this in that project's src/main.stet, and `stet run` prints `above, and ann has spent 333333`:

```stet
import team/gate { Closed, Gate, Policy }

fn main() {
  var gate = Gate(Policy { budget: 1_000_000, threshold: 1000, cutoff: 3 })
  answer = gate.ask("ann", 4810) catch Closed { return }
  Console.print("{answer}, and ann has spent {gate.ledger.spent_by("ann")}")
}
```

A `Gate` lasts only as long as its program. A service keeps its gate in a file with a `KeptGate`, and can
share that file with the command. Make the gate once, with the command or with
`KeptGate.create(path, policy)`, and open it after that. Here the command makes it:

```sh
"$library/../tmp/query-gate" --gate survey.gate --budget 1000000 --threshold 1000 --cutoff 3
```

With this in src/main.stet, ann's spending goes up on each run, until the gate closes:

```stet
import team/gate { Closed }
import team/gate/kept_gate { KeptGate }

fn main() {
  kept = KeptGate.open("survey.gate")
  answer = kept.ask("ann", 4810) catch Closed { return }
  Console.print("{answer}, and ann has spent {kept.ledger().spent_by("ann")}")
}
```

Only a trusted package can lock a file. So before you run it, remove the `may use Random` line from
package.stet, and add the word `trusted` to the end of the line that begins `package team/gate`. Then run
`stet needs --fix`, which lets your program edit survey.gate. `stet needs` also lists the opt-out
`Disk.implement`, which is how a save checks the gate's file just before it replaces it.

Each `ask` takes its turn, reads the whole file and saves it before it returns. So two `KeptGate`s on
one file are one gate, with one budget. `kept.set_threshold(5000)` changes the threshold as the command
does, and returns the one that it replaced. Every `KeptGate` on that file uses it from its next query on.

Any number of tasks can call at once. They wait in line, and take about as long as the same calls would
one after another. That holds even if each opens the gate for itself, so long as they spell its path
alike. Each other spelling, core or process has a line of its own, whose first task waits with a file
open. So hundreds of those are slow, and can reach the limit on open files.

A call fails with `Damaged` or an `io.Error` if the file can't be used. The limits and warnings above hold
here too, so `ask` and `set_threshold` fail with `:denied`, and change nothing, if the gate is another
user's.

## What's proved, and what isn't

`stet prove` checks the proofs, which cover every input apart from the exceptions that are given below.
`stet test --scripts` runs the tests, which only try some. In short, the rules about spending, the cutoff
and redrawing the noisy threshold are proved. That the noise gives the promised privacy, and that a saved
gate survives crashes and overlapping runs, is only tested.

**These are proved of a `Gate`,** for every policy and every sequence of queries:
- The analysts' ledgers add up to the total spent, and the total never goes over the budget.
- An answer below the threshold costs nothing. A positive one costs one share, and only the analyst
  who asked pays it. While the gate is open, the budget has room for another share. No method of a
  gate changes its budget or its cutoff, or gives budget back.
- The noisy threshold is drawn when the gate is made, after each positive answer, and at no other time.
- A gate's noisy threshold is always the threshold that it was given last, plus the noise that was drawn
  last. A change of threshold draws nothing, and leaves the budget, the cutoff, the positive answers and
  the ledger as they were.
- No answer is given once the cutoff is reached, and no query is refused before then.
- Each answer compares the count, plus fresh noise, with the current noisy threshold. The sampler is
  asked for a scale of 2 / share for the threshold and 4 / share for the count, with the share in
  epsilon.
- The sampler, which draws the noise, takes the steps of its published algorithm, and never caps or
  rounds the result.
- Making a `Gate` and asking it can't panic, except in the sampler (below).

**These are proved of a kept gate,** which is a `Gate` in a file:
- The bytes that are saved read back as the same gate, with the same policy, the same ledger in the same
  order, and the same noisy threshold. Reading them draws no noise, and any gate that's read has a
  ledger that adds up and is within its budget.
- Those bytes are refused if they're cut short, or if any one of them is changed.
- Each query and each change of threshold goes to the gate that has just been read from the file, or
  just been made. The library returns an answer or confirms a change, and the command prints one, only
  after it has been saved. That a save lasts, and that runs take turns, is only tested.
- `KeptGate.ask` can't panic except in the sampler, and `set_threshold` can't panic at all. That takes
  for granted that the library which keeps waiting tasks in line doesn't panic.

The rest of `KeptGate` is only tested: that it uses the file that you named, that `create` uses your
policy, that `ledger` returns that gate's ledger, and that `ask` fails with `Closed` only at the cutoff.

**These are proved of the command,** for every log:
- It makes at most one gate, with the budget, threshold and cutoff in its options, and none when it's
  continuing one.
- It changes the threshold just when `--new-threshold` is given, to that number, and before any of the
  log's queries.
- Each row that the CSV reader finds after the header becomes one query, with the analyst and the
  count that are written there.
- The gate is asked each query once, in order and unchanged, until it closes. It's asked nothing else,
  and each analyst is charged for just their own positive answers.
- Once a log is accepted, the command prints its report and nothing else, or else an error if the
  gate's file or the output fails. A long wait for a turn is also noted on standard error.
- The report's tables have each analyst's spending, and with `--answers`, each query's own answer. The
  lines below them, from "Total spent" to "Threshold", are only tested.
- Given the same names, answers, ledger and plain thresholds, the report is the same whatever the noise
  and the true counts are.
- It can't panic, except in the sampler.

These proofs start from what the libraries for options, files and CSV return, and end at the rows that
are laid out as tables. They don't say that a run finishes: the sampler loops until a draw is accepted,
and a log or a gate's file that's too large for memory crashes the program.

A run or a call drops its answers unseen and starts over if another program changes the gate's file
meanwhile. It's proved that the answers you get are the ones that were paid for, but not that it starts
over only then.

**The compiler enforces these:**
- The noisy threshold is sealed inside src/threshold.stet. Neither that module nor the sampler can
  print or log. Other modules can only draw it, compare a count with it, move it, save it and restore it.
- Saving shows it to just two other modules, src/gate.stet and src/gate_file.stet, which includes
  src/gate_format.stet. The compiler doesn't stop them from passing it on, so check any change to them.
- The library only compares a count with the threshold in `Gate.ask`.
- A gate can't be printed or copied, and a caller can't set its fields. test/misuse.sh checks that
  code which tries those, or tries to read the noisy threshold or to load a kept gate into memory,
  still doesn't compile.

**These are only tested:**
- The sampler's steps give the discrete Laplace distribution, which is the kind of noise that the method
  calls for.
- The answers lose no more privacy than the budget. This is the published result for the algorithm
  (Sparse, in Dwork and Roth). For one small policy, tests compare the gate's odds with an exact model,
  even while its threshold changes, and that model's privacy loss with the budget.
- The command reads its options and the right file, finds the header's columns and accepts every valid
  log. It gives the right exit code for each failure, and its error messages repeat no count.
- Two stray quotes in a log can't make a count part of a name, which would print it, whatever the log's
  line endings.
- The report is laid out as shown. Tests compare the whole report with a simple model's.
- A gate's file from before thresholds could change still opens, and so does one with a name that a log
  can't have now.
- No answer goes unpaid, no spending comes back and no reported change of threshold is lost, through
  kills, power cuts, failing disks and runs that overlap.
- A gate that's moved during a run stays one gate, and a save never changes whose it is.
- A gate is called missing only when it is.
- All of a crowd of tasks get their turn, with only a few files open.
- A gate's file is private, and its size doesn't depend on the answers, so a full disk gives none away.
- The examples on this page run as shown.

**Overflow in the sampler is checked at run time.** It would take over a billion lucky draws in a row.

**Nothing covers** the time that an answer takes, or a ledger that's read through a link in another
folder, as the warnings above say. Nor does anything cover a caller of the library that replaces the
`Random` port with numbers that it can see or predict, that makes a second gate for the same data, or
that reads, copies or intercepts a gate's file by itself.
