# Above Threshold Query Gate

A sparse vector gate: analysts ask whether counts are over a threshold, and the gate answers with
differential privacy. A data steward sets a budget, a threshold and a cutoff. Answers below the
threshold are free. Each positive answer costs the budget divided by the cutoff, and after that many
of them the gate closes. Amounts are whole millionths of epsilon, so 1000000 is epsilon 1.

One person's data must change each count by at most 1. NOTES.md has the open questions and the finer
rules.

## The command

The log is CSV with the columns `analyst` and `count`, where the count is the query's true value.
Other columns are ignored, and `-` reads standard input.

    stet build -o tmp/query-gate
    tmp/query-gate example.csv --budget 1000000 --threshold 1000 --cutoff 3

```text
 spent  analyst
333333  ann
666666  bo
     0  cy

Total spent: 999999 of 1000000 millionths of epsilon
Positive answers: 3 of 3, so the gate is closed
Queries refused: 1
```

Add `--answers` to list each query as `above`, `below` or `refused`. The noise is fresh each time, so
counts near the threshold can get different answers, and **each run spends a whole new budget**.

It exits with 1 for an invalid log, 2 for a wrong option or a file that can't be read, and 3 if the
output was lost. It holds the log in memory: ten million queries take about 7 seconds and 750 MB, or
2.4 GB with `--answers`.

## The library

The library is src/gate.stet, with the modules that it builds on: ledger, threshold and noise.

```stet
import ./gate { Closed, Gate, Policy }

fn main() {
  var counts = Gate(Policy { budget: 1_000_000, threshold: 1000, cutoff: 3 })
  answer = counts.ask("ann", 4810) catch Closed { return }
  Console.print("{answer}, and ann has spent {counts.ledger.spent_by("ann")}")
}
```

To use it from another project, run `stet add DIR/src team/gate`, where DIR is this folder. Then put
`may use Random` below its entry in package.stet, and import `team/gate`.

A policy needs a budget of at least one millionth for each positive answer, which is checked when it's
made.

## What's proved, and what isn't

**Proved of the library,** for every policy and every sequence of queries:
- The analysts' ledgers add up to the total spent, and the total never goes over the budget.
- An answer below the threshold costs nothing. A positive one costs one share, and only the analyst
  who asked pays it. While the gate is open, the budget has room for another share. No method of a
  gate changes its policy or gives budget back.
- The noisy threshold is drawn when the gate is made, after each positive answer, and at no other time.
- No answer is given once the cutoff is reached, and no query is refused before then.
- Each answer compares the count, plus fresh noise, with the current noisy threshold. The sampler is
  asked for a scale of 2 / share for the threshold and 4 / share for the count, with the share in
  epsilon.
- The sampler takes the steps of its published algorithm, and never caps or rounds the result.
- Making a gate and asking it can't panic, except in the sampler (below).

**Proved of the command,** for every log:
- It makes at most one gate, with the budget, threshold and cutoff in its options.
- Each row that the CSV reader finds after the header becomes one query, with the analyst and the
  count that are written there.
- The gate is asked each query once, in order and unchanged, until it closes. It's asked nothing else,
  and each analyst is charged for just their own positive answers.
- Once a log is accepted, the command prints that replay's report and nothing else, or else an error
  if the write fails. The report's tables have each analyst's spending, and with `--answers`, each
  query's own answer.
- Given the same names, answers and ledger, the report is the same whatever the noisy threshold and
  the true counts are.
- It can't panic, except in the sampler.

These proofs start from what the libraries for options, files and CSV return, and end at the rows that
are laid out as tables. They don't say that a run finishes, since the sampler loops until a draw is
accepted.

**Enforced by the compiler:**
- The noisy threshold is sealed inside src/threshold.stet. Neither that module nor the sampler can
  print or log, and other modules can call nothing there but the draw and the comparison.
- The library only compares a count with the threshold in `Gate.ask`.
- A gate can't be printed or copied, and a caller can't set its fields. test/misuse.sh checks that
  code which tries those, or tries to read the noisy threshold, still doesn't compile.

**Only tested:**
- That the sampler's steps give the discrete Laplace distribution.
- That the answers lose no more privacy than the budget. This is the published result for the algorithm
  (Sparse, in Dwork and Roth). For one small policy, tests compare the gate's odds with an exact model,
  and that model's privacy loss with the budget.
- That the command reads its options and the right file, finds the header's columns and accepts every
  valid log, and that its error messages repeat no count.
- That two stray quotes in a log can't make a count part of a name, which would print it.
- The report's layout, and the totals in its last three lines. A test compares the whole report with a
  simple model's.

**Checked at run time:** overflow in the sampler, which would take over a billion lucky draws in a row.

**Not covered:** the time that an answer takes. Larger noise takes longer to draw, so someone who can
time a call closely learns something about the noise. Nor is a caller of the library that replaces the
`Random` port with numbers that it can see or predict, or that makes a second gate for the same data.
