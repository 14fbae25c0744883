# Reviews

## 2027-01-07, of b8b17f5
Two small bugs, both on unusual input. I found nothing wrong with the spending, the noise or a change
of threshold. POLICY is `--budget 1000000 --threshold 1000 --cutoff 3`.

### Bugs
1. **Stray quotes around a row that ends in a lone CR get a true count printed and kept.** It takes a
   log with mixed line endings.

       printf 'analyst,count\n"ann,4810\rbo",0\n' | tmp/main - --gate g POLICY

   - Right: exit 1 and no gate, as with `\n` or `\r\n` in place of the `\r`. NOTES.md says that a name
     can't have both a comma and a line break, and that a gate's file holds no true count (rule 10).
   - Seen: exit 0, with one query where there were two, and the ledger row `0  ann,4810�bo`. Ann's
     count of 4810 is in g, and `--gate g` prints it again.

2. **A file that isn't a gate, and is larger than memory, crashes the command.** A steward could give
   the data set's name by mistake. This machine has 24 GiB.

       printf 'analyst,count\nann,3000\n' > data.csv; truncate -s 40G data.csv
       tmp/main --gate data.csv

   - Right: exit 4 and "the gate's file is damaged, or isn't a gate", by README.md's table of exits. At
     2 GB it does say that, after taking 2 GB of memory.
   - Seen: exit 102, "The program ran out of memory" and a stack trace. With `--new-threshold 5` it does
     the same, and leaves a hidden `.data.csv.….saving~` beside the file.

### Known gaps that could hurt, for the owner to decide
README.md or NOTES.md names each of these, and all but the hard link and the wait were settled by a
ticket.
- **A hard link or a restored backup spends again.** A gate with two positive answers left gave four,
  with no warning. A restored backup also brings back the old threshold.
- **A log that's run again after exit 3 is charged again.** Here that closed the gate.
- **Valid but broken CSV gets wrong answers with no warning.** Under the header `analyst,q,count`, the
  rows `ann,"a,0` and `bo,b",6000` tell ann "above" for bo's count, and charge her. `ann,4810` cut to
  `ann,48` gets "below".
- **Names that look alike split a ledger.** `ann` with and without U+200E makes two rows that print the
  same. The library also takes an empty name, which prints as a charge to nobody.
- **A suspended run holds up every other that would save,** with only a notice after 10 seconds.
- **Timing says a little about the noise.** Of a million new gates, the tenth that took longest to make
  said "above" to one low count 3.9% of the time, and the quickest tenth 3.1%.

### Tried, and found right
- 2,400 runs against a separate model, with noise too small to matter: ties, changes of threshold,
  closed gates, awkward names, and the largest and smallest thresholds and counts.
- The odds of a round's first answer against the exact ones, for five shares from 1000 to 9000000.
- 150 runs at once that each changed the threshold and asked a query, about half through a symbolic
  link, with 60 kills. Every answer seen was paid for, and no two changes replaced the same threshold.
- A gate's file cut at each length, changed in each byte, doubled, replaced or renamed during a run,
  and too large to save. Odd paths, closed and full outputs, and the report piped back in as a log.
- About 30 odd logs, and wrong or repeated options. Ten million queries took 5 s, two million analysts
  2 s, and a name of 40 MB or a million columns under 2 s.
- The library from another project: 200 tasks asking and changing one gate, and eight ways to print,
  copy, compare or change a `Gate`. None showed the noise or spent twice.

### Slips that the proofs allow
In scratch copies, `stet prove` still passed with each of these. None is in the program.
- `KeptGate.create` ignores the budget and cutoff, `ledger` returns an empty ledger, `ask` fails with
  `Closed` on an open gate, or `set_threshold` changes another file.
- A kept gate's queries are first put to a copy whose answers are dropped, though the file hasn't
  changed.
- "Total spent" shows another number, or the "Threshold" line swaps its two.
- src/gate.stet gains a public method that returns the noisy threshold.

## 2027-01-07, of af468c3
A second look at the same code, where the review above didn't look: failing system calls, files that
move during a run, and the library under load. Three more bugs, and the two above are still open.

### Bugs
1. **A gate that's moved during a run, with a symbolic link left in its place, becomes two gates.** It
   can happen at any time while the log is being answered, which is seconds for a long one.

       { echo analyst,count; yes cy,0 | head -5000000; yes ann,9999 | head -3; } > big.csv
       tmp/main --gate g POLICY
       tmp/main big.csv --gate g &
       until ls -A | grep -q saving; do sleep 0.01; done; sleep 0.5
       mkdir safe; mv g safe/g; ln -s safe/g g; wait
       tmp/main --gate safe/g

   - Right: ann's spending is in safe/g, or the run fails with no report, as it does if no link is left.
     README.md says that a symbolic link is the same gate, and rule 8 that every positive answer that's
     seen is paid for in it. Nobody made a copy.
   - Seen, in five tries of five: exit 0 with no warning, and ann at 999999. The link is gone, and g is
     a closed gate of its own. safe/g has spent 0, and gives three more positive answers. That's six
     for a cutoff of 3.

2. **Many tasks that ask one kept gate at once take minutes where seconds would do.** A service could do
   this with a day's queries. The gate has POLICY, and `kept` is `KeptGate.open("g")`.

       tasks.map_index(10_000, at => kept.ask("u{at % 10}", 0))

   - Right: about 7 s, which is what the same queries take in a loop, or with `max_tasks: 50`. README.md
     says that each `ask` takes its turn, and gives no limit on how many may wait.
   - Seen: 246 s with a core busy throughout, and 9,702 "waiting for the lock" lines in the log. 1,000
     tasks take 4 s, and 5,000 take 38 s. Under the usual `ulimit -n 1024`, only 1,015 of 2,000 get an
     answer, and the call fails with "too many files are open".

3. **A run whose hidden file is removed says that the gate doesn't exist.** A steward could take that
   file for a killed run's, and the notice of a long wait mentions removing it. Start the run in bug 1,
   and do `rm .g.*.saving~` in place of the move.
   - Right: exit 4, since the gate is there and couldn't be saved. By README.md, exit 2 means that it
     doesn't exist, which invites making a new one with a fresh budget.
   - Seen: exit 2 and `"g": no such file or folder`, after a warning about a removed file. The gate is
     intact. The same exit and message come if the gate's folder is swapped for another with a gate of
     that name while two runs overlap.

### Gaps that could hurt, for the owner to decide
- **A save by root takes the gate from its steward.** A gate owned by user 1234 was root's after one
  query, with mode 0600 and no warning. So one run under sudo would lock out the steward and their
  service. README.md and NOTES.md don't mention it.
- **A gate that everyone can read is used with no warning.** At mode 0644, as a restore might leave it,
  looking at the ledger leaves it so, and only the next save makes it private.
- **Removing the hidden file in the instant before a save ends can lose a paid answer,** if another run
  starts just then. One run printed ann at 333333, and the gate ended at 0. I saw it only by holding up
  the rename for a second.
- **A caller that replaces `Random` gets the same answers every run,** with no warning. README.md names
  this.
- **A ledger that's read through a link in another folder may not be on disk yet,** since only the link's
  folder is synced. README.md names this too.

### Tried, and found right
- 4,160 runs under strace, each with one system call failed, interrupted or killed, while making,
  asking or changing a gate. No report was unpaid, no gate was damaged, a change and its answers were
  saved together, and no failure differed between a high count and a low one.
- Links and folders repointed during a save, a hidden file planted as a link, a pipe or a public file,
  a disk with no locks, and a kill while a gate is made on one with no exclusive rename.
- Signals during a half-read log, logs from named and nonblocking pipes, and closed standard error
  during a long wait.
- 3,000 generated logs against a model, with shuffled columns, a byte-order mark, blank lines, mixed LF
  and CR LF, and cells that look like logs. Every answer and line number was right.
- 150 gates made by 962c0da, moved to another threshold and back. Their bytes came back the same.
- 600 library calls with deadlines, of which 447 failed: just the answers given were paid for. A busy
  service with 100,000 analysts didn't hold up a change of threshold.
- README.md's two library examples work from another project. The first is refused as a new file in
  this one's src/, since package.stet lets only src/main print.

Not tried: real power cuts, and running as another user.
