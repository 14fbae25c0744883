# Reviews

## 2027-01-07, of b8b17f5
Two small bugs, both on unusual input. I found nothing wrong with the spending, the noise or a change
of threshold. POLICY is `--budget 1000000 --threshold 1000 --cutoff 3`.

### Bugs
1. **Stray quotes around a row that ends in a lone CR get a true count printed and kept.** It takes a
   log with mixed line endings.

       printf 'analyst,count\n"ann,4810\rbo",0\n' | tmp/main - --gate g POLICY

   - Right: exit 1 and no gate, as with `\n` or `\r\n` in place of the `\r`. NOTES.md says that a name
     can't have both a comma and a line break, and that a gate's file holds no true count (rule 10).
   - Seen: exit 0, with one query where there were two, and the ledger row `0  ann,4810�bo`. Ann's
     count of 4810 is in g, and `--gate g` prints it again.

2. **A file that isn't a gate, and is larger than memory, crashes the command.** A steward could give
   the data set's name by mistake. This machine has 24 GiB.

       printf 'analyst,count\nann,3000\n' > data.csv; truncate -s 40G data.csv
       tmp/main --gate data.csv

   - Right: exit 4 and "the gate's file is damaged, or isn't a gate", by README.md's table of exits. At
     2 GB it does say that, after taking 2 GB of memory.
   - Seen: exit 102, "The program ran out of memory" and a stack trace. With `--new-threshold 5` it does
     the same, and leaves a hidden `.data.csv.….saving~` beside the file.

### Known gaps that could hurt, for the owner to decide
README.md or NOTES.md names each of these, and all but the hard link and the wait were settled by a
ticket.
- **A hard link or a restored backup spends again.** A gate with two positive answers left gave four,
  with no warning. A restored backup also brings back the old threshold.
- **A log that's run again after exit 3 is charged again.** Here that closed the gate.
- **Valid but broken CSV gets wrong answers with no warning.** Under the header `analyst,q,count`, the
  rows `ann,"a,0` and `bo,b",6000` tell ann "above" for bo's count, and charge her. `ann,4810` cut to
  `ann,48` gets "below".
- **Names that look alike split a ledger.** `ann` with and without U+200E makes two rows that print the
  same. The library also takes an empty name, which prints as a charge to nobody.
- **A suspended run holds up every other that would save,** with only a notice after 10 seconds.
- **Timing says a little about the noise.** Of a million new gates, the tenth that took longest to make
  said "above" to one low count 3.9% of the time, and the quickest tenth 3.1%.

### Tried, and found right
- 2,400 runs against a separate model, with noise too small to matter: ties, changes of threshold,
  closed gates, awkward names, and the largest and smallest thresholds and counts.
- The odds of a round's first answer against the exact ones, for five shares from 1000 to 9000000.
- 150 runs at once that each changed the threshold and asked a query, about half through a symbolic
  link, with 60 kills. Every answer seen was paid for, and no two changes replaced the same threshold.
- A gate's file cut at each length, changed in each byte, doubled, replaced or renamed during a run,
  and too large to save. Odd paths, closed and full outputs, and the report piped back in as a log.
- About 30 odd logs, and wrong or repeated options. Ten million queries took 5 s, two million analysts
  2 s, and a name of 40 MB or a million columns under 2 s.
- The library from another project: 200 tasks asking and changing one gate, and eight ways to print,
  copy, compare or change a `Gate`. None showed the noise or spent twice.

### Slips that the proofs allow
In scratch copies, `stet prove` still passed with each of these. None is in the program.
- `KeptGate.create` ignores the budget and cutoff, `ledger` returns an empty ledger, `ask` fails with
  `Closed` on an open gate, or `set_threshold` changes another file.
- A kept gate's queries are first put to a copy whose answers are dropped, though the file hasn't
  changed.
- "Total spent" shows another number, or the "Threshold" line swaps its two.
- src/gate.stet gains a public method that returns the noisy threshold.
