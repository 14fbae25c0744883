# Notes

## Open questions
- **Should a replay be repeatable?** Here it isn't. Whoever knew a seed could work out the noisy
  threshold, so there's none, and each run draws fresh noise. Each run is also a new gate with a whole
  budget: publishing two runs on the same data costs both budgets.
- **Should the round that's still open be in the ledger?** The spec says that answers below the
  threshold cost nothing, so it isn't. A run of them does reveal a little, which the share of the next
  positive answer covers. So while the gate is open, the true loss can be up to one share more than
  the total spent. It's still within the budget.
- **Can one person move a query's value by more than 1?** The spec's only example is a count, so the
  noise is sized for counts. Any other value has to be scaled down first.
- **Can analysts time the gate?** It assumes that they can't. A typical draw of noise takes about
  0.2 microseconds, and one of eight times the scale about 0.6, so timing hints at the noisy threshold.
  A service that lets them should send each answer after a fixed delay.
- **Should every query have to be one whole line?** Here an ignored cell can have line breaks, as a
  question in SQL might, and the last line needs no ending. So stray quotes in two rows of an ignored
  column join them into one query, with the first analyst and the last count, and a log that's cut off
  inside its last count is read with the shorter number. Neither gets a warning. Refusing them would
  also refuse some valid CSV.
- **Are names that look alike one analyst?** Here they aren't. An accent that's typed in two ways, or
  an invisible mark such as U+200E, splits someone's spending between two rows that look the same. The
  total is still right. Merging them would mean choosing which differences count, such as case.

## Rules that must always hold
1. The analysts' ledgers add up to the total spent.
2. The total spent never goes over the budget.
3. An answer below the threshold costs nothing. A positive answer costs one fixed share, and only the
   analyst who asked pays it.
4. The noisy threshold is redrawn after each positive answer, and at no other time.
5. No answer is given once the cutoff is reached, and every query is answered until then.
6. The noisy threshold never appears in output or logs.
7. There's enough noise that the answers give away no more privacy than the budget allows.

## Other rules
- A share is rounded down to a whole millionth, and what's left of the budget is never spent.
- A noisy count that ties with the noisy threshold is below it.
- The last positive answer redraws the threshold too, though nothing is compared with it.
- The ledger lists analysts in the order of their first answer, even if they've spent nothing. Someone
  whose queries were all refused isn't listed.
- Analysts' names are compared exactly, so Ann and ann are two people. A log's names are trimmed and
  can't be blank or wholly invisible, and a control character in one is printed as U+FFFD.
- A log's name can't have both a comma and a line break. That's what stray quotes in two rows make,
  and it would have a true count in it.
- A count in a log is any whole number that fits in 64 bits, even a negative one. The header's names
  can be in any case, and only `analyst` and `count` can't be repeated.
- One bad row refuses the whole log, before any query is answered. The message gives the line, and
  never what's on it.
- Reaching the cutoff isn't an error, so the command still exits with 0.
