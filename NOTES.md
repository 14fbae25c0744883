# Notes

## Rules that must always hold
For a kept gate, these cover its whole life.

1. The analysts' ledgers add up to the total spent.
2. The total spent never goes over the budget.
3. An answer below the threshold costs nothing. A positive answer costs one fixed share, and only the
   analyst who asked pays it.
4. The noisy threshold is the threshold that was set last, plus noise that's redrawn after each positive
   answer and at no other time. Each query is answered against it. So a change of threshold moves it by
   just as much, and leaves the noise, the budget, the cutoff, the positive answers and the ledger as
   they were.
5. No answer is given once the cutoff is reached, and every query is answered until then.
6. The noisy threshold never appears in output or logs, and the library never gives it to a caller.
7. There's enough noise that the answers give away no more privacy than the budget allows.
8. A kept gate is one gate with one budget, even if it's opened twice or moved during a run, and however
   runs are repeated, overlapped or killed. Every positive answer that anyone has seen is paid for in it,
   nothing gives spending back, and the library never gives a caller a second copy of its budget.
9. Stopping and continuing a gate changes nothing about it.
10. A gate's file holds no true count, only its owner can read it, and no message repeats what's in it.
11. A failure to save doesn't give an answer away.
12. A stray quote never gets a true count printed or kept, whatever the log's line endings. So a log's
    name can't have both a comma and a line break, which is what stray quotes in two rows make. A line
    break is LF, CR, VT, FF, U+0085, U+2028 or U+2029.
13. A save never takes a gate from its owner.

## Other rules
- There's no seed, since whoever knew it could work out the noisy threshold. So a replay can't be
  repeated.
- The round that's still open isn't in the ledger. Its answers below the threshold do reveal a little,
  so while the gate is open, the true loss can be up to one share more than the total spent. It's still
  within the budget.
- Valid CSV is read as it stands, with no warning. So stray quotes in two rows of an ignored column
  join them into one query, and a log that's cut off inside its last count is read with the shorter
  number.
- A share is rounded down to a whole millionth, and what's left of the budget is never spent.
- A noisy count that ties with the noisy threshold is below it.
- The last positive answer redraws the threshold too, though nothing is compared with it.
- The ledger lists analysts in the order of their first answer, even if they've spent nothing. Someone
  whose queries were all refused isn't listed.
- Analysts' names are compared exactly, so Ann and ann are two people, and so are names that only look
  alike. A log's names are trimmed and can't be blank or wholly invisible, and a control character in
  a name is printed as U+FFFD. The library takes any name, even an empty one.
- A count in a log is any whole number that fits in 64 bits, even a negative one. The header's names
  can be in any case, and only `analyst` and `count` can't be repeated.
- One bad row refuses the whole log, before any query is answered. The message gives the line, and
  never what's on it.
- The log is checked before the gate's file is looked at, so if both are wrong, the exit code is the
  log's.
- A log that has only its header only reads a kept gate, unless the run changes the threshold. Any
  query saves it, even one that's refused, and so does any change, even to the same number. So a closed
  gate on a full disk gives exit 4.
- A library call that's waiting in line fails with `:busy` at its task's deadline, or `:canceled` if the
  task is canceled, and has changed nothing. `open` and `ledger` wait only for other reads.
- The lines are kept by the port `Slots`, which `main` and tests get by default. A caller that's an
  export has to provide it, and so does a test, inside any `sim.with_crashes`.
- If a save fails because the gate was moved and left a link, or because its hidden file was removed, the
  reason is that the file has changed (`:changed`). For a run that was still waiting for its turn when the
  link appeared, it's that access is denied. Whatever failed, a gate that has gone by then is missing.
- A run on another user's gate is refused when it gets its turn, before any query is asked. It has a
  hidden file for that instant, and if it's killed just then, that file may have to be removed by hand.
- After a failed save, the gate is as it was before or as it would have been after. So an answer that
  nobody saw may have been paid for.
- A saved file has room for each analyst in the run that closed the gate, even those who were refused,
  so that its size doesn't depend on the answers.
- A gate whose file would be over 2^56 bytes can't be saved. That gives exit 4, before any query is asked.
