# Notes

## Open questions
- Does printing the report count as "meeting" a dead owner's claim? Taken as yes: `report` settles
  abandoned changes first, and `report --as-is` only looks.
- Is a change with no irreversible step undone if its owner dies in the last step, and the check
  finds that step in place? Taken as no: nothing is left to do, so it's finished.
- The spec gives no form for a check's answer. It's an exit code, and "not in place" is 3 and not 1,
  because a check that crashes usually exits with 1, and that mustn't cause a second booking.

## Rules that must always hold
1. A change that's past its irreversible step is only ever carried forward.
2. Any other change that fails or loses its owner is undone, last step first, and only the steps
   that it made itself.
3. Nothing is booked or canceled twice: a step is checked before its command is run or repeated.
4. No musician enters a second change while the first is unsettled.
5. Whenever an owner dies, anyone can settle its change: each command is on record before it starts.
6. Nobody takes over a change while its owner, or any command that it started, is still running.
7. The report never shows a doubtful arrangement as certain, and leaves out no phone call.
