# Notes

## Rules that must always hold
Rules 7 and 12 hold within the limits that README.md lists.

1. A change that's past its irreversible step is only ever carried forward.
2. Any other change that fails, loses its owner or is taken back is undone, last step first, and only
   the steps that it made itself.
3. Nothing is booked or canceled twice: a step is checked before its command is run, even the first time.
   One that's in place already is skipped, and if it's irreversible, the change is then past it.
4. No musician enters a second change while the first is unsettled, and a change that's being taken
   back is unsettled again.
5. Whenever an owner dies, anyone can settle its change: each command is on record before it starts.
6. Nobody takes over a change while its owner, or any command that it started, is still running.
7. The report never shows a doubtful arrangement as certain, and leaves out no phone call. A traveler's
   row is marked UNCONFIRMED if any step of its kind is in doubt.
8. While a step waits for a phone call, its command and its undo are only run by `confirm`, or by a
   `settle` that names its change. If the call is to have it canceled, only those two count it as done.
9. A change that can't be worked on keeps its musicians reserved, and never keeps another change from
   being settled or a phone call from being reported.
10. A change is never taken back from under one that rests on it, even if that one runs at the same
    moment as `undo`.
11. Once a change is called off, neither the check nor the command of a further step is begun, unless
    it's past its irreversible step. If a check that was under way finds its step in place, that counts
    as usual, even for the irreversible step.
12. The report never goes on showing a booking that was taken back, even once its change is forgotten.
13. Only a change that's undone is ever forgotten, and forgetting it never books or cancels anything.
14. A booking that's confirmed in place is only reported undone after `confirm … not-in-place`, or a
    later undo, which isn't run until its check has seen it too. That undo counts from the moment that
    it's saved as started, even if it fails or is interrupted, but not if it can't be started.
15. No command's output erases the log.

## Other rules

### Steps and phone calls
- A command that failed counts as done if its check says so. One that succeeded while its check
  disagrees needs a phone call, and isn't repeated until `confirm` says that it was wrong.
- A check that can't tell needs a phone call, unless the step wasn't begun and the change can turn back.
- A failed undo, or a failed step past the irreversible one, needs a phone call. Each `settle CHANGE`
  tries it once more. Once that try has begun, the step isn't waiting any longer, so if it's cut
  short, anyone checks and repeats it like any interrupted step.
- When `run` or a plain `settle` holds back from a waiting step's command or undo, the step keeps its
  reason. That's still replaced if its check can't tell, or denies a success that was reported.
- A called-off change only gets the reason `taken back on request` from its living owner. If that has
  died, or a step or a check that it had begun fails, the reason is the usual one.

### Waiting
- Without `--wait`, `run` and `undo` wait without limit for a living owner, even a suspended one, and
  waiters aren't served in order. They give up, with nothing started, if a change in their way needs a
  phone call. If one finishes and is taken back while they wait, they wait for that too.
- If somebody still has a settled change's lock, `forget` doesn't wait for it. An `undo` of a finished
  change does, and so does a `run` with a forgotten one's id. If `--wait` runs out, they say that somebody
  is working on it, and exit with 4.
- A command that was already waiting for a change when it's forgotten sees it as undone.
- A refusal that arises while `undo` settles or waits comes before exit codes 3, 4 and 5.

### Processes
- Whatever a command leaves running is killed when it exits, or when rebook dies, even by Ctrl-C. At a
  timeout it gets SIGTERM, and SIGKILL two seconds later.
- That's the job of the *keeper*, a process that rebook starts for each command. If it's killed as well,
  as by `kill -9 $(pidof rebook)`, the command runs on, and its change stays locked until it ends.
  Nothing then kills what it leaves running.
- A command's output is a pipe, which `cat` copies to the log, even while rebook is suspended or once
  it's dead. If the log can't be written by then, that output is lost, and the command goes on.

### Trouble with the desk
- A change also can't be worked on if its files in `owners/` can't be opened, or its record can't be
  saved. It keeps what was saved before the trouble, such as that it has turned back.
- `run` of such a change's own file prints its status line and exits with 5, and so does an `undo` that
  calls it off. For its first owner, for `confirm` and for an `undo` that's taking it back, the trouble
  ends the command, with 5 and no status line.
- A damaged record stops `run`, `undo`, `forget`, `report` and a plain `settle`, since it could be a
  claim on anyone. One in `forgotten/` only stops `report` and the start of a new change.

### The report
- An arrangement's `from` is only shown if no earlier change says what the traveler had, and no
  earlier step of its own change is of the same kind.
- Taking back a step with no arrangement changes no row of the report.
- A step that found its own change's booking counts as having made it, when a later `from` names it. If
  several earlier steps made that booking, it's shown like the last of them that still stands.
- If a finished change began between a booking and its taking back, its steps still count, except for
  one that found that booking in place under the same name.
