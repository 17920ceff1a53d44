# Notes

## Open questions
- A `from` is only ignored if an *earlier* change canceled that booking. So if a change from the Adler
  fails, and a later one books the Adler and is taken back, the first one's `from` is shown again. That
  sits badly with rule 12. Should it be ignored too?

## Rules that must always hold
1. A change that's past its irreversible step is only ever carried forward.
2. Any other change that fails, loses its owner or is taken back is undone, last step first, and only
   the steps that it made itself.
3. Nothing is booked or canceled twice: a step is checked before its command is run or repeated.
4. No musician enters a second change while the first is unsettled, and a change that's being taken
   back is unsettled again.
5. Whenever an owner dies, anyone can settle its change: each command is on record before it starts.
6. Nobody takes over a change while its owner, or any command that it started, is still running.
7. The report never shows a doubtful arrangement as certain, and leaves out no phone call.
8. While a step waits for a phone call, its command and its undo are only run by `confirm`, or by a
   `settle` that names its change. If the call is to have it canceled, only those two count it as done.
9. A change that can't be worked on keeps its musicians reserved, and never keeps another change from
   being settled or a phone call from being reported.
10. A change is never taken back from under one that rests on it, even if that one runs at the same
    moment as `undo`.
11. Once a change is called off, no further step's command is begun, unless it's past its
    irreversible step.
12. The report never goes on showing a booking that was taken back, even once its change is forgotten.
13. Only a change that's undone is ever forgotten.
14. Forgetting a change never books or cancels anything.
15. A booking that's confirmed in place is only reported undone after a later undo, or
    `confirm … not-in-place`.
16. No command's output erases the log.

## Other rules
- A step is checked before its first run too. If it's in place already, it's skipped and never undone,
  and if it's irreversible, the change is then past it.
- A command that failed counts as done if its check says so. One that succeeded while its check
  disagrees needs a phone call, and isn't repeated until `confirm` says that it was wrong.
- If `confirm` finds a step in place that then has to be undone, its check has to see it too. Until it
  does, the step needs a phone call, to have it canceled. After that, an undo counts as run even if it
  fails or is interrupted, from the moment that it's saved as started, but not if it can't be started.
- A check that can't tell needs a phone call, unless the step wasn't begun and the change can turn back.
- A failed undo, or a failed step past the irreversible one, needs a phone call. Each `settle CHANGE`
  tries it once more. Once that try has begun, the step isn't waiting any longer, so if it's cut
  short, anyone checks and repeats it like any interrupted step.
- When `run` or a plain `settle` holds back from a waiting step's command or undo, the step keeps its
  reason. That's still replaced if its check can't tell, or denies a success that was reported.
- `run` and `undo` wait without limit for a living owner, even a suspended one, and waiters aren't
  served in order. They give up, with nothing started, if a change in their way needs a phone call. If
  one finishes and is taken back while they wait, they wait for that too.
- An id stays used until its change is forgotten. Running the same file again settles that change or
  says how it ended, so an undone change needs `forget` or a new id to be tried again.
- A command that was already waiting for a change when it's forgotten sees it as undone. It never takes
  a new change with that id for the old one.
- `forget` doesn't wait for somebody who still has the undone change's lock. A `run` with that id does,
  and if `--wait` runs out, it says that somebody is working on it, and exits with 4.
- Names are the same if they differ only in case, spacing, invisible characters or the kind of
  apostrophe or hyphen. Accents count, except for the dot on an i.
- Whatever a command leaves running is killed when it exits, or when rebook dies, even by Ctrl-C. At a
  timeout it gets SIGTERM, and SIGKILL two seconds later.
- If rebook's helper process is killed as well, as by `kill -9 $(pidof rebook)`, the command runs on,
  and its change stays locked until it ends. Nothing then kills what it leaves running.
- A command's output is a pipe, which `cat` copies to the log, even while rebook is suspended or once
  it's dead. If the log can't be written by then, that output is lost, and the command goes on.
- A change also can't be worked on if its files in `owners/` can't be opened, or its record can't be
  saved. It keeps what was saved before the trouble, such as that it has turned back.
- `run` of such a change's own file prints its status line and exits with 5, and so does an `undo` that
  calls it off. For its first owner, for `confirm` and for an `undo` that's taking it back, the trouble
  ends the command, with 5 and no status line.
- A damaged record stops `run`, `undo`, `forget`, `report` and a plain `settle`, since it could be a
  claim on anyone. One in `forgotten/` only stops `report` and the start of a new change.
- An arrangement's `from` is only shown if no earlier change says what the traveler had, and no
  earlier step of its own change is of the same kind.
- A traveler has one row for each kind, and it's marked UNCONFIRMED if any step of that kind is in doubt.
- An owner whose change is called off doesn't check the next step either. If a check that was under way
  finds its step in place, that counts as usual, even for the irreversible step.
- A called-off change only gets the reason `taken back on request` from its living owner. If that has
  died, or a step or a check that it had begun fails, the reason is the usual one.
- A refusal that arises while `undo` settles or waits comes before exit codes 3, 4 and 5.
- If somebody still has a finished change's lock, `undo` waits for it. If `--wait` runs out, it says
  that somebody is working on it, and exits with 4.
- Taking back a step with no arrangement changes no row of the report.
- If several earlier steps made what a step found, it's shown like the last of them that still stands.
- A step that found its own change's booking counts as having made it, when a later `from` names it.
- If a finished change began between a booking and its taking back, its steps still count, except for
  one that found that booking in place under the same name.
