# Reviews

## 2027-01-08, at 59ee92e
Tried on the built program: `confirm`, `undo` and `forget` in turn; checks that lag, fail or time out;
shared bookings; call-offs with living and dead owners; a killed helper; files that are piped, cut short
or stray; a linked desk; rebook inside its own step; and odd ids. Eight callers ran 11,000 commands on
three overlapping changes, with 300 kills, and nothing was booked or canceled twice or undone out of
order. With 120 players, 200 changes of 120 steps took under 3 s a command, and so did 2,000 changes,
half of them forgotten.

Below, a step *on* a file F has `"run": "touch F"`, `"check": "test -e F || exit 3"` and `"undo": "rm F"`.

### Bugs, worst first
**1. `undo` says that a booking confirmed by phone is undone, and never cancels it.** Here the supplier
books the room, and its listing lags:

    {"id": "vienna", "musicians": ["Ana"], "steps": [{"name": "hotel",
      "run": "touch booked", "check": "test -e listed || exit 3", "undo": "rm booked",
      "arrangement": {"kind": "hotel", "from": "Post", "to": "Adler"}}]}

- Input: `run` it (3, a phone call), `confirm vienna hotel in-place` (finished), and `undo vienna`.
- Right: a phone call to have it canceled, and exit code 3. NOTES.md says so: "If `confirm` finds a step
  in place that then has to be undone, its check has to see it too. Until it does, the step needs a
  phone call". With a second step after the hotel, it does ask for that call.
- Got: `vienna: hotel: undone`, and 0. The undo command never ran, and `booked` is still there. The
  report has Ana at the Post, and no calls. Once the listing catches up, neither `undo` nor `settle`
  looks again. Before it does, `forget` and another `run` book a second room.

**2. The report shows a canceled booking as certain, if a later step of the same change had found it.**
- Input: a change for Ana and Bo, with two steps on the file `coach`, each of kind `coach`, from `08:00`
  to `10:00`. The first is for Ana, and the second for Bo. `run` it, `undo` it, and `report`.
- Right: `08:00` for both, by rule 12, and by NOTES.md's last line: a found step isn't shown if "an
  earlier step of that change had made the same arrangement".
- Got: Ana has `08:00`, but Bo has `10:00`, unmarked, though that coach was canceled.
- It's the same if a third step fails, in place of the `undo`. That way it's wrong for one musician too:
  with both steps for Ana, she's left with `10:00`, where `undo` gives her `08:00`.

**3. A booking that `undo` canceled comes back in the report, if the change's owner had died.**
- Input: change `a` for Ana has a hotel step to `Adler`, with no `from`, and two more steps. Kill its
  `run` in the second, and `undo a`, which cancels the Adler. Then run `b`, whose hotel step goes from
  `Adler` to `Sacher`, and fails. Then `report`.
- Right: `nothing on record`, by rule 12. That's the answer if the owner was alive at the `undo`.
  NOTES.md only lets the two cases differ in their reason.
- Got: `hotel  Adler`, unmarked.

**4. A stray file in `forgotten/` stops every report and every new change.**
- Input: forget a change `a`, and copy `forgotten/a.1.json` to `forgotten/a.1 (copy).json`, as a file
  manager or a sync tool might. Then `report`, or `run` a new change for anyone.
- Right: it's passed over, as `a (copy).json` and `._a.json` are in `changes/`. No record is damaged.
- Got: 5, with `forgotten/a.1 (copy).json is damaged: it holds another change`, and no report, though a
  phone call was waiting. A Mac's `._a.1.json` stops it too.

### Known gaps, for the owner to decide
README.md or NOTES.md names each of these. All were seen, and could hurt.
- A command that books and then fails, while its check still says 3, is reported as undone with no call.
- If Bo's change found the coach that Ana's change booked, `undo` of hers cancels it, and the report
  still shows him on it. A hotel can be taken back with a later freight on its way there, too.
- `forget` can hide a real booking. `a` books the `18:00` coach, and `b` finds the `8:00` in place and
  then fails. After `undo a` the report says `8:00`, and after `forget a`, `nothing on record`, since
  one name is part of the other.
- `forget` can bring back a canceled one. If `a` booked `Friday 14:00`, and `b` found it as `Fri 14:00`,
  the row goes from `nothing on record` to `Fri 14:00`. Even without `forget`, a failed change that's
  begun after the `undo` of `Adler` shows its `from` of `Hotel Adler`.
- A forgotten slip still counts (NOTES.md's open question). Run a hotel with `from` and `to` swapped,
  `undo` it and `forget` it. If the corrected change fails, Ana has `nothing on record`, and not `Post`.
- A forgotten record that's cut short stops the report, with every phone call in it.
- `José` and `Jose` are two musicians, and were in two changes at once.
- A change that's called off in its last step finishes, if `undo --wait` has run out.
- `--wait` doesn't end a wait for the desk's lock.
- With a living owner's files removed from `owners/`, `settle` said "undone", and the owner "finished".

### What README.md calls proved
- "A check that times out gives no answer" isn't proved. In a copy where a timed-out command's exit code
  was taken as its answer, all 134 claims still held. The committed program gets this right.
- "`confirm` never takes a change past a step that may yet be undone" is false since `undo` was added
  (bug 1). Its claim leaves out the last step.

## 2027-01-08, at 2cbdbc5, a second review
The code is the same, so the bugs above stand, and the numbers go on from them.

Tried on the built program: other commands during a phone call; `confirm` on the way back; changes that
are run out of order; what commands can do to the log and the terminal; the grace after a timeout; an
owner that's suspended past one; ignored and blocked signals; closed streams; odd JSON, names, desk paths
and time limits; the report's `Then:` line, pasted into a shell; and 600 steps with 128 descriptors. In
1,000 random histories of `run`, `undo`, `forget` and `settle`, with failing steps and undos but true
`from`s, no unmarked row named a booking that the supplier didn't have. With 101 changes of 360 steps,
`report` took 4 s, and `undo` 10 s.

Bugs 5 and 6 use this change, whose supplier's listing can lag:

    {"id": "vienna", "musicians": ["Ana"], "steps": [{"name": "hotel",
      "run": "touch booked", "check": "test -e listed || exit 3", "undo": "rm booked listed",
      "arrangement": {"kind": "hotel", "from": "Post", "to": "Adler"}}]}

### Bugs, worst first
**5. The report has a room canceled by phone, and then shows it as certain.**
- Input: `run` it (3). The report says to call "to have it canceled if it went through", and then to
  `confirm vienna hotel not-in-place`. During that call the listing catches up (`touch listed`), and
  somebody runs a plain `settle`, or another change for Ana. The hotel cancels (`rm booked listed`), and
  the caller gives that `confirm`. Then `report`.
- Right: the report doesn't show the Adler as certain (rule 7), since it asked for the cancellation
  itself, and everyone did as they were told.
- Got: `settle` says `vienna: finished`. `confirm` is refused with 2, `isn't waiting for a call about
  hotel: finished`, which is the only sign. The report has `hotel  Adler`, unmarked, with no calls and
  exit code 0, and Ana has no room there. README.md does let a check finish a change. What's wrong is
  doing that while asking for its last step to be canceled.
- With `undo vienna` in place of `settle`, the change finishes, and then its undo command runs behind
  the call, so both cancel the room. README.md says of `undo` that "A step that's found in place but would
  then be undone keeps waiting", and with a second step after the hotel, it does. It also lists as proved
  that such a step's undo is "only run by `confirm` or `settle CHANGE`".

**6. Told by `confirm` that a booking still stands, rebook answers that it's undone.**
- Input: the same change, with `"run": "touch booked listed"` and `"undo": "false"`. `run` it, and
  `undo vienna` (3, a call). The listing drops the room (`rm listed`), but the hotel says on the phone
  that it's still booked, so `confirm vienna hotel in-place`.
- Right: it still needs a call, and 3. NOTES.md: "If `confirm` finds a step in place that then has to be
  undone, its check has to see it too. Until it does, the step needs a phone call".
- Got: `vienna: hotel: undone`, and 0, with `booked` still there. The report has Ana at the Post, and no
  calls. Unlike in bug 1, the change has already turned back, and it needn't be the last step, nor an
  `undo`: it's the same if a second step fails.

**7. After `undo`, the report shows the canceled booking, if an earlier failed change had it as a `from`.**
- Input: two moves for Ana are run in the wrong order. `graz` has a hotel step from `Adler` to `Sacher`,
  and fails, since she isn't at the Adler yet. `vienna` has one from `Post` to `Adler`, and finishes.
  Then `undo vienna`, and `report`.
- Right: `Post`, or at least not the Adler, by rule 12. README.md has the row go back to "what was on
  record before the change", but the ticket for `undo` (42f9d70) says that a `from` "in some undone change
  mustn't bring back a canceled booking".
- Got: `hotel  Adler`, unmarked, and still so after `forget vienna`. `forget graz` instead gives `Post`.

**8. A command that writes to `/dev/stderr` erases its change's log.**
- Input: an irreversible freight step with `"run": "echo waybill 4711; touch freight"`, and then a hotel
  step with `"run": "echo no rooms > /dev/stderr; exit 1"`. `run` it, and read `logs/ID.log`.
- Right: both lines are there. README.md: "What they print goes to the desk's `logs/ID.log`".
- Got: the log begins with `no rooms`. The waybill's number and all of rebook's earlier lines are gone,
  with no warning, just when the phone call needs them. `| tee /dev/stderr` does it too, and erased a
  forgotten change's log, which the ticket says stays.

**9. A command that prompts under `timeout` hangs, with its musicians reserved.**
- Input: at a terminal, `run` a step with `"run": "timeout 600 python3 -c 'import getpass; getpass.getpass()'"`.
- Right: `its command tried to use the terminal`, at once, as without `timeout 600`. README.md: one that
  prompts "is ended and counts as failed".
- Got: the command stays stopped, nothing is printed, typing does nothing, and `settle` exits with 4. It
  was still so when I killed rebook, seven seconds on.

**10. Some apostrophes and hyphens still make another musician.**
- Input: while a change for `O'Brien` needs a call, `run` one for `O＇Brien`, with the full-width
  apostrophe (U+FF07).
- Right: 4, not started. NOTES.md has names the same whatever "the kind of apostrophe or hyphen".
- Got: it finishes, with 0. So it does with U+02BB, U+201B and U+2032, and with the hyphens U+FF0D and U+FE63.

### More gaps, for the owner to decide
All were seen, and could hurt.
- If an abandoned change's check hangs, and has no `timeout_seconds`, `report` hangs with it: a later
  change isn't settled, and another's phone call is only shown by `--as-is`. `run --wait 1s` hangs too.
- A failed change's `from` is shown as certain, even if the step failed because the `from` was wrong.
- If `a` books the Adler, the hotel loses the booking, and `b` books it again, then after `undo b` the
  report still shows the Adler.
- If the desk is a link that's pointed at another folder during a run, the owner goes on in the new
  one, and leaves its change unsettled in the old.
- A change file that's kept in the desk's `changes/`, as `vienna.json`, stops `run` and `report` with 5,
  and the message suggests that a newer rebook saved it.
