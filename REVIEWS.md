# Reviews

## 2027-01-08, at 59ee92e
Tried on the built program: `confirm`, `undo` and `forget` in turn; checks that lag, fail or time out;
shared bookings; call-offs with living and dead owners; a killed helper; files that are piped, cut short
or stray; a linked desk; rebook inside its own step; and odd ids. Eight callers ran 11,000 commands on
three overlapping changes, with 300 kills, and nothing was booked or canceled twice or undone out of
order. With 120 players, 200 changes of 120 steps took under 3 s a command, and so did 2,000 changes,
half of them forgotten.

Below, a step *on* a file F has `"run": "touch F"`, `"check": "test -e F || exit 3"` and `"undo": "rm F"`.

### Bugs, worst first
**1. `undo` says that a booking confirmed by phone is undone, and never cancels it.** Here the supplier
books the room, and its listing lags:

    {"id": "vienna", "musicians": ["Ana"], "steps": [{"name": "hotel",
      "run": "touch booked", "check": "test -e listed || exit 3", "undo": "rm booked",
      "arrangement": {"kind": "hotel", "from": "Post", "to": "Adler"}}]}

- Input: `run` it (3, a phone call), `confirm vienna hotel in-place` (finished), and `undo vienna`.
- Right: a phone call to have it canceled, and exit code 3. NOTES.md says so: "If `confirm` finds a step
  in place that then has to be undone, its check has to see it too. Until it does, the step needs a
  phone call". With a second step after the hotel, it does ask for that call.
- Got: `vienna: hotel: undone`, and 0. The undo command never ran, and `booked` is still there. The
  report has Ana at the Post, and no calls. Once the listing catches up, neither `undo` nor `settle`
  looks again. Before it does, `forget` and another `run` book a second room.

**2. The report shows a canceled booking as certain, if a later step of the same change had found it.**
- Input: a change for Ana and Bo, with two steps on the file `coach`, each of kind `coach`, from `08:00`
  to `10:00`. The first is for Ana, and the second for Bo. `run` it, `undo` it, and `report`.
- Right: `08:00` for both, by rule 12, and by NOTES.md's last line: a found step isn't shown if "an
  earlier step of that change had made the same arrangement".
- Got: Ana has `08:00`, but Bo has `10:00`, unmarked, though that coach was canceled.
- It's the same if a third step fails, in place of the `undo`. That way it's wrong for one musician too:
  with both steps for Ana, she's left with `10:00`, where `undo` gives her `08:00`.

**3. A booking that `undo` canceled comes back in the report, if the change's owner had died.**
- Input: change `a` for Ana has a hotel step to `Adler`, with no `from`, and two more steps. Kill its
  `run` in the second, and `undo a`, which cancels the Adler. Then run `b`, whose hotel step goes from
  `Adler` to `Sacher`, and fails. Then `report`.
- Right: `nothing on record`, by rule 12. That's the answer if the owner was alive at the `undo`.
  NOTES.md only lets the two cases differ in their reason.
- Got: `hotel  Adler`, unmarked.

**4. A stray file in `forgotten/` stops every report and every new change.**
- Input: forget a change `a`, and copy `forgotten/a.1.json` to `forgotten/a.1 (copy).json`, as a file
  manager or a sync tool might. Then `report`, or `run` a new change for anyone.
- Right: it's passed over, as `a (copy).json` and `._a.json` are in `changes/`. No record is damaged.
- Got: 5, with `forgotten/a.1 (copy).json is damaged: it holds another change`, and no report, though a
  phone call was waiting. A Mac's `._a.1.json` stops it too.

### Known gaps, for the owner to decide
README.md or NOTES.md names each of these. All were seen, and could hurt.
- A command that books and then fails, while its check still says 3, is reported as undone with no call.
- If Bo's change found the coach that Ana's change booked, `undo` of hers cancels it, and the report
  still shows him on it. A hotel can be taken back with a later freight on its way there, too.
- `forget` can hide a real booking. `a` books the `18:00` coach, and `b` finds the `8:00` in place and
  then fails. After `undo a` the report says `8:00`, and after `forget a`, `nothing on record`, since
  one name is part of the other.
- `forget` can bring back a canceled one. If `a` booked `Friday 14:00`, and `b` found it as `Fri 14:00`,
  the row goes from `nothing on record` to `Fri 14:00`. Even without `forget`, a failed change that's
  begun after the `undo` of `Adler` shows its `from` of `Hotel Adler`.
- A forgotten slip still counts (NOTES.md's open question). Run a hotel with `from` and `to` swapped,
  `undo` it and `forget` it. If the corrected change fails, Ana has `nothing on record`, and not `Post`.
- A forgotten record that's cut short stops the report, with every phone call in it.
- `José` and `Jose` are two musicians, and were in two changes at once.
- A change that's called off in its last step finishes, if `undo --wait` has run out.
- `--wait` doesn't end a wait for the desk's lock.
- With a living owner's files removed from `owners/`, `settle` said "undone", and the owner "finished".

### What README.md calls proved
- "A check that times out gives no answer" isn't proved. In a copy where a timed-out command's exit code
  was taken as its answer, all 134 claims still held. The committed program gets this right.
- "`confirm` never takes a change past a step that may yet be undone" is false since `undo` was added
  (bug 1). Its claim leaves out the last step.
