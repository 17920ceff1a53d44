# rebook

rebook is a Linux command for an orchestra's travel manager and their assistants. Changing a group's
travel takes several steps, such as moving the coach, sending the instruments by freight and booking
another hotel. If that stops halfway, somebody is left with half a journey.

You describe the *change* in a file, with shell commands to make, check and undo each step. rebook runs
the steps in order, and records its progress in a folder that the assistants share, called the *desk*.
The change's musicians are reserved there until it's *settled*, which means finished or undone.

The rebook that runs a change is its *owner*. If the owner dies, the next rebook that needs those
musicians settles the change first. It carries the change forward if that's past a step that can't be
reversed, and otherwise undoes it, last step first. When it can't safely go on, it asks for a phone call
to the supplier.

## An example
Build rebook with `stet build`, and type these commands in this folder. The change has three steps, and
its freight can't be called back. Its commands use a pretend supplier, which keeps each booking as a file.

```console
$ cat demo/vienna.json
{
  "id": "vienna",
  "musicians": ["Ana Ruiz", "Ben Okafor"],
  "steps": [
    {
      "name": "coach",
      "run": "./supplier book", "check": "./supplier has", "undo": "./supplier cancel",
      "arrangement": {"kind": "coach", "from": "Friday 09:00", "to": "Friday 14:00"}
    },
    {
      "name": "freight",
      "run": "./supplier book", "check": "./supplier has", "irreversible": true,
      "arrangement": {"kind": "freight", "to": "Thursday's truck"},
      "musicians": ["Ben Okafor"]
    },
    {
      "name": "hotel",
      "run": "./supplier book", "check": "./supplier has",
      "arrangement": {"kind": "hotel", "from": "Hotel Post", "to": "Hotel Adler"},
      "phone": "Hotel Adler, 555 0142", "timeout_seconds": 300
    }
  ]
}
```

Make a desk, run the change, and see what everyone has:

```console
$ desk=$(mktemp -d) && cp demo/supplier "$desk"
$ tmp/main --desk "$desk" run demo/vienna.json
vienna: coach: done
vienna: freight: done
vienna: hotel: done
vienna: finished
$ tmp/main --desk "$desk" report
Travelers
  Ana Ruiz
    coach  Friday 14:00
    hotel  Hotel Adler
  Ben Okafor
    coach    Friday 14:00
    freight  Thursday's truck
    hotel    Hotel Adler

Unsettled changes
  none

Phone calls
  none
```

Now try a bad day, on a new desk. The owner is killed while the freight's supplier is slow to answer. The
next rebook finds that the freight has left, so it carries on, but the hotel is down. Somebody books the
room by phone, and tells rebook so.

```console
$ desk=$(mktemp -d) && cp demo/supplier "$desk"
$ SLOW=freight timeout 5 tmp/main --desk "$desk" run demo/vienna.json
vienna: coach: done
$ DOWN=hotel tmp/main --desk "$desk" run demo/vienna.json
vienna: taking over at freight
vienna: freight: done
vienna: needs a phone call (hotel: its command exited with 1)
$ tmp/main --desk "$desk" report | tail -n 6
Phone calls
  vienna, hotel: call Hotel Adler, 555 0142
    For:  Ana Ruiz, Ben Okafor
    Why:  its command exited with 1 (see logs/vienna.log)
    Ask:  to have it put in place, since the change can't be undone
    Then: rebook --desk FOLDER confirm vienna hotel in-place
$ tmp/main --desk "$desk" confirm vienna hotel in-place
vienna: finished
```

Before you rely on rebook, read its [limits](#limits), and
[what's proved and what's only tested](#whats-proved-and-whats-only-tested).

## Commands

| `rebook --desk FOLDER …` | What it does |
|-|-|
| `run FILE [--wait 5m]` | Settles or waits for the changes that have its musicians, and then carries this one out |
| `undo CHANGE [--wait 5m]` | Takes back a finished change, or calls off an unsettled one |
| `forget CHANGE` | Drops an undone change from the report, and frees its id |
| `settle` | Finishes or undoes the changes that have no owner |
| `settle CHANGE` | Does that for one change, and tries a step that's waiting for a phone call again |
| `report [--as-is]` | Settles abandoned changes first, and shows each traveler's arrangements and the calls to make. With `--as-is` it only looks |
| `confirm CHANGE STEP in-place` or `not-in-place` | Records what a phone call found, and carries on |

rebook exits with 0 if all is well, 1 if `run`'s change was undone, 2 for a bad request, 3 if a phone call
is needed, 4 if musicians are still reserved, and 5 if the desk can't be used or a change can't be
worked on, even if a call is needed too. `undo` exits with 0 whenever its change ends up undone.

A change can't be worked on if its log can't be written, say, or one of its commands can't be stopped.
Whoever is taking it over names the trouble on standard error, and leaves it as it's recorded, with its
musicians reserved. The other changes are still settled and the report is still printed, but `run`
starts nothing.

A change's id stays used until the change is forgotten. Running the same file again settles that change, or
says how it ended, so an undone change needs `forget` or a new id to be tried again.

A change with every step in place is finished, even if it has no irreversible step and its owner died in
the last one, unless a phone call is to have that step canceled.

## Setting up a desk
Make the desk yourself, on a disk that has `flock`. Any folder that exists is taken as a desk, so a wrong
one is a second desk, where nobody is reserved. Use a folder inside the share, and not the place where
it's mounted, so that an unmounted share is refused.

For several users, make it a setgid folder of their group, and use `umask 002`. Never remove a file from
its `owners/`: a dead owner's lock frees itself, and removing a living one's lets two assistants work on
one change, after which the report can be wrong.

**Every assistant should upgrade rebook at the same time**, because an older one misreads what a newer one
leaves on the desk. It may call a record damaged, miss a call-off, get the report wrong, or exit with 5
when a change that it's waiting for is forgotten. Nor is a `confirm` that it takes sure to be remembered.

## Writing a change
A change is a JSON file, like [demo/vienna.json](demo/vienna.json), with an `id`, its `musicians` and
its `steps`. A step has:

| Field | |
|-|-|
| `name`, `run` | Its name, and the command that makes it |
| `check` | A command that exits with **0 if the step is in place, and 3 if it isn't**. Anything else, even 1, means that it can't tell, which is the right answer for a booking that's partial or pending |
| `undo` or `"irreversible": true` | How to take it back. Steps after an irreversible one need neither |
| `arrangement` | Optional, for the report: its `kind`, what it changes `to`, and optionally what `from` |
| `musicians` | Optional: it's only for these of the change's musicians |
| `phone`, `timeout_seconds` | Optional: whom to call, and how long each of its commands may take |

Two names are the same if they differ only in case, spacing, invisible characters, or the common kinds of
apostrophe and hyphen. A musician's name with nothing visible is refused as blank.

Commands are shell lines. They run in the desk, with no input, and with `REBOOK_CHANGE`, `REBOOK_STEP`
and `REBOOK_MUSICIANS` (one on each line) set. What they print is added to the desk's `logs/ID.log`,
even if they write it to `/dev/stdout` or `/dev/stderr`. One that prompts at the terminal, as for a
password, is ended and counts as failed, unless it does so under `timeout` (see [Limits](#limits)).

## Phone calls
The report says whom to call, what to ask, and which `confirm` to run afterward.

While a step waits for a phone call, only `confirm` and `settle CHANGE` run its command or its undo.
**`settle CHANGE` is for when nobody is making the call**, or both could book it. `run`, `undo` and a
plain `settle` only run its check, and carry on if that gets the change past the step. If the call is to
have a step canceled, it keeps waiting though they find it in place, even if it's the last. `report`
leaves it alone.

If a step was confirmed in place and later has to be undone, a check that can't see it doesn't overrule
that call. The step needs another call, to have it canceled, until `confirm … not-in-place`, or until its
check sees it and its undo is run.

## Taking a change back
`undo` of a finished change settles or waits for the changes that have its musicians, as `run` does.
Then it reserves them again, and undoes the steps that the change made, like any change that has turned
back. For those steps' rows, the report goes back to what was on record before the change,
and ignores what any undone change said of them between this one and its taking back.

An unsettled change is called off, and then settled or waited for. A living owner lets the command that
it has begun end, begins no other step's, and turns back, unless it's past its irreversible step by
then. The request stands if `undo` dies or its `--wait` runs out, but it only keeps steps from being
begun. So **a change that was in its last step may still finish**, and then needs another `undo`, unless
the first is still waiting.

`undo` refuses, with 2, a change that's past an irreversible step, or that others *rest on*. It names
those latest first, which is the order to take them back in. A change rests on this one if it began
later, is finished, and has a step, made or found in place, for the same musician and `kind` as a step
that this one made itself. A step with no arrangement matches every kind.

## Forgetting a change
`forget` is for a change that's undone, whatever the reason, and refuses any other with 2. It settles
nothing, and doesn't wait for musicians. Any file with that id, even the same one, then runs as a new
change, which adds to the old one's log.

The report reads as if the change had never been run, except that a booking that it undid stays out of
it, within the [limits](#limits). A later `from` that names the booking is still ignored, and so is what
was said of its row between the change and its taking back, under any name. The record is kept for this in
the desk's `forgotten/`, so leave it there.

## Reading the report
A traveler has one arrangement of each `kind`, and the report shows the latest that's on record. To see
two hotels, give them different kinds, such as "Vienna hotel" and "Graz hotel".

Once a change turns back, a step that it found in place is shown like an earlier step of its own that made
the same `kind` and `to`, marks included, whoever that was for. Any other found step is still shown. And
a `from` is ignored if it names a booking that an earlier change made for that traveler and kind and then
undid, for any reason.

[NOTES.md](NOTES.md) has the finer rules, of the report and of the other commands.

## Limits
**rebook trusts the checks, and your answers to `confirm`.**
- If a command fails or is interrupted, and its check exits with 3 while the booking is still on its way,
  that booking is left behind or made twice. So is one that's made later by a process that rebook couldn't
  kill, such as one under `sudo`.

**It has no roster, and knows musicians only by their names.**
- A misspelled name is another musician, and the real one isn't reserved.
- Accents make another musician too, except for the dot on an i, so José isn't Jose. So do the rarer
  apostrophes and hyphens, such as full-width ones.
- Two people such as Li Na and Lina need something added to tell them apart, as in "Lina (oboe)".

**The report shows what's on record, which may not be what the supplier has.**
- A settled change isn't checked again for the report, so a booking that its supplier lost is still shown.
- A failed change's `from` is shown as certain, even if it was wrong.
- A booking that's made again by hand isn't shown until a change makes it or finds it in place, and its
  row may say "nothing on record".
- Bookings are known by their names, which match as musicians' do, so give one booking one name, and two
  bookings two. If Bo's step finds Ana's "10:00" coach as "10 am", he's still shown on it once it's
  canceled. If it finds a "10:00" coach of his own, that goes from the report with hers.
- Once "Adler" is canceled, a later failed change's `from` of "Hotel Adler" is shown. So is a `from` of
  "Adler" in a change that began before the one that booked it.

**`undo` sees no dependence between changes, except that one rests on another.**
- It cancels a booking that another musician's change found in place, and the report still shows him on it.
- A hotel can be taken back though a later freight is on its way there.

**It can be kept waiting.**
- A command that prompts at the terminal under the `timeout` program hangs, with its musicians reserved.
- A hanging check with no `timeout_seconds` holds up whoever is settling its change, even `report` and
  `run --wait`. `report --as-is` runs no check, so it still works.
- `--wait` doesn't cover the desk's own lock. A rebook that's suspended just as it lists or saves the
  records holds everyone up until it's resumed or killed.

**It trusts whatever is in the desk.**
- A stray `.json` file in `forgotten/` is taken for a damaged record, and stops `report` and new changes.
  So does a change file that's kept in `changes/`, which stops `undo`, `forget` and a plain `settle` too.
- Commands run as whoever is settling the change, so anyone who can write to the desk can run commands as
  the other assistants.

## What's proved and what's only tested
`stet prove` shows that a rule holds for every input, while `stet test --scripts` only tries some. In
short, rebook's decisions are proved: when it may run or undo a step, admit a change, take one back or
forget one. That the locks, processes and disk then behave as it expects is only tested, and so is most of
what the report says.

### Finishing and undoing
These are proved, except where they say otherwise, and so are those under the next four headings.
- A change that's recorded as past its irreversible step never turns back, and no undo is run for it.
- Only the `run` that admitted a change acts as its owner. Anyone else begins or repeats a step only
  if the change is past its irreversible step.
- If the owner had begun neither the irreversible step nor the last one, whoever takes over undoes all
  that the change made, unless it stops for a phone call or an error. That it ever ends is only tested.
- An undo is only run for the last step still standing of those that the change made itself.
- A change only gets past a step, or turns back from one that it has begun, on the word of that step's
  check or of `confirm`. A check that times out, is killed or can't start gives no answer, but all
  that's proved of this is that rebook makes up no exit code.
- Each command and undo follows a check of its own that found it needed, and is saved as started first.
  One that says it worked is saved as that before the next check.
- `confirm` only counts for the step that's waiting for a call, and is saved before it's acted on.
- `confirm … in-place` only takes a change past its last step, an irreversible one, or one after that.
  Any other step's check has to agree.
- If that step may yet be undone, the record remembers the call, and doesn't count the step as undone
  while it does. Only another `confirm` ends that, or saving its undo as started once its check has seen
  it. That an undo which then can't be started doesn't count is only tested.
- If a step is waiting for a call when its change is taken over, its command and its undo are only run
  by `confirm` or `settle CHANGE`, which take over no change but the one that they name. That the
  other commands still check it, and keep its reason, is only tested.
- Only those two count a waiting step as done, unless it or an earlier one is irreversible. That the
  report's call is then to have it canceled is only tested.

### Sharing the desk
- A change is only admitted if none of the unsettled records that were read shares a musician with it.
  Every record in the listing is read, after the desk's lock has been taken.
- Whoever takes over goes by the record as it's read after taking the change's lock.
- When several changes are to be settled, each gets its turn, unless a record can't be read, or an
  earlier one's command or check hangs.
- If one of them can't be worked on, the command counts as failed, unless it's an `undo` whose own change
  ends up undone. That the troubled change keeps its musicians, and what's printed about it, are only
  tested.
- Whether two names are the same, which files are listed and locked, and that the locks keep others
  out, are only tested. So it's only tested that a dead owner's commands are gone before a takeover.

### Taking back
- A finished change is only turned back if it's past no irreversible step and, of the records that were
  read after the desk's lock was taken, none rests on it and no unsettled one shares a musician with it.
  That's saved before any of it is undone. That `undo` refuses nothing else, what a refusal names, and
  that the report drops what was taken back, are only tested.
- Short of an irreversible step, a step's command is only run if a look for a call-off, after its check
  has ended and its start has been saved, finds none. That the look finds what `undo` recorded, and that
  the owner then turns back, are only tested.

### Forgetting
- `forget` moves or removes no file unless the change's record, as it's read after the desk's lock was
  taken, says that it's undone. Which files those are, that it refuses nothing else, and how the report
  then reads, are only tested.
- It runs no command, not even a check, and takes over no change.
- Somebody who was waiting for a forgotten change never takes over a new one with its id by mistake, as
  long as the two records have different serial numbers. That they do, and that a waiting `undo` doesn't
  call off the new one, are only tested.

### The report
- It never retries a change that's waiting for a phone call, and with `--as-is` it works on none.
- If `report` ends, it has been printed, unless the desk can't be opened or locked, a record can't be read
  (even a forgotten one, or a stray file), or the output can't be written.
- What it prints has every change's phone call, if its record needs one, with the step and whom to call.
  The rest of the call's wording is only tested.
- If a change is at a step whose command or undo has been begun, or that needs a call, that
  arrangement is marked UNCONFIRMED for each of the step's musicians, whatever steps come after it.
  Laying out a traveler's rows is only tested, and so are what they name and the other marks, such as
  "planned", "to be undone" and those of a step that found its own change's booking.

### Checked at run time, or only tested
Each change file and each record is checked against its rules as it's read, such as
that a step that may have to be undone has an undo command.

The tests use simulated kills, power cuts, disk faults and races, generated runs of troubles and phone
calls, and real processes. They alone cover that a save survives a power cut and reads back the same,
that an abandoned change gets taken over, that the log keeps all that's printed, and that rebook exits
with the right code. They check the files' modes, but several user accounts and network disks haven't
been tried.

## Finding your way in the code

| For | Read these in src/ |
|-|-|
| The command line, each command, and its exit code | main, commands, outcome, complaint |
| A change's file, and its record with the rules for what comes next | plan, change, undoable |
| Working on a change, and running its commands | worker, shell |
| The shared folder, and waiting for or settling other people's changes | desk, waiting, recovery, deadline |
| What each traveler has | travelers, shown_steps, cancellations |
| The report's layout, and the wording of its calls | report, calls |

The tests in src/scenes/ run the whole program on a simulated machine, one subject to a file, with the
helpers in src/main.tests. The scripts in test/ run the built program, and one of them runs the example
above.
