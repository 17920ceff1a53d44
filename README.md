# rebook

Runs an orchestra's multistep travel changes on Linux, keeping the musicians reserved in a shared
folder, the *desk*. If a change's owner dies, whoever meets its claim settles it first: forward if
it's past its irreversible step, and otherwise undone in reverse order.

## Try it
Build it with `stet build`, and then, from this folder:

    desk=$(mktemp -d) && cp demo/supplier "$desk"
    SLOW=freight timeout -s KILL 1 tmp/main --desk "$desk" run demo/vienna.json  # dies at the freight
    tmp/main --desk "$desk" report --as-is      # the freight is unconfirmed
    DOWN=hotel tmp/main --desk "$desk" report   # it had left, so on to the hotel, which needs a call
    tmp/main --desk "$desk" confirm vienna hotel in-place
    tmp/main --desk "$desk" report

| `rebook --desk FOLDER …` | What it does |
|-|-|
| `run FILE [--wait 5m]` | Settles or waits for the changes that have its musicians, and then carries this one out |
| `settle [CHANGE]` | Finishes or undoes changes that have no owner, and tries stuck ones again |
| `report [--as-is]` | Settles abandoned changes, and shows each traveler's arrangements and the calls to make |
| `confirm CHANGE STEP in-place` or `not-in-place` | Records what a phone call found, and carries on |

It exits with 0 if all is well, 1 if `run`'s change was undone, 2 for a bad request, 3 if a phone call
is needed, 4 if musicians are still reserved, and 5 if the desk can't be used or a command can't be
stopped.

## Writing a change
A change is a JSON file, like [demo/vienna.json](demo/vienna.json), with an `id`, its `musicians` and
its `steps`. A step has:

| Field | |
|-|-|
| `name`, `run` | Its name, and the command that makes it |
| `check` | A command that exits with **0 if the step is in place, and 3 if it isn't**. Anything else means that it can't tell, which is the right answer for a booking that's partial or pending |
| `undo` or `"irreversible": true` | How to take it back. Steps after an irreversible one need neither |
| `arrangement` | Optional, for the report: its `kind`, what it changes `to`, and optionally what `from` |
| `musicians` | Optional: it's only for these of the change's musicians |
| `phone`, `timeout_seconds` | Optional: whom to call, and how long each of its commands may take |

Commands are shell lines. They run in the desk, with no input, and with `REBOOK_CHANGE`, `REBOOK_STEP`
and `REBOOK_MUSICIANS` (one on each line) set. What they print goes to the desk's `logs/ID.log`.

Make the desk yourself, on a disk that has `flock`. For several users, make it a setgid folder of their
group, and use `umask 002`. Commands run as whoever is settling the change, so **anyone who can write
to the desk can run commands as the other assistants**.

## How sure it is
Proved:
- A change that's recorded as past its irreversible step never turns back, and no undo is run for it.
- An undo is only run for the last step still standing of those that the change made itself.
- A change only turns back from a step that it has begun if the check says that it isn't in place,
  or through `confirm`.
- Each command and undo follows a check of its own that found it needed, and is saved as started first.
- A change is only admitted if none of the unsettled records that were read shares a musician with it.

Only tested, with simulated kills, power cuts, disk faults and races, and with real processes: the
locks, that all records are found, the matching of names, that a dead owner's commands are gone before
anyone takes over, that an abandoned change does get settled, `confirm`, and the report. Several user
accounts and network disks haven't been tried.

All of it trusts the checks, and your answers to `confirm`.
