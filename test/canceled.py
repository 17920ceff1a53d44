#!/usr/bin/env python3
"""With a real shell and disk, a phone call is heeded, and no canceled booking is shown."""
from pathlib import Path

from desks import expect, new_desk, step, write_plan, write_record


def write_vienna(passed, undo="rm booked listed", **state):
    hotel = step("hotel", "booked", "Adler", "Post", check="test -e listed || exit 3", undo=undo)
    write_record(1, "vienna", ["Ana"], [hotel], passed, **state)


UNLISTED = "its command was said to have worked, but its check disagrees"
WAITING = ["vienna: taking over at hotel", f"vienna: needs a phone call (hotel: {UNLISTED})"]
DISPUTED = "vienna: needs a phone call (hotel: a phone call found it in place, but its check disagrees)"
TAKEN_BACK = {"is_unwinding": True, "setback": "taken back on request"}
FAILED = {"is_unwinding": True, "setback": "taxi: its command exited with 1"}

# The listing catches up during the call to cancel the room.
new_desk("booked", "listed")
write_vienna("", attempt="reported", problem=UNLISTED)
expect("settle", 3, *WAITING)
expect("undo vienna", 3, "vienna: calling it off", *WAITING)

# It never does.
new_desk("booked")
write_vienna("", attempt="reported", problem=UNLISTED)
expect("confirm vienna hotel in-place", 0, "vienna: finished")
expect("undo vienna", 3, "vienna: turning back: taken back on request", DISPUTED)

# It drops a room whose undo has failed.
new_desk("booked")
write_vienna("made", undo="false", attempt="started", problem="its undo command exited with 1",
             taken_back_after=1, **TAKEN_BACK)
expect("confirm vienna hotel in-place", 3, DISPUTED)

# An undo that's too long to be started doesn't count as run.
new_desk("booked", "listed")
write_vienna("made", undo="rm booked #" + "x" * 3_000_000, confirmed_step=0, taken_back_after=1, **TAKEN_BACK)
expect("settle", 3, "vienna: taking over at hotel",
       "vienna: needs a phone call (hotel: its undo command couldn't be started (it's too large))")
Path("listed").unlink()
expect("settle", 3, "vienna: taking over at hotel", DISPUTED)

# Shared bookings, failed changes and forgotten ones.
new_desk()
TAXI = step("taxi", "taxi", run="false")


def seat(name, **fields):
    return step(name, "coach", "10:00", "08:00", kind="coach", **fields)


def hotel(to, was=None):
    return step("hotel", "room", to, was)


write_record(1, "linz", ["Ana", "Bo"], [seat("her seat", musicians=["Ana"]), seat("his seat", musicians=["Bo"])],
             "undone found", taken_back_after=1, **TAKEN_BACK)
write_record(2, "brno", ["Cy"], [seat("seat"), seat("cello seat"), TAXI], "undone found", **FAILED)
write_record(3, "vienna", ["Di"], [hotel("Adler"), TAXI], "undone", **FAILED)
write_record(4, "basel", ["Flo"], [hotel("Adler", "Post"), TAXI], "undone", **FAILED)
write_record(5, "graz", ["Di", "Flo", "Gus"], [hotel("Sacher", "Adler")], "", **FAILED)
write_record(6, "prague", ["Ed"], [hotel("Adler")], "undone", taken_back_after=7, **TAKEN_BACK)
write_record(7, "bern", ["Ed"], [hotel("Room 4"), TAXI], "found", **FAILED)
expect("forget basel", 0, "basel: forgotten")
expect("forget prague", 0, "prague: forgotten")
expect("report", 0, *"""\
Travelers
  Ana
    coach  08:00
  Bo
    coach  08:00
  Cy
    coach  08:00
  Di
    hotel  nothing on record
  Ed
    hotel  nothing on record
  Flo
    hotel  nothing on record
  Gus
    hotel  Adler

Unsettled changes
  none

Phone calls
  none
""".splitlines())

new_desk()
write_plan("vienna", ["Ana", "\u200b"], [step("coach", "coach")])
expect("run vienna.json", 2, error="rebook: vienna.json: a musician's name can't be blank\n")
