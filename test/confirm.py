#!/usr/bin/env python3
"""With a real shell and disk, a phone call is heeded, whatever the supplier's listing shows."""
from pathlib import Path

from desks import ON_REQUEST, expect, new_desk, step, write_record


def write_vienna(passed, undo="rm booked listed", check="test -e listed || exit 3", **state):
    hotel = step("hotel", "booked", "Adler", "Post", check=check, undo=undo)
    write_record(1, "vienna", ["Ana"], [hotel], passed, **state)


UNLISTED = "its command was said to have worked, but its check disagrees"
WAITING = ["vienna: taking over at hotel", f"vienna: needs a phone call (hotel: {UNLISTED})"]
DISPUTED = "vienna: needs a phone call (hotel: a phone call found it in place, but its check disagrees)"

# The listing catches up during the call to cancel the room.
new_desk("booked", "listed")
write_vienna("", attempt="reported", problem=UNLISTED)
expect("settle", 3, *WAITING)
expect("undo vienna", 3, "vienna: calling it off", *WAITING)

# It never does.
new_desk("booked")
write_vienna("", attempt="reported", problem=UNLISTED)
expect("confirm vienna hotel in-place", 0, "vienna: finished")
expect("undo vienna", 3, "vienna: turning back: taken back on request", DISPUTED)

# It drops a room whose undo has failed.
new_desk("booked")
write_vienna("made", undo="false", attempt="started", problem="its undo command exited with 1",
             taken_back_after=1, **ON_REQUEST)
expect("confirm vienna hotel in-place", 3, DISPUTED)

# An undo that's too long to be started doesn't count as run.
new_desk("booked", "listed")
write_vienna("made", undo="rm booked #" + "x" * 3_000_000, confirmed_step=0, taken_back_after=1, **ON_REQUEST)
expect("settle", 3, "vienna: taking over at hotel",
       "vienna: needs a phone call (hotel: its undo command couldn't be started (it's too large))")
Path("listed").unlink()
expect("settle", 3, "vienna: taking over at hotel", DISPUTED)

# A remembered call outlasts a check that misses the room, and the room is undone once one sees it.
new_desk("booked")
write_vienna("made", undo="rm booked", check="test -e asked || { touch asked; exit 3; }; test -e booked || exit 3",
             confirmed_step=0, taken_back_after=1, **ON_REQUEST)
expect("settle", 3, "vienna: taking over at hotel", DISPUTED)
expect("settle vienna", 0, "vienna: taking over at hotel", "vienna: hotel: undone",
       "vienna: undone (taken back on request)")
