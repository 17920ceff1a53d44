#!/usr/bin/env python3
"""With a real shell and disk, a change is taken back or called off, or `undo` says why not."""
import subprocess
from pathlib import Path

from desks import PROGRAM, expect, new_desk, step, write_plan, write_record
from processes import wait_for_file


def write_strike(coach_undo="rm coach", hotel_undo="rm adler", passed="made found made", **state):
    steps = [step("coach", "coach", "10:00", "08:00", undo=coach_undo), step("dinner", "table", "Cafe Central"),
             step("hotel", "adler", "Adler", musicians=["Ana"], undo=hotel_undo)]
    write_record(1, "strike", ["Ana", "Bo"], steps, passed, **state)


IRREVERSIBLE = {"undo": None, "irreversible": True}
TAKEN_BACK = ["strike: turning back: taken back on request", "strike: hotel: undone", "strike: coach: undone",
              "strike: undone (taken back on request)"]
RESTED_ON = "rebook: strike can't be taken back while other changes rest on it: "

# Neither of the later changes rests on it, and the undone one brings nothing back.
new_desk("coach", "table", "adler", "post", "late-table", "sent")
write_strike()
write_record(2, "upgrade", ["Ana"],
             [step("coach", "coach", "10:00"), step("hotel", "sacher", "Sacher", "Adler"),
              step("taxi", "taxi", run="false")],
             "found undone", is_unwinding=True, setback="taxi: its command exited with 1")
write_record(3, "bass", ["Bo"],
             [step("hotel", "post", "Post"), step("dinner", "late-table", "Late supper"),
              step("luggage", "sent", "Truck", **IRREVERSIBLE)], "made made made")
expect("undo strike", 0, *TAKEN_BACK)
expect("report", 0, *"""\
Travelers
  Ana
    coach   08:00
    dinner  Cafe Central
    hotel   nothing on record
  Bo
    coach    08:00
    dinner   Late supper
    hotel    Post
    luggage  Truck

Unsettled changes
  none

Phone calls
  none
""".splitlines())

# A refusal comes before any settling.
new_desk("coach", "table", "adler", "taxi")
write_strike()
write_record(2, "encore", ["ANA"], [step("room", "adler", "Adler", kind="Hotel")], "found")
write_record(3, "graz", ["Bo"], [step("taxi", "taxi", "Noon"), step("tour", "tour")], "", attempt="started")
expect("undo strike", 2, error=f"{RESTED_ON}encore\n")

new_desk("coach", "sent", "adler")
write_record(1, "vienna", ["Ana"],
             [step("coach", "coach", "10:00"), step("freight", "sent", **IRREVERSIBLE),
              step("hotel", "adler", "Adler")], "made found made")
expect("undo vienna", 2, error="rebook: vienna can't be taken back: it's past freight, which is irreversible\n")

# It settles a change in its way, and then gets stuck with its musicians reserved.
new_desk("coach", "table", "graz-coach")
write_strike(coach_undo="if test -e tried; then rm coach; else touch tried; exit 1; fi",
             hotel_undo="touch adler; exit 1")
write_record(2, "graz", ["Ana"], [step("coach", "graz-coach", "12:00"), step("hotel", "graz-hotel", "Graz")], "",
             attempt="started")
LEFT = "its owner left it before the point of no return"
CALL = "strike: needs a phone call (coach: its undo command exited with 1)"
expect("undo strike", 3, "strike: waiting for graz, which has reserved Ana", "graz: taking over at coach",
       "graz: coach: done", f"graz: turning back: {LEFT}", "graz: coach: undone", f"graz: undone ({LEFT})",
       *TAKEN_BACK[:2], CALL)
write_plan("linz", ["Bo"], [step("taxi", "taxi")])
expect("run linz.json", 4, "linz: waiting for strike, which has reserved Bo", "strike: taking over at coach", CALL,
       "linz: not started, since its musicians are still reserved")

# The change in its way finishes, and so comes to rest on it.
new_desk("coach", "table", "adler", "transfer")
write_strike()
write_record(2, "graz", ["Bo"], [step("transfer", "transfer")], "", attempt="started")
expect("undo strike", 2, "strike: waiting for graz, which has reserved Bo", "graz: taking over at transfer",
       "graz: transfer: done", "graz: finished", error=f"{RESTED_ON}graz\n")

# It's called off, but finishes after all.
new_desk("coach", "table", "adler")
write_strike(passed="made found", attempt="started")
expect("undo strike", 0, "strike: calling it off", "strike: taking over at hotel", "strike: hotel: done",
       "strike: finished", *TAKEN_BACK)

# A living owner is checking the freight. Its id is the longest that there can be.
new_desk()
LONG = "x" * 200
write_plan(LONG, ["Ana"], [step("coach", "coach"), step(
    "freight", "sent", **IRREVERSIBLE, timeout_seconds=60,
    check="touch checking; until test -e go; do sleep 0.05; done; exit 3")])
owner = subprocess.Popen([PROGRAM, "--desk", ".", "run", f"{LONG}.json"], stdout=subprocess.DEVNULL)
wait_for_file("checking", owner)
expect(f"undo {LONG} --wait 0s", 4, f"{LONG}: calling it off", f"{LONG}: unsettled (at freight)")
Path("go").touch()
assert owner.wait() == 1 and not Path("sent").exists() and not Path("coach").exists()
expect(f"undo {LONG}", 0, f"{LONG}: undone (taken back on request)")

# An undo and a change that finds its hotel in place are started together. Whichever is first, that
# change ends with a hotel.
winners = []
for count in range(40):
    new_desk("coach", "table", "adler")
    write_strike()
    write_plan("encore", ["Ana"], [step("hotel", "adler", "Adler")])
    commands = sorted([["undo", "strike"], ["run", "encore.json"]], reverse=count % 2 == 0)
    racers = {command[0]: subprocess.Popen([PROGRAM, "--desk", ".", *command], stdout=subprocess.DEVNULL,
                                           stderr=subprocess.DEVNULL) for command in commands}
    ending = (racers["run"].wait(), racers["undo"].wait(), Path("adler").exists(), Path("coach").exists())
    assert ending in [(0, 0, True, False), (0, 2, True, True)], ending
    winners.append(ending[1])
print(f"undo was first {winners.count(0)} times, and refused {winners.count(2)} times")
