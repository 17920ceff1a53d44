#!/usr/bin/env python3
"""With a real shell and disk, nothing is booked behind a phone call, and a bad log hides nothing."""
from pathlib import Path

from desks import expect, new_desk, step, write_plan, write_record

GRAZ = [step("coach", "graz-coach")]

# The hotel fails once, and after that each try books another room.
VIENNA = [step("freight", "sent", undo=None, irreversible=True),
          step("hotel", "rooms", "Adler", undo=None, phone="Adler",
               run="if test -e tried; then echo room >> rooms; else touch tried; exit 1; fi")]
AT_HOTEL = {"passed": "made", "attempt": "started", "problem": "its command exited with 1"}
CALL = "needs a phone call (hotel: its command exited with 1)"

new_desk()
write_plan("vienna", ["Ana"], VIENNA)
write_plan("graz", ["Ana"], GRAZ)
expect("run vienna.json", 3, "vienna: freight: done", f"vienna: {CALL}")
expect("run graz.json", 4, "graz: waiting for vienna, which has reserved Ana", "vienna: taking over at hotel",
       f"vienna: {CALL}", "graz: not started, since its musicians are still reserved")
expect("run vienna.json", 3, "vienna: taking over at hotel", f"vienna: {CALL}")
expect("settle vienna", 0, "vienna: taking over at hotel", "vienna: hotel: done", "vienna: finished")
assert Path("rooms").read_text() == "room\n"

# A command, an undo, and an undo of a step that's now found in place are all held back.
new_desk("sent", "tried", "linz-coach", "brno-coach")
NO_ANSWER = "its check exited with 1, and didn't answer 0 or 3"
write_record(1, "vienna", ["Ana"], VIENNA, **AT_HOTEL)
write_record(2, "linz", ["Bo"], [step("coach", "linz-coach"), step("hotel", "linz-hotel", run="false")],
             "made", attempt="started", is_unwinding=True, setback="hotel: its command exited with 1",
             problem="its undo command exited with 1")
write_record(3, "brno", ["Cy"], [step("coach", "brno-coach"), step("hotel", "brno-hotel")], "",
             attempt="started", problem=NO_ANSWER)
expect("settle", 3, "vienna: taking over at hotel", "linz: taking over at coach", "brno: taking over at coach",
       f"vienna: {CALL}", "linz: needs a phone call (coach: its undo command exited with 1)",
       f"brno: needs a phone call (coach: {NO_ANSWER})")

# The call has booked the room.
new_desk("sent", "tried", "rooms")
write_record(1, "vienna", ["Ana"], VIENNA + [step("dinner", "table", undo=None)], **AT_HOTEL)
write_plan("graz", ["Ana"], GRAZ)
expect("run graz.json", 0, "graz: waiting for vienna, which has reserved Ana", "vienna: taking over at hotel",
       "vienna: hotel: done", "vienna: dinner: done", "vienna: finished", "graz: coach: done", "graz: finished")


def desk_with_a_bad_log():
    new_desk("a-coach", "b-coach", "sent", "tried")
    Path("logs/a.log").mkdir(parents=True)
    for number, change, musician in [(1, "a", "Ana"), (2, "b", "Bo")]:
        steps = [step("coach", f"{change}-coach", "10:00", "08:00"), step("hotel", f"{change}-hotel")]
        write_record(number, change, [musician], steps, "", attempt="started")
    write_record(3, "c", ["Cy"], VIENNA, **AT_HOTEL)


BAD_LOG = "rebook: ./logs/a.log: it's a folder\n"
SETTLING = """\
a: taking over at coach
b: taking over at coach
b: coach: done
b: turning back: its owner left it before the point of no return
b: coach: undone
a: unsettled (at coach)
b: undone (its owner left it before the point of no return)
""".splitlines()
REPORT = """\
Travelers
  Ana (reserved by a)
    coach  UNCONFIRMED: 10:00, or else 08:00
  Bo
    coach  08:00
  Cy (reserved by c)
    hotel  UNCONFIRMED: Adler, or else nothing on record

Unsettled changes
  a: unsettled (at coach)
  c: needs a phone call (hotel: its command exited with 1)

Phone calls
  c, hotel: call Adler
    For:  Cy
    Why:  its command exited with 1 (see logs/c.log)
    Ask:  to have it put in place, since the change can't be undone
    Then: rebook --desk FOLDER confirm c hotel in-place
""".splitlines()

desk_with_a_bad_log()
expect("report", 5, *SETTLING, *REPORT, error=BAD_LOG)

desk_with_a_bad_log()
write_plan("graz", ["Ana", "Bo"], GRAZ)
expect("run graz.json", 5, "graz: waiting for a, which has reserved Ana", "graz: waiting for b, which has reserved Bo",
       *SETTLING, "graz: not started, since its musicians are still reserved", error=BAD_LOG)
