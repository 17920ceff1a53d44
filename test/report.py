#!/usr/bin/env python3
"""With a real disk, the report shows no canceled booking, and no doubtful one as certain."""
from desks import ON_REQUEST, expect, new_desk, step, write_record

FAILED = {"is_unwinding": True, "setback": "taxi: its command exited with 1"}

# Shared bookings, failed changes and forgotten ones.
new_desk()
TAXI = step("taxi", "taxi", run="false")


def seat(name, **fields):
    return step(name, "coach", "10:00", "08:00", kind="coach", **fields)


def hotel(to, was=None):
    return step("hotel", "room", to, was)


write_record(1, "linz", ["Ana", "Bo"], [seat("her seat", musicians=["Ana"]), seat("his seat", musicians=["Bo"])],
             "undone found", taken_back_after=1, **ON_REQUEST)
write_record(2, "brno", ["Cy"], [seat("seat"), seat("cello seat"), TAXI], "undone found", **FAILED)
write_record(3, "vienna", ["Di"], [hotel("Adler"), TAXI], "undone", **FAILED)
write_record(4, "basel", ["Flo"], [hotel("Adler", "Post"), TAXI], "undone", **FAILED)
write_record(5, "graz", ["Di", "Flo", "Gus"], [hotel("Sacher", "Adler")], "", **FAILED)
write_record(6, "prague", ["Ed"], [hotel("Adler")], "undone", taken_back_after=7, **ON_REQUEST)
write_record(7, "bern", ["Ed"], [hotel("Room 4"), TAXI], "found", **FAILED)
expect("forget basel", 0, "basel: forgotten")
expect("forget prague", 0, "prague: forgotten")
expect("report", 0, *"""\
Travelers
  Ana
    coach  08:00
  Bo
    coach  08:00
  Cy
    coach  08:00
  Di
    hotel  nothing on record
  Ed
    hotel  nothing on record
  Flo
    hotel  nothing on record
  Gus
    hotel  Adler

Unsettled changes
  none

Phone calls
  none
""".splitlines())

# A shared coach whose undo failed is in doubt for both, and so is a freight that can't be checked.
new_desk("coach", "late-coach")
NO_ANSWER = "its check exited with 1, and didn't answer 0 or 3"
write_record(1, "linz", ["Ana", "Bo"],
             [seat("her seat", musicians=["Ana"], undo="false"), seat("his seat", musicians=["Bo"])], "made found",
             attempt="started", problem="its undo command exited with 1", taken_back_after=1, **ON_REQUEST)
write_record(2, "vienna", ["Cy"],
             [step("coach", "late-coach", "14:00", "09:00"),
              step("freight", "sent", "Truck", check="exit 1", undo=None, irreversible=True, phone="Haulage, 555 0100")],
             "made", attempt="started", problem=NO_ANSWER)
expect("report", 3, *f"""\
Travelers
  Ana (reserved by linz)
    coach  UNCONFIRMED: 10:00, or else 08:00
  Bo (reserved by linz)
    coach  UNCONFIRMED: 10:00, or else 08:00
  Cy (reserved by vienna)
    coach    14:00 (may yet be undone)
    freight  UNCONFIRMED: Truck, or else nothing on record

Unsettled changes
  linz: needs a phone call (her seat: its undo command exited with 1)
  vienna: needs a phone call (freight: {NO_ANSWER})

Phone calls
  linz, her seat: call the supplier
    For:  Ana
    Why:  its undo command exited with 1 (see logs/linz.log)
    Ask:  to have it canceled if it went through
    Then: rebook --desk FOLDER confirm linz 'her seat' not-in-place
  vienna, freight: call Haulage, 555 0100
    For:  Cy
    Why:  {NO_ANSWER} (see logs/vienna.log)
    Ask:  whether it went through, which decides the whole change
    Then: rebook --desk FOLDER confirm vienna freight in-place (or not-in-place)
""".splitlines())

# Only the step that the report names can be confirmed.
expect("confirm vienna coach in-place", 2,
       error=f"rebook: vienna isn't waiting for a call about coach: needs a phone call (freight: {NO_ANSWER})\n")
expect("confirm vienna freight not-in-place", 0, "vienna: coach: undone",
       "vienna: undone (freight: a phone call found that it isn't in place)")
