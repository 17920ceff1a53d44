#!/usr/bin/env python3
"""With a real disk, the report shows no canceled booking, and no doubtful one as certain."""
from desks import ON_REQUEST, expect, new_desk, step, write_record

FAILED = {"is_unwinding": True, "setback": "taxi: its command exited with 1"}

# Shared bookings, failed changes and forgotten ones.
new_desk()
TAXI = step("taxi", "taxi", run="false")


def seat(name, **fields):
    return step(name, "coach", "10:00", "08:00", kind="coach", **fields)


def hotel(to, was=None):
    return step("hotel", "room", to, was)


write_record(1, "linz", ["Ana", "Bo"], [seat("her seat", musicians=["Ana"]), seat("his seat", musicians=["Bo"])],
             "undone found", taken_back_after=1, **ON_REQUEST)
write_record(2, "brno", ["Cy"], [seat("seat"), seat("cello seat"), TAXI], "undone found", **FAILED)
write_record(3, "vienna", ["Di"], [hotel("Adler"), TAXI], "undone", **FAILED)
write_record(4, "basel", ["Flo"], [hotel("Adler", "Post"), TAXI], "undone", **FAILED)
write_record(5, "graz", ["Di", "Flo", "Gus"], [hotel("Sacher", "Adler")], "", **FAILED)
write_record(6, "prague", ["Ed"], [hotel("Adler")], "undone", taken_back_after=7, **ON_REQUEST)
write_record(7, "bern", ["Ed"], [hotel("Room 4"), TAXI], "found", **FAILED)
expect("forget basel", 0, "basel: forgotten")
expect("forget prague", 0, "prague: forgotten")
expect("report", 0, *"""\
Travelers
  Ana
    coach  08:00
  Bo
    coach  08:00
  Cy
    coach  08:00
  Di
    hotel  nothing on record
  Ed
    hotel  nothing on record
  Flo
    hotel  nothing on record
  Gus
    hotel  Adler

Unsettled changes
  none

Phone calls
  none
""".splitlines())
