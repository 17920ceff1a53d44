#!/usr/bin/env python3
"""All that a command prints is added to its change's log, and nothing there is lost."""
from pathlib import Path

from desks import expect, new_desk, step, write_plan

new_desk()
write_plan("vienna", ["Ana"], [
    step("freight", "freight", run="echo waybill 4711; touch freight"),
    step("hotel", "hotel", run="echo few rooms > /dev/stderr; echo room 4 | tee /dev/stderr > hotel; echo paid > /dev/stdout"),
    step("log", "log", run="false", check="grep -qx paid logs/vienna.log || exit 3")])
expect("run plan.json", 0, "vienna: freight: done", "vienna: hotel: done", "vienna: log: already in place",
       "vienna: finished")
printed = [line for line in Path("logs/vienna.log").read_text().splitlines() if not line.startswith("--- ")]
assert printed == ["waybill 4711", "few rooms", "room 4", "paid"], printed
