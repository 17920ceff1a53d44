#!/usr/bin/env python3
"""All that a command prints is added to its change's log, and nothing there is lost."""
from pathlib import Path

from desks import expect, new_desk, step, write_plan

new_desk()
write_plan("vienna", ["Ana"], [
    step("freight", "freight", run="echo waybill 4711; touch freight"),
    step("hotel", "hotel", run="echo few rooms > /dev/stderr; echo room 4 | tee /dev/stderr > hotel; echo paid > /dev/stdout"),
    step("log", "log", run="false", check="grep -qx paid logs/vienna.log || exit 3")])
expect("run plan.json", 0, "vienna: freight: done", "vienna: hotel: done", "vienna: log: already in place",
       "vienna: finished")
printed = [line for line in Path("logs/vienna.log").read_text().splitlines() if not line.startswith("--- ")]
assert printed == ["waybill 4711", "few rooms", "room 4", "paid"], printed


def logged(change):
    return [line.split(" ", 2)[2] if line.startswith("--- ") else line
            for line in Path(f"logs/{change}.log").read_text().splitlines()]


# However a check, a command or an undo opens its streams, the log has every line, in order.
WRITERS = ["echo new > {}", "echo new >> {}", "echo new 1<> {}", "echo new | tee {} > /dev/null",
           "echo new | dd of={} status=none", "(exec > {}; echo new)", "truncate -s 0 {} 2> /dev/null; echo new",
           """python3 -c 'print("new", file=open("{}", "w"))'"""]
for writer in WRITERS:
    for stream in ["/dev/stdout", "/dev/stderr", "/dev/fd/1", "/proc/self/fd/2"]:
        new_desk()
        line = f"echo before; {writer.format(stream)}; echo after >&2"
        write_plan("tour", ["Ana"], [
            step("coach", "coach", run=f"{line}; touch coach", undo=f"{line}; rm coach",
                 check=f"{line}; test -e coach || exit 3"),
            step("taxi", "taxi", check="false")])
        setback = "taxi: its check exited with 1, and didn't answer 0 or 3"
        expect("run plan.json", 1, "tour: coach: done", f"tour: turning back: {setback}", "tour: coach: undone",
               f"tour: undone ({setback})")
        check, run, undo = ([f"{verb} coach", "before", "new", "after"] for verb in ["check", "run", "undo"])
        assert logged("tour") == check + run + check + ["check taxi"] + check + undo + check, (line, logged("tour"))
