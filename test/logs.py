#!/usr/bin/env python3
"""All that a command prints is added to its change's log, and nothing there is lost."""
import os
import signal
import subprocess
from pathlib import Path

from desks import PROGRAM, expect, new_desk, step, write_plan
from processes import keeper_of, wait_for_file, wait_until

new_desk()
write_plan("vienna", ["Ana"], [
    step("freight", "freight", run="echo waybill 4711; touch freight"),
    step("hotel", "hotel", run="echo few rooms > /dev/stderr; echo room 4 | tee /dev/stderr > hotel; echo paid > /dev/stdout"),
    step("log", "log", run="false", check="grep -qx paid logs/vienna.log || exit 3")])
expect("run vienna.json", 0, "vienna: freight: done", "vienna: hotel: done", "vienna: log: already in place",
       "vienna: finished")
printed = [line for line in Path("logs/vienna.log").read_text().splitlines() if not line.startswith("--- ")]
assert printed == ["waybill 4711", "few rooms", "room 4", "paid"], printed


def logged(change):
    return [line.split(" ", 2)[2] if line.startswith("--- ") else line
            for line in Path(f"logs/{change}.log").read_text().splitlines()]


# However a check, a command or an undo opens its streams, the log has every line, in order.
WRITERS = ["echo new > {}", "echo new >> {}", "echo new 1<> {}", "echo new > note; cp note {}",
           "echo new | dd of={} status=none", "(exec > {}; echo new)", "truncate -s 0 {} 2> /dev/null; echo new",
           """python3 -c 'print("new", file=open("{}", "w"))'"""]
for writer in WRITERS:
    for stream in ["/dev/stdout", "/dev/stderr", "/dev/fd/1", "/proc/self/fd/2"]:
        new_desk()
        line = f"echo before; {writer.format(stream)}; echo after >&2"
        write_plan("tour", ["Ana"], [
            step("coach", "coach", run=f"{line}; touch coach", undo=f"{line}; rm coach",
                 check=f"{line}; test -e coach || exit 3"),
            step("taxi", "taxi", check="false")])
        setback = "taxi: its check exited with 1, and didn't answer 0 or 3"
        expect("run tour.json", 1, "tour: coach: done", f"tour: turning back: {setback}", "tour: coach: undone",
               f"tour: undone ({setback})")
        check, run, undo = ([f"{verb} coach", "before", "new", "after"] for verb in ["check", "run", "undo"])
        assert logged("tour") == check + run + check + ["check taxi"] + check + undo + check, (line, logged("tour"))

# A lot of output is all kept, and what's left running doesn't hold the command up.
new_desk()
write_plan("tour", ["Ana"], [step("coach", "coach", run="seq 1000000; setsid sleep 600 & touch coach")])
printed = subprocess.check_output([PROGRAM, "--desk", ".", "run", "tour.json"], text=True, timeout=60)
assert printed == "tour: coach: done\ntour: finished\n", printed
assert logged("tour") == ["check coach", "run coach", *map(str, range(1, 1000001)), "check coach"]

# So is what a command prints as it cleans up after a timeout.
new_desk()
write_plan("tour", ["Ana"], [step("coach", "coach", timeout_seconds=1,
                                  run="trap 'echo giving up; exit 1' TERM; sleep 600 & wait")])
expect("run tour.json", 1, "tour: turning back: coach: its command timed out", "tour: undone (coach: its command timed out)")
assert "giving up" in logged("tour")

# A command that runs on, though rebook and its keeper are killed, can still print and book.
new_desk()
write_plan("tour", ["Ana"], [step("coach", "coach", timeout_seconds=60, run=(
    "touch began; for _ in $(seq 600); do test -e go && break; sleep 0.05; done; seq 100000 && touch coach"))])
owner = subprocess.Popen([PROGRAM, "--desk", ".", "run", "tour.json"], stdout=subprocess.DEVNULL)
wait_for_file("began", owner)
owner.send_signal(signal.SIGSTOP)
os.kill(keeper_of(owner), signal.SIGKILL)
owner.kill()
owner.wait()
Path("go").touch()
wait_until(lambda: Path("logs/tour.log").read_text().endswith("100000\n") and Path("coach").exists())
