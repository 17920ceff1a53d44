#!/usr/bin/env python3
"""With a real shell and disk, an undone change is forgotten, or `forget` says why not."""
import fcntl
import subprocess
from pathlib import Path

from desks import PROGRAM, expect, new_desk, step, write_plan, write_record

# A misspelled traveler goes, and the corrected file runs.
new_desk("post")
VIENNA = [step("coach", "coach", "10:00", "08:00"), step("hotel", "adler", "Adler", "Post")]
write_record(1, "spring", ["Bo"], [step("hotel", "post", "Post")], "made")
write_record(2, "vienna", ["Ana Riuz", "Bo"], VIENNA, "undone undone", is_unwinding=True,
             setback="taken back on request", taken_back_after=2)
expect("forget vienna", 0, "vienna: forgotten")
expect("report", 0, *"""\
Travelers
  Bo
    hotel  Post

Unsettled changes
  none

Phone calls
  none
""".splitlines())
write_plan("vienna", ["Ana Ruiz", "Bo"], VIENNA)
expect("run vienna.json", 0, "vienna: coach: done", "vienna: hotel: done", "vienna: finished")
expect("forget vienna", 2, error="rebook: vienna can't be forgotten: it's finished\n")

# One that failed is forgotten while an abandoned change has its musician.
new_desk("krone")
write_record(1, "graz", ["Cy", "Di"],
             [step("coach", "coach", "11:00", "09:00"), step("taxi", "taxi", "Cab", run="false")],
             "undone", is_unwinding=True, setback="taxi: its command exited with 1")
write_record(2, "linz", ["Cy"], [step("hotel", "krone", "Krone"), step("lunch", "table", "Cafe")], "made")
expect("forget graz", 0, "graz: forgotten")
expect("forget linz", 2, error="rebook: linz can't be forgotten: it's unsettled\n")
expect("forget graz", 2, error="rebook: there's no change called graz\n")
expect("report --as-is", 4, *"""\
Travelers
  Cy (reserved by linz)
    hotel  Krone (may yet be undone)
    lunch  nothing on record (planned: Cafe)

Unsettled changes
  linz: unsettled (at lunch)

Phone calls
  none
""".splitlines())

# Its last owner is slow to let go. Only a run with its id waits for that, and holds nobody else up.
new_desk()
write_plan("graz", ["Cy"], [step("taxi", "taxi")])
write_record(1, "graz", ["Cy"], [step("taxi", "taxi")], "", is_unwinding=True)
Path("owners").mkdir()
with open("owners/graz", "w") as lock:
    fcntl.flock(lock, fcntl.LOCK_EX)
    expect("forget graz", 0, "graz: forgotten")
    waiter = subprocess.Popen([PROGRAM, "--desk", ".", "run", "graz.json"], stdout=subprocess.DEVNULL)
    expect("run graz.json --wait 0s", 4, "graz: somebody is working on it, so nothing was recorded")
    expect("settle", 0)
    assert waiter.poll() is None
assert waiter.wait() == 0 and Path("taxi").exists()

# The longest id is forgotten twice, and keeps one log.
new_desk()
LONG = "x" * 200
write_plan(LONG, ["Ana"], [step("taxi", "taxi", run="echo no cabs; false")])
SETBACK = "taxi: its command exited with 1"
for count in [1, 2]:
    expect(f"run {LONG}.json", 1, f"{LONG}: turning back: {SETBACK}", f"{LONG}: undone ({SETBACK})")
    expect(f"forget {LONG}", 0, f"{LONG}: forgotten")
    assert Path(f"logs/{LONG}.log").read_text().count("no cabs") == count
