#!/usr/bin/env python3
"""With a real shell and disk, an undone change is forgotten, or `forget` says why not."""
import fcntl
import subprocess
from pathlib import Path

from desks import PROGRAM, expect, new_desk, step, write_plan, write_record

# Its last owner is slow to let go. Only a run with its id waits for that, and holds nobody else up.
new_desk()
write_plan("graz", ["Cy"], [step("taxi", "taxi")])
write_record(1, "graz", ["Cy"], [step("taxi", "taxi")], "", is_unwinding=True)
Path("owners").mkdir()
with open("owners/graz", "w") as lock:
    fcntl.flock(lock, fcntl.LOCK_EX)
    expect("forget graz", 0, "graz: forgotten")
    waiter = subprocess.Popen([PROGRAM, "--desk", ".", "run", "plan.json"], stdout=subprocess.DEVNULL)
    expect("run plan.json --wait 0s", 4, "graz: somebody is working on it, so nothing was recorded")
    expect("settle", 0)
    assert waiter.poll() is None
assert waiter.wait() == 0 and Path("taxi").exists()
