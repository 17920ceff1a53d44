#!/usr/bin/env python3
"""However a booking is started, and whatever is killed, it's never made behind a successor's back."""
import itertools
import json
import os
import signal
import subprocess
import time
from concurrent.futures import ThreadPoolExecutor
from pathlib import Path

from processes import keeper_of, wait_for_file

# It keeps none of the descriptors that it was given, and books once the file `go` appears.
BOOK = """
import os, time
os.closerange(0, 1024)
open("began", "w").close()
for _ in range(1200):
    if os.path.exists("go"):
        open("booked", "w").close()
        break
    time.sleep(0.05)
"""
HELPER = """
import subprocess, sys
subprocess.run([sys.executable, "book.py"], env={}, start_new_session=True)
"""
LINES = [
    "python3 book.py",
    "exec python3 book.py",
    "python3 book.py 50>&- 51>&- & wait",
    "python3 helper.py",
    "exec python3 helper.py",
]


def try_case(number, line, victims):
    desk = Path(f"desk{number}")
    desk.mkdir()
    (desk / "book.py").write_text(BOOK)
    (desk / "helper.py").write_text(HELPER)
    step = {"name": "freight", "run": line, "check": "test -e booked || exit 3", "irreversible": True}
    (desk / "change").write_text(json.dumps({"id": "tour", "musicians": ["Ana"], "steps": [step]}))

    def start(*arguments):
        return subprocess.Popen([os.environ["PROGRAM"], "--desk", desk, *arguments],
                                stdout=subprocess.DEVNULL, stderr=subprocess.DEVNULL)

    owner = start("run", desk / "change")
    wait_for_file(desk / "began", owner)

    keeper = keeper_of(owner)
    if victims == "both":
        owner.send_signal(signal.SIGSTOP)
    if victims != "owner":
        os.kill(keeper, signal.SIGKILL)
    if victims != "keeper":
        owner.kill()
    owner.wait()

    early = start("run", desk / "change", "--wait", "30s" if victims == "owner" else "0s").wait()
    (desk / "go").touch()
    late = start("run", desk / "change", "--wait", "30s").wait()
    time.sleep(0.5)

    # Either the booking died with its owner, or the change waited for it.
    seen = (early, late, (desk / "booked").exists())
    expected = (1, 1, False) if victims == "owner" else (4, 0, True)
    return [] if seen == expected else [f"{line}, with {victims} killed: {seen}, and not {expected}"]


cases = list(itertools.product(LINES, ["owner", "keeper", "both"]))
with ThreadPoolExecutor(len(cases)) as pool:
    failures = sum(pool.map(lambda number: try_case(number, *cases[number]), range(len(cases))), [])
assert not failures, "\n" + "\n".join(failures)
