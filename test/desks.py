"""Desks, plans and records for the scripts to try rebook on."""
import json
import os
import subprocess
import tempfile
from pathlib import Path

TOP, PROGRAM = os.getcwd(), os.path.abspath(os.environ["PROGRAM"])

# The state of a record that `undo` has turned back.
ON_REQUEST = {"is_unwinding": True, "setback": "taken back on request"}


def new_desk(*bookings):
    os.chdir(tempfile.mkdtemp(dir=TOP))
    Path("changes").mkdir()
    for booking in bookings:
        Path(booking).touch()


def step(name, booking, to=None, was=None, kind=None, **fields):
    arrangement = to and {"kind": kind or name, "to": to, "from": was}
    return {"name": name, "run": f"touch {booking}", "check": f"test -e {booking} || exit 3",
            "undo": f"rm {booking}", "arrangement": arrangement, **fields}


def write_plan(change, musicians, steps):
    Path(f"{change}.json").write_text(json.dumps({"id": change, "musicians": musicians, "steps": steps}))


# Unless `state` adds them, it has none of the fields that came with `undo` and later.
def write_record(number, change, musicians, steps, passed, **state):
    record = {"number": number, "plan": {"id": change, "musicians": musicians, "steps": steps},
              "passed": passed.split(), "is_unwinding": False, "setback": "", "attempt": "untouched", **state}
    Path(f"changes/{change}.json").write_text(json.dumps(record))


def expect(command, code, *lines, error=""):
    ran = subprocess.run([PROGRAM, "--desk", ".", *command.split()], capture_output=True, text=True)
    assert (ran.returncode, ran.stdout.splitlines(), ran.stderr) == (code, list(lines), error), ran
