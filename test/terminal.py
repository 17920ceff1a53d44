#!/usr/bin/env python3
"""A command that asks a question at the terminal fails, and doesn't hang with its musicians reserved."""
import json
import os
import pty
import select
import signal
from pathlib import Path

Path("desk").mkdir()


def run_at_terminal(change, steps):
    """Returns the exit code and all that was printed."""
    Path(change).write_text(json.dumps({"id": change, "musicians": [change], "steps": steps}))
    pid, terminal = pty.fork()
    if pid == 0:
        os.execv(os.environ["PROGRAM"], ["rebook", "--desk", "desk", "run", change])

    output = b""
    try:
        while select.select([terminal], [], [], 20)[0]:
            output += os.read(terminal, 4096)
        os.kill(pid, signal.SIGKILL)
        raise AssertionError(f"{change} hangs: {steps}")
    except OSError:  # The terminal has been closed.
        return os.waitstatus_to_exitcode(os.waitpid(pid, 0)[1]), output.decode()


def step(name, **commands):
    booking = f"$REBOOK_CHANGE.{name}"
    return {"name": name, "run": f"touch {booking}", "undo": f"rm {booking}",
            "check": f"test -e {booking} || exit 3", **commands}


code, output = run_at_terminal("login", [step("coach"), step("hotel", run="read password < /dev/tty")])
assert code == 1 and "hotel: its command tried to use the terminal" in output, output
assert not Path("desk/login.coach").exists()
