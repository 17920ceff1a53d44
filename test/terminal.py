#!/usr/bin/env python3
"""A command that asks a question at the terminal fails, and doesn't hang with its musicians reserved."""
import json
import os
import pty
import select
import signal
from pathlib import Path

Path("desk").mkdir()


def run_at_terminal(change, steps):
    """Returns the exit code and all that was printed."""
    Path(change).write_text(json.dumps({"id": change, "musicians": [change], "steps": steps}))
    pid, terminal = pty.fork()
    if pid == 0:
        os.execv(os.environ["PROGRAM"], ["rebook", "--desk", "desk", "run", change])

    output = b""
    try:
        while select.select([terminal], [], [], 20)[0]:
            output += os.read(terminal, 4096)
        os.kill(pid, signal.SIGKILL)
        raise AssertionError(f"{change} hangs: {steps}")
    except OSError:  # The terminal has been closed.
        return os.waitstatus_to_exitcode(os.waitpid(pid, 0)[1]), output.decode()


def step(name, **commands):
    booking = f"$REBOOK_CHANGE.{name}"
    return {"name": name, "run": f"touch {booking}", "undo": f"rm {booking}",
            "check": f"test -e {booking} || exit 3", **commands}


code, output = run_at_terminal("login", [step("coach"), step("hotel", run="read password < /dev/tty")])
assert code == 1 and "hotel: its command tried to use the terminal" in output, output
assert not Path("desk/login.coach").exists()

# However it uses the terminal, each kind of command counts as one that failed.
USES = ["cat /dev/tty", "stty -echo < /dev/tty", "python3 -c 'import getpass; getpass.getpass()'"]
for number, use in enumerate(USES):
    for verb, expected in [("run", 1), ("check", 1), ("undo", 3)]:
        steps = [step("coach", **{verb: use}), step("hotel", run="false")]
        code, output = run_at_terminal(f"{verb}{number}", steps)
        assert code == expected and "tried to use the terminal" in output, (verb, use, output)

# One that's only paused is waited for.
pause = "setsid sh -c 'touch ready; sleep 1; kill -s CONT -- -$0' $(ps -o pgid= $$) &"
line = f"{pause} until test -e ready; do sleep 0.05; done; kill -STOP 0; wait; touch paused.coach"
code, output = run_at_terminal("paused", [step("coach", run=line)])
assert code == 0, output
