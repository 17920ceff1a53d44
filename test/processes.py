"""Waits for a running rebook, and finds its processes."""
import subprocess
import time
from pathlib import Path


def wait_until(is_so, owner=None):
    """Fails if that takes half a minute, or if the process `owner` ends first."""
    deadline = time.monotonic() + 30
    while not is_so():
        assert owner is None or owner.poll() is None, owner
        assert time.monotonic() < deadline, "the wait ran out"
        time.sleep(0.05)


def wait_for_file(path, owner):
    wait_until(Path(path).exists, owner)


def keeper_of(owner):
    """The id of the keeper: the process that kills a command's tree when the command or its owner ends."""
    return int(subprocess.check_output(["pgrep", "-P", str(owner.pid), "-f", "^stet-exec"]))
