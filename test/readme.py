#!/usr/bin/env python3
"""The example in README.md prints just what it shows."""
import os
import re
import subprocess
from pathlib import Path

from desks import PROGRAM

PROJECT = Path(__file__).resolve().parent.parent
Path("demo").symlink_to(PROJECT / "demo")
Path("tmp").mkdir()
Path("tmp/main").symlink_to(PROGRAM)

lines = "".join(re.findall(r"```console\n(.*?)```", (PROJECT / "README.md").read_text(), re.DOTALL)).splitlines()
commands = [line[2:] for line in lines if line.startswith("$ ")]
shown = [line for line in lines if not line.startswith("$ ")]
ran = subprocess.run(["sh", "-c", "\n".join(commands)], capture_output=True, text=True,
                     env={**os.environ, "TMPDIR": os.getcwd()})
assert commands and (ran.stdout.splitlines(), ran.stderr) == (shown, ""), ran
