#!/usr/bin/env python3
"""A desk with years of changes, each for a whole orchestra, still takes one more."""
import json
import os
import subprocess
import time
from pathlib import Path


def rebook(*arguments):
    began = time.monotonic()
    output = subprocess.check_output([os.environ["PROGRAM"], "--desk", "desk", *arguments], text=True)
    print(f"{arguments[0]}: {time.monotonic() - began:.2f} s")
    return output


def run(change):
    steps = [{"name": name, "run": f"touch {change}.{name}", "undo": f"rm {change}.{name}",
              "check": f"test -e {change}.{name} || exit 3", "arrangement": {"kind": name, "to": change}}
             for name in ["coach", "hotel", "freight"]]
    musicians = [f"Zoë Player {n}" for n in range(120)]
    Path("change.json").write_text(json.dumps({"id": change, "musicians": musicians, "steps": steps}))
    rebook("run", "change.json")


Path("desk").mkdir()
run("first")
record = json.loads(Path("desk/changes/first.json").read_text())
for number in range(2, 5001):
    record["number"], record["plan"]["id"] = number, f"c{number}"
    Path(f"desk/changes/c{number}.json").write_text(json.dumps(record))

run("a-last")
assert rebook("settle") == ""
assert rebook("report").count("a-last") == 360

# Every later change rests on the first, and none on the last.
refused = subprocess.run([os.environ["PROGRAM"], "--desk", "desk", "undo", "first"], capture_output=True, text=True)
assert refused.returncode == 2, refused
assert refused.stderr.endswith(", ".join(["a-last"] + [f"c{n}" for n in range(5000, 1, -1)]) + "\n")
rebook("undo", "a-last")
assert "a-last" not in rebook("report")

# A thousand more have been taken back and forgotten.
assert rebook("forget", "a-last") == "a-last: forgotten\n"
record = json.loads(Path("desk/forgotten/a-last.5001.json").read_text())
for number in range(5002, 6002):
    record["number"] = record["taken_back_after"] = number
    Path(f"desk/forgotten/a-last.{number}.json").write_text(json.dumps(record))

run("a-last")
assert rebook("report").count("a-last") == 360
