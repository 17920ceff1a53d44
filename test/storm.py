#!/usr/bin/env python3
"""Many assistants change overlapping groups at once, while they're killed at random."""
import json
import os
import random
import subprocess
import time
from pathlib import Path

REBOOK = [os.environ["PROGRAM"], "--desk", "desk"]
STEPS = ["coach", "hotel", "freight", "meal"]
FINISHED = [("run", step) for step in STEPS]
UNDONE = [FINISHED[:n] + [("undo", step) for step in reversed(STEPS[:n])] for n in range(3)]

# One line in the ledger is the whole of a booking or a cancellation, so a kill can't split it.
Path("desk").mkdir()
Path("desk/ledger").touch()
Path("desk/supplier").write_text("""
booking="$REBOOK_CHANGE $REBOOK_STEP"
if [ $1 = check ]; then
  grep "^$booking " ledger | tail -n 1 | grep -q ' run$' || exit 3
else
  sleep 0.01; echo "$booking $1" >> ledger; sleep 0.01
fi
""")


def step(change, name):
    reversal = {"irreversible": True} if name == "freight" else {"undo": "sh supplier undo"}
    return {"name": name, "run": "sh supplier run", "check": "sh supplier check",
            "arrangement": {"kind": name, "to": change}, **reversal}


def ledger():
    return [line.split() for line in Path("desk/ledger").read_text().split("\n")[:-1]]


rng = random.Random(1)
groups = {f"c{n}": rng.sample([f"m{m}" for m in range(12)], 3) for n in range(40)}
owners = {}
for change, musicians in groups.items():
    steps = [step(change, name) for name in STEPS]
    Path(change).write_text(json.dumps({"id": change, "musicians": musicians, "steps": steps}))
    owners[change] = subprocess.Popen(REBOOK + ["run", change, "--wait", "2m"], stdout=subprocess.DEVNULL)

# Three in four are killed, each once it has made a few bookings.
doomed = {change: rng.randint(1, 4) for change in rng.sample(list(groups), 30)}
while any(owner.poll() is None for owner in owners.values()):
    booked = [entry[0] for entry in ledger()]
    for change, count in doomed.items():
        if booked.count(change) >= count:
            owners[change].kill()
    time.sleep(rng.uniform(0, 0.03))

report = subprocess.run(REBOOK + ["report"], capture_output=True, text=True, check=True).stdout
entries = ledger()
finished = set()
for change in groups:
    actions = [(verb, name) for (each, name, verb) in entries if each == change]
    assert actions == FINISHED or (change in doomed and actions in UNDONE), (change, actions)
    assert change in doomed or owners[change].returncode == 0, change
    if actions == FINISHED:
        finished.add(change)

for musician in {name for group in groups.values() for name in group}:
    theirs = [change for (change, _, _) in entries if musician in groups[change]]
    assert theirs == sorted(theirs, key=theirs.index), f"{musician} was in two changes at once"
    latest = next((change for change in reversed(theirs) if change in finished), "nothing on record")
    assert f"  {musician}\n" + "".join(f"    {name:9}{latest}\n" for name in STEPS) in report, report

print(f"{len(finished)} finished, and {len(groups) - len(finished)} were undone")
