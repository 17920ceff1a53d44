#!/usr/bin/env python3
"""With a real disk, `run` refuses a change file that it can't accept, and says why."""
from desks import expect, new_desk, step, write_plan

# A name with nothing visible is blank, among a change's musicians or a step's.
new_desk()
write_plan("vienna", ["Ana", "\u200b"], [step("coach", "coach")])
expect("run vienna.json", 2, error="rebook: vienna.json: a musician's name can't be blank\n")
write_plan("brno", ["Ana"], [step("coach", "coach", musicians=["\u200b"])])
expect("run brno.json", 2, error="rebook: brno.json: a musician's name can't be blank\n")

# An undone change keeps its id, even from a file that only leaves out the step that failed.
new_desk("table")
STEPS = [step("coach", "coach", "10:00", "08:00"), step("dinner", "table", "Cafe"),
         step("hotel", "adler", "Adler", "Post")]
SETBACK = "taxi: its command timed out"
write_plan("graz", ["Ana"], STEPS + [step("taxi", "taxi", run="sleep 8", timeout_seconds=1)])
expect("run graz.json", 1, "graz: coach: done", "graz: dinner: already in place", "graz: hotel: done",
       f"graz: turning back: {SETBACK}", "graz: hotel: undone", "graz: coach: undone", f"graz: undone ({SETBACK})")
write_plan("graz", ["Ana"], STEPS)
expect("run graz.json", 2, error="rebook: the id graz belongs to another change\n")
