#!/usr/bin/env python3
"""With a real disk, `run` refuses a change file that it can't accept, and says why."""
from desks import expect, new_desk, step, write_plan

new_desk()
write_plan("vienna", ["Ana", "\u200b"], [step("coach", "coach")])
expect("run vienna.json", 2, error="rebook: vienna.json: a musician's name can't be blank\n")
