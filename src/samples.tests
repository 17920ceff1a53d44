// Plans and changes for the tests of every module.
import ./change { Change, Fate }
import ./plan { Arrangement, Id, Label, Plan, Step }

// Each command is a verb and a booking, as in "undo tour/coach".
pub fn sample_step(id: Id, name: Label, irreversible: Bool = false) -> Step {
  Step {
    name,
    run: "run {id}/{name}",
    check: "check {id}/{name}",
    undo: if irreversible { none } else { "undo {id}/{name}" },
    irreversible,
    arrangement: Arrangement { kind: name, from: "old {name}", to: "{id} {name}" },
    phone: "555 0100",
    timeout_seconds: 60,
  }
}

// Two steps that can be undone, then one that can't, and one more after that.
pub fn sample_plan(id: Id = "tour", take musicians: List<Label> = ["Ana"]) -> Plan {
  steps: List<Step> = [
    sample_step(id, "coach"),
    sample_step(id, "hotel"),
    sample_step(id, "freight", irreversible: true),
    sample_step(id, "meal"),
  ]

  Plan { id, musicians, steps }
}

// Just the two steps that can be undone.
pub fn reversible_plan(id: Id = "tour", take musicians: List<Label> = ["Ana"]) -> Plan {
  Plan { id, musicians, steps: [sample_step(id, "coach"), sample_step(id, "hotel")] }
}

// A change that has got past one step for each of these, by making it or finding it.
pub fn after_fates(number: Int, plan: Plan, fates: [Fate]) -> Change {
  var change = Change.new(number, plan)
  for fate in fates {
    if fate == :made { change.note_start() }
    change.move_on()
  }

  change
}

// A change that has made its first steps.
pub fn after_steps(plan: Plan, count: Int) -> Change {
  after_fates(1, plan, List.filled(count, Fate.made))
}
