// Which changes `undo` may take back, and why it refuses the others.
import ./change { Change }
import ./complaint { Refusal }
import ./plan { Id, Plan, Step, in_both, name_key }

// The change with this id, unless `undo` has to refuse it. `changes` are all of them, oldest first.
pub fn find(changes: [Change], id: Id) -> Change {
  claim if succeeds {
    changes.has(result) and result.plan.id == id and not result.is_committed()
  }

  claim if succeeds {
    every other in changes { not counts_on(other, result) }
  }

  // It's only refused for one of those reasons.
  claim if fails and changes.first_where(each => each.plan.id == id) is some(named) {
    named.is_committed() or changes.any(other => rests_on(other, named))
  }

  change = changes.first_where(each => each.plan.id == id) else fail complaint.no_such_change(id)
  check(change, changes)
  change
}

// Fails if `undo` has to refuse this change. `changes` are all of them, oldest first.
pub fn check(change: Change, changes: [Change]) {
  claim if succeeds {
    not change.is_committed() and every other in changes { not counts_on(other, change) }
  }

  id = change.plan.id
  if change.plan.steps[..change.passed.size].first_where(step => step.irreversible) is some(step) {
    fail Refusal {
      message: "{id} can't be taken back: it's past {step.name}, which is irreversible",
    }
  }

  resting = changes.filter(other => rests_on(other, change))
  if not resting.is_empty() {
    names = resting.reversed().map(other => other.plan.id).join(", ")
    fail Refusal { message: "{id} can't be taken back while other changes rest on it: {names}" }
  }
}

// Whether taking `change` back could cancel something of a traveler's that `later` counts on.
pub spec fn counts_on(later: Change, change: Change) -> Bool {
  later.number > change.number
    and not later.is_unwinding
    and later.passed.size == later.plan.steps.size
    and any at in 0..change.passed.size {
      change.passed[at] == :made and any other in later.plan.steps {
        overlap(change.plan, change.plan.steps[at], later.plan, other)
      }
    }
}

spec fn overlap(plan: Plan, step: Step, other_plan: Plan, other: Step) -> Bool {
  are_kinds_apart = step.arrangement is some(one)
    and other.arrangement is some(another)
    and name_key(one.kind) != name_key(another.kind)
  not are_kinds_apart and any name in (step.musicians else plan.musicians) {
    any other_name in (other.musicians else other_plan.musicians) {
      name_key(name) == name_key(other_name)
    }
  }
}

// Whether `later` has kept or replaced something that `change` made.
fn rests_on(later: Change, change: Change) -> Bool {
  claim if counts_on(later, change) { result }

  later.number > change.number and later.is_finished() and any at, fate in change.passed {
    step = change.plan.steps[at]
    fate == :made and later.plan.steps.any(other => {
      may_be_same_kind(step, other)
        and not in_both(change.plan.musicians_of(step), later.plan.musicians_of(other)).is_empty()
    })
  }
}

// A step with no arrangement could be about anything.
fn may_be_same_kind(a: Step, b: Step) -> Bool {
  (some(first), some(second)) = (a.arrangement, b.arrangement) else return true
  name_key(first.kind) == name_key(second.kind)
}
