// Which changes `undo` may take back, and why it refuses the others.
import ./change { Change }
import ./complaint { Refusal }
import ./plan { Id, Step, in_both, name_key }

// The change with this id, unless `undo` has to refuse it. `changes` are all of them, oldest first.
pub fn find(changes: [Change], id: Id) -> Change {
  change = changes.first_where(each => each.plan.id == id)
    else fail Refusal { message: "there's no change called {id}" }

  if change.plan.steps[..change.passed.size].first_where(step => step.irreversible) is some(step) {
    fail Refusal {
      message: "{id} can't be taken back: it's past {step.name}, which is irreversible",
    }
  }

  resting = changes.filter(other => rests_on(other, change))
  if not resting.is_empty() {
    names = resting.reversed().map(other => other.plan.id).join(", ")
    fail Refusal { message: "{id} can't be taken back while other changes rest on it: {names}" }
  }

  change
}

// Whether `later` has kept or replaced something that `change` made.
fn rests_on(later: Change, change: Change) -> Bool {
  later.number > change.number and later.is_finished() and any at, fate in change.passed {
    step = change.plan.steps[at]
    fate == :made and later.plan.steps.any(other => {
      may_be_same_kind(step, other)
        and not in_both(change.plan.musicians_of(step), later.plan.musicians_of(other)).is_empty()
    })
  }
}

// A step with no arrangement could be about anything.
fn may_be_same_kind(a: Step, b: Step) -> Bool {
  (some(first), some(second)) = (a.arrangement, b.arrangement) else return true
  name_key(first.kind) == name_key(second.kind)
}
