// How each of a change's arrangements stands, as far as that change's own record tells.
import ./change { Change }
import ./plan { Arrangement, Step, name_key }

pub type Standing =
  | planned
  | in_doubt
  | may_be_undone
  | in_place
  | to_be_undone
  | undone
  | never_made

// A step that has an arrangement, and so has a row in the report.
pub data ShownStep {
  step: read Step,
  arrangement: read Arrangement,
  standing: Standing,
  was_found: Bool,  // Its booking was in place already.
}

pub fn of(change: Change) -> List<ShownStep> {
  // No doubt is left out.
  claim every position, step in change.plan.steps {
    if is_in_doubt(change, position) and step.arrangement is some(arrangement) {
      any shown in result {
        shown.step == step
          and shown.arrangement == arrangement
          and is_source_of_doubt(change, shown)
      }
    }
  }

  var steps = List<ShownStep>()
  for position, maker_position in maker_positions(change) {
    step = change.plan.steps[position]
    arrangement = step.arrangement else continue
    was_found = change.passed.get(position) == :found
    standing = standing_at(change, maker_position)
    steps.push(ShownStep { step, arrangement, standing, was_found })
  }

  steps
}

// For each step, the position of the one whose standing it has. That's its own, unless the change
// has turned back, and the step only found what an earlier one had made. If several had, it's the
// last of those that still stand.
fn maker_positions(change: Change) -> List<Int> {
  claim result.size == change.plan.steps.size
  claim every position, maker in result {
    maker == position or change.passed.get(position) == :found
  }

  var positions = List.filled_by(change.plan.steps.size, position => position)
  if not change.is_unwinding { return positions }

  var makers = Map<(Text, Text), Int>()
  for position, fate in change.passed {
    arrangement = change.plan.steps[position].arrangement else continue
    booking = (name_key(arrangement.kind), name_key(arrangement.to))
    if fate == :found {
      positions[position] = makers.get(booking) else position
    } else if fate == :made or not makers.has(booking) {
      makers[booking] = position
    }
  }

  positions
}

fn standing_at(change: Change, position: Int) -> Standing {
  claim (result == :in_doubt) == is_in_doubt(change, position)

  is_begun_or_stuck = change.attempt != :untouched or change.problem is not none
  if is_begun_or_stuck and change.position() == position { return :in_doubt }

  match change.passed.get(position) {
    none => if change.is_unwinding { :never_made } else { :planned }
    some(:made) if change.is_unwinding => :to_be_undone
    some(:made) if not change.is_settled() and not change.is_committed() => :may_be_undone
    some(:made | :found) => :in_place
    some(:undone) => :undone
  }
}

// Whether the change is at this step, and either its command or its undo may have run with no check
// to confirm it, or it needs a phone call.
pub spec fn is_in_doubt(change: Change, at: Int) -> Bool {
  is_current = if change.is_unwinding {
    change.passed.get(at) == :made
      and every later in (at + 1)..change.passed.size { change.passed[later] != :made }
  } else {
    at == change.passed.size and at < change.plan.steps.size
  }

  is_current and (change.attempt is :started | :reported or change.problem is not none)
}

// Whether it's the step that the change is at, and not one that only found that booking.
pub spec fn is_source_of_doubt(change: Change, shown: ShownStep) -> Bool {
  shown.standing == :in_doubt and not shown.was_found and not change.is_settled()
}
