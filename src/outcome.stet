// How a command ends: the status lines that it prints, and what it exits with.
import ./change { Change }
import ./recovery { Settlement }

pub table Outcome | code: u8 {
  ok              | 0
  undone          | 1
  refused         | 2
  needs_call      | 3
  reserved        | 4
  broken          | 5
}

pub fn print_status(change: Change) { Console.print("{change.plan.id}: {change.status()}") }

// For a command that was to carry this change out.
pub fn Outcome.of_run(change: Change) -> Outcome {
  // A caller is only told of success if every step is in place, and of an undo if none is left.
  claim (result == :ok)
    == (not change.is_unwinding and change.passed.size == change.plan.steps.size)
  claim (result == :undone) == (change.is_unwinding and not change.passed.has(:made))
  claim (result == :needs_call) == (change.problem is not none)

  if change.problem is not none { return :needs_call }
  if not change.is_settled() { return :reserved }
  if change.is_unwinding { :undone } else { :ok }
}

// To `undo`, it's a success that the change is undone.
pub fn Outcome.of_undo(change: Change) -> Outcome {
  claim (result == :ok) == change.is_settled() and result != :broken

  outcome = Outcome.of_run(change)
  if outcome == :undone { :ok } else { outcome }
}

// For a command that only wants these changes settled, whichever way they go.
pub fn Outcome.of_settling(settlement: Settlement) -> Outcome {
  claim (result == :broken) == settlement.had_trouble
  claim (result == :ok)
    == (not settlement.had_trouble and every each in settlement.changes { each.is_settled() })

  if settlement.had_trouble { return :broken }
  if settlement.changes.any(each => each.problem is not none) { return :needs_call }
  if settlement.changes.all(each => each.is_settled()) { :ok } else { :reserved }
}
