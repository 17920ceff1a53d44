// How the report words a phone call that's needed.
import shlex
import ./change { Change }

pub fn describe(change: Change, problem: Str) -> Text {
  // It says whom to call, and about which step.
  claim result.starts_with(
    "  {change.plan.id}, {change.step().name}: call {change.step().phone else "the supplier"}\n"
  )

  id = change.plan.id
  step = change.step()
  (request, answer) = request_and_answer(change)

  // Without `--`, a name that starts with a hyphen would be read as an option.
  separator = if id.starts_with("-") or step.name.starts_with("-") { "-- " } else { "" }
  """
      {id}, {step.name}: call {step.phone else "the supplier"}
        For:  {change.plan.musicians_of(step).join(", ")}
        Why:  {problem} (see logs/{id}.log)
        Ask:  {request}
        Then: rebook --desk FOLDER confirm {separator}{shlex.join([id, step.name])} {answer}

    """
}

// What to ask for on the phone, and what to tell `confirm` afterward.
fn request_and_answer(change: Change) -> (Text, Text) {
  // It asks for a step to be canceled just when the other commands expect that.
  claim if change.problem is not none {
    (result.1 == "not-in-place") == change.is_awaiting_cancellation()
  }

  match change.call_purpose() {
    :cancel => ("to have it canceled if it went through", "not-in-place")
    :learn_outcome =>
      ("whether it went through, which decides the whole change", "in-place (or not-in-place)")
    :put_in_place => ("to have it put in place, since the change can't be undone", "in-place")
  }
}
