// Takes one change as far as it will go, for its owner or for whoever has taken it over.
import ./change { Change, Finding }
import ./desk { Desk, Hold }
import ./shell { Ending }

pub type Role = owner | successor

// Returns when the change is settled or needs a phone call. A step that's already waiting for one
// is only checked, unless `may_retry` says that nobody is making that call.
pub fn work_on(desk: Desk, hold: Hold, edit change: Change, role: Role, may_retry: Bool = false) {
  claim if succeeds { change.is_settled() or change.problem is not none }

  // What it has learned is saved before the next check, and before it returns.
  claim before shell.check_step(_, now) { now == old change or is_saved(now) }
  claim if succeeds { change == old change or is_saved(change) }

  // No save takes a change back from its irreversible step, or alters its plan.
  claim before Desk.save(_, _, saved) {
    saved.plan == (old change).plan and (saved.is_committed() or not (old change).is_committed())
  }

  // It never turns back from a step that may have gone through, such as the irreversible one.
  claim before Change.turn_back(now, _) {
    now.attempt == :untouched
      or (last shell.check_step(_, checked) returned :exited(3) and checked == now)
  }

  // It only gets past a step, in either direction, on the word of that step's check.
  claim before Change.move_on(now) {
    last shell.check_step(_, checked) returned :exited(code)
      and checked == now
      and code == if now.is_unwinding { 3 } else { 0 }
  }

  // A successor begins no step, and repeats none, of a change that isn't past an irreversible one.
  claim before shell.run_step(_, now) { role == :owner or now.is_committed() }

  // It undoes all that such a change made, unless it has to stop for a phone call.
  claim if role == :successor and is_sure_to_be_undone(old change) { shell.run_step never called }
  claim if role == :successor and is_sure_to_be_undone(old change) and succeeds {
    change.problem is not none or (change.is_unwinding and not change.passed.has(:made))
  }

  // It doesn't run the command or the undo of a step that was waiting for a call, unless it may.
  claim before shell.run_step(_, now) {
    may_retry or not (old change).is_awaiting_call(now.position())
  }

  claim before shell.undo_step(_, now) {
    may_retry or not (old change).is_awaiting_call(now.position())
  }

  // Nor does it count a step as done while a call is to have it canceled.
  claim before Change.move_on(now) {
    may_retry or now.is_unwinding or not now.is_awaiting_cancellation()
  }

  var failure: Ending? = none
  while not change.is_settled() {
    invariant if not may_retry and (old change).problem is not none {
      change == old change or ((old change).position() is some(at) and is_done_with(change, at))
    }

    invariant if role == :successor and is_sure_to_be_undone(old change) {
      is_sure_to_be_undone(change)
    }

    if role == :successor and change.can_stop_before_step() {
      turn_back(edit change, "its owner left it before the point of no return")
      desk.save(hold, change)
      continue
    }

    if change.can_stop_before_step() and hold.is_called_off() {
      heed_call_off(desk, hold, edit change)
      continue
    }

    failure = take_turn(desk, hold, edit change, failure, may_retry)
    if change.problem is not none { return }
  }
}

spec fn is_saved(change: Change) -> Bool {
  last Desk.save(_, _, saved) returned _ and saved == change
}

// Whether the change will never come back to this step.
spec fn is_done_with(change: Change, at: Int) -> Bool {
  if change.is_unwinding {
    change.passed.get(at) != :made
  } else {
    at < change.passed.size and change.is_committed()
  }
}

// Whether its owner left it with no irreversible step begun, and with a step still to begin. If the
// irreversible step or the last one was begun, that step's check decides.
spec fn is_sure_to_be_undone(change: Change) -> Bool {
  begun = change.passed.size + if change.attempt == :untouched { 0 } else { 1 }
  change.is_unwinding
    or (begun < change.plan.steps.size
      and every at in 0..begun { not change.plan.steps[at].irreversible })
}

// Checks the current step, and acts on the answer. If it ran a command that failed, it returns how,
// which the next turn gets as `failure`.
fn take_turn(
  desk: Desk,
  hold: Hold,
  edit change: Change,
  failure: Ending?,
  may_retry: Bool,
) -> Ending? {
  proved require not change.is_settled()

  // Each command follows a check of its own, of the same step, which found that it's needed.
  claim shell.run_step.calls.size + shell.undo_step.calls.size <= 1
  claim before shell.run_step(_, now) {
    last shell.check_step(_, checked) returned :exited(3) and is_same_step(checked, now)
  }

  claim before shell.undo_step(_, now) {
    last shell.check_step(_, checked) returned :exited(0) and is_same_step(checked, now)
  }

  // It's on record before it starts.
  claim before shell.run_step(_, now) { now.attempt == :started and is_saved(now) }
  claim before shell.undo_step(_, now) { now.attempt == :started and is_saved(now) }

  // Short of an irreversible step, a command is only run if the change still isn't called off once
  // its check has ended and its start has been saved.
  claim before shell.run_step(_, now) {
    now.is_committed()
      or (last Hold.is_called_off returned false
        and after Desk.save(_, _, _) returned _ { Hold.is_called_off called })
  }

  // What a phone call found only stops counting once the check has seen that step too.
  claim before Change.drop_confirmation(now) {
    last shell.check_step(_, checked) returned :exited(0) and is_same_step(checked, now)
  }

  // Nor is any undo noted as started until then.
  claim before Change.note_start(now) {
    not now.is_unwinding
      or (last shell.check_step(_, checked) returned :exited(0) and checked == now)
  }

  // Nothing is booked on the way back. Nothing is undone past an irreversible step, and what's
  // undone is the last step still standing of those that this change made.
  claim before shell.run_step(_, now) { not now.is_unwinding }
  claim before shell.undo_step(_, now) {
    not now.is_committed()
      and now.position() is some(at)
      and at < now.passed.size
      and now.passed[at] == :made
      and every later in (at + 1)..now.passed.size { now.passed[later] != :made }
  }

  // A command that said that it worked is on record as that, so a successor won't repeat it.
  claim if succeeds
      and (shell.run_step returned :exited(0) or shell.undo_step returned :exited(0)) {
    change.attempt == :reported
  }

  checked = shell.check_step(hold, change)
  finding = shell.finding_of(checked)
  move = change.next_move(finding, has_failed: failure is not none)
  if not may_retry and change.would_cross_call(move) { return none }

  match move {
    :run_command if change.is_unwinding => return attempt_undo(desk, hold, edit change)
    :run_command => return attempt_step(desk, hold, edit change)
    :move_on => {
      Console.print("{change.plan.id}: {change.step().name}: {achievement(change)}")
      change.move_on()
    }
    :turn_back => {
      setback = "{change.step().name}: {explain(change, checked, failure)}"
      turn_back(edit change, setback)
    }
    :phone => change.note_problem(explain(change, checked, failure))
  }

  desk.save(hold, change)
  none
}

spec fn is_same_step(a: Change, b: Change) -> Bool {
  a.plan == b.plan and a.position() == b.position()
}

// Runs the current step's command, unless the change is called off first. If that fails, it returns
// how.
fn attempt_step(desk: Desk, hold: Hold, edit change: Change) -> Ending? {
  claim if succeeds { is_saved(change) }

  if not start_unless_called_off(desk, hold, edit change) { return none }
  ending = shell.run_step(hold, change)
  save_if_successful(desk, hold, edit change, ending)
}

// Saves the step as started. Returns false if the change has turned back instead.
fn start_unless_called_off(desk: Desk, hold: Hold, edit change: Change) -> Bool {
  unbegun = copy change
  change.note_start()
  desk.save(hold, change)

  // This look comes last, since the check and the save may both have taken long.
  if unbegun.can_stop_before_step() and hold.is_called_off() {
    change = unbegun
    heed_call_off(desk, hold, edit change)
    return false
  }

  true
}

// Runs the current step's undo. If that fails, it returns how.
fn attempt_undo(desk: Desk, hold: Hold, edit change: Change) -> Ending? {
  proved require change.is_unwinding
  claim if succeeds { is_saved(change) }

  change.note_start()
  ending = if change.is_step_confirmed() {
    undo_confirmed_step(desk, hold, edit change)
  } else {
    desk.save(hold, change)
    shell.undo_step(hold, change)
  }

  save_if_successful(desk, hold, edit change, ending)
}

// The phone call is dropped in the save that has the undo as started, so an undo that's interrupted
// counts as run. If the undo may never have started, the call is put back.
fn undo_confirmed_step(desk: Desk, hold: Hold, edit change: Change) -> Ending {
  proved require change.is_unwinding and change.is_step_confirmed() and change.attempt == :started

  still_confirmed = copy change
  change.drop_confirmation()
  desk.save(hold, change)
  ending = shell.undo_step(hold, change) catch e {
    desk.save(hold, still_confirmed)
    fail e
  }

  if ending is :not_started(_) {
    change = still_confirmed
    desk.save(hold, change)
  }

  ending
}

// Returns the ending if it's a failure, which isn't saved, since the next check decides.
fn save_if_successful(desk: Desk, hold: Hold, edit change: Change, take ending: Ending) -> Ending? {
  if ending != :exited(0) { return ending }
  change.note_success()
  desk.save(hold, change)
  none
}

fn heed_call_off(desk: Desk, hold: Hold, edit change: Change) {
  proved require not change.is_committed()

  // It has had its musicians all along, so no later change has met its bookings.
  change.take_back(after: change.number)
  announce_setback(change)
  desk.save(hold, change)
}

fn turn_back(edit change: Change, setback: Str) {
  proved require not change.is_committed()

  change.turn_back(setback)
  announce_setback(change)
}

pub fn announce_setback(change: Change) {
  Console.print("{change.plan.id}: turning back: {change.setback}")
}

fn achievement(change: Change) -> Text {
  if change.is_unwinding { return "undone" }
  if change.attempt == :untouched { "already in place" } else { "done" }
}

// Why the current step can't be got past.
fn explain(change: Change, checked: Ending, failure: Ending?) -> Text {
  finding = shell.finding_of(checked)
  if finding == :unknown {
    return "its check {checked.describe()}, and didn't answer 0 or 3"
  }

  if change.disputes(finding) {
    return "a phone call found it in place, but its check disagrees"
  }

  command = if change.is_unwinding { "its undo command" } else { "its command" }
  if change.attempt == :reported {
    return "{command} was said to have worked, but its check disagrees"
  }

  if failure is some(ending) {
    "{command} {ending.describe()}"
  } else {
    "{command} was interrupted"
  }
}
