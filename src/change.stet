// How far a change has got, and the rules for where it goes next. This is the record that's saved,
// and it holds all that a stranger needs to settle the change.
import json { Json }
import ./plan { Label, Plan, Step, in_both }

// What became of a step that the change got past. One that it `found` was in place already, so it
// isn't this change's to undo.
pub type Fate = made | found | undone

// How far the current step's command has got. It's `started` if it may have run, and `reported`
// once it, or a phone call, has said that it worked.
pub type Attempt = untouched | started | reported

// What a check says of a step.
pub type Finding = in_place | not_in_place | unknown

// What a phone call about a step is for.
pub type CallPurpose = cancel | learn_outcome | put_in_place

pub type Move = move_on | run_command | turn_back | phone

pub type Change {
  pub readonly number: Int,  // Changes are numbered in the order that they claimed their musicians.
  pub readonly plan: Plan,
  pub readonly passed: List<Fate> = [],
  pub readonly is_unwinding: Bool = false,
  pub readonly setback: Text = "",  // Why it's unwinding.
  pub readonly attempt: Attempt = :untouched,
  pub readonly problem: Text? = none,  // Why the current step needs a phone call.

  // If it was taken back on request, the number of the last change that could have met its
  // bookings.
  pub readonly taken_back_after: Int? = none,

  // The remembered phone call: the position of a step that one has found in place, and that may yet
  // be undone. `accept_word` sets it, and `disputes` holds it against that step's check, until
  // `drop_confirmation` clears it as the step's undo is begun.
  pub readonly confirmed_step: Int? = none,
}
  claim @passed.size <= @plan.steps.size

  // A change only waits for a call if it has a step left. A reader can't test `is_settled`.
  claim @problem is none
    or if @is_unwinding { @passed.has(:made) } else { @passed.size < @plan.steps.size }

  // A change that's past an irreversible step isn't being undone, and none of it ever was.
  claim if @is_unwinding {
    every at in 0..@passed.size { not @plan.steps[at].irreversible }
  }
  claim @is_unwinding or not @passed.has(:undone)

  // No step is undone while a later one that the change made still stands.
  // allow(slow-guard): a change has few steps, and each costs several processes.
  claim every later in 0..@passed.size {
    every earlier in 0..later { @passed[earlier] != :undone or @passed[later] != :made }
  }

  // A step that a phone call found in place isn't called undone. That word stands until another
  // call, or until its undo is begun.
  claim if @confirmed_step is some(at) { @passed.get(at) != :undone }
  claim every method except [accept_word, drop_confirmation] {
    old @confirmed_step is none or @confirmed_step == old @confirmed_step
  }

  // There's no way back from an irreversible step, nor from turning back.
  claim every method {
    if (old self).is_committed() { @is_committed() }
  }
  claim every method {
    if old @is_unwinding { @is_unwinding }
  }

pub Change is Json { is_saved = true }

pub fn Change.new(number: Int, take plan: Plan) -> Change { Change { number, plan } }

// Whether both are records of one change. An id is used again once its change is forgotten.
pub fn Change.is_same_as(self, other: Change) -> Bool {
  @number == other.number and @plan.id == other.plan.id
}

// Whether it's past an irreversible step.
pub fn Change.is_committed(self) -> Bool {
  any at in 0..@passed.size { @plan.steps[at].irreversible }
}

// The position of the step to make or undo next, or none if nothing is left to do.
pub fn Change.position(self) -> Int? {
  if @is_unwinding { return @passed.find_last_where(fate => fate == :made) }
  if @passed.size < @plan.steps.size { @passed.size } else { none }
}

pub fn Change.is_settled(self) -> Bool {
  // Nobody is let go with half of a change.
  claim result
    == if @is_unwinding { not @passed.has(:made) } else { @passed.size == @plan.steps.size }

  @position() is none
}

pub fn Change.is_finished(self) -> Bool { @is_settled() and not @is_unwinding }
pub fn Change.is_undone(self) -> Bool { @is_settled() and @is_unwinding }

// Whether the step at this position is waiting for a phone call.
pub spec fn Change.is_awaiting_call(self, at: Int?) -> Bool {
  @problem is not none and @position() == at
}

// Whether a phone call is to have the current step canceled. It is, unless that step or an earlier
// one is irreversible.
pub spec fn Change.is_awaiting_cancellation(self) -> Bool {
  @problem is not none
    and @position() is some(at)
    and every up_to in 0..=at { not @plan.steps[up_to].irreversible }
}

// Those of these musicians whom it keeps out of other changes.
pub fn Change.reserves(self, musicians: [Label]) -> List<Label> {
  if @is_settled() { [] } else { in_both(@plan.musicians, musicians) }
}

pub fn Change.step(self) -> read Step {
  // It's the first step that's left or, on the way back, the last one that the change made.
  claim if not @is_unwinding {
    @passed.size < @plan.steps.size and result == @plan.steps[@passed.size]
  }

  claim every at, fate in @passed {
    if @is_unwinding and fate == :made and not @passed[(at + 1)..].has(:made) {
      result == @plan.steps[at]
    }
  }

  @plan.steps[@position() else panic("a settled change has no current step")]
}

// What to do about the current step, which has just been checked. `has_failed` says that this
// invocation has already tried its command in vain.
pub fn Change.next_move(self, finding: Finding, has_failed: Bool) -> Move {
  claim if @disputes(finding) {
    result == :phone
  } else {
    (result == :move_on) == (finding == if @is_unwinding { :not_in_place } else { :in_place })
  }

  claim if result == :run_command { finding != :unknown and @attempt != :reported }

  // A step that may have gone through, which may be the irreversible one, is never left behind.
  claim if result == :turn_back {
    not @is_committed() and (@attempt == :untouched or finding == :not_in_place)
  }

  // A step that fails before the point of no return isn't tried again.
  claim if result == :run_command and @attempt != :untouched {
    not has_failed and (@is_unwinding or @is_committed())
  }

  // It only stops for a call if a check or a command has let it down, and turning back won't do.
  claim if result == :phone and finding != :unknown and @attempt != :reported {
    @disputes(finding) or (has_failed and (@is_unwinding or @is_committed()))
  }

  may_turn_back = not @is_unwinding and not @is_committed()
  if finding == :unknown {
    return if may_turn_back and @attempt == :untouched { :turn_back } else { :phone }
  }

  if @disputes(finding) { return :phone }
  if (finding == :in_place) != @is_unwinding { return :move_on }
  match @attempt {
    :untouched => :run_command
    :started if may_turn_back => :turn_back
    :started => if has_failed { :phone } else { :run_command }
    // The supplier may only be slow to show it, so it's neither safe to repeat nor to give up on.
    :reported => :phone
  }
}

// The current step is in place or, if the change is unwinding, gone.
pub fn Change.move_on(edit self) {
  proved require not (@is_unwinding and @is_step_confirmed())

  // A step only counts as the change's own if the change started its command.
  claim if not @is_unwinding {
    @passed == old @passed + [if old @attempt == :untouched { Fate.found } else { Fate.made }]
  }

  at = @position() else panic("a settled change can't move on")
  if @is_unwinding {
    @passed[at] = :undone
  } else {
    @passed.push(if @attempt == :untouched { :found } else { :made })
  }

  (@attempt, @problem) = (:untouched, none)
}

pub fn Change.turn_back(edit self, take setback: Text) {
  proved require not @is_committed()

  (@is_unwinding, @setback) = (true, setback)
  (@attempt, @problem) = (:untouched, none)
}

pub fn Change.take_back(edit self, after: Int) {
  proved require not @is_committed()

  @turn_back("taken back on request")
  @taken_back_after = after
}

// Whether its next step hasn't been begun, and nothing irreversible is behind it. This is where a
// successor turns it back, and where its owner does if it has been called off.
pub fn Change.can_stop_before_step(self) -> Bool {
  not (@is_unwinding or @is_committed() or @is_settled()) and @attempt == :untouched
}

pub fn Change.note_start(edit self) { (@attempt, @problem) = (:started, none) }
pub fn Change.note_success(edit self) { @attempt = :reported }

pub fn Change.note_problem(edit self, take problem: Text) {
  proved require not @is_settled()

  @problem = problem
}

// A call about the current step is for one thing before the irreversible step, another at it, and a
// third after it.
pub fn Change.call_purpose(self) -> CallPurpose {
  if @is_committed() { return :put_in_place }
  if @step().irreversible { :learn_outcome } else { :cancel }
}

// Whether nobody would undo the current step unasked, once the change had got past it.
fn Change.is_step_final(self) -> Bool {
  @call_purpose() != :cancel or @passed.size + 1 == @plan.steps.size
}

// Whether this move would run the command or the undo of a step that's waiting for a phone call, or
// count it as done while that call is canceling it.
pub fn Change.would_cross_call(self, move: Move) -> Bool {
  @problem is not none
    and (move == :run_command
      or (move == :move_on and not @is_unwinding and @call_purpose() == :cancel))
}

// Takes in a person's word on the current step. It never runs a command by itself.
pub fn Change.accept_word(edit self, is_in_place: Bool) {
  claim @problem is none
  claim @is_unwinding == (old @is_unwinding or not (is_in_place or (old self).is_committed()))
  claim (@passed != old @passed)
    == if old @is_unwinding { not is_in_place } else { is_in_place and (old self).is_step_final() }

  // The record remembers a booking that may yet be undone, so that no check can deny it then.
  claim if is_in_place and (old self).is_awaiting_cancellation() {
    @confirmed_step == (old self).position()
  }

  // A step that a successor would undo at once is never got past on a person's word.
  claim if @passed.size > old @passed.size { @is_committed() or @is_settled() }

  // If it stays at the step, the record still says whether this change began it.
  claim if @passed == old @passed and @is_unwinding == old @is_unwinding {
    (@attempt == :untouched) == (old @attempt == :untouched)
      and (@attempt == :reported)
        == (old @attempt != :untouched and is_in_place and not @is_unwinding)
  }

  @confirmed_step = if is_in_place and @call_purpose() == :cancel { @position() } else { none }

  if is_in_place and not @is_unwinding and not @is_step_final() {
    // It needs another call, unless its check now agrees.
    if @attempt == :started { @attempt = :reported }
    @problem = none
  } else if is_in_place != @is_unwinding {
    @move_on()
  } else if not @is_unwinding and not @is_committed() {
    @turn_back("{@step().name}: a phone call found that it isn't in place")
  } else {
    // The command was wrong if it said that it worked, so it may be tried again after a check.
    if @attempt == :reported { @attempt = :started }
    @problem = none
  }
}

pub fn Change.is_step_confirmed(self) -> Bool { @confirmed_step is some(at) and @position() == at }

// Whether the check calls a step gone that a phone call found in place. Its listing may only lag.
pub fn Change.disputes(self, finding: Finding) -> Bool {
  @is_unwinding and finding == :not_in_place and @is_step_confirmed()
}

// The confirmed step's undo is being begun, so from now on its check is believed again.
pub fn Change.drop_confirmation(edit self) {
  proved require @is_unwinding and @is_step_confirmed() and @attempt == :started

  @confirmed_step = none
}

pub fn Change.status(self) -> Text {
  if @is_settled() {
    return if @is_unwinding { "undone ({@setback})" } else { "finished" }
  }

  if @problem is some(problem) { return "needs a phone call ({@step().name}: {problem})" }
  "unsettled ({if @is_unwinding { "undoing" } else { "at" }} {@step().name})"
}
