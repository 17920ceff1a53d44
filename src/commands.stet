// What each of rebook's commands does, once its arguments have been read.
import io
import ./change { Change }
import ./complaint { Refusal }
import ./deadline { Deadline }
import ./desk { Desk }
import ./outcome { Outcome, print_status }
import ./plan { Id, Plan }
import ./recovery { IfStuck, Settlement }
import ./report
import ./undoable
import ./waiting { Holdup }
import ./worker

pub type Answer = in_place | not_in_place

pub fn run_change(desk: Desk, wanted: Plan, wait: Duration) -> Outcome {
  claim if succeeds { (result == :broken) == recovery.try_to_settle failed _ }

  deadline = Deadline.after(wait)
  loop {
    invariant recovery.try_to_settle never failed _

    time_left = deadline.time_left()
    match desk.admit(wanted) {
      :admitted(hold, admitted) => {
        var mine = copy admitted
        worker.work_on(desk, hold, edit mine, :owner)
        print_status(mine)
        return Outcome.of_run(mine)
      }
      :known(earlier) if earlier.plan == wanted => {
        settlement = recovery.wait_for(desk, [earlier], time_left)
        now = settlement.changes[0]
        print_status(now)
        return if settlement.had_trouble { :broken } else { Outcome.of_run(now) }
      }
      :known(_) => fail Refusal { message: "the id {wanted.id} belongs to another change" }
      :blocked(obstacle) => {
        holdup = waiting.wait_out(desk, wanted, obstacle, time_left) else continue
        return waiting.give_up(wanted.id, holdup)
      }
    }
  }
}

pub fn undo_change(desk: Desk, id: Id, wait: Duration) -> Outcome {
  // It only succeeds if nothing that the change made is left.
  claim if succeeds {
    (result == :ok) == any Outcome.of_undo(shown) returned _ { shown.is_undone() }
  }

  claim if succeeds and result != :ok { (result == :broken) == recovery.try_to_settle failed _ }

  deadline = Deadline.after(wait)

  // An id is only called unknown if no record is damaged.
  named = desk.read(id) catch io.Error { reason: :missing, .. } {
    undoable.find(desk.changes(), id)
  }

  loop {
    invariant recovery.try_to_settle never failed _

    time_left = deadline.time_left()
    match desk.take_back(named) {
      :begun(hold, turned) => {
        worker.announce_setback(turned)
        var mine = copy turned
        worker.work_on(desk, hold, edit mine, :successor)
        print_status(mine)
        return Outcome.of_undo(mine)
      }
      :undone(change) => {
        print_status(change)
        return Outcome.of_undo(change)
      }
      :called_off(change) => return await_call_off(desk, change, time_left) else continue
      :blocked(wanted, obstacle) => {
        holdup = waiting.wait_out(desk, wanted, obstacle, time_left) else continue
        return give_up_undo(desk, named, holdup)
      }
    }
  }
}

// Settles or waits for a change that has been called off. Returns none if it has finished after
// all, and so has yet to be taken back.
fn await_call_off(desk: Desk, change: Change, wait: Duration) -> Outcome? {
  Console.print("{change.plan.id}: calling it off")
  settlement = recovery.wait_for(desk, [change], wait)
  now = settlement.changes[0]
  print_status(now)
  if now.is_undone() { return Outcome.of_undo(now) }
  if now.is_finished() and not settlement.had_trouble { return none }

  // A refusal may have arisen in the meantime, and counts for more.
  changes = desk.changes()
  undoable.check(desk.find_again(changes, change), changes)
  if settlement.had_trouble { :broken } else { Outcome.of_undo(now) }
}

// During a wait for its musicians, a change may have come to rest on it. Or somebody else may have
// taken it back, and even forgotten it.
fn give_up_undo(desk: Desk, named: Change, holdup: Holdup) -> Outcome {
  if holdup != :lock_still_held {
    changes = desk.changes()
    now = desk.find_again(changes, named)
    undoable.check(now, changes)
    if now.is_undone() {
      print_status(now)
      return Outcome.of_undo(now)
    }
  }

  waiting.give_up(named.plan.id, holdup)
}

pub fn forget_change(desk: Desk, id: Id) -> Outcome {
  desk.forget(id)
  Console.print("{id}: forgotten")
  :ok
}

pub fn settle_changes(desk: Desk, changes: [Change], if_stuck: IfStuck) -> Outcome {
  settlement = recovery.settle(desk, changes, if_stuck)
  for each in settlement.changes { print_status(each) }
  Outcome.of_settling(settlement)
}

// The caller names the step, so that a late or repeated answer isn't taken for another step's.
pub fn confirm_step(desk: Desk, seen: Change, step: Str, answer: Answer) -> Outcome {
  // The answer only counts for a step that's still waiting for it once the change is taken over.
  claim before Change.accept_word(now, is_in_place) {
    is_in_place == (answer == :in_place)
      and now.problem is not none
      and plan.name_key(now.step().name) == plan.name_key(step)
      and any Desk.take_over(_, _) returned some((_, found)) { found == now }
  }

  // It's saved before anything is done about it.
  claim before worker.work_on(_, _, now, _) {
    last Desk.save(_, _, saved) returned _ and saved == now
  }

  id = seen.plan.id
  (hold, found) = desk.take_over(seen) else return waiting.give_up(id, :lock_still_held)
  if found.problem is none or plan.name_key(found.step().name) != plan.name_key(step) {
    fail Refusal { message: "{id} isn't waiting for a call about {step}: {found.status()}" }
  }

  hold.add_to_log("confirm {step} {answer.name}")
  var mine = copy found
  mine.accept_word(is_in_place: answer == :in_place)
  desk.save(hold, mine)
  worker.work_on(desk, hold, edit mine, :successor)
  print_status(mine)
  if Outcome.of_run(mine) == :needs_call { :needs_call } else { :ok }
}

pub fn print_report(desk: Desk, as_is: Bool) -> Outcome {
  // It leaves alone a change that's waiting for a call, since somebody may be making that call now.
  claim before worker.work_on(_, _, change, _) { change.problem is none and not as_is }

  // It shows every change as it stands after any settling, and the exit code tells of any call to
  // make, unless a change couldn't be worked on.
  claim before report.print(shown, _) { last Desk.changes returned latest and shown == latest }
  claim before report.print(_, _) {
    after settle_changes(_, _, _) returned _ { Desk.changes called }
  }

  claim if succeeds {
    last report.print(shown, _) returned _
      and (result == :needs_call)
        == (result != :broken and shown.any(each => each.problem is not none))
  }

  // If the records can be read, nothing keeps it from printing them.
  claim if fails {
    Desk.changes failed _
      or Desk.forgotten failed _
      or Desk.reread failed _
      or report.print failed _
  }

  var had_trouble = false
  if not as_is {
    open = desk.changes().filter(each => not each.is_settled() and each.problem is none)
    had_trouble = settle_changes(desk, open, :leave) == :broken
  }

  // In this order, a change that's being forgotten just now isn't missed by both.
  changes = desk.changes()
  report.print(changes, desk.forgotten())
  Outcome.of_settling(Settlement { changes, had_trouble })
}
