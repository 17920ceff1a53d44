// rebook: the command line, and what each command exits with.
import cli
import io
import ./change { Change }
import ./complaint { Refusal }
import ./deadline { Deadline }
import ./desk { Damaged, Desk }
import ./outcome { Outcome, print_status }
import ./plan { Id, Plan }
import ./recovery { IfStuck, Settlement }
import ./report
import ./shell
import ./undoable
import ./waiting { Holdup }
import ./worker

// Every command that a change supplies goes through the function that has the rules for them.
claim never uses programs except [worker.take_turn]

// Only the run that has just claimed a change's musicians works on it as its owner.
claim before worker.work_on(_, _, change, role) {
  role == :successor or any Desk.admit(_, _) returned :admitted(_, admitted) { admitted == change }
}

claim never uses worker.take_turn except [worker.work_on]

// Runs travel changes that anyone can finish or undo if their owner dies.
data Options {
  desk: cli.File,  // the folder that the assistants share
  command: Action,
}

type Action =
  | run(file: cli.File, Patience)  // claim a change's musicians, and carry it out
  | undo(change: Id, Patience)  // take back a change that's no longer wanted
  | forget(change: Id)  // drop an undone change from the report, and free its id
  | settle(change: Id?)  // finish or undo the changes that have no owner, or just this one
  | confirm(change: Id, step: Text, answer: Answer)  // after a call: in-place or not-in-place
  | report(Report)  // settle abandoned changes, and show the arrangements and the calls to make

type Answer = in_place | not_in_place

data Patience {
  wait: Duration?,  // give up if others still have its musicians after this long, such as 5m
}

data Report {
  as_is: Bool,  // only look, and settle nothing
}

Options is cli.Cli { desk as "--desk FOLDER", command as "COMMAND" }

fn read_plan(file: cli.File) -> Plan {
  source = io.read(file.path()) catch e { fail Refusal { message: e.unquoted() } }
  plan.parse(source) catch e { fail Refusal { message: "{file.text()}: {e}" } }
}

fn find_change(desk: Desk, id: Id) -> Change {
  desk.read(id) catch io.Error { reason: :missing, .. } { fail complaint.no_such_change(id) }
}

fn run_change(desk: Desk, wanted: Plan, wait: Duration) -> Outcome {
  claim if succeeds { (result == :broken) == recovery.try_to_settle failed _ }

  deadline = Deadline.after(wait)
  loop {
    invariant recovery.try_to_settle never failed _

    time_left = deadline.time_left()
    match desk.admit(wanted) {
      :admitted(hold, admitted) => {
        var mine = copy admitted
        worker.work_on(desk, hold, edit mine, :owner)
        print_status(mine)
        return Outcome.of_run(mine)
      }
      :known(earlier) if earlier.plan == wanted => {
        settlement = recovery.wait_for(desk, [earlier], time_left)
        now = settlement.changes[0]
        print_status(now)
        return if settlement.had_trouble { :broken } else { Outcome.of_run(now) }
      }
      :known(_) => fail Refusal { message: "the id {wanted.id} belongs to another change" }
      :blocked(obstacle) => {
        holdup = waiting.wait_out(desk, wanted, obstacle, time_left) else continue
        return waiting.give_up(wanted.id, holdup)
      }
    }
  }
}

fn undo_change(desk: Desk, id: Id, wait: Duration) -> Outcome {
  // It only succeeds if nothing that the change made is left.
  claim if succeeds {
    (result == :ok) == any Outcome.of_undo(shown) returned _ { shown.is_undone() }
  }

  claim if succeeds and result != :ok { (result == :broken) == recovery.try_to_settle failed _ }

  deadline = Deadline.after(wait)

  // An id is only called unknown if no record is damaged.
  named = desk.read(id) catch io.Error { reason: :missing, .. } {
    undoable.find(desk.changes(), id)
  }

  loop {
    invariant recovery.try_to_settle never failed _

    time_left = deadline.time_left()
    match desk.take_back(named) {
      :begun(hold, turned) => {
        worker.announce_setback(turned)
        var mine = copy turned
        worker.work_on(desk, hold, edit mine, :successor)
        print_status(mine)
        return Outcome.of_undo(mine)
      }
      :undone(change) => {
        print_status(change)
        return Outcome.of_undo(change)
      }
      :called_off(change) => return await_call_off(desk, change, time_left) else continue
      :blocked(wanted, obstacle) => {
        holdup = waiting.wait_out(desk, wanted, obstacle, time_left) else continue
        return give_up_undo(desk, named, holdup)
      }
    }
  }
}

// Settles or waits for a change that has been called off. Returns none if it has finished after
// all, and so has yet to be taken back.
fn await_call_off(desk: Desk, change: Change, wait: Duration) -> Outcome? {
  Console.print("{change.plan.id}: calling it off")
  settlement = recovery.wait_for(desk, [change], wait)
  now = settlement.changes[0]
  print_status(now)
  if now.is_undone() { return Outcome.of_undo(now) }
  if now.is_finished() and not settlement.had_trouble { return none }

  // A refusal may have arisen in the meantime, and counts for more.
  changes = desk.changes()
  undoable.check(desk.find_again(changes, change), changes)
  if settlement.had_trouble { :broken } else { Outcome.of_undo(now) }
}

// During a wait for its musicians, a change may have come to rest on it. Or somebody else may have
// taken it back, and even forgotten it.
fn give_up_undo(desk: Desk, named: Change, holdup: Holdup) -> Outcome {
  if holdup != :lock_still_held {
    changes = desk.changes()
    now = desk.find_again(changes, named)
    undoable.check(now, changes)
    if now.is_undone() {
      print_status(now)
      return Outcome.of_undo(now)
    }
  }

  waiting.give_up(named.plan.id, holdup)
}

fn forget_change(desk: Desk, id: Id) -> Outcome {
  desk.forget(id)
  Console.print("{id}: forgotten")
  :ok
}

fn settle_changes(desk: Desk, changes: [Change], if_stuck: IfStuck) -> Outcome {
  settlement = recovery.settle(desk, changes, if_stuck)
  for each in settlement.changes { print_status(each) }
  Outcome.of_settling(settlement)
}

// The caller names the step, so that a late or repeated answer isn't taken for another step's.
fn confirm_step(desk: Desk, seen: Change, step: Str, answer: Answer) -> Outcome {
  // The answer only counts for a step that's still waiting for it once the change is taken over.
  claim before Change.accept_word(now, is_in_place) {
    is_in_place == (answer == :in_place)
      and now.problem is not none
      and plan.name_key(now.step().name) == plan.name_key(step)
      and any Desk.take_over(_, _) returned some((_, found)) { found == now }
  }

  // It's saved before anything is done about it.
  claim before worker.work_on(_, _, now, _) {
    last Desk.save(_, _, saved) returned _ and saved == now
  }

  id = seen.plan.id
  (hold, found) = desk.take_over(seen) else return waiting.give_up(id, :lock_still_held)
  if found.problem is none or plan.name_key(found.step().name) != plan.name_key(step) {
    fail Refusal { message: "{id} isn't waiting for a call about {step}: {found.status()}" }
  }

  hold.add_to_log("confirm {step} {answer.name}")
  var mine = copy found
  mine.accept_word(is_in_place: answer == :in_place)
  desk.save(hold, mine)
  worker.work_on(desk, hold, edit mine, :successor)
  print_status(mine)
  if Outcome.of_run(mine) == :needs_call { :needs_call } else { :ok }
}

fn print_report(desk: Desk, as_is: Bool) -> Outcome {
  // It leaves alone a change that's waiting for a call, since somebody may be making that call now.
  claim before worker.work_on(_, _, change, _) { change.problem is none and not as_is }

  // It shows every change as it stands after any settling, and the exit code tells of any call to
  // make, unless a change couldn't be worked on.
  claim before report.print(shown, _) { last Desk.changes returned latest and shown == latest }
  claim before report.print(_, _) {
    after settle_changes(_, _, _) returned _ { Desk.changes called }
  }

  claim if succeeds {
    last report.print(shown, _) returned _
      and (result == :needs_call)
        == (result != :broken and shown.any(each => each.problem is not none))
  }

  // If the records can be read, nothing keeps it from printing them.
  claim if fails {
    Desk.changes failed _
      or Desk.forgotten failed _
      or Desk.reread failed _
      or report.print failed _
  }

  var had_trouble = false
  if not as_is {
    open = desk.changes().filter(each => not each.is_settled() and each.problem is none)
    had_trouble = settle_changes(desk, open, :leave) == :broken
  }

  // In this order, a change that's being forgotten just now isn't missed by both.
  changes = desk.changes()
  report.print(changes, desk.forgotten())
  Outcome.of_settling(Settlement { changes, had_trouble })
}

// Whether the step that `now` is at was waiting for a phone call when its change was taken over,
// and the user didn't ask for it to be tried again.
spec fn is_behind_a_call(action: Action, now: Change) -> Bool {
  not (action is :confirm(_, _, _) | :settle(some(_)))
    and Desk.admit never returned :admitted(_, _)
    and last Desk.read returned found
    and found.is_awaiting_call(now.position())
}

fn perform(options: Options) -> Outcome {
  // Nothing is booked or canceled behind a phone call.
  claim before shell.run_step(_, now) { not is_behind_a_call(options.command, now) }
  claim before shell.undo_step(_, now) { not is_behind_a_call(options.command, now) }

  // While a call is to have a step canceled, it's only counted as done at the user's request.
  claim before Change.move_on(now) {
    now.is_unwinding
      or not now.is_awaiting_cancellation()
      or options.command is :confirm(_, _, _) | :settle(some(_))
  }

  // Forgetting a change runs no command, not even a check, and settles nothing.
  claim if options.command is :forget(_) {
    worker.take_turn never called and Desk.take_over never called
  }

  // The commands that may try such a step again only take over the change that they name.
  claim before Desk.take_over(_, seen) {
    if options.command is :confirm(named, _, _) | :settle(some(named)) { seen.plan.id == named }
  }

  // It tells of a change that couldn't be worked on, whatever else it has to tell, unless `undo`
  // has got what it was asked for.
  claim if succeeds and not (options.command is :undo(_, _) and result == :ok) {
    (result == :broken) == recovery.try_to_settle failed _
  }

  desk = Desk.open(options.desk.path())
  match options.command {
    :run(file, run) => run_change(desk, read_plan(file), run.wait else forever)
    :undo(id, undo) => undo_change(desk, id, undo.wait else forever)
    :forget(id) => forget_change(desk, id)
    :confirm(id, step, answer) => confirm_step(desk, find_change(desk, id), step, answer)
    :report(wanted) => print_report(desk, wanted.as_is)
    :settle(some(id)) => settle_changes(desk, [find_change(desk, id)], :retry)
    :settle(none) =>
      settle_changes(desk, desk.changes().filter(each => not each.is_settled()), :check)
  }
}

fn complain(outcome: Outcome, message: Str) -> u8 {
  complaint.print(message)
  outcome.code
}

fn main() -> u8 {
  options = cli.read<Options>("rebook") catch e { return cli.report(e) }
  outcome = perform(options) catch e {
    return match e {
      Refusal(refusal) => complain(:refused, refusal.message)
      io.Error(failure) => complain(:broken, failure.unquoted())
      Damaged(record) => complain(:broken, "{record.file} is damaged: {record.reason}")
      shell.Unstoppable(command) => complain(:broken, command.describe())
    }
  }

  outcome.code
}
