// rebook's command line, and the claims that cover all of its commands.
import cli
import io
import ./change { Change }
import ./commands { Answer }
import ./complaint { Refusal }
import ./desk { Damaged, Desk }
import ./outcome { Outcome }
import ./plan { Id, Plan }
import ./recovery
import ./shell
import ./worker

// Every command that a change supplies goes through the function that has the rules for them.
claim never uses programs except [worker.take_turn]

// Only the run that has just claimed a change's musicians works on it as its owner.
claim before worker.work_on(_, _, change, role) {
  role == :successor or any Desk.admit(_, _) returned :admitted(_, admitted) { admitted == change }
}

claim never uses worker.take_turn except [worker.work_on]

// Runs travel changes that anyone can finish or undo if their owner dies.
data Options {
  desk: cli.File,  // the folder that the assistants share
  command: Action,
}

type Action =
  | run(file: cli.File, Patience)  // claim a change's musicians, and carry it out
  | undo(change: Id, Patience)  // take back a change that's no longer wanted
  | forget(change: Id)  // drop an undone change from the report, and free its id
  | settle(change: Id?)  // finish or undo the changes that have no owner, or just this one
  | confirm(change: Id, step: Text, answer: Answer)  // after a call: in-place or not-in-place
  | report(Report)  // settle abandoned changes, and show the arrangements and the calls to make

data Patience {
  wait: Duration?,  // give up if others still have its musicians after this long, such as 5m
}

data Report {
  as_is: Bool,  // only look, and settle nothing
}

Options is cli.Cli { desk as "--desk FOLDER", command as "COMMAND" }

fn read_plan(file: cli.File) -> Plan {
  source = io.read(file.path()) catch e { fail Refusal { message: e.unquoted() } }
  plan.parse(source) catch e { fail Refusal { message: "{file.text()}: {e}" } }
}

fn find_change(desk: Desk, id: Id) -> Change {
  desk.read(id) catch io.Error { reason: :missing, .. } { fail complaint.no_such_change(id) }
}

// Whether the step that `now` is at was waiting for a phone call when its change was taken over,
// and the user didn't ask for it to be tried again.
spec fn is_behind_a_call(action: Action, now: Change) -> Bool {
  not (action is :confirm(_, _, _) | :settle(some(_)))
    and Desk.admit never returned :admitted(_, _)
    and last Desk.read returned found
    and found.is_awaiting_call(now.position())
}

fn perform(options: Options) -> Outcome {
  // Nothing is booked or canceled behind a phone call.
  claim before shell.run_step(_, now) { not is_behind_a_call(options.command, now) }
  claim before shell.undo_step(_, now) { not is_behind_a_call(options.command, now) }

  // While a call is to have a step canceled, it's only counted as done at the user's request.
  claim before Change.move_on(now) {
    now.is_unwinding
      or not now.is_awaiting_cancellation()
      or options.command is :confirm(_, _, _) | :settle(some(_))
  }

  // Forgetting a change runs no command, not even a check, and settles nothing.
  claim if options.command is :forget(_) {
    worker.take_turn never called and Desk.take_over never called
  }

  // The commands that may try such a step again only take over the change that they name.
  claim before Desk.take_over(_, seen) {
    if options.command is :confirm(named, _, _) | :settle(some(named)) { seen.plan.id == named }
  }

  // It tells of a change that couldn't be worked on, whatever else it has to tell, unless `undo`
  // has got what it was asked for.
  claim if succeeds and not (options.command is :undo(_, _) and result == :ok) {
    (result == :broken) == recovery.try_to_settle failed _
  }

  desk = Desk.open(options.desk.path())
  match options.command {
    :run(file, run) => commands.run_change(desk, read_plan(file), run.wait else forever)
    :undo(id, undo) => commands.undo_change(desk, id, undo.wait else forever)
    :forget(id) => commands.forget_change(desk, id)
    :confirm(id, step, answer) => commands.confirm_step(desk, find_change(desk, id), step, answer)
    :report(wanted) => commands.print_report(desk, wanted.as_is)
    :settle(some(id)) => commands.settle_changes(desk, [find_change(desk, id)], :retry)
    :settle(none) =>
      commands.settle_changes(desk, desk.changes().filter(each => not each.is_settled()), :check)
  }
}

fn complain(outcome: Outcome, message: Str) -> u8 {
  complaint.print(message)
  outcome.code
}

fn main() -> u8 {
  options = cli.read<Options>("rebook") catch e { return cli.report(e) }
  outcome = perform(options) catch e {
    return match e {
      Refusal(refusal) => complain(:refused, refusal.message)
      io.Error(failure) => complain(:broken, failure.unquoted())
      Damaged(record) => complain(:broken, "{record.file} is damaged: {record.reason}")
      shell.Unstoppable(command) => complain(:broken, command.describe())
    }
  }

  outcome.code
}
