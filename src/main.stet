// rebook: the command line, and what each command exits with.
import cli
import io
import system
import ./change { Change }
import ./desk { Damaged, Desk }
import ./plan { Plan }
import ./shell
import ./worker

// Every command that a change supplies goes through the function that has the rules for them.
claim never uses programs except [worker.take_turn]

// Runs travel changes that anyone can finish or undo if their owner dies.
data Options {
  desk: cli.File,  // the folder that the assistants share
  command: Action,
}

type Action =
  | run(file: cli.File)  // claim a change's musicians, and carry it out

Options is cli.Cli { desk as "--desk FOLDER", command as "COMMAND" }

table Outcome | code: u8 {
  ok          | 0
  undone      | 1
  refused     | 2
  needs_call  | 3
  reserved    | 4
  broken      | 5
}

// The request was wrong, and nothing was done about it.
data Refusal { message: Text }

fn read_plan(file: cli.File) -> Plan {
  source = io.read(file.path()) catch e { fail Refusal { message: e.unquoted() } }
  plan.parse(source) catch e { fail Refusal { message: "{file.text()}: {e}" } }
}

fn run_change(desk: Desk, file: cli.File) -> Outcome {
  wanted = read_plan(file)
  match desk.admit(wanted) {
    :admitted(hold, admitted) => {
      var mine = copy admitted
      worker.work_on(desk, hold, edit mine, :owner)
      conclude(mine)
    }
    :known(_) => fail Refusal { message: "the id {wanted.id} belongs to another change" }
    :blocked(_) => {
      Console.print("{wanted.id}: not started")
      :reserved
    }
  }
}

fn conclude(mine: Change) -> Outcome {
  Console.print("{mine.plan.id}: {mine.status()}")
  if mine.problem is not none { return :needs_call }
  if not mine.is_settled() { return :reserved }
  if mine.is_unwinding { :undone } else { :ok }
}

fn perform(options: Options) -> Outcome {
  desk = Desk.open(options.desk.path())
  match options.command {
    :run(file) => run_change(desk, file)
  }
}

fn complain(outcome: Outcome, message: Str) -> u8 {
  io.report(outcome.code, "rebook: {system.unquoted_line(message)}")
}

fn main() -> u8 {
  options = cli.read<Options>("rebook") catch e { return cli.report(e) }
  outcome = perform(options) catch e {
    return match e {
      Refusal(refusal) => complain(:refused, refusal.message)
      io.Error(failure) => complain(:broken, failure.unquoted())
      Damaged(record) => complain(:broken, "changes/{record.id}.json is damaged: {record.reason}")
      shell.Unstoppable(command) => complain(:broken, "a command can't be stopped: {command.line}")
    }
  }

  outcome.code
}
