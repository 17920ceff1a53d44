// Runs the commands that a change supplies for its current step. They run in the desk, which is the
// one folder that whoever takes over is sure to have.
//
// The runtime starts each command under a keeper: a process that kills all that the command has
// started, once the command or this program ends.
import exec
import io
import net
import tasks
import ./change { Change, Finding }
import ./desk { Hold }
import ./plan { Seconds }

// How a command ended. One that's `not_started` couldn't be started, or may only have run for an
// instant.
pub type Ending = exited(Int) | killed(Int) | timed_out | wanted_terminal | not_started(Text)

// A command may still be running, so it's too soon to check its step.
pub data Unstoppable { id: Text }

pub fn Unstoppable.describe(self) -> Text {
  "a command of {@id} can't be stopped, so settle it later"
}

// A script that crashes usually exits with 1, so that mustn't mean "not in place".
pub table finding_of(ending: Ending) -> Finding {
  :exited(0) => :in_place
  :exited(3) => :not_in_place
  else       => :unknown
}

pub fn Ending.describe(self) -> Text {
  match self {
    :exited(code) => "exited with {code}"
    :killed(signal) => "was killed by signal {signal}"
    :timed_out => "timed out"
    :wanted_terminal => "tried to use the terminal"
    :not_started(reason) => "couldn't be started ({reason})"
  }
}

pub fn check_step(hold: Hold, change: Change) -> Ending {
  claim if succeeds { runs_only(change.step().check, result) }

  execute(hold, change, "check", change.step().check)
}

pub fn run_step(hold: Hold, change: Change) -> Ending {
  claim if succeeds { runs_only(change.step().run, result) }

  execute(hold, change, "run", change.step().run)
}

pub fn undo_step(hold: Hold, change: Change) -> Ending {
  claim if succeeds { runs_only(change.step().undo, result) }

  line = change.step().undo else panic("a plan has an undo for each step that may be undone")
  execute(hold, change, "undo", line)
}

// It ran this line and no other, and says how that ended.
spec fn runs_only(wanted: Text?, ending: Ending) -> Bool {
  execute.calls.size == 1
    and any execute(_, _, _, line) returned ended { wanted == line and ended == ending }
}

const wait_for_last_command = 2s  // For all that it started to be killed, and let go of its lock.
const grace_after_sigterm = 2s
const wait_for_log_writer = 2s

const lock_descriptor = 50  // Scripts use the low numbers for their own files.

// Runs the line in $1 under a subshell that only waits for it, and so keeps the locks even if the
// line closes them, as ssh does. The outer shell can't do that, since it dies if the keeper is
// killed. Each `exit` stops a shell from being replaced by what it runs.
const lock_holder = `(/bin/sh -c "$1"; exit); exit`

// Copies a command's output to the log. If that can't be written, it goes on reading, or the
// command would die of SIGPIPE.
const log_writer = "command -p cat || command -p cat > /dev/null"

fn execute(hold: Hold, change: Change, verb: Str, line: Str) -> Ending {
  // No exit code is made up, so a check that's killed or never starts can't seem to answer.
  claim if succeeds and result is :exited(code) { watch returned :exited(code) }

  // Nothing starts while an earlier command of the change, or anything that it started, is alive.
  claim before exec.start(_, _) {
    any Hold.lock_for_command(_, _) returned lock { lock is not none }
  }

  step = change.step()

  // If the keeper is killed, the command seems to end but its children run on.
  command_lock = hold.lock_for_command(wait_for_last_command)
    else fail Unstoppable { id: change.plan.id }
  locks = ChildLocks { owner: copy_for_child(hold.lock), command: copy_for_child(command_lock) }
  hold.add_to_log("{verb} {step.name}")
  (child, writer) = start(hold, change, line, locks) catch Ending(ending) { return ending }
  ending = wait_or_stop(child, step.timeout_seconds) else fail Unstoppable { id: change.plan.id }

  // The log is now complete, unless something that couldn't be killed still has the pipe.
  _ = tasks.limit_waits(wait_for_log_writer, () => exec.wait_for_end(writer))
  ending
}

// A command's copies of the change's two locks.
type ChildLocks { owner: net.Conn, command: net.Conn }

const no_shell = Ending.not_started("the shell can't be run")

// Returns the command and the process that writes its log, or fails with `:not_started`.
fn start(hold: Hold, change: Change, line: Str, locks: ChildLocks) -> (exec.Child, exec.ChildId) {
  step = change.step()
  (writer, output) = pipe_to_log(hold)

  // In a tree, all that the command starts dies with it, or with this program. They share the
  // owner's lock, so nobody can take over and check the step while one of them could still book it.
  options = exec.Start {
    group: :tree(0s),
    extra_fds: [locks.owner.id(), locks.command.id()],
    first_extra_fd: lock_descriptor,
    output: :conn(output.id()),
    error: :same_as_output,
    folder: hold.folder,
    env: [
      exec.Variable { name: "REBOOK_CHANGE", value: change.plan.id },
      exec.Variable { name: "REBOOK_STEP", value: step.name },
      exec.Variable { name: "REBOOK_MUSICIANS", value: change.plan.musicians_of(step).join("\n") },
    ],
  }

  command = exec.any_program("/bin/sh", ["-c", lock_holder, "rebook", line])
  started = exec.start(command, options)
  drop(output)
  match take started {
    :started(child) => (child, writer)
    :not_runnable => fail no_shell
    :failed(:not_folder) => fail Ending.not_started("its folder is missing")
    :failed(reason) => fail Ending.not_started("{reason}")
  }
}

// A command that had the log itself would erase it by opening /dev/stdout, so it gets a pipe. The
// process that reads that ends when the pipe is closed. Like the command, it goes on if this
// program is suspended, and may outlive it.
fn pipe_to_log(hold: Hold) -> (exec.ChildId, net.Conn) {
  (reading_end, writing_end) = match Exec.pipe() {
    :ok(reading, writing) => (reading, writing)
    :failed(reason) => fail Ending.not_started("{reason}")
  }

  options = exec.Start {
    group: :new_session,
    input: :conn(reading_end.id()),
    output: :file(hold.log, :append),
  }

  match exec.start_detached(exec.any_program("/bin/sh", ["-c", log_writer]), options) {
    :started(writer) => (writer, writing_end)
    :not_runnable => fail no_shell
    :failed(reason) => fail Ending.not_started("{reason}")
  }
}

// Waits for the command to end, and stops it if it times out or prompts. Returns none if it can't
// be stopped.
fn wait_or_stop(child: exec.Child, timeout_seconds: Seconds?) -> Ending? {
  limit = if timeout_seconds is some(seconds) { Duration.from_seconds(seconds) } else { forever }
  ending = tasks.limit_waits(limit, () => watch(child))
  is_running = ending is :timed_out | :wanted_terminal
  if is_running and exec.stop(child, :term, grace_after_sigterm) is :timed_out { return none }
  ending
}

// A command runs in the background, so the kernel stops it with one of these if it prompts at the
// terminal, and nothing would ever resume it.
const sigttin = 21
const sigttou = 22

// Waits until the command has ended, or has to be ended.
fn watch(child: exec.Child) -> Ending {
  claim if result is :exited(code) { Exec.wait(child) returned :exited(code) }

  loop {
    match Exec.wait(child) {
      :exited(code) => return :exited(code)
      :killed(signal) => return :killed(signal)
      :stopped(signal) => if signal == sigttin or signal == sigttou { return :wanted_terminal }
      :closed | :timed_out | :canceled | :malformed => return :timed_out
    }
  }
}

fn copy_for_child(file: io.File) -> net.Conn {
  match Exec.from_file(file.handle, 0) {
    :ok(descriptor) => descriptor
    :failed(reason) => fail file.error(reason)
  }
}
