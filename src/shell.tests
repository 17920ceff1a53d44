import exec { FakeExec, FakeStreams, Script, Scripts }
import io
import system { FakeDisk }
import ./desk { Desk }
import ./samples { sample_plan }

with Fs, Disk, FileInfo, FileControl = FakeDisk.new()
with Exec, Scripts = FakeExec.new(), Net = FakeStreams.new()

// Runs the first step of a change, with a shell that plays this script.
fn run_with(script: Script) -> Ending {
  Exec.register("/bin/sh", Script { steps: [:read_to_end] }, [log_writer])
  Exec.register("/bin/sh", script, [lock_holder])
  io.make_folders("desk")
  admission = Desk.open("desk").admit(sample_plan("tour", ["Ana", "Ben"]))
  :admitted(hold, change) = admission else panic("the desk is empty")
  run_step(hold, change)
}

test "a command is told whom it's for, and gets its own lock and the owner's" {
  expect run_with(Script { code: 7 }) == :exited(7)
  expect Exec.calls
    == [["/bin/sh", "-c", log_writer], ["/bin/sh", "-c", lock_holder, "rebook", "run tour/coach"]]
  options = Exec.start_settings[1]
  expect options.env.map(variable => variable.value) == ["tour", "coach", "Ana\nBen"]
  expect options.group is :tree(_) and options.extra_fds.size == 2
}

test "a command that hangs is stopped" {
  expect run_with(Script { steps: [:sleep(1h)], ignores_signals: each(false, true) }) == :timed_out
}

test "a shell that won't start is an ending like any other" {
  expect run_with(Script { runnable: false }) is :not_started(_)
}

test finding_of {
  :exited(0)       => :in_place
  :exited(3)       => :not_in_place
  :exited(1)       => :unknown
  :exited(127)     => :unknown
  :killed(3)       => :unknown
  :timed_out       => :unknown
  :wanted_terminal => :unknown
}
