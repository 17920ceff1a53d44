// `undo` of a finished change.
import json
import tasks
import server/scenarios { CommandResult, start_command, wait, write_file }
import /src/main {
  abandon_at_coach, all_runs, deny, expect_truthful_report, rebook, retry_stuck_changes,
  start_tour_until, start_until, taken_back, taking_back, there_and_back, with_desk,
  with_finished_tour, write_outing,
}
import /src/samples { reversible_plan, sample_plan }
import /src/suppliers { FakeSuppliers, Suppliers }

with scenarios, Suppliers = FakeSuppliers {}

test "a finished change is taken back in reverse, and its id stays used" {
  with_finished_tour(() => {
    expect rebook("undo tour") == CommandResult { stdout: taking_back }
    expect rebook("undo tour") == CommandResult { stdout: taken_back }
    expect rebook("run tour") == CommandResult { exit_code: 1, stdout: taken_back }
    expect Suppliers.history == there_and_back
  })
}

test "a change that's refused isn't touched, and nobody is settled for it" {
  with_finished_tour(() => {
    expect rebook("run gala").exit_code == 0
    write_outing("trip")
    start_until("run trip", "run trip/taxi", :acts_and_hangs).signal(:kill)
    Suppliers.asked = []
    (id, reason) = each(
      ("tuor", "there's no change called tuor"),
      ("gala", "gala can't be taken back: it's past freight, which is irreversible"),
      ("tour", "tour can't be taken back while other changes rest on it: gala"),
    )
    expect rebook("undo {id}") == CommandResult { exit_code: 2, stderr: "rebook: {reason}\n" }
    expect Suppliers.asked.is_empty()
  })
}

test "a change can be taken back once those that rest on it have been" {
  with_finished_tour(() => {
    write_file("gala", json.encode(reversible_plan("gala", ["Ben"])))
    expect rebook("run gala").exit_code == 0 and rebook("undo tour").exit_code == 2
    expect rebook("undo gala").exit_code == 0 and rebook("undo tour").exit_code == 0
    expect Suppliers.booked.is_empty()
  })
}

test "a change that's being taken back has its musicians, and anyone can settle it" {
  with_finished_tour(() => {
    undoer = start_until("undo tour", "undo tour/hotel", each(:hangs, :acts_and_hangs))
    expect rebook("run gala --wait 1s").exit_code == 4
    undoer.signal(:kill)
    expect rebook("run gala").stdout.contains(taken_back)
    expect Suppliers.history == there_and_back + all_runs("gala")
  })
}

test "an undo that fails needs a phone call, and isn't repeated behind it" {
  with_finished_tour(() => {
    Suppliers.troubles["undo tour/hotel"] = :refuses
    expect rebook("undo tour").exit_code == 3
    Suppliers.troubles = Map()
    expect rebook("undo tour").exit_code == 3 and rebook("run gala").exit_code == 4
    expect Suppliers.booked.size == 2
    expect rebook("settle tour").stdout.ends_with(taken_back) and Suppliers.booked.is_empty()
  })
}

test "undo waits for the changes that have its musicians, or gives up and leaves it finished" {
  with_finished_tour(() => {
    write_outing("trip")
    _owner = start_until("run trip", "run trip/taxi", :acts_and_hangs)
    waiting = "tour: waiting for trip, which has reserved Ben\n"
    expect rebook("undo tour --wait 1s") == CommandResult {
      exit_code: 4,
      stdout: "{waiting}trip: unsettled (at taxi)\n"
        + "tour: not started, since its musicians are still reserved\n",
    }

    expect rebook("run tour") == CommandResult { stdout: "tour: finished\n" }
    expect rebook("undo tour") == CommandResult { stdout: "{waiting}trip: finished\n{taking_back}" }
  })
}

test "undo gives up on a change in its way that needs a call or can't be worked on" {
  with_finished_tour(() => {
    abandon_at_coach("gala")
    is_denied = each(false, true)
    if is_denied { deny(["desk/logs/gala.log"]) }
    Suppliers.troubles["undo gala/coach"] = :refuses
    ran = rebook("undo tour")
    expect ran.exit_code == if is_denied { 5 } else { 4 }
    expect ran.stdout.ends_with("tour: not started, since its musicians are still reserved\n")
    expect rebook("run tour") == CommandResult { stdout: "tour: finished\n" }
  })
}

test "a change that comes to rest on it during the wait is a refusal, whoever else is in the way" {
  with_finished_tour(() => {
    if each(false, true) {
      write_file("solo", json.encode(sample_plan("solo", ["Ana"])))
      Suppliers.troubles["run solo/meal"] = :refuses
      expect rebook("run solo").exit_code == 3
    }

    _owner = start_until("run gala", "run gala/coach", :acts_and_hangs)
    ran = rebook("undo tour")
    expect ran.exit_code == 2 and ran.stderr.ends_with("rest on it: gala\n")
    expect Suppliers.booked.has("tour/hotel") and not ran.stdout.contains("not started")
  })
}

test "of an undo and a change that would rest on it, only the first has its way" {
  with_finished_tour(() => {
    commands: List<Text> = ["undo tour", "run gala", "undo tour"]
    codes = simulate(only: [], () => tasks.map(commands, command => rebook(command).exit_code))
    expect (codes, Suppliers.history) == ([0, 0, 0], there_and_back + all_runs("gala"))
      or (codes, Suppliers.history) == ([2, 0, 2], all_runs("tour")[..2] + all_runs("gala"))
  })
}

test "whatever happens to undo, the change stays whole or is wholly taken back" {
  with_finished_tour(() => {
    ran = simulate(() => rebook("undo tour"))
    expect_truthful_report()
    retry_stuck_changes()
    expect rebook("settle").exit_code == 0
    expect (rebook("run tour").exit_code, Suppliers.booked.size) is (0, 2) | (1, 0)
    if ran.exit_code == 0 or ran.stdout.contains("turning back") {
      expect Suppliers.history == there_and_back
    }
  })
}

test "a run goes on waiting if a change in its way finishes and is then taken back" {
  with_desk(() => {
    write_file("tour", json.encode(reversible_plan("tour", ["Ana"])))
    write_file("duet", json.encode(sample_plan("duet", ["Ana", "Di"])))
    owner = start_tour_until("run tour/hotel", :acts_and_hangs)
    _other = start_until("run solo", "run solo/meal", :acts_and_hangs)
    waiter = start_command("--desk desk run duet")
    expect owner.wait_for_exit(1h) == 0
    wait(1s)

    // It's still being taken back when the solo ends.
    Suppliers.troubles["undo tour/hotel"] = :acts_and_hangs
    expect rebook("undo tour").exit_code == 0 and waiter.wait_for_exit(1h) == 0
    expect Suppliers.history.last_items(5) == ["undo tour/coach"] + all_runs("duet")
  })
}
