// `undo` of a change that's still unsettled.
import json
import tasks
import server/scenarios { CommandResult, start_command, wait, write_file }
import /src/main {
  abandon_at_coach, all_runs, calling_off, deny, expect_all_settled, rebook, retry_stuck_changes,
  start_tour_until, taken_back, taking_back, there_and_back, with_desk,
}
import /src/samples { reversible_plan }
import /src/suppliers { FakeSuppliers, Suppliers }

with scenarios, Suppliers = FakeSuppliers {}

test "an owner ends the step that it has begun, and then turns back" {
  with_desk(() => {
    owner = start_tour_until("run tour/hotel", :acts_and_hangs)
    expect rebook("undo tour") == CommandResult { stdout: "{calling_off}{taken_back}" }
    expect owner.wait_for_exit(1h) == 1
    expect owner.stdout() == "tour: coach: done\ntour: hotel: done\n{taking_back}"
    expect not Suppliers.asked.any(line => line.ends_with("freight"))
  })
}

test "the freight doesn't leave, though its check was under way and undo has gone" {
  with_desk(() => {
    owner = start_tour_until("check tour/freight", :dawdles)
    if each(false, true) {
      expect rebook("undo tour --wait 1s")
        == CommandResult { exit_code: 4, stdout: "{calling_off}tour: unsettled (at freight)\n" }
    } else {
      undoer = start_command("--desk desk undo tour")
      wait(1s)
      undoer.signal(:kill)
    }

    expect owner.wait_for_exit(1h) == 1 and owner.stdout().ends_with(taking_back)
    expect Suppliers.history == there_and_back
  })
}

test "an owner whose freight leaves carries on, and undo is refused" {
  with_desk(() => {
    (line, stdout) =
      each(("run tour/freight", "{calling_off}tour: finished\n"), ("run tour/meal", ""))
    owner = start_tour_until(line, :acts_and_hangs)
    stderr = "rebook: tour can't be taken back: it's past freight, which is irreversible\n"
    expect rebook("undo tour") == CommandResult { exit_code: 2, stdout, stderr }
    expect owner.wait_for_exit(1h) == 0 and Suppliers.history == all_runs("tour")
  })
}

test "undo is refused if the freight has left, even though a call is needed too" {
  with_desk(() => {
    start_tour_until("run tour/freight", :acts_and_hangs).signal(:kill)
    Suppliers.troubles["run tour/meal"] = :refuses
    ran = rebook("undo tour")
    expect ran.exit_code == 2 and ran.stderr.contains("past freight")
    expect ran.stdout.ends_with("tour: needs a phone call (meal: its command exited with 1)\n")
  })
}

test "a change that finishes after all is only taken back if undo is still there" {
  with_desk(() => {
    write_file("tour", json.encode(reversible_plan()))
    owner = start_tour_until("run tour/hotel", :acts_and_hangs)
    if each(false, true) {
      expect rebook("undo tour")
        == CommandResult { stdout: "{calling_off}tour: finished\n{taking_back}" }
      expect owner.exit_code() == 0 and Suppliers.history == there_and_back
    } else {
      expect rebook("undo tour --wait 1s").exit_code == 4 and owner.wait_for_exit(1h) == 0
      expect rebook("report").exit_code == 0 and Suppliers.booked.size == 2
    }
  })
}

test "an abandoned change that's called off is settled as its own file would settle it" {
  with_desk(() => {
    abandon_at_coach("tour")
    expect rebook("undo tour") == CommandResult {
      stdout: """
        tour: calling it off
        tour: taking over at coach
        tour: coach: done
        tour: turning back: its owner left it before the point of no return
        tour: coach: undone
        tour: undone (its owner left it before the point of no return)

        """,
    }
  })
}

test "undo tells of a change of its own that can't be worked on" {
  with_desk(() => {
    abandon_at_coach("tour")
    deny(["desk/logs/tour.log"])
    expect rebook("undo tour") == CommandResult {
      exit_code: 5,
      stdout: "{calling_off}tour: taking over at coach\ntour: unsettled (at coach)\n",
      stderr: "rebook: desk/logs/tour.log: access is denied\n",
    }
  })
}

test "several assistants who call off a change at once all see it undone" {
  with_desk(() => {
    write_file("tour", json.encode(reversible_plan()))
    _owner = start_tour_until(each("run tour/coach", "run tour/hotel"), :acts_and_hangs)
    codes = simulate(only: [], () => tasks.map_index(3, _ => rebook("undo tour").exit_code))
    expect codes == [0, 0, 0] and Suppliers.booked.is_empty()
  })
}

test "whatever happens to undo, a change that it says is called off begins no further step" {
  with_desk(() => {
    _owner = start_tour_until("run tour/hotel", :acts_and_hangs)
    ran = simulate(() => rebook("undo tour --wait 0s"))
    was_in_time = ran.stdout.contains("(at hotel)")
    wait(10m)
    retry_stuck_changes()
    expect_all_settled(["tour"])
    if was_in_time { expect Suppliers.history == there_and_back }
  })
}
