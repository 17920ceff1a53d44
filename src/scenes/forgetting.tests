// `forget`, and those who meet a change after it.
import json
import tasks
import server/scenarios { CommandResult, HostProcess, read_file, start_command, wait, write_file }
import /src/main {
  abandon_at_coach, all_runs, expect_truthful_report, rebook, start_tour_until, start_until,
  taken_back, with_desk, with_finished_tour, write_outing,
}
import /src/plan { Id, Plan, Step }
import /src/samples { reversible_plan, sample_step }
import /src/suppliers { FakeSuppliers, Suppliers }

with scenarios, Suppliers = FakeSuppliers {}

const forgotten = CommandResult { stdout: "tour: forgotten\n" }

type Undoing = failed | abandoned | taken_back | called_off

// The suppliers have forgotten the tour, so they let it be booked again.
fn with_undone_tour(undoing: Undoing, scene: fn()) {
  with_desk(() => {
    write_file("tour", json.encode(reversible_plan("tour", ["Ana", "Ben"])))
    match undoing {
      :failed => {
        Suppliers.troubles["run tour/hotel"] = :refuses
        expect rebook("run tour").exit_code == 1
      }
      :abandoned => abandon_at_coach("tour")
      :taken_back => expect rebook("run tour").exit_code == 0
      :called_off => _ = start_tour_until("run tour/coach", :acts_and_hangs)
    }

    expect rebook("undo tour").exit_code == 0
    (Suppliers.history, Suppliers.asked, Suppliers.troubles) = ([], [], Map())
    scene()
  })
}

// A change that finds the tour's hotel in place, and then fails.
fn fail_after_finding_hotel(id: Id) {
  steps: List<Step> = [sample_step("tour", "hotel"), sample_step(id, "taxi")]
  write_file(id, json.encode(Plan { id, musicians: ["Ben"], steps }))
  Suppliers.troubles["run {id}/taxi"] = :refuses
  expect rebook("run {id}").exit_code == 1
}

// Forgets the tour once it's undone, and then does `meanwhile`, all while `waiter` is suspended.
fn forget_tour_behind(waiter: HostProcess, meanwhile: fn()) {
  wait(210ms)
  waiter.signal(:stop)
  expect rebook("undo tour").exit_code == 0 and rebook("forget tour") == forgotten
  Suppliers.history = []
  meanwhile()
  waiter.signal(:cont)
}

const no_such_tour = CommandResult {
  exit_code: 2,
  stderr: "rebook: there's no change called tour\n",
}

test "however a change was undone, once it's forgotten nobody knows of it" {
  with_undone_tour(each(Undoing.all), () => {
    expect rebook("forget tour") == forgotten and Suppliers.asked.is_empty()
    expect rebook("report").stdout.starts_with("Travelers\n  none\n")
    for command in ["forget tour", "undo tour", "settle tour", "confirm tour coach in-place"] {
      expect rebook(command) == no_such_tour
    }
  })
}

test "a forgotten change's file runs as a new change, which adds to its log" {
  with_undone_tour(each(Undoing.all), () => {
    log = read_file("desk/logs/tour.log") else panic("it has run commands")
    expect rebook("forget tour") == forgotten and read_file("desk/logs/tour.log") == log
    expect rebook("run tour").exit_code == 0 and Suppliers.history == all_runs("tour")[..2]
    expect read_file("desk/logs/tour.log") is some(now) and now.starts_with(log) and now != log
  })
}

test "a change that's finished or unsettled isn't forgotten, nor settled" {
  with_finished_tour(() => {
    how = each("finished", "living", "dead", "stuck")
    if how == "stuck" {
      Suppliers.troubles["undo tour/coach"] = :refuses
      expect rebook("undo tour").exit_code == 3
    } else if how != "finished" {
      undoer = start_until("undo tour", "undo tour/coach", :acts_and_hangs)
      expect rebook("undo tour --wait 0s").exit_code == 4
      if how == "dead" { undoer.signal(:kill) }
    }

    files = ["desk/changes/tour.json", "desk/changes/tour.off", "desk/logs/tour.log"]
    contents = files.map(file => read_file(file))
    state = if how == "finished" { "finished" } else { "unsettled" }
    expect rebook("forget tour")
      == CommandResult { exit_code: 2, stderr: "rebook: tour can't be forgotten: it's {state}\n" }
    expect files.map(file => read_file(file)) == contents
  })
}

test "forget neither waits for nor settles a change that has its musicians" {
  with_undone_tour(:taken_back, () => {
    owner = start_until("run gala", "run gala/coach", :acts_and_hangs)
    if each(false, true) { owner.signal(:kill) }
    Suppliers.asked = []
    expect rebook("forget tour") == forgotten and Suppliers.asked.is_empty()
  })
}

test "whatever happens to forget, the change stays undone or its id is wholly free" {
  with_undone_tour(:called_off, () => {
    ran = simulate(() => rebook("forget tour"))
    expect Suppliers.asked.is_empty()

    // One that didn't say that it had worked may not have, or be reversed by a later power cut.
    var again = rebook("run tour")
    if again == CommandResult { exit_code: 1, stdout: taken_back } {
      expect ran.stdout == "" and ran.exit_code != 0 and rebook("forget tour") == forgotten
      again = rebook("run tour")
    }

    expect again.exit_code == 0 and Suppliers.booked.size == 2
  })
}

test "forgetting a change doesn't bring back its booking, which a later one had found" {
  with_finished_tour(() => {
    fail_after_finding_hotel("trip")
    expect rebook("undo tour").exit_code == 0 and rebook("forget tour") == forgotten
    expect rebook("report").stdout
      .starts_with("Travelers\n  Ben\n    hotel  nothing on record\n    taxi   old taxi\n\n")
  })
}

test "a change isn't taken for a forgotten one that began before an undo" {
  with_finished_tour(() => {
    fail_after_finding_hotel("trip")
    expect rebook("undo tour").exit_code == 0 and rebook("forget trip").exit_code == 0
    Suppliers.booked.push("tour/hotel")  // It's made again by hand.
    fail_after_finding_hotel("trip")
    expect_truthful_report()
  })
}

test "of several assistants who forget a change and run it again, each has one turn" {
  with_undone_tour(:called_off, () => {
    commands: List<Text> = ["forget tour", "run tour", "forget tour"]
    codes = simulate(only: [], () => tasks.map(commands, command => rebook(command).exit_code))
    expect (codes[0], codes[2]) is (0, 2) | (2, 0)
    expect (codes[1], Suppliers.booked.size) is (0, 2) | (1, 0)
  })
}

test "whoever is waiting for a change that's forgotten sees it undone, and not its successor" {
  with_desk(() => {
    _owner = start_tour_until("run tour/coach", :acts_and_hangs)
    command = each("run gala", "run tour", "undo tour", "settle", "settle tour", "report")
    successor = each("none", "finished", "living", "dead")
    waiter = start_command("--desk desk {command}")
    forget_tour_behind(waiter, () => {
      write_file("tour", json.encode(reversible_plan("tour", ["Di"])))
      if successor == "finished" { expect rebook("run tour").exit_code == 0 }
      if successor == "living" { _ = start_tour_until("run tour/coach", :acts_and_hangs) }
      if successor == "dead" { abandon_at_coach("tour") }
    })

    code = match (command, successor) {
      ("run tour", _) => 1
      ("report", "living" | "dead") => 4
      else => 0
    }

    history = copy Suppliers.history
    expect waiter.wait_for_exit(5s) == code and waiter.stderr() == ""
    expect waiter.stdout().contains(taken_back)
    expect Suppliers.history == history + if command == "run gala" { all_runs("gala") } else { [] }
  })
}

test "an undo that's waiting for its musicians doesn't take back a new change with that id" {
  with_finished_tour(() => {
    write_outing("trip")
    _owner = start_until("run trip", "run trip/taxi", :acts_and_hangs)
    waiter = start_command("--desk desk undo tour")
    forget_tour_behind(waiter, () => { expect rebook("run tour").exit_code == 0 })
    expect waiter.wait_for_exit(1h) == 0
      and waiter.stdout().ends_with("trip: finished\n{taken_back}")
    expect Suppliers.history == all_runs("tour")[..2]
  })
}
