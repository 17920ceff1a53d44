// `confirm`: whose word is taken, what follows from it, and how long it's remembered.
import json
import tasks
import server/scenarios { CommandResult, write_file }
import /src/main {
  all_runs, booking_to_call_about, deny, rebook, start_tour_until, start_until, taken_back,
  there_and_back, true_answer, with_desk, with_finished_tour, with_unlisted_room,
}
import /src/samples { reversible_plan, sample_step }
import /src/suppliers { FakeSuppliers, Suppliers }

with scenarios, Suppliers = FakeSuppliers {}

const disputed = """
  tour: needs a phone call (hotel: a phone call found it in place, but its check disagrees)

  """

test "a phone call decides a change whose irreversible step can't be checked" (
  has_freight_left: Bool,
) {
  with_desk(() => {
    start_tour_until("run tour/freight", if has_freight_left { :acts_and_hangs } else { :hangs })
      .signal(:kill)
    Suppliers.troubles["check tour/freight"] = :refuses
    expect rebook("settle").exit_code == 3 and rebook("run gala").exit_code == 4
    expect rebook("confirm tour hotel in-place").exit_code == 2

    command = "confirm tour freight {if has_freight_left { "in-place" } else { "not-in-place" }}"
    expect rebook(command).exit_code == 0
    expect Suppliers.history == if has_freight_left { all_runs("tour") } else { there_and_back }
    expect rebook(command).exit_code == 2
  })
}

test "a phone call that finds an earlier step in place doesn't carry its change on" {
  with_desk(() => {
    start_tour_until("run tour/hotel", :acts_and_hangs).signal(:kill)
    Suppliers.troubles["check tour/hotel"] = :refuses
    expect rebook("settle").exit_code == 3
    Suppliers.troubles = Map()
    expect rebook("confirm tour hotel in-place").exit_code == 0
    expect Suppliers.history == there_and_back
  })
}

test "a booking that a phone call found isn't called undone because its check can't see it" {
  with_desk(() => {
    Suppliers.unlisted = ["tour/hotel"]
    expect rebook("run tour").exit_code == 3
    expect rebook("confirm tour hotel in-place").exit_code == 3
    expect rebook("report").stdout.contains("tour, hotel: call")
    expect rebook("run gala").exit_code == 4

    // Either it shows up and can be undone, or it's canceled by phone.
    if each(false, true) {
      Suppliers.unlisted = []
      expect rebook("settle").exit_code == 3 and rebook("settle tour").exit_code == 0
    } else {
      Suppliers.booked = ["tour/coach"]
      expect rebook("confirm tour hotel not-in-place").exit_code == 0
    }

    expect Suppliers.booked.is_empty()
  })
}

test "an interrupted booking that a phone call found isn't given up on, whatever its check says" {
  with_desk(() => {
    start_tour_until("run tour/hotel", :acts_and_hangs).signal(:kill)
    Suppliers.troubles["check tour/hotel"] = :refuses
    expect rebook("settle").exit_code == 3
    Suppliers.troubles = Map()
    Suppliers.unlisted = ["tour/hotel"]
    expect rebook("confirm tour hotel in-place") == CommandResult {
      exit_code: 3,
      stdout: "tour: needs a phone call (hotel: its command was said to have worked, but its check disagrees)\n",
    }
  })
}

test "a step that was canceled by phone lets the unwinding go on" {
  with_desk(() => {
    Suppliers.troubles["run tour/freight"] = :refuses
    Suppliers.troubles["undo tour/hotel"] = each(:refuses, :lies)
    expect rebook("run tour").exit_code == 3
    expect rebook("confirm tour hotel in-place").exit_code == 3
    Suppliers.booked = ["tour/coach"]
    expect rebook("confirm tour hotel not-in-place").exit_code == 0
    expect Suppliers.booked.is_empty()
  })
}

test "a command that wrongly said it worked is only repeated after a phone call" {
  with_desk(() => {
    Suppliers.troubles["run tour/meal"] = :lies
    expect rebook("run tour").exit_code == 3
    Suppliers.troubles = Map()
    expect rebook("settle").exit_code == 3
    expect rebook("confirm tour meal not-in-place").exit_code == 0
    expect Suppliers.history == all_runs("tour")
  })
}

test "nobody's word is taken while the owner is at work" {
  with_desk(() => {
    _ = start_tour_until("run tour/hotel", :hangs)
    expect rebook("confirm tour hotel in-place").exit_code == 4
  })
}

test "nobody's word is taken for an abandoned step that needs no call" {
  with_desk(() => {
    start_tour_until("run tour/freight", :hangs).signal(:kill)
    expect rebook("confirm tour freight in-place").exit_code == 2
    expect rebook("settle").exit_code == 0 and Suppliers.history == there_and_back
  })
}

test "of several answers that are given at once, only one counts" {
  with_desk(() => {
    Suppliers.troubles["run tour/freight"] = :refuses
    Suppliers.troubles["undo tour/hotel"] = :refuses
    Suppliers.troubles["undo tour/coach"] = :refuses
    expect rebook("run tour").exit_code == 3
    Suppliers.booked = ["tour/coach"]

    // A second one mustn't be taken for the coach, which is stuck next.
    codes = simulate(
      only: [],
      () => tasks.map_index(3, _ => rebook("confirm tour hotel not-in-place").exit_code),
    )
    expect codes.count(code => code == 3) == 1 and codes.all(code => code is 2 | 3 | 4)
    expect rebook("report").stdout.contains("tour, coach: call")
  })
}

test "undo doesn't leave a room booked that was confirmed by phone, and is still unlisted" {
  with_unlisted_room(() => {
    expect rebook("confirm tour hotel in-place").exit_code == 0
    expect rebook("undo tour") == CommandResult {
      exit_code: 3,
      stdout: "tour: turning back: taken back on request\n{disputed}",
    }

    shown = rebook("report").stdout
    expect shown.contains("UNCONFIRMED: tour hotel") and shown.contains("Ask:  to have it canceled")

    // Being listed for a while isn't enough.
    if each(false, true) {
      Suppliers.unlisted = []
      expect rebook("settle").exit_code == 3
      Suppliers.unlisted = ["tour/hotel"]
    }

    expect rebook(each("settle", "settle tour", "run tour", "undo tour", "run gala")).stdout
      .contains(disputed)

    // Either it shows up and can be undone, or it's canceled by phone.
    if each(false, true) {
      Suppliers.unlisted = []
      expect rebook("settle tour").exit_code == 0
    } else {
      Suppliers.booked = []
      expect rebook("confirm tour hotel not-in-place") == CommandResult { stdout: taken_back }
    }

    expect Suppliers.booked.is_empty()
  })
}

test "confirm doesn't call a room undone when it's told that the room is still booked" {
  with_finished_tour(() => {
    Suppliers.troubles["undo tour/hotel"] = each(:refuses, :lies)
    expect rebook("undo tour").exit_code == 3
    Suppliers.unlisted = ["tour/hotel"]
    expect rebook("confirm tour hotel in-place") == CommandResult { exit_code: 3, stdout: disputed }
    expect Suppliers.booked == ["tour/coach", "tour/hotel"]
  })
}

test "a confirmed room that was listed once isn't called undone when it's dropped again" {
  with_desk(() => {
    Suppliers.troubles["run tour/hotel"] = :lags
    expect rebook("run tour").exit_code == 3
    Suppliers.unlisted = []
    caller = start_until("confirm tour hotel in-place", "check tour/hotel", :dawdles)
    Suppliers.unlisted = ["tour/hotel"]
    expect caller.wait_for_exit(1h) == 3 and caller.stdout().ends_with(disputed)
  })
}

test "a confirmed room's undo counts if it's cut short, but not if it can't be started" {
  with_unlisted_room(() => {
    expect rebook("confirm tour hotel in-place").exit_code == 0
    Suppliers.unlisted = []
    if each(false, true) {
      start_until("undo tour", "undo tour/hotel", :acts_and_hangs).signal(:kill)
      expect rebook("settle").stdout.ends_with(taken_back)
    } else {
      undoer = start_until("undo tour", "check tour/hotel", :dawdles)
      deny(["desk/logs/tour.log"])
      expect undoer.wait_for_exit(1h) == 5
      deny([])
      Suppliers.unlisted = ["tour/hotel"]
      expect rebook("settle").stdout.ends_with(disputed)
    }
  })
}

// Before each request, the hotel's listing shows the room or doesn't, and there may be a hitch.
data Turn { request: Request, is_listed: Bool, hitch: Hitch? }
type Turns = List<Turn> where 2 <= it.size <= 7
type Request = phone | undo | run | settle | settle_by_name
type Hitch = undo_fails | undo_lies | check_fails

test "whatever a listing shows and whoever settles, the phone call is heeded" (
  turns: Turns,
  is_last_step: Bool,
) {
  with_desk(() => {
    var plan = reversible_plan()
    if not is_last_step { plan.steps.push(sample_step("tour", "meal")) }
    write_file("tour", json.encode(plan))
    Suppliers.troubles["run tour/hotel"] = :lags
    expect rebook("run tour").exit_code == 3

    // The hotel has said that it's booked, and nobody has tried to cancel it since.
    var is_confirmed = false
    for turn in turns {
      command: Text = match turn.request {
        :phone => true_answer() else continue
        :undo => "undo tour"
        :run => "run tour"
        :settle => "settle"
        :settle_by_name => "settle tour"
      }

      was_waiting = booking_to_call_about() == :hotel

      // With no phone call to go by, nobody could know that the listing is wrong.
      if turn.request == :phone { is_confirmed = command.ends_with("hotel in-place") }
      Suppliers.unlisted = if is_confirmed and not turn.is_listed { ["tour/hotel"] } else { [] }
      (Suppliers.asked, Suppliers.troubles) = ([], Map())
      match turn.hitch {
        some(:undo_fails) => Suppliers.troubles["undo tour/hotel"] = :refuses
        some(:undo_lies) => Suppliers.troubles["undo tour/hotel"] = :lies
        some(:check_fails) => Suppliers.troubles["check tour/hotel"] = :refuses
        none => {}
      }

      printed = rebook(command).stdout
      was_undo_run = Suppliers.asked.has("undo tour/hotel")
      if was_waiting and turn.request is :undo | :run | :settle {
        expect not was_undo_run and not printed.contains("hotel: done")
      }

      if was_undo_run { is_confirmed = false }
      shown = rebook("report --as-is").stdout
      if is_confirmed {
        expect shown.contains("tour, hotel: call") or shown.contains("hotel  tour hotel\n")
      }

      // And no call is asked for once the room has been canceled and that has been checked.
      if was_undo_run and not Suppliers.booked.has("tour/hotel") {
        expect Suppliers.booked.is_empty() and printed.contains("tour: undone (")
      }
    }
  })
}
