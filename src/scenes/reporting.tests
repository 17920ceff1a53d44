// `report`: what it settles first, and that it agrees with what the suppliers have.
import json
import server/scenarios { CommandResult, start_command, wait, write_file }
import /src/main {
  Booking, abandon_at_coach, booking_to_call_about, expect_all_settled, expect_truthful_report,
  rebook, start_tour_until, true_answer, with_desk,
}
import /src/plan { Id, Label, Plan, Step }
import /src/samples { sample_step }
import /src/suppliers { FakeSuppliers, Suppliers, Trouble }

with scenarios, Suppliers = FakeSuppliers {}

test "the report first settles an abandoned change, unless it's told only to look" {
  with_desk(() => {
    start_tour_until("run tour/freight", :acts_and_hangs).signal(:kill)
    as_is = rebook("report --as-is")
    expect as_is.exit_code == 4 and as_is.stdout.contains("Ana (reserved by tour)")
    expect Suppliers.booked.size == 3

    Suppliers.troubles["run tour/meal"] = :refuses
    expect rebook("report").stdout.contains("tour, meal: call 555 0100\n    For:  Ana, Ben\n")
    Suppliers.troubles = Map()
    expect rebook("report").exit_code == 3 and rebook("settle").exit_code == 3
    expect rebook("settle tour").exit_code == 0 and rebook("report").exit_code == 0
  })
}

test "the report doesn't retry a change that gets stuck while it's settling another" {
  with_desk(() => {
    abandon_at_coach("solo")

    // The meal times out while the coach is being undone, and a second try would work.
    owner = start_tour_until("run tour/meal", :hangs)
    Suppliers.troubles["undo solo/coach"] = :acts_and_hangs
    shown = rebook("report")
    expect owner.exit_code() == 3 and not Suppliers.booked.has("tour/meal")
    expect shown.exit_code == 3 and shown.stdout.contains("tour, meal: call")
  })
}

test "the command that the report gives for a call is accepted, whatever the names" {
  with_desk(() => {
    id: Id = each("tour", "-tour")
    name: Label = each("Ana's \"big\" room", "-1 night", "--help")
    steps: List<Step> = [sample_step(id, "freight", irreversible: true), sample_step(id, name)]
    write_file("odd", json.encode(Plan { id, musicians: ["Ana"], steps }))
    Suppliers.troubles["run {id}/{name}"] = :refuses
    expect rebook("run odd").exit_code == 3

    shown = rebook("report").stdout
    command = shown.cut_text("Then: rebook --desk FOLDER ").1 else panic("no call is listed")
    expect rebook(command.trim()) == CommandResult { stdout: "{id}: finished\n" }
  })
}

test "the report lists a call for each stuck change, including one whose undo failed" {
  with_desk(() => {
    Suppliers.troubles["run tour/freight"] = :refuses
    Suppliers.troubles["undo tour/hotel"] = each(:refuses, :lies, :hangs)
    Suppliers.troubles["run solo/meal"] = :refuses
    expect rebook("run tour").exit_code == 3 and rebook("run solo").exit_code == 3

    shown = rebook(each("report", "report --as-is"))
    expect shown.exit_code == 3
    expect shown.stdout.lines().filter(line => line.contains(": call "))
      == ["  tour, hotel: call 555 0100", "  solo, meal: call 555 0100"]
    expect shown.stdout.count("hotel    UNCONFIRMED: tour hotel, or else old hotel\n") == 2
  })
}

test "a step that can't be checked is unconfirmed, though its command wasn't begun" {
  with_desk(() => {
    Suppliers.troubles["check tour/meal"] = :refuses
    expect rebook("run tour").exit_code == 3
    expect rebook("report").stdout.count("meal     UNCONFIRMED: tour meal, or else old meal\n") == 2
  })
}

test "a step that can't be checked is unconfirmed, though its undo wasn't begun" {
  with_desk(() => {
    start_tour_until("check tour/freight", :hangs).signal(:kill)
    Suppliers.troubles["check tour/hotel"] = :refuses
    shown = rebook("report").stdout
    expect shown.count("hotel    UNCONFIRMED: tour hotel, or else old hotel\n") == 2
    expect shown.contains("tour, hotel: call 555 0100\n") and Suppliers.booked.size == 2
  })
}

type Verb = run | undo | check

// A check that lied would break the rules whatever rebook did, so that one has no effect.
data Mishap { verb: Verb, booking: Booking, trouble: Trouble }
type Mishaps = List<Mishap> where 2 <= it.size <= 5

// One invocation, with the suppliers' troubles while it lasts. If `dies`, it's killed in the first
// command that hangs.
data Visit { errand: Errand, mishaps: Mishaps, dies: Bool }
type Errand = run | settle | settle_by_name | report | phone
type Visits = List<Visit> where 1 <= it.size <= 4

// Returns the exit code, or none if it was killed.
fn invoke(command: Str, visit: Visit) -> Int? {
  for mishap in visit.mishaps {
    if mishap.verb == :check and mishap.trouble == :lies { continue }
    Suppliers.troubles["{mishap.verb.name} tour/{mishap.booking.name}"] = mishap.trouble
  }

  process = start_command("--desk desk {command}")
  code = process.wait_for_exit(if visit.dies { 10s } else { 1h })
  if code is none { process.signal(:kill) }
  wait(1s)
  Suppliers.troubles = Map()
  code
}

test "through any troubles, kills and calls, the report is true and the change ends whole" (
  visits: Visits,
) {
  with_desk(() => {
    for count, visit in visits {
      command: Text = match visit.errand {
        _ if count == 0 => "run tour"
        :run => "run tour"
        :settle => "settle"
        :settle_by_name => "settle tour"
        :report => "report"
        :phone => true_answer() else continue
      }

      (earlier, had_freight_left) = (Suppliers.history.size, Suppliers.booked.has("tour/freight"))
      awaited = booking_to_call_about()
      Suppliers.asked = []
      code = invoke(command, visit)

      // A step that's waiting for a call is only checked, unless it's asked for.
      if awaited is some(booking) and visit.errand is :run | :settle | :report {
        asked = Suppliers.asked.filter(line => line.ends_with(booking.name))
        expect asked == if visit.errand == :report { [] } else { ["check tour/{booking.name}"] }
      }

      // Only the owner books anything before the freight has left.
      if count > 0 and not had_freight_left {
        expect Suppliers.history[earlier..].all(line => line.starts_with("undo"))
      }

      expect_truthful_report()
      if code is not none { expect (code == 3) == (true_answer() is not none) }
    }

    // Once the suppliers behave, at most one call is still needed.
    Suppliers.unlisted = []
    if rebook("settle").exit_code == 3 {
      expect rebook(true_answer() else panic("no call is listed")).exit_code == 0
    }

    expect_truthful_report()
    expect rebook("run gala").exit_code == 0
    expect_all_settled(["tour", "gala"])
  })
}
