// What the tests in scenes/ share. They run the real main on a simulated machine, and the fake
// suppliers fail any test in which something is booked twice, or undone wrongly.
import json
import server/scenarios {
  CommandResult, HostProcess, main_host, read_file, run_command, start_command, wait, write_file,
}
import ./plan { Plan, Step }
import ./samples { reversible_plan, sample_plan, sample_step }
import ./suppliers { FakeSuppliers, Suppliers, Trouble, fake_shell }

with scenarios, Suppliers = FakeSuppliers {}

pub fn all_runs(id: Str) -> List<Text> {
  ["coach", "hotel", "freight", "meal"].map(name => "run {id}/{name}")
}

pub const there_and_back: List<Text> = [
  "run tour/coach", "run tour/hotel", "undo tour/hotel", "undo tour/coach",
]

pub const taking_back = """
  tour: turning back: taken back on request
  tour: hotel: undone
  tour: coach: undone
  tour: undone (taken back on request)

  """
pub const taken_back = "tour: undone (taken back on request)\n"

pub const calling_off = "tour: calling it off\n"

// The tour and the gala have Ben in common.
pub fn with_desk(scene: fn()) {
  tour = json.encode(sample_plan("tour", ["Ana", "Ben"]))
  gala = json.encode(sample_plan("gala", ["ben", "Cy"]))
  solo = json.encode(sample_plan("solo", ["Di"]))
  scenarios.run(
    main,
    autostart: false,
    files: [("desk/lock", ""), ("tour", tour), ("gala", gala), ("solo", solo)],
    other_programs: _ => fake_shell(),
    scene,
  )
}

// The tour has just a coach and a hotel here, so it can be taken back once it's finished.
pub fn with_finished_tour(scene: fn()) {
  with_desk(() => {
    write_file("tour", json.encode(reversible_plan("tour", ["Ana", "Ben"])))
    expect rebook("run tour").exit_code == 0
    scene()
  })
}

// The tour's only step has booked a room, which the hotel is slow to list, so it needs a call.
pub fn with_unlisted_room(scene: fn()) {
  with_desk(() => {
    steps: List<Step> = [sample_step("tour", "hotel")]
    write_file("tour", json.encode(Plan { id: "tour", musicians: ["Ben"], steps }))
    Suppliers.troubles["run tour/hotel"] = :lags
    expect rebook("run tour").exit_code == 3
    expect rebook("report").stdout.contains("Ask:  to have it canceled")
    scene()
  })
}

// A change of Ben's that doesn't rest on the tour.
pub fn write_outing(id: Id) {
  steps: List<Step> = [sample_step(id, "taxi"), sample_step(id, "dinner")]
  write_file(id, json.encode(Plan { id, musicians: ["Ben"], steps }))
}

pub fn deny(take paths: List<Text>) {
  main_host().edit_disk(disk => { disk.denied = paths })
}

pub fn rebook(arguments: Str) -> CommandResult { run_command("--desk desk {arguments}") }

// Starts this command, and returns while this line of a change is hanging.
pub fn start_until(command: Str, line: Str, trouble: Trouble) -> HostProcess {
  Suppliers.troubles[line] = trouble
  process = start_command("--desk desk {command}")
  wait(10s)
  _ = Suppliers.troubles.swap_remove(line)
  process
}

// Starts the tour, and returns while this command of it is hanging.
pub fn start_tour_until(line: Str, trouble: Trouble) -> HostProcess {
  start_until("run tour", line, trouble)
}

// Starts this change, and kills it once its coach is booked.
pub fn abandon_at_coach(id: Str) {
  Suppliers.troubles["run {id}/coach"] = :acts_and_hangs
  doomed = start_command("--desk desk run {id}")
  wait(10s)
  doomed.signal(:kill)
  wait(1s)
}

// A fault may have left a change waiting for a call that nobody is making. One more try settles it.
pub fn retry_stuck_changes() {
  shown = rebook("report --as-is").stdout
  for id in ["tour", "gala"] {
    if shown.contains("{id}: needs a phone call") { expect rebook("settle {id}").exit_code == 0 }
  }
}

pub type Booking = coach | hotel | freight | meal

pub fn booking_to_call_about() -> Booking? {
  shown = rebook("report --as-is").stdout
  Booking.all.first_where(each => shown.contains("tour, {each.name}: call"))
}

// The confirm command for the call that the report lists, with what the supplier really has.
pub fn true_answer() -> Text? {
  booking = try booking_to_call_about()
  is_booked = Suppliers.booked.has("tour/{booking.name}")
  "confirm tour {booking.name} {if is_booked { "in-place" } else { "not-in-place" }}"
}

// Each change is wholly made or wholly gone, as it says, and those that share Ben didn't overlap.
pub fn expect_all_settled(ids: [Text]) {
  expect rebook("settle").exit_code == 0
  for id in ids {
    bookings = Suppliers.booked.count(booking => booking.starts_with(id))
    if read_file("desk/changes/{id}.json") is none {
      expect bookings == 0
    } else {
      expect (rebook("run {id}").exit_code, bookings) is (0, 4) | (1, 0)
    }
  }

  var turns =
    Suppliers.history.filter(line => not line.contains("solo")).map(line => line.contains("tour"))
  turns.dedup()
  expect turns.size <= 2
}

// Each of the tour's arrangements is shown as the suppliers have it, or else as unconfirmed.
pub fn expect_truthful_report() {
  shown = rebook("report --as-is").stdout
  for name in ["coach", "hotel", "freight", "meal"] {
    expect shown.contains("UNCONFIRMED: tour {name}")
      or shown.contains("  tour {name}") == Suppliers.booked.has("tour/{name}")
  }
}
