// These tests run the real main on a simulated machine. The fake suppliers fail any test in which
// something is booked twice, or undone wrongly.
import json
import tasks
import server/scenarios {
  CommandResult, HostProcess, main_host, read_file, run_command, start_command, wait, write_file,
}
import ./change { Attempt, Finding }
import ./plan { Label, Step }
import ./samples { reversible_plan, sample_plan, sample_step }
import ./suppliers { FakeSuppliers, Suppliers, Trouble, fake_shell }

with scenarios, Suppliers = FakeSuppliers {}

// The tour and the gala have Ben in common.
fn with_desk(scene: fn()) {
  tour = json.encode(sample_plan("tour", ["Ana", "Ben"]))
  gala = json.encode(sample_plan("gala", ["ben", "Cy"]))
  solo = json.encode(sample_plan("solo", ["Di"]))
  scenarios.run(
    main,
    autostart: false,
    files: [("desk/lock", ""), ("tour", tour), ("gala", gala), ("solo", solo)],
    other_programs: _ => fake_shell(),
    scene,
  )
}

fn rebook(arguments: Str) -> CommandResult { run_command("--desk desk {arguments}") }

fn all_runs(id: Str) -> List<Text> {
  ["coach", "hotel", "freight", "meal"].map(name => "run {id}/{name}")
}

const there_and_back: List<Text> = [
  "run tour/coach", "run tour/hotel", "undo tour/hotel", "undo tour/coach",
]

test "a change's steps are made in order" {
  with_desk(() => {
    expect rebook("run tour") == CommandResult {
      stdout: """
        tour: coach: done
        tour: hotel: done
        tour: freight: done
        tour: meal: done
        tour: finished

        """,
    }

    expect Suppliers.history == all_runs("tour")
  })
}

test "a change that fails at its irreversible step is undone in reverse" {
  with_desk(() => {
    Suppliers.troubles["run tour/freight"] = each(:refuses, :hangs)
    expect rebook("run tour").exit_code == 1
    expect Suppliers.history == there_and_back
  })
}

test "a change that fails past its irreversible step waits for a phone call" {
  with_desk(() => {
    Suppliers.troubles["run tour/meal"] = :refuses
    ran = rebook("run tour")
    expect ran.exit_code == 3
    expect ran.stdout.contains("tour: needs a phone call (meal: its command exited with 1)\n")
    expect Suppliers.booked.size == 3
    expect rebook("run gala").exit_code == 4
    expect rebook("run solo").exit_code == 0
  })
}

test "a command that failed is believed less than its check" {
  with_desk(() => {
    Suppliers.troubles["run tour/freight"] = each(:acts_and_fails, :acts_and_hangs)
    expect rebook("run tour").exit_code == 0
  })
}

test "a success that the check denies needs a phone call" {
  with_desk(() => {
    Suppliers.troubles["run tour/freight"] = :lies
    expect rebook("run tour").exit_code == 3
    expect Suppliers.booked.size == 2
  })
}

test "a booking that was there before is neither repeated nor undone" {
  with_desk(() => {
    Suppliers.booked = ["tour/hotel"]
    Suppliers.troubles["check tour/freight"] = :refuses
    expect rebook("run tour").exit_code == 1
    expect Suppliers.history == ["run tour/coach", "undo tour/coach"]
  })
}

test "a bad request does nothing" {
  with_desk(() => {
    expect rebook("run x")
      == CommandResult { exit_code: 2, stderr: "rebook: x: no such file or folder\n" }
    write_file("x", "[]")
    expect rebook("run x").exit_code == 2
    expect run_command("--desk dsek run tour").exit_code == 5
    expect Suppliers.history.is_empty()
  })
}

// Starts the tour, and returns while this command of it is hanging.
fn start_tour_until(line: Str, trouble: Trouble) -> HostProcess {
  start_until("run tour", line, trouble)
}

test "whoever meets a dead owner's claim first undoes that change" {
  with_desk(() => {
    (line, trouble) = each(
      ("run tour/hotel", Trouble.acts_and_hangs),
      ("check tour/freight", Trouble.hangs),
      ("run tour/freight", Trouble.hangs),
    )
    start_tour_until(line, trouble).signal(:kill)
    expect rebook("run gala").exit_code == 0
    expect Suppliers.history == there_and_back + all_runs("gala")
  })
}

test "whoever meets a dead owner's claim first finishes that change, if its freight has left" {
  with_desk(() => {
    (line, trouble) = each(
      ("run tour/freight", Trouble.acts_and_hangs),
      ("run tour/meal", Trouble.hangs),
      ("run tour/meal", Trouble.acts_and_hangs),
    )
    start_tour_until(line, trouble).signal(:kill)
    expect rebook("run gala").exit_code == 0
    expect Suppliers.history == all_runs("tour") + all_runs("gala")
  })
}

test "an interrupted undo is taken up where it stopped" {
  with_desk(() => {
    Suppliers.troubles["run tour/freight"] = :refuses
    start_tour_until("undo tour/hotel", each(:hangs, :acts_and_hangs)).signal(:kill)
    expect rebook("settle").exit_code == 0
    expect Suppliers.history == there_and_back
  })
}

test "a living owner is left alone, and is waited for" {
  with_desk(() => {
    owner = start_tour_until("run tour/hotel", :acts_and_hangs)
    expect rebook("settle")
      == CommandResult { exit_code: 4, stdout: "tour: unsettled (at hotel)\n" }
    expect rebook("run gala --wait 5s").exit_code == 4
    expect rebook("run tour --wait 1s").exit_code == 4
    expect rebook("run solo --wait 0s").exit_code == 0
    expect rebook("run gala").exit_code == 0
    expect owner.exit_code() == 0 and Suppliers.history.last_items(4) == all_runs("gala")
  })
}

test "a living owner doesn't hide a dead one, and a change waits for both" {
  with_desk(() => {
    owner = start_tour_until("run tour/hotel", :acts_and_hangs)
    abandon_at_coach("solo")

    write_file("duet", json.encode(sample_plan("duet", ["Ana", "Di"])))
    expect rebook("run duet --wait 5s").exit_code == 4
    expect Suppliers.booked == ["tour/coach", "tour/hotel"]
    expect rebook("run duet").exit_code == 0
    expect owner.exit_code() == 0 and Suppliers.history.last_items(4) == all_runs("duet")
  })
}

test "a stuck change is tried again, and frees its musicians once the supplier is back" {
  with_desk(() => {
    Suppliers.troubles["run tour/freight"] = :refuses
    Suppliers.troubles["undo tour/hotel"] = :refuses
    expect rebook("run tour").exit_code == 3 and rebook("settle tour").exit_code == 3
    Suppliers.troubles = Map()
    expect rebook("settle tour").exit_code == 0 and rebook("settle other").exit_code == 2
    expect Suppliers.history == there_and_back
  })
}

test "a booking isn't tried again behind the phone call that's making it" {
  with_desk(() => {
    Suppliers.troubles["run tour/meal"] = :refuses
    expect rebook("run tour").exit_code == 3
    Suppliers.troubles = Map()

    waiting = """
      tour: taking over at meal
      tour: needs a phone call (meal: its command exited with 1)

      """
    expect rebook("run gala") == CommandResult {
      exit_code: 4,
      stdout: "gala: waiting for tour, which has reserved Ben\n{waiting}"
        + "gala: not started, since its musicians are still reserved\n",
    }

    expect rebook(each("run tour", "settle")) == CommandResult { exit_code: 3, stdout: waiting }
    expect not Suppliers.booked.has("tour/meal")

    // Either the call makes it, or nobody is calling and it's asked for by name.
    if each(true, false) {
      Suppliers.booked.push("tour/meal")
      expect rebook("confirm tour meal in-place") == CommandResult { stdout: "tour: finished\n" }
    } else {
      expect rebook("settle tour")
        == CommandResult { stdout: "tour: taking over at meal\ntour: meal: done\ntour: finished\n" }
    }

    expect Suppliers.booked.count(booking => booking == "tour/meal") == 1
  })
}

test "a booking isn't undone behind the phone call that's canceling it" {
  with_desk(() => {
    // Either its undo fails, or it can't be checked and is later found in place.
    (line, reason) = each(
      ("undo tour/hotel", "its undo command exited with 1"),
      ("check tour/hotel", "its check exited with 1, and didn't answer 0 or 3"),
    )
    start_tour_until("run tour/hotel", :acts_and_hangs).signal(:kill)
    Suppliers.troubles[line] = :refuses
    expect rebook("settle").exit_code == 3
    Suppliers.troubles = Map()

    expect rebook(each("run tour", "settle")) == CommandResult {
      exit_code: 3,
      stdout: "tour: taking over at hotel\ntour: needs a phone call (hotel: {reason})\n",
    }

    expect rebook("run gala").exit_code == 4
    expect Suppliers.booked == ["tour/coach", "tour/hotel"]

    // Once its check finds it canceled, the earlier step is undone as usual.
    if each(true, false) {
      Suppliers.booked = ["tour/coach"]
      expect rebook("settle").exit_code == 0
    } else {
      expect rebook("settle tour").exit_code == 0
    }

    expect Suppliers.booked.is_empty()
  })
}

test "a change goes on once its check finds what the phone call made" {
  with_desk(() => {
    steps: List<Step> = [
      sample_step("tour", "freight", irreversible: true),
      sample_step("tour", "hotel"),
      sample_step("tour", "meal"),
    ]
    write_file("tour", json.encode(Plan { id: "tour", musicians: ["Ben"], steps }))
    Suppliers.troubles["run tour/hotel"] = :refuses
    expect rebook("run tour").exit_code == 3

    Suppliers.booked.push("tour/hotel")
    ran = rebook(each("run gala", "run tour", "settle"))
    expect ran.exit_code == 0
    expect ran.stdout.contains("at hotel\ntour: hotel: done\ntour: meal: done\ntour: finished\n")
  })
}

test "assistants who are waiting for an owner don't retry the step that it gets stuck at" {
  with_desk(() => {
    // The meal times out, and a second try would work.
    owner = start_tour_until("run tour/meal", :hangs)
    commands: List<Text> = ["run gala", "run tour", "run gala"]
    codes = simulate(only: [], () => tasks.map(commands, command => rebook(command).exit_code))
    expect owner.exit_code() == 3 and codes == [4, 3, 4]
    expect Suppliers.asked.count(line => line == "run tour/meal") == 1
  })
}

// Leaves the tour waiting for a call about this step, with those before it booked.
fn leave_tour_waiting(at: Int, is_unwinding: Bool, attempt: Attempt) {
  var tour = Change.new(1, sample_plan("tour", ["Ana", "Ben"]))
  for step in tour.plan.steps[..at] { Suppliers.booked.push("tour/{step.name}") }
  for _ in 0..(if is_unwinding { at + 1 } else { at }) {
    tour.note_start()
    tour.move_on()
  }

  if is_unwinding { tour.turn_back("a setback") }
  if attempt != :untouched { tour.note_start() }
  if attempt == :reported { tour.note_success() }
  tour.note_problem("the first reason")
  write_file("desk/changes/tour.json", json.encode(tour))
}

test "however a step came to need a call, and whatever its check says, it's only checked" {
  with_desk(() => {
    (at, is_unwinding) = each((0, false), (1, false), (2, false), (3, false), (0, true), (1, true))
    (attempt, finding) = (each(Attempt.all), each(Finding.all))

    // A change that can turn back never waits at a step that it hasn't begun.
    if attempt == :untouched and not is_unwinding and at < 3 { return }
    leave_tour_waiting(at, is_unwinding, attempt)
    booking = "tour/{sample_plan().steps[at].name}"
    if finding == :in_place { Suppliers.booked.push(booking) }
    if finding == :unknown { Suppliers.troubles["check {booking}"] = :refuses }

    command = each("run gala", "run tour", "settle", "undo tour")
    printed = rebook(command).stdout
    if command == "undo tour" and at == 3 {
      expect printed == "" and Suppliers.asked.is_empty()  // It's past the freight, and refused.
      return
    }

    expect Suppliers.asked.filter(line => line.ends_with(booking)) == ["check {booking}"]

    is_as_wanted = (finding == :in_place) != is_unwinding
    expected: Text = match finding {
      :unknown => "its check exited with 1"
      :in_place if at >= 2 => "tour: finished\n"
      :not_in_place if is_unwinding or (attempt == :started and at < 3) => "tour: undone ("
      _ if attempt == :reported and not is_as_wanted => "but its check disagrees)\n"
      else => ": the first reason)\n"
    }

    expect printed.contains(expected)
  })
}

test "a reserved musician isn't let into a second change under another typing of the name" {
  with_desk(() => {
    names: (Label, Label) = each(
      ("J. S. Bach", "J.S. Bach"),
      ("山田 太郎", "山田太郎"),
      ("İlker Işık", "İLKER IŞIK"),
      ("Sean O'Brien", "Sean O’Brien"),
    )
    write_file("tour", json.encode(sample_plan("tour", [names.0])))
    write_file("gala", json.encode(sample_plan("gala", [names.1])))
    Suppliers.troubles["run tour/meal"] = :refuses
    expect rebook("run tour").exit_code == 3
    expect rebook("run gala").exit_code == 4
  })
}

test "running a change again only says how it ended" {
  with_desk(() => {
    expect rebook("run tour").exit_code == 0
    Suppliers.booked = []
    expect rebook("run tour") == CommandResult { stdout: "tour: finished\n" }
    write_file("tour", json.encode(sample_plan("tour", ["Ed"])))
    expect rebook("run tour").exit_code == 2
  })
}

// Each change is wholly made or wholly gone, as it says, and those that share Ben didn't overlap.
fn expect_all_settled(ids: [Text]) {
  expect rebook("settle").exit_code == 0
  for id in ids {
    bookings = Suppliers.booked.count(booking => booking.starts_with(id))
    if read_file("desk/changes/{id}.json") is none {
      expect bookings == 0
    } else {
      expect (rebook("run {id}").exit_code, bookings) is (0, 4) | (1, 0)
    }
  }

  var turns =
    Suppliers.history.filter(line => not line.contains("solo")).map(line => line.contains("tour"))
  turns.dedup()
  expect turns.size <= 2
}

// Each of the tour's arrangements is shown as the suppliers have it, or else as unconfirmed.
fn expect_truthful_report() {
  shown = rebook("report --as-is").stdout
  for name in ["coach", "hotel", "freight", "meal"] {
    expect shown.contains("UNCONFIRMED: tour {name}")
      or shown.contains("  tour {name}") == Suppliers.booked.has("tour/{name}")
  }
}

// A fault may have left a change waiting for a call that nobody is making. One more try settles it.
fn retry_stuck_changes() {
  shown = rebook("report --as-is").stdout
  for id in ["tour", "gala"] {
    if shown.contains("{id}: needs a phone call") { expect rebook("settle {id}").exit_code == 0 }
  }
}

test "whatever happens to an owner, its change can be settled" (is_freight_refused: Bool) {
  with_desk(() => {
    if is_freight_refused { Suppliers.troubles["run tour/freight"] = :refuses }
    ran = simulate(() => rebook("run tour"))
    expect_truthful_report()
    retry_stuck_changes()
    expect rebook("run gala").exit_code == 0
    expect_all_settled(["tour", "gala"])
    if ran.exit_code is 0 | 1 {
      expect Suppliers.booked.has("tour/meal") == (ran.exit_code == 0)
    }
  })
}

test "whatever happens to a successor, the change can still be settled" (has_freight_left: Bool) {
  with_desk(() => {
    start_tour_until("run tour/freight", if has_freight_left { :acts_and_hangs } else { :hangs })
      .signal(:kill)
    _ = simulate(() => rebook("run gala"))
    retry_stuck_changes()
    expect_all_settled(["tour", "gala"])
    expect Suppliers.booked.has("tour/coach") == has_freight_left
  })
}

test "assistants who run changes at once take turns with a musician" {
  with_desk(() => {
    ids: List<Text> = ["tour", "gala", "solo", "tour"]
    codes = simulate(only: [], () => tasks.map(ids, id => rebook("run {id}").exit_code))
    expect codes == [0, 0, 0, 0]
    expect_all_settled(ids)
  })
}

test "assistants who meet the same dead owner settle its change once" {
  with_desk(() => {
    start_tour_until("run tour/hotel", :acts_and_hangs).signal(:kill)
    commands: List<Text> = ["run gala", "run tour", "run gala"]
    codes = simulate(only: [], () => tasks.map(commands, command => rebook(command).exit_code))
    expect codes == [0, 1, 0] and Suppliers.history == there_and_back + all_runs("gala")
  })
}

data DrawnStep { is_irreversible: Bool, is_fatal: Bool }
type DrawnSteps = List<DrawnStep> where 1 <= it.size <= 5

// The owner dies in the first fatal step, or else in the last.
test "a change of any shape ends as the spec says, wherever its owner dies" (
  drawn: DrawnSteps,
  took_effect: Bool,
) {
  dies_at = drawn.find_where(step => step.is_fatal) else (drawn.size - 1)
  made = if took_effect { dies_at + 1 } else { dies_at }
  var expected = List<Text>()
  if made == drawn.size or drawn[..made].any(step => step.is_irreversible) {
    for at in 0..drawn.size { expected.push("run tour/{at}") }
  } else {
    for at in 0..made { expected.push("run tour/{at}") }
    for at in reverse 0..made { expected.push("undo tour/{at}") }
  }

  with_desk(() => {
    steps = List.filled_by(drawn.size, at => sample_step("tour", "{at}", drawn[at].is_irreversible))
    write_file("tour", json.encode(Plan { id: "tour", musicians: ["Ana"], steps }))
    start_tour_until("run tour/{dies_at}", if took_effect { :acts_and_hangs } else { :hangs })
      .signal(:kill)
    expect rebook("settle").exit_code == 0
    expect Suppliers.history == expected
  })
}

test "a phone call decides a change whose irreversible step can't be checked" (
  has_freight_left: Bool,
) {
  with_desk(() => {
    start_tour_until("run tour/freight", if has_freight_left { :acts_and_hangs } else { :hangs })
      .signal(:kill)
    Suppliers.troubles["check tour/freight"] = :refuses
    expect rebook("settle").exit_code == 3 and rebook("run gala").exit_code == 4
    expect rebook("confirm tour hotel in-place").exit_code == 2

    command = "confirm tour freight {if has_freight_left { "in-place" } else { "not-in-place" }}"
    expect rebook(command).exit_code == 0
    expect Suppliers.history == if has_freight_left { all_runs("tour") } else { there_and_back }
    expect rebook(command).exit_code == 2
  })
}

test "a phone call that finds an earlier step in place doesn't carry its change on" {
  with_desk(() => {
    start_tour_until("run tour/hotel", :acts_and_hangs).signal(:kill)
    Suppliers.troubles["check tour/hotel"] = :refuses
    expect rebook("settle").exit_code == 3
    Suppliers.troubles = Map()
    expect rebook("confirm tour hotel in-place").exit_code == 0
    expect Suppliers.history == there_and_back
  })
}

test "a booking that a phone call found isn't called undone because its check can't see it" {
  with_desk(() => {
    Suppliers.unlisted = ["tour/hotel"]
    expect rebook("run tour").exit_code == 3
    expect rebook("confirm tour hotel in-place").exit_code == 3
    expect rebook("report").stdout.contains("tour, hotel: call")
    expect rebook("run gala").exit_code == 4

    // Either it shows up and can be undone, or it's canceled by phone.
    if each(false, true) {
      Suppliers.unlisted = []
      expect rebook("settle").exit_code == 3 and rebook("settle tour").exit_code == 0
    } else {
      Suppliers.booked = ["tour/coach"]
      expect rebook("confirm tour hotel not-in-place").exit_code == 0
    }

    expect Suppliers.booked.is_empty()
  })
}

test "an interrupted booking that a phone call found isn't given up on, whatever its check says" {
  with_desk(() => {
    start_tour_until("run tour/hotel", :acts_and_hangs).signal(:kill)
    Suppliers.troubles["check tour/hotel"] = :refuses
    expect rebook("settle").exit_code == 3
    Suppliers.troubles = Map()
    Suppliers.unlisted = ["tour/hotel"]
    expect rebook("confirm tour hotel in-place") == CommandResult {
      exit_code: 3,
      stdout: "tour: needs a phone call (hotel: its command was said to have worked, but its check disagrees)\n",
    }
  })
}

test "a step that was canceled by phone lets the unwinding go on" {
  with_desk(() => {
    Suppliers.troubles["run tour/freight"] = :refuses
    Suppliers.troubles["undo tour/hotel"] = each(:refuses, :lies)
    expect rebook("run tour").exit_code == 3
    expect rebook("confirm tour hotel in-place").exit_code == 3
    Suppliers.booked = ["tour/coach"]
    expect rebook("confirm tour hotel not-in-place").exit_code == 0
    expect Suppliers.booked.is_empty()
  })
}

test "a command that wrongly said it worked is only repeated after a phone call" {
  with_desk(() => {
    Suppliers.troubles["run tour/meal"] = :lies
    expect rebook("run tour").exit_code == 3
    Suppliers.troubles = Map()
    expect rebook("settle").exit_code == 3
    expect rebook("confirm tour meal not-in-place").exit_code == 0
    expect Suppliers.history == all_runs("tour")
  })
}

test "nobody's word is taken while the owner is at work" {
  with_desk(() => {
    _ = start_tour_until("run tour/hotel", :hangs)
    expect rebook("confirm tour hotel in-place").exit_code == 4
  })
}

test "nobody's word is taken for an abandoned step that needs no call" {
  with_desk(() => {
    start_tour_until("run tour/freight", :hangs).signal(:kill)
    expect rebook("confirm tour freight in-place").exit_code == 2
    expect rebook("settle").exit_code == 0 and Suppliers.history == there_and_back
  })
}

test "of several answers that are given at once, only one counts" {
  with_desk(() => {
    Suppliers.troubles["run tour/freight"] = :refuses
    Suppliers.troubles["undo tour/hotel"] = :refuses
    Suppliers.troubles["undo tour/coach"] = :refuses
    expect rebook("run tour").exit_code == 3
    Suppliers.booked = ["tour/coach"]

    // A second one mustn't be taken for the coach, which is stuck next.
    codes = simulate(
      only: [],
      () => tasks.map_index(3, _ => rebook("confirm tour hotel not-in-place").exit_code),
    )
    expect codes.count(code => code == 3) == 1 and codes.all(code => code is 2 | 3 | 4)
    expect rebook("report").stdout.contains("tour, coach: call")
  })
}

test "a damaged record stops every command that needs all of the claims" {
  with_desk(() => {
    expect rebook("run solo").exit_code == 0
    write_file("desk/changes/solo.json", "[]")
    ran = rebook(each("run tour", "undo solo", "forget tour", "settle", "report", "report --as-is"))
    expect ran.exit_code == 5 and ran.stdout == ""
    expect ran.stderr.starts_with("rebook: changes/solo.json is damaged")
    expect Suppliers.history == all_runs("solo")
  })
}

// Starts this change, and kills it once its coach is booked.
fn abandon_at_coach(id: Str) {
  Suppliers.troubles["run {id}/coach"] = :acts_and_hangs
  doomed = start_command("--desk desk run {id}")
  wait(10s)
  doomed.signal(:kill)
  wait(1s)
}

fn deny(take paths: List<Text>) {
  main_host().edit_disk(disk => { disk.denied = paths })
}

test "a log that can't be written hides neither a later change nor a phone call" {
  with_desk(() => {
    abandon_at_coach("tour")
    abandon_at_coach("solo")
    write_file("trio", json.encode(sample_plan("trio", ["Ed"])))
    Suppliers.troubles["run trio/meal"] = :refuses
    expect rebook("run trio").exit_code == 3
    write_file("duet", json.encode(sample_plan("duet", ["Ana", "Di"])))
    deny(["desk/logs/tour.log"])

    work = """
      tour: taking over at coach
      solo: taking over at coach
      solo: coach: done
      solo: turning back: its owner left it before the point of no return
      solo: coach: undone

      """
    statuses = """
      tour: unsettled (at coach)
      solo: undone (its owner left it before the point of no return)

      """
    command = each("report", "settle", "run duet")
    ran = rebook(command)
    shown = rebook("report --as-is").stdout
    stdout = match command {
      "report" => "{work}{statuses}{shown}"
      "settle" => "{work}trio: taking over at meal\n{statuses}"
        + "trio: needs a phone call (meal: its command exited with 1)\n"
      else => "duet: waiting for tour, which has reserved Ana\n"
        + "duet: waiting for solo, which has reserved Di\n{work}{statuses}"
        + "duet: not started, since its musicians are still reserved\n"
    }

    stderr = "rebook: desk/logs/tour.log: access is denied\n"
    expect ran == CommandResult { exit_code: 5, stdout, stderr }
    expect shown.contains("Ana (reserved by tour)") and shown.contains("trio, meal: call 555 0100")
    expect read_file("desk/changes/duet.json") is none
  })
}

test "a change that can't be worked on is left as it is, whoever names it" {
  with_desk(() => {
    abandon_at_coach("tour")
    deny(["desk/logs/tour.log"])
    expect rebook(each("run tour", "settle tour")) == CommandResult {
      exit_code: 5,
      stdout: "tour: taking over at coach\ntour: unsettled (at coach)\n",
      stderr: "rebook: desk/logs/tour.log: access is denied\n",
    }

    deny([])
    expect rebook("run gala").exit_code == 0 and not Suppliers.booked.has("tour/coach")
  })
}

test "a record that's damaged while others are being settled still stops the rest" {
  with_desk(() => {
    for id in ["tour", "solo"] { abandon_at_coach(id) }
    Suppliers.troubles["undo tour/coach"] = :acts_and_hangs
    process = start_command("--desk desk {each("settle", "report")}")
    wait(10s)
    write_file("desk/changes/solo.json", "[]")
    expect process.wait_for_exit(1h) == 5 and process.stdout().ends_with("tour: coach: undone\n")
    expect process.stderr().starts_with("rebook: changes/solo.json is damaged")
  })
}

// A change is abandoned or waiting for a call, and perhaps one of its own files can't be opened.
data Leftover { needs_call: Bool, unusable: OwnFile? }
type Leftovers = List<Leftover> where 1 <= it.size <= 4
type OwnFile = log | owners_lock | commands_lock
type Sweep = report | settle | run

fn OwnFile.path(self, id: Str) -> Text {
  match self {
    :log => "desk/logs/{id}.log"
    :owners_lock => "desk/owners/{id}"
    :commands_lock => "desk/owners/{id}.command"
  }
}

test "whichever changes can't be worked on, the rest are settled and every call is shown" (
  leftovers: Leftovers,
  sweep: Sweep,
) {
  with_desk(() => {
    var musicians = List<Label>(), denied = List<Text>(), records = List<Text?>()
    for at, leftover in leftovers {
      id: Id = "c{at}"
      musicians.push("m{at}")
      write_file(id, json.encode(sample_plan(id, ["m{at}"])))
      if leftover.needs_call {
        Suppliers.troubles["run {id}/meal"] = :refuses
        expect rebook("run {id}").exit_code == 3
      } else {
        abandon_at_coach(id)
      }

      if leftover.unusable is some(file) { denied.push(file.path(id)) }
      records.push(read_file("desk/changes/{id}.json"))
    }

    deny(denied)
    write_file("tutti", json.encode(sample_plan("tutti", musicians)))
    ran = rebook(if sweep == :run { "run tutti" } else { sweep.name })

    var complaints = ""
    for at, leftover in leftovers {
      id = "c{at}"
      if leftover.unusable is some(file) and not (leftover.needs_call and sweep == :report) {
        complaints.add("rebook: {file.path(id)}: access is denied\n")
      }

      is_left = leftover.needs_call or leftover.unusable is not none
      status = if leftover.needs_call {
        "needs a phone call"
      } else if is_left {
        "unsettled"
      } else {
        "undone"
      }

      expect ran.stdout.contains("{id}: {status} (")
      expect Suppliers.booked.has("{id}/coach") == is_left
      expect (read_file("desk/changes/{id}.json") == records[at]) == is_left
      if sweep == :report {
        expect ran.stdout.contains("m{at} (reserved by {id})") == is_left
        expect ran.stdout.contains("{id}, meal: call") == leftover.needs_call
      }
    }

    expected_code = match sweep {
      _ if not complaints.is_empty() => 5
      _ if not leftovers.any(leftover => leftover.needs_call) => 0
      :run => 4
      :report | :settle => 3
    }

    expect ran.stderr == complaints and ran.exit_code == expected_code
    expect (read_file("desk/changes/tutti.json") is not none)
      == (sweep == :run and expected_code == 0)
  })
}

test "the report first settles an abandoned change, unless it's told only to look" {
  with_desk(() => {
    start_tour_until("run tour/freight", :acts_and_hangs).signal(:kill)
    as_is = rebook("report --as-is")
    expect as_is.exit_code == 4 and as_is.stdout.contains("Ana (reserved by tour)")
    expect Suppliers.booked.size == 3

    Suppliers.troubles["run tour/meal"] = :refuses
    expect rebook("report").stdout.contains("tour, meal: call 555 0100\n    For:  Ana, Ben\n")
    Suppliers.troubles = Map()
    expect rebook("report").exit_code == 3 and rebook("settle").exit_code == 3
    expect rebook("settle tour").exit_code == 0 and rebook("report").exit_code == 0
  })
}

test "the report doesn't retry a change that gets stuck while it's settling another" {
  with_desk(() => {
    abandon_at_coach("solo")

    // The meal times out while the coach is being undone, and a second try would work.
    owner = start_tour_until("run tour/meal", :hangs)
    Suppliers.troubles["undo solo/coach"] = :acts_and_hangs
    shown = rebook("report")
    expect owner.exit_code() == 3 and not Suppliers.booked.has("tour/meal")
    expect shown.exit_code == 3 and shown.stdout.contains("tour, meal: call")
  })
}

test "the command that the report gives for a call is accepted, whatever the names" {
  with_desk(() => {
    id: Id = each("tour", "-tour")
    name: Label = each("Ana's \"big\" room", "-1 night", "--help")
    steps: List<Step> = [sample_step(id, "freight", irreversible: true), sample_step(id, name)]
    write_file("odd", json.encode(Plan { id, musicians: ["Ana"], steps }))
    Suppliers.troubles["run {id}/{name}"] = :refuses
    expect rebook("run odd").exit_code == 3

    shown = rebook("report").stdout
    command = shown.cut_text("Then: rebook --desk FOLDER ").1 else panic("no call is listed")
    expect rebook(command.trim()) == CommandResult { stdout: "{id}: finished\n" }
  })
}

test "the report lists a call for each stuck change, including one whose undo failed" {
  with_desk(() => {
    Suppliers.troubles["run tour/freight"] = :refuses
    Suppliers.troubles["undo tour/hotel"] = each(:refuses, :lies, :hangs)
    Suppliers.troubles["run solo/meal"] = :refuses
    expect rebook("run tour").exit_code == 3 and rebook("run solo").exit_code == 3

    shown = rebook(each("report", "report --as-is"))
    expect shown.exit_code == 3
    expect shown.stdout.lines().filter(line => line.contains(": call "))
      == ["  tour, hotel: call 555 0100", "  solo, meal: call 555 0100"]
    expect shown.stdout.count("hotel    UNCONFIRMED: tour hotel, or else old hotel\n") == 2
  })
}

test "a step that can't be checked is unconfirmed, though its command wasn't begun" {
  with_desk(() => {
    Suppliers.troubles["check tour/meal"] = :refuses
    expect rebook("run tour").exit_code == 3
    expect rebook("report").stdout.count("meal     UNCONFIRMED: tour meal, or else old meal\n") == 2
  })
}

test "a step that can't be checked is unconfirmed, though its undo wasn't begun" {
  with_desk(() => {
    start_tour_until("check tour/freight", :hangs).signal(:kill)
    Suppliers.troubles["check tour/hotel"] = :refuses
    shown = rebook("report").stdout
    expect shown.count("hotel    UNCONFIRMED: tour hotel, or else old hotel\n") == 2
    expect shown.contains("tour, hotel: call 555 0100\n") and Suppliers.booked.size == 2
  })
}

type Verb = run | undo | check
type Booking = coach | hotel | freight | meal

// A check that lied would break the rules whatever rebook did, so that one has no effect.
data Mishap { verb: Verb, booking: Booking, trouble: Trouble }
type Mishaps = List<Mishap> where 2 <= it.size <= 5

// One invocation, with the suppliers' troubles while it lasts. If `dies`, it's killed in the first
// command that hangs.
data Visit { errand: Errand, mishaps: Mishaps, dies: Bool }
type Errand = run | settle | settle_by_name | report | phone
type Visits = List<Visit> where 1 <= it.size <= 4

fn booking_to_call_about() -> Booking? {
  shown = rebook("report --as-is").stdout
  Booking.all.first_where(each => shown.contains("tour, {each.name}: call"))
}

// The confirm command for the call that the report lists, with what the supplier really has.
fn true_answer() -> Text? {
  booking = try booking_to_call_about()
  is_booked = Suppliers.booked.has("tour/{booking.name}")
  "confirm tour {booking.name} {if is_booked { "in-place" } else { "not-in-place" }}"
}

// Returns the exit code, or none if it was killed.
fn invoke(command: Str, visit: Visit) -> Int? {
  for mishap in visit.mishaps {
    if mishap.verb == :check and mishap.trouble == :lies { continue }
    Suppliers.troubles["{mishap.verb.name} tour/{mishap.booking.name}"] = mishap.trouble
  }

  process = start_command("--desk desk {command}")
  code = process.wait_for_exit(if visit.dies { 10s } else { 1h })
  if code is none { process.signal(:kill) }
  wait(1s)
  Suppliers.troubles = Map()
  code
}

test "through any troubles, kills and calls, the report is true and the change ends whole" (
  visits: Visits,
) {
  with_desk(() => {
    for count, visit in visits {
      command: Text = match visit.errand {
        _ if count == 0 => "run tour"
        :run => "run tour"
        :settle => "settle"
        :settle_by_name => "settle tour"
        :report => "report"
        :phone => true_answer() else continue
      }

      (earlier, had_freight_left) = (Suppliers.history.size, Suppliers.booked.has("tour/freight"))
      awaited = booking_to_call_about()
      Suppliers.asked = []
      code = invoke(command, visit)

      // A step that's waiting for a call is only checked, unless it's asked for.
      if awaited is some(booking) and visit.errand is :run | :settle | :report {
        asked = Suppliers.asked.filter(line => line.ends_with(booking.name))
        expect asked == if visit.errand == :report { [] } else { ["check tour/{booking.name}"] }
      }

      // Only the owner books anything before the freight has left.
      if count > 0 and not had_freight_left {
        expect Suppliers.history[earlier..].all(line => line.starts_with("undo"))
      }

      expect_truthful_report()
      if code is not none { expect (code == 3) == (true_answer() is not none) }
    }

    // Once the suppliers behave, at most one call is still needed.
    Suppliers.unlisted = []
    if rebook("settle").exit_code == 3 {
      expect rebook(true_answer() else panic("no call is listed")).exit_code == 0
    }

    expect_truthful_report()
    expect rebook("run gala").exit_code == 0
    expect_all_settled(["tour", "gala"])
  })
}

// The tour has just a coach and a hotel here, so it can be taken back once it's finished.
fn with_finished_tour(scene: fn()) {
  with_desk(() => {
    write_file("tour", json.encode(reversible_plan("tour", ["Ana", "Ben"])))
    expect rebook("run tour").exit_code == 0
    scene()
  })
}

const taking_back = """
  tour: turning back: taken back on request
  tour: hotel: undone
  tour: coach: undone
  tour: undone (taken back on request)

  """
const taken_back = "tour: undone (taken back on request)\n"

// Starts this command, and returns while this line of a change is hanging.
fn start_until(command: Str, line: Str, trouble: Trouble) -> HostProcess {
  Suppliers.troubles[line] = trouble
  process = start_command("--desk desk {command}")
  wait(10s)
  _ = Suppliers.troubles.swap_remove(line)
  process
}

// A change of Ben's that doesn't rest on the tour.
fn write_outing(id: Id) {
  steps: List<Step> = [sample_step(id, "taxi"), sample_step(id, "dinner")]
  write_file(id, json.encode(Plan { id, musicians: ["Ben"], steps }))
}

test "a finished change is taken back in reverse, and its id stays used" {
  with_finished_tour(() => {
    expect rebook("undo tour") == CommandResult { stdout: taking_back }
    expect rebook("undo tour") == CommandResult { stdout: taken_back }
    expect rebook("run tour") == CommandResult { exit_code: 1, stdout: taken_back }
    expect Suppliers.history == there_and_back
  })
}

test "a change that's refused isn't touched, and nobody is settled for it" {
  with_finished_tour(() => {
    expect rebook("run gala").exit_code == 0
    write_outing("trip")
    start_until("run trip", "run trip/taxi", :acts_and_hangs).signal(:kill)
    Suppliers.asked = []
    (id, reason) = each(
      ("tuor", "there's no change called tuor"),
      ("gala", "gala can't be taken back: it's past freight, which is irreversible"),
      ("tour", "tour can't be taken back while other changes rest on it: gala"),
    )
    expect rebook("undo {id}") == CommandResult { exit_code: 2, stderr: "rebook: {reason}\n" }
    expect Suppliers.asked.is_empty()
  })
}

test "a change can be taken back once those that rest on it have been" {
  with_finished_tour(() => {
    write_file("gala", json.encode(reversible_plan("gala", ["Ben"])))
    expect rebook("run gala").exit_code == 0 and rebook("undo tour").exit_code == 2
    expect rebook("undo gala").exit_code == 0 and rebook("undo tour").exit_code == 0
    expect Suppliers.booked.is_empty()
  })
}

test "a change that's being taken back has its musicians, and anyone can settle it" {
  with_finished_tour(() => {
    undoer = start_until("undo tour", "undo tour/hotel", each(:hangs, :acts_and_hangs))
    expect rebook("run gala --wait 1s").exit_code == 4
    undoer.signal(:kill)
    expect rebook("run gala").stdout.contains(taken_back)
    expect Suppliers.history == there_and_back + all_runs("gala")
  })
}

test "an undo that fails needs a phone call, and isn't repeated behind it" {
  with_finished_tour(() => {
    Suppliers.troubles["undo tour/hotel"] = :refuses
    expect rebook("undo tour").exit_code == 3
    Suppliers.troubles = Map()
    expect rebook("undo tour").exit_code == 3 and rebook("run gala").exit_code == 4
    expect Suppliers.booked.size == 2
    expect rebook("settle tour").stdout.ends_with(taken_back) and Suppliers.booked.is_empty()
  })
}

test "undo waits for the changes that have its musicians, or gives up and leaves it finished" {
  with_finished_tour(() => {
    write_outing("trip")
    _owner = start_until("run trip", "run trip/taxi", :acts_and_hangs)
    waiting = "tour: waiting for trip, which has reserved Ben\n"
    expect rebook("undo tour --wait 1s") == CommandResult {
      exit_code: 4,
      stdout: "{waiting}trip: unsettled (at taxi)\n"
        + "tour: not started, since its musicians are still reserved\n",
    }

    expect rebook("run tour") == CommandResult { stdout: "tour: finished\n" }
    expect rebook("undo tour") == CommandResult { stdout: "{waiting}trip: finished\n{taking_back}" }
  })
}

test "undo gives up on a change in its way that needs a call or can't be worked on" {
  with_finished_tour(() => {
    abandon_at_coach("gala")
    is_denied = each(false, true)
    if is_denied { deny(["desk/logs/gala.log"]) }
    Suppliers.troubles["undo gala/coach"] = :refuses
    ran = rebook("undo tour")
    expect ran.exit_code == if is_denied { 5 } else { 4 }
    expect ran.stdout.ends_with("tour: not started, since its musicians are still reserved\n")
    expect rebook("run tour") == CommandResult { stdout: "tour: finished\n" }
  })
}

test "a change that comes to rest on it during the wait is a refusal, whoever else is in the way" {
  with_finished_tour(() => {
    if each(false, true) {
      write_file("solo", json.encode(sample_plan("solo", ["Ana"])))
      Suppliers.troubles["run solo/meal"] = :refuses
      expect rebook("run solo").exit_code == 3
    }

    _owner = start_until("run gala", "run gala/coach", :acts_and_hangs)
    ran = rebook("undo tour")
    expect ran.exit_code == 2 and ran.stderr.ends_with("rest on it: gala\n")
    expect Suppliers.booked.has("tour/hotel") and not ran.stdout.contains("not started")
  })
}

test "of an undo and a change that would rest on it, only the first has its way" {
  with_finished_tour(() => {
    commands: List<Text> = ["undo tour", "run gala", "undo tour"]
    codes = simulate(only: [], () => tasks.map(commands, command => rebook(command).exit_code))
    expect (codes, Suppliers.history) == ([0, 0, 0], there_and_back + all_runs("gala"))
      or (codes, Suppliers.history) == ([2, 0, 2], all_runs("tour")[..2] + all_runs("gala"))
  })
}

test "whatever happens to undo, the change stays whole or is wholly taken back" {
  with_finished_tour(() => {
    ran = simulate(() => rebook("undo tour"))
    expect_truthful_report()
    retry_stuck_changes()
    expect rebook("settle").exit_code == 0
    expect (rebook("run tour").exit_code, Suppliers.booked.size) is (0, 2) | (1, 0)
    if ran.exit_code == 0 or ran.stdout.contains("turning back") {
      expect Suppliers.history == there_and_back
    }
  })
}

test "a run goes on waiting if a change in its way finishes and is then taken back" {
  with_desk(() => {
    write_file("tour", json.encode(reversible_plan("tour", ["Ana"])))
    write_file("duet", json.encode(sample_plan("duet", ["Ana", "Di"])))
    owner = start_tour_until("run tour/hotel", :acts_and_hangs)
    _other = start_until("run solo", "run solo/meal", :acts_and_hangs)
    waiter = start_command("--desk desk run duet")
    expect owner.wait_for_exit(1h) == 0
    wait(1s)

    // It's still being taken back when the solo ends.
    Suppliers.troubles["undo tour/hotel"] = :acts_and_hangs
    expect rebook("undo tour").exit_code == 0 and waiter.wait_for_exit(1h) == 0
    expect Suppliers.history.last_items(5) == ["undo tour/coach"] + all_runs("duet")
  })
}

const calling_off = "tour: calling it off\n"

test "an owner ends the step that it has begun, and then turns back" {
  with_desk(() => {
    owner = start_tour_until("run tour/hotel", :acts_and_hangs)
    expect rebook("undo tour") == CommandResult { stdout: "{calling_off}{taken_back}" }
    expect owner.wait_for_exit(1h) == 1
    expect owner.stdout() == "tour: coach: done\ntour: hotel: done\n{taking_back}"
    expect not Suppliers.asked.any(line => line.ends_with("freight"))
  })
}

test "the freight doesn't leave, though its check was under way and undo has gone" {
  with_desk(() => {
    owner = start_tour_until("check tour/freight", :dawdles)
    if each(false, true) {
      expect rebook("undo tour --wait 1s")
        == CommandResult { exit_code: 4, stdout: "{calling_off}tour: unsettled (at freight)\n" }
    } else {
      undoer = start_command("--desk desk undo tour")
      wait(1s)
      undoer.signal(:kill)
    }

    expect owner.wait_for_exit(1h) == 1 and owner.stdout().ends_with(taking_back)
    expect Suppliers.history == there_and_back
  })
}

test "an owner whose freight leaves carries on, and undo is refused" {
  with_desk(() => {
    (line, stdout) =
      each(("run tour/freight", "{calling_off}tour: finished\n"), ("run tour/meal", ""))
    owner = start_tour_until(line, :acts_and_hangs)
    stderr = "rebook: tour can't be taken back: it's past freight, which is irreversible\n"
    expect rebook("undo tour") == CommandResult { exit_code: 2, stdout, stderr }
    expect owner.wait_for_exit(1h) == 0 and Suppliers.history == all_runs("tour")
  })
}

test "undo is refused if the freight has left, even though a call is needed too" {
  with_desk(() => {
    start_tour_until("run tour/freight", :acts_and_hangs).signal(:kill)
    Suppliers.troubles["run tour/meal"] = :refuses
    ran = rebook("undo tour")
    expect ran.exit_code == 2 and ran.stderr.contains("past freight")
    expect ran.stdout.ends_with("tour: needs a phone call (meal: its command exited with 1)\n")
  })
}

test "a change that finishes after all is only taken back if undo is still there" {
  with_desk(() => {
    write_file("tour", json.encode(reversible_plan()))
    owner = start_tour_until("run tour/hotel", :acts_and_hangs)
    if each(false, true) {
      expect rebook("undo tour")
        == CommandResult { stdout: "{calling_off}tour: finished\n{taking_back}" }
      expect owner.exit_code() == 0 and Suppliers.history == there_and_back
    } else {
      expect rebook("undo tour --wait 1s").exit_code == 4 and owner.wait_for_exit(1h) == 0
      expect rebook("report").exit_code == 0 and Suppliers.booked.size == 2
    }
  })
}

test "an abandoned change that's called off is settled as its own file would settle it" {
  with_desk(() => {
    abandon_at_coach("tour")
    expect rebook("undo tour") == CommandResult {
      stdout: """
        tour: calling it off
        tour: taking over at coach
        tour: coach: done
        tour: turning back: its owner left it before the point of no return
        tour: coach: undone
        tour: undone (its owner left it before the point of no return)

        """,
    }
  })
}

test "undo tells of a change of its own that can't be worked on" {
  with_desk(() => {
    abandon_at_coach("tour")
    deny(["desk/logs/tour.log"])
    expect rebook("undo tour") == CommandResult {
      exit_code: 5,
      stdout: "{calling_off}tour: taking over at coach\ntour: unsettled (at coach)\n",
      stderr: "rebook: desk/logs/tour.log: access is denied\n",
    }
  })
}

test "several assistants who call off a change at once all see it undone" {
  with_desk(() => {
    write_file("tour", json.encode(reversible_plan()))
    _owner = start_tour_until(each("run tour/coach", "run tour/hotel"), :acts_and_hangs)
    codes = simulate(only: [], () => tasks.map_index(3, _ => rebook("undo tour").exit_code))
    expect codes == [0, 0, 0] and Suppliers.booked.is_empty()
  })
}

test "whatever happens to undo, a change that it says is called off begins no further step" {
  with_desk(() => {
    _owner = start_tour_until("run tour/hotel", :acts_and_hangs)
    ran = simulate(() => rebook("undo tour --wait 0s"))
    was_in_time = ran.stdout.contains("(at hotel)")
    wait(10m)
    retry_stuck_changes()
    expect_all_settled(["tour"])
    if was_in_time { expect Suppliers.history == there_and_back }
  })
}

const forgotten = CommandResult { stdout: "tour: forgotten\n" }

const no_such_tour = CommandResult {
  exit_code: 2,
  stderr: "rebook: there's no change called tour\n",
}

type Undoing = failed | abandoned | taken_back | called_off

// The suppliers have forgotten the tour, so they let it be booked again.
fn with_undone_tour(undoing: Undoing, scene: fn()) {
  with_desk(() => {
    write_file("tour", json.encode(reversible_plan("tour", ["Ana", "Ben"])))
    match undoing {
      :failed => {
        Suppliers.troubles["run tour/hotel"] = :refuses
        expect rebook("run tour").exit_code == 1
      }
      :abandoned => abandon_at_coach("tour")
      :taken_back => expect rebook("run tour").exit_code == 0
      :called_off => _ = start_tour_until("run tour/coach", :acts_and_hangs)
    }

    expect rebook("undo tour").exit_code == 0
    (Suppliers.history, Suppliers.asked, Suppliers.troubles) = ([], [], Map())
    scene()
  })
}

test "however a change was undone, once it's forgotten nobody knows of it" {
  with_undone_tour(each(Undoing.all), () => {
    expect rebook("forget tour") == forgotten and Suppliers.asked.is_empty()
    expect rebook("report").stdout.starts_with("Travelers\n  none\n")
    for command in ["forget tour", "undo tour", "settle tour", "confirm tour coach in-place"] {
      expect rebook(command) == no_such_tour
    }
  })
}

test "a forgotten change's file runs as a new change, which adds to its log" {
  with_undone_tour(each(Undoing.all), () => {
    log = read_file("desk/logs/tour.log") else panic("it has run commands")
    expect rebook("forget tour") == forgotten and read_file("desk/logs/tour.log") == log
    expect rebook("run tour").exit_code == 0 and Suppliers.history == all_runs("tour")[..2]
    expect read_file("desk/logs/tour.log") is some(now) and now.starts_with(log) and now != log
  })
}

test "a change that's finished or unsettled isn't forgotten, nor settled" {
  with_finished_tour(() => {
    how = each("finished", "living", "dead", "stuck")
    if how == "stuck" {
      Suppliers.troubles["undo tour/coach"] = :refuses
      expect rebook("undo tour").exit_code == 3
    } else if how != "finished" {
      undoer = start_until("undo tour", "undo tour/coach", :acts_and_hangs)
      expect rebook("undo tour --wait 0s").exit_code == 4
      if how == "dead" { undoer.signal(:kill) }
    }

    files = ["desk/changes/tour.json", "desk/changes/tour.off", "desk/logs/tour.log"]
    contents = files.map(file => read_file(file))
    state = if how == "finished" { "finished" } else { "unsettled" }
    expect rebook("forget tour")
      == CommandResult { exit_code: 2, stderr: "rebook: tour can't be forgotten: it's {state}\n" }
    expect files.map(file => read_file(file)) == contents
  })
}

test "forget neither waits for nor settles a change that has its musicians" {
  with_undone_tour(:taken_back, () => {
    owner = start_until("run gala", "run gala/coach", :acts_and_hangs)
    if each(false, true) { owner.signal(:kill) }
    Suppliers.asked = []
    expect rebook("forget tour") == forgotten and Suppliers.asked.is_empty()
  })
}

test "whatever happens to forget, the change stays undone or its id is wholly free" {
  with_undone_tour(:called_off, () => {
    ran = simulate(() => rebook("forget tour"))
    expect Suppliers.asked.is_empty()

    // One that didn't say that it had worked may not have, or be reversed by a later power cut.
    var again = rebook("run tour")
    if again == CommandResult { exit_code: 1, stdout: taken_back } {
      expect ran.stdout == "" and ran.exit_code != 0 and rebook("forget tour") == forgotten
      again = rebook("run tour")
    }

    expect again.exit_code == 0 and Suppliers.booked.size == 2
  })
}

// A change that finds the tour's hotel in place, and then fails.
fn fail_after_finding_hotel(id: Id) {
  steps: List<Step> = [sample_step("tour", "hotel"), sample_step(id, "taxi")]
  write_file(id, json.encode(Plan { id, musicians: ["Ben"], steps }))
  Suppliers.troubles["run {id}/taxi"] = :refuses
  expect rebook("run {id}").exit_code == 1
}

test "forgetting a change doesn't bring back its booking, which a later one had found" {
  with_finished_tour(() => {
    fail_after_finding_hotel("trip")
    expect rebook("undo tour").exit_code == 0 and rebook("forget tour") == forgotten
    expect rebook("report").stdout
      .starts_with("Travelers\n  Ben\n    hotel  nothing on record\n    taxi   old taxi\n\n")
  })
}

test "a change isn't taken for a forgotten one that began before an undo" {
  with_finished_tour(() => {
    fail_after_finding_hotel("trip")
    expect rebook("undo tour").exit_code == 0 and rebook("forget trip").exit_code == 0
    Suppliers.booked.push("tour/hotel")  // It's made again by hand.
    fail_after_finding_hotel("trip")
    expect_truthful_report()
  })
}

test "of several assistants who forget a change and run it again, each has one turn" {
  with_undone_tour(:called_off, () => {
    commands: List<Text> = ["forget tour", "run tour", "forget tour"]
    codes = simulate(only: [], () => tasks.map(commands, command => rebook(command).exit_code))
    expect (codes[0], codes[2]) is (0, 2) | (2, 0)
    expect (codes[1], Suppliers.booked.size) is (0, 2) | (1, 0)
  })
}

// Forgets the tour once it's undone, and then does `meanwhile`, all while `waiter` is suspended.
fn forget_tour_behind(waiter: HostProcess, meanwhile: fn()) {
  wait(210ms)
  waiter.signal(:stop)
  expect rebook("undo tour").exit_code == 0 and rebook("forget tour") == forgotten
  Suppliers.history = []
  meanwhile()
  waiter.signal(:cont)
}

test "whoever is waiting for a change that's forgotten sees it undone, and not its successor" {
  with_desk(() => {
    _owner = start_tour_until("run tour/coach", :acts_and_hangs)
    command = each("run gala", "run tour", "undo tour", "settle", "settle tour", "report")
    successor = each("none", "finished", "living", "dead")
    waiter = start_command("--desk desk {command}")
    forget_tour_behind(waiter, () => {
      write_file("tour", json.encode(reversible_plan("tour", ["Di"])))
      if successor == "finished" { expect rebook("run tour").exit_code == 0 }
      if successor == "living" { _ = start_tour_until("run tour/coach", :acts_and_hangs) }
      if successor == "dead" { abandon_at_coach("tour") }
    })

    code = match (command, successor) {
      ("run tour", _) => 1
      ("report", "living" | "dead") => 4
      else => 0
    }

    history = copy Suppliers.history
    expect waiter.wait_for_exit(5s) == code and waiter.stderr() == ""
    expect waiter.stdout().contains(taken_back)
    expect Suppliers.history == history + if command == "run gala" { all_runs("gala") } else { [] }
  })
}

test "an undo that's waiting for its musicians doesn't take back a new change with that id" {
  with_finished_tour(() => {
    write_outing("trip")
    _owner = start_until("run trip", "run trip/taxi", :acts_and_hangs)
    waiter = start_command("--desk desk undo tour")
    forget_tour_behind(waiter, () => { expect rebook("run tour").exit_code == 0 })
    expect waiter.wait_for_exit(1h) == 0
      and waiter.stdout().ends_with("trip: finished\n{taken_back}")
    expect Suppliers.history == all_runs("tour")[..2]
  })
}

// The tour's only step has booked a room, which the hotel is slow to list, so it needs a call.
fn with_unlisted_room(scene: fn()) {
  with_desk(() => {
    steps: List<Step> = [sample_step("tour", "hotel")]
    write_file("tour", json.encode(Plan { id: "tour", musicians: ["Ben"], steps }))
    Suppliers.troubles["run tour/hotel"] = :lags
    expect rebook("run tour").exit_code == 3
    expect rebook("report").stdout.contains("Ask:  to have it canceled")
    scene()
  })
}

test "a last step that turns up while it's being canceled by phone keeps waiting" {
  with_unlisted_room(() => {
    Suppliers.unlisted = []
    waiting = """
      tour: taking over at hotel
      tour: needs a phone call (hotel: its command was said to have worked, but its check disagrees)

      """
    (command, exit_code, stdout): (Text, Int, Text) = each(
      ("settle", 3, waiting),
      ("run tour", 3, waiting),
      ("undo tour", 3, "{calling_off}{waiting}"),
      (
        "run gala",
        4,
        "gala: waiting for tour, which has reserved Ben\n{waiting}"
          + "gala: not started, since its musicians are still reserved\n",
      ),
    )
    expect rebook(command) == CommandResult { exit_code, stdout }
    expect Suppliers.history == ["run tour/hotel"]

    Suppliers.booked = []
    expect rebook("confirm tour hotel not-in-place").exit_code == 0
    expect rebook("report").stdout.contains("hotel  old hotel\n")
  })
}

test "a last step that was to be canceled by phone is still finished on request" {
  with_unlisted_room(() => {
    Suppliers.unlisted = []
    ran = rebook(each("confirm tour hotel in-place", "settle tour"))
    expect ran.exit_code == 0 and ran.stdout.ends_with("tour: finished\n")
  })
}

const disputed = """
  tour: needs a phone call (hotel: a phone call found it in place, but its check disagrees)

  """

test "undo doesn't leave a room booked that was confirmed by phone, and is still unlisted" {
  with_unlisted_room(() => {
    expect rebook("confirm tour hotel in-place").exit_code == 0
    expect rebook("undo tour") == CommandResult {
      exit_code: 3,
      stdout: "tour: turning back: taken back on request\n{disputed}",
    }

    shown = rebook("report").stdout
    expect shown.contains("UNCONFIRMED: tour hotel") and shown.contains("Ask:  to have it canceled")

    // Being listed for a while isn't enough.
    if each(false, true) {
      Suppliers.unlisted = []
      expect rebook("settle").exit_code == 3
      Suppliers.unlisted = ["tour/hotel"]
    }

    expect rebook(each("settle", "settle tour", "run tour", "undo tour", "run gala")).stdout
      .contains(disputed)

    // Either it shows up and can be undone, or it's canceled by phone.
    if each(false, true) {
      Suppliers.unlisted = []
      expect rebook("settle tour").exit_code == 0
    } else {
      Suppliers.booked = []
      expect rebook("confirm tour hotel not-in-place") == CommandResult { stdout: taken_back }
    }

    expect Suppliers.booked.is_empty()
  })
}

test "confirm doesn't call a room undone when it's told that the room is still booked" {
  with_finished_tour(() => {
    Suppliers.troubles["undo tour/hotel"] = each(:refuses, :lies)
    expect rebook("undo tour").exit_code == 3
    Suppliers.unlisted = ["tour/hotel"]
    expect rebook("confirm tour hotel in-place") == CommandResult { exit_code: 3, stdout: disputed }
    expect Suppliers.booked == ["tour/coach", "tour/hotel"]
  })
}

// Before each request, the hotel's listing shows the room or doesn't, and there may be a hitch.
data Turn { request: Request, is_listed: Bool, hitch: Hitch? }
type Turns = List<Turn> where 2 <= it.size <= 7
type Request = phone | undo | run | settle | settle_by_name
type Hitch = undo_fails | undo_lies | check_fails

test "whatever a listing shows and whoever settles, the phone call is heeded" (
  turns: Turns,
  is_last_step: Bool,
) {
  with_desk(() => {
    var plan = reversible_plan()
    if not is_last_step { plan.steps.push(sample_step("tour", "meal")) }
    write_file("tour", json.encode(plan))
    Suppliers.troubles["run tour/hotel"] = :lags
    expect rebook("run tour").exit_code == 3

    // The hotel has said that it's booked, and nobody has tried to cancel it since.
    var is_confirmed = false
    for turn in turns {
      command: Text = match turn.request {
        :phone => true_answer() else continue
        :undo => "undo tour"
        :run => "run tour"
        :settle => "settle"
        :settle_by_name => "settle tour"
      }

      was_waiting = booking_to_call_about() == :hotel

      // With no phone call to go by, nobody could know that the listing is wrong.
      if turn.request == :phone { is_confirmed = command.ends_with("hotel in-place") }
      Suppliers.unlisted = if is_confirmed and not turn.is_listed { ["tour/hotel"] } else { [] }
      (Suppliers.asked, Suppliers.troubles) = ([], Map())
      match turn.hitch {
        some(:undo_fails) => Suppliers.troubles["undo tour/hotel"] = :refuses
        some(:undo_lies) => Suppliers.troubles["undo tour/hotel"] = :lies
        some(:check_fails) => Suppliers.troubles["check tour/hotel"] = :refuses
        none => {}
      }

      printed = rebook(command).stdout
      was_undo_run = Suppliers.asked.has("undo tour/hotel")
      if was_waiting and turn.request is :undo | :run | :settle {
        expect not was_undo_run and not printed.contains("hotel: done")
      }

      if was_undo_run { is_confirmed = false }
      shown = rebook("report --as-is").stdout
      if is_confirmed {
        expect shown.contains("tour, hotel: call") or shown.contains("hotel  tour hotel\n")
      }

      // And no call is asked for once the room has been canceled and that has been checked.
      if was_undo_run and not Suppliers.booked.has("tour/hotel") {
        expect Suppliers.booked.is_empty() and printed.contains("tour: undone (")
      }
    }
  })
}

test "a confirmed room that was listed once isn't called undone when it's dropped again" {
  with_desk(() => {
    Suppliers.troubles["run tour/hotel"] = :lags
    expect rebook("run tour").exit_code == 3
    Suppliers.unlisted = []
    caller = start_until("confirm tour hotel in-place", "check tour/hotel", :dawdles)
    Suppliers.unlisted = ["tour/hotel"]
    expect caller.wait_for_exit(1h) == 3 and caller.stdout().ends_with(disputed)
  })
}

test "a confirmed room's undo counts if it's cut short, but not if it can't be started" {
  with_unlisted_room(() => {
    expect rebook("confirm tour hotel in-place").exit_code == 0
    Suppliers.unlisted = []
    if each(false, true) {
      start_until("undo tour", "undo tour/hotel", :acts_and_hangs).signal(:kill)
      expect rebook("settle").stdout.ends_with(taken_back)
    } else {
      undoer = start_until("undo tour", "check tour/hotel", :dawdles)
      deny(["desk/logs/tour.log"])
      expect undoer.wait_for_exit(1h) == 5
      deny([])
      Suppliers.unlisted = ["tour/hotel"]
      expect rebook("settle").stdout.ends_with(disputed)
    }
  })
}
