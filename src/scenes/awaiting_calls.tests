// What the other commands do about a step that's waiting for a phone call.
import json
import tasks
import server/scenarios { CommandResult, write_file }
import /src/change { Attempt, Change, Finding }
import /src/main {
  calling_off, rebook, start_tour_until, there_and_back, with_desk, with_unlisted_room,
}
import /src/plan { Plan, Step }
import /src/samples { sample_plan, sample_step }
import /src/suppliers { FakeSuppliers, Suppliers }

with scenarios, Suppliers = FakeSuppliers {}

test "a stuck change is tried again, and frees its musicians once the supplier is back" {
  with_desk(() => {
    Suppliers.troubles["run tour/freight"] = :refuses
    Suppliers.troubles["undo tour/hotel"] = :refuses
    expect rebook("run tour").exit_code == 3 and rebook("settle tour").exit_code == 3
    Suppliers.troubles = Map()
    expect rebook("settle tour").exit_code == 0 and rebook("settle other").exit_code == 2
    expect Suppliers.history == there_and_back
  })
}

test "a booking isn't tried again behind the phone call that's making it" {
  with_desk(() => {
    Suppliers.troubles["run tour/meal"] = :refuses
    expect rebook("run tour").exit_code == 3
    Suppliers.troubles = Map()

    waiting = """
      tour: taking over at meal
      tour: needs a phone call (meal: its command exited with 1)

      """
    expect rebook("run gala") == CommandResult {
      exit_code: 4,
      stdout: "gala: waiting for tour, which has reserved Ben\n{waiting}"
        + "gala: not started, since its musicians are still reserved\n",
    }

    expect rebook(each("run tour", "settle")) == CommandResult { exit_code: 3, stdout: waiting }
    expect not Suppliers.booked.has("tour/meal")

    // Either the call makes it, or nobody is calling and it's asked for by name.
    if each(true, false) {
      Suppliers.booked.push("tour/meal")
      expect rebook("confirm tour meal in-place") == CommandResult { stdout: "tour: finished\n" }
    } else {
      expect rebook("settle tour")
        == CommandResult { stdout: "tour: taking over at meal\ntour: meal: done\ntour: finished\n" }
    }

    expect Suppliers.booked.count(booking => booking == "tour/meal") == 1
  })
}

test "a booking isn't undone behind the phone call that's canceling it" {
  with_desk(() => {
    // Either its undo fails, or it can't be checked and is later found in place.
    (line, reason) = each(
      ("undo tour/hotel", "its undo command exited with 1"),
      ("check tour/hotel", "its check exited with 1, and didn't answer 0 or 3"),
    )
    start_tour_until("run tour/hotel", :acts_and_hangs).signal(:kill)
    Suppliers.troubles[line] = :refuses
    expect rebook("settle").exit_code == 3
    Suppliers.troubles = Map()

    expect rebook(each("run tour", "settle")) == CommandResult {
      exit_code: 3,
      stdout: "tour: taking over at hotel\ntour: needs a phone call (hotel: {reason})\n",
    }

    expect rebook("run gala").exit_code == 4
    expect Suppliers.booked == ["tour/coach", "tour/hotel"]

    // Once its check finds it canceled, the earlier step is undone as usual.
    if each(true, false) {
      Suppliers.booked = ["tour/coach"]
      expect rebook("settle").exit_code == 0
    } else {
      expect rebook("settle tour").exit_code == 0
    }

    expect Suppliers.booked.is_empty()
  })
}

test "a change goes on once its check finds what the phone call made" {
  with_desk(() => {
    steps: List<Step> = [
      sample_step("tour", "freight", irreversible: true),
      sample_step("tour", "hotel"),
      sample_step("tour", "meal"),
    ]
    write_file("tour", json.encode(Plan { id: "tour", musicians: ["Ben"], steps }))
    Suppliers.troubles["run tour/hotel"] = :refuses
    expect rebook("run tour").exit_code == 3

    Suppliers.booked.push("tour/hotel")
    ran = rebook(each("run gala", "run tour", "settle"))
    expect ran.exit_code == 0
    expect ran.stdout.contains("at hotel\ntour: hotel: done\ntour: meal: done\ntour: finished\n")
  })
}

test "assistants who are waiting for an owner don't retry the step that it gets stuck at" {
  with_desk(() => {
    // The meal times out, and a second try would work.
    owner = start_tour_until("run tour/meal", :hangs)
    commands: List<Text> = ["run gala", "run tour", "run gala"]
    codes = simulate(only: [], () => tasks.map(commands, command => rebook(command).exit_code))
    expect owner.exit_code() == 3 and codes == [4, 3, 4]
    expect Suppliers.asked.count(line => line == "run tour/meal") == 1
  })
}

// Leaves the tour waiting for a call about this step, with those before it booked.
fn leave_tour_waiting(at: Int, is_unwinding: Bool, attempt: Attempt) {
  var tour = Change.new(1, sample_plan("tour", ["Ana", "Ben"]))
  for step in tour.plan.steps[..at] { Suppliers.booked.push("tour/{step.name}") }
  for _ in 0..(if is_unwinding { at + 1 } else { at }) {
    tour.note_start()
    tour.move_on()
  }

  if is_unwinding { tour.turn_back("a setback") }
  if attempt != :untouched { tour.note_start() }
  if attempt == :reported { tour.note_success() }
  tour.note_problem("the first reason")
  write_file("desk/changes/tour.json", json.encode(tour))
}

test "however a step came to need a call, and whatever its check says, it's only checked" {
  with_desk(() => {
    (at, is_unwinding) = each((0, false), (1, false), (2, false), (3, false), (0, true), (1, true))
    (attempt, finding) = (each(Attempt.all), each(Finding.all))

    // A change that can turn back never waits at a step that it hasn't begun.
    if attempt == :untouched and not is_unwinding and at < 3 { return }
    leave_tour_waiting(at, is_unwinding, attempt)
    booking = "tour/{sample_plan().steps[at].name}"
    if finding == :in_place { Suppliers.booked.push(booking) }
    if finding == :unknown { Suppliers.troubles["check {booking}"] = :refuses }

    command = each("run gala", "run tour", "settle", "undo tour")
    printed = rebook(command).stdout
    if command == "undo tour" and at == 3 {
      expect printed == "" and Suppliers.asked.is_empty()  // It's past the freight, and refused.
      return
    }

    expect Suppliers.asked.filter(line => line.ends_with(booking)) == ["check {booking}"]

    is_as_wanted = (finding == :in_place) != is_unwinding
    expected: Text = match finding {
      :unknown => "its check exited with 1"
      :in_place if at >= 2 => "tour: finished\n"
      :not_in_place if is_unwinding or (attempt == :started and at < 3) => "tour: undone ("
      _ if attempt == :reported and not is_as_wanted => "but its check disagrees)\n"
      else => ": the first reason)\n"
    }

    expect printed.contains(expected)
  })
}

test "a last step that turns up while it's being canceled by phone keeps waiting" {
  with_unlisted_room(() => {
    Suppliers.unlisted = []
    waiting = """
      tour: taking over at hotel
      tour: needs a phone call (hotel: its command was said to have worked, but its check disagrees)

      """
    (command, exit_code, stdout): (Text, Int, Text) = each(
      ("settle", 3, waiting),
      ("run tour", 3, waiting),
      ("undo tour", 3, "{calling_off}{waiting}"),
      (
        "run gala",
        4,
        "gala: waiting for tour, which has reserved Ben\n{waiting}"
          + "gala: not started, since its musicians are still reserved\n",
      ),
    )
    expect rebook(command) == CommandResult { exit_code, stdout }
    expect Suppliers.history == ["run tour/hotel"]

    Suppliers.booked = []
    expect rebook("confirm tour hotel not-in-place").exit_code == 0
    expect rebook("report").stdout.contains("hotel  old hotel\n")
  })
}

test "a last step that was to be canceled by phone is still finished on request" {
  with_unlisted_room(() => {
    Suppliers.unlisted = []
    ran = rebook(each("confirm tour hotel in-place", "settle tour"))
    expect ran.exit_code == 0 and ran.stdout.ends_with("tour: finished\n")
  })
}
