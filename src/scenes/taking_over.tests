// Waiting for a living owner, and settling a dead one's change.
import json
import tasks
import server/scenarios { CommandResult, write_file }
import /src/main {
  abandon_at_coach, all_runs, expect_all_settled, expect_truthful_report, rebook,
  retry_stuck_changes, start_tour_until, there_and_back, with_desk,
}
import /src/plan { Plan }
import /src/samples { sample_plan, sample_step }
import /src/suppliers { FakeSuppliers, Suppliers, Trouble }

with scenarios, Suppliers = FakeSuppliers {}

test "whoever meets a dead owner's claim first undoes that change" {
  with_desk(() => {
    (line, trouble) = each(
      ("run tour/hotel", Trouble.acts_and_hangs),
      ("check tour/freight", Trouble.hangs),
      ("run tour/freight", Trouble.hangs),
    )
    start_tour_until(line, trouble).signal(:kill)
    expect rebook("run gala").exit_code == 0
    expect Suppliers.history == there_and_back + all_runs("gala")
  })
}

test "whoever meets a dead owner's claim first finishes that change, if its freight has left" {
  with_desk(() => {
    (line, trouble) = each(
      ("run tour/freight", Trouble.acts_and_hangs),
      ("run tour/meal", Trouble.hangs),
      ("run tour/meal", Trouble.acts_and_hangs),
    )
    start_tour_until(line, trouble).signal(:kill)
    expect rebook("run gala").exit_code == 0
    expect Suppliers.history == all_runs("tour") + all_runs("gala")
  })
}

test "an interrupted undo is taken up where it stopped" {
  with_desk(() => {
    Suppliers.troubles["run tour/freight"] = :refuses
    start_tour_until("undo tour/hotel", each(:hangs, :acts_and_hangs)).signal(:kill)
    expect rebook("settle").exit_code == 0
    expect Suppliers.history == there_and_back
  })
}

test "a living owner is left alone, and is waited for" {
  with_desk(() => {
    owner = start_tour_until("run tour/hotel", :acts_and_hangs)
    expect rebook("settle")
      == CommandResult { exit_code: 4, stdout: "tour: unsettled (at hotel)\n" }
    expect rebook("run gala --wait 5s").exit_code == 4
    expect rebook("run tour --wait 1s").exit_code == 4
    expect rebook("run solo --wait 0s").exit_code == 0
    expect rebook("run gala").exit_code == 0
    expect owner.exit_code() == 0 and Suppliers.history.last_items(4) == all_runs("gala")
  })
}

test "a living owner doesn't hide a dead one, and a change waits for both" {
  with_desk(() => {
    owner = start_tour_until("run tour/hotel", :acts_and_hangs)
    abandon_at_coach("solo")

    write_file("duet", json.encode(sample_plan("duet", ["Ana", "Di"])))
    expect rebook("run duet --wait 5s").exit_code == 4
    expect Suppliers.booked == ["tour/coach", "tour/hotel"]
    expect rebook("run duet").exit_code == 0
    expect owner.exit_code() == 0 and Suppliers.history.last_items(4) == all_runs("duet")
  })
}

test "assistants who meet the same dead owner settle its change once" {
  with_desk(() => {
    start_tour_until("run tour/hotel", :acts_and_hangs).signal(:kill)
    commands: List<Text> = ["run gala", "run tour", "run gala"]
    codes = simulate(only: [], () => tasks.map(commands, command => rebook(command).exit_code))
    expect codes == [0, 1, 0] and Suppliers.history == there_and_back + all_runs("gala")
  })
}

test "whatever happens to an owner, its change can be settled" (is_freight_refused: Bool) {
  with_desk(() => {
    if is_freight_refused { Suppliers.troubles["run tour/freight"] = :refuses }
    ran = simulate(() => rebook("run tour"))
    expect_truthful_report()
    retry_stuck_changes()
    expect rebook("run gala").exit_code == 0
    expect_all_settled(["tour", "gala"])
    if ran.exit_code is 0 | 1 {
      expect Suppliers.booked.has("tour/meal") == (ran.exit_code == 0)
    }
  })
}

test "whatever happens to a successor, the change can still be settled" (has_freight_left: Bool) {
  with_desk(() => {
    start_tour_until("run tour/freight", if has_freight_left { :acts_and_hangs } else { :hangs })
      .signal(:kill)
    _ = simulate(() => rebook("run gala"))
    retry_stuck_changes()
    expect_all_settled(["tour", "gala"])
    expect Suppliers.booked.has("tour/coach") == has_freight_left
  })
}

data DrawnStep { is_irreversible: Bool, is_fatal: Bool }
type DrawnSteps = List<DrawnStep> where 1 <= it.size <= 5

// The owner dies in the first fatal step, or else in the last.
test "a change of any shape ends as the spec says, wherever its owner dies" (
  drawn: DrawnSteps,
  took_effect: Bool,
) {
  dies_at = drawn.find_where(step => step.is_fatal) else (drawn.size - 1)
  made = if took_effect { dies_at + 1 } else { dies_at }
  var expected = List<Text>()
  if made == drawn.size or drawn[..made].any(step => step.is_irreversible) {
    for at in 0..drawn.size { expected.push("run tour/{at}") }
  } else {
    for at in 0..made { expected.push("run tour/{at}") }
    for at in reverse 0..made { expected.push("undo tour/{at}") }
  }

  with_desk(() => {
    steps = List.filled_by(drawn.size, at => sample_step("tour", "{at}", drawn[at].is_irreversible))
    write_file("tour", json.encode(Plan { id: "tour", musicians: ["Ana"], steps }))
    start_tour_until("run tour/{dies_at}", if took_effect { :acts_and_hangs } else { :hangs })
      .signal(:kill)
    expect rebook("settle").exit_code == 0
    expect Suppliers.history == expected
  })
}
