import system { FakeDisk }
import tasks
import ./samples { reversible_plan, sample_plan }

with Fs, Disk, FileInfo, FileControl = FakeDisk.new()

fn new_desk() -> Desk {
  io.make_folders("desk")
  Desk.open("desk")
}

test "a desk isn't made by naming it" {
  expect Desk.open("dsek") fails io.Error { reason: :missing, .. }
}

test "a claim outlives its owner, and ends when the change is settled" {
  desk = new_desk()
  expect desk.admit(sample_plan("z", ["Ana", "Ben"])) is :admitted(_, _)
  expect desk.admit(sample_plan("b", ["Cy", "BEN"])) is :blocked(:claims([first]))
    and first.number == 1
  expect desk.admit(sample_plan("c", ["Cy"])) is :admitted(_, _)

  (hold, found) = desk.take_over(desk.read("z")) else panic("its owner is gone")
  var change = copy found
  change.turn_back("a test")
  desk.save(hold, change)
  expect desk.admit(sample_plan("b", ["BEN"])) is :admitted(_, _)
  expect desk.admit(sample_plan("z", ["Di"])) is :known(_)
  expect desk.changes().map(each => each.plan.id) == ["z", "c", "b"]
}

test "a living owner's change can't be taken over" {
  desk = new_desk()
  _admission = desk.admit(sample_plan())
  expect desk.take_over(desk.read("tour")) is none
}

test "a damaged record keeps everyone out" {
  desk = new_desk()
  io.save("desk/changes/old.json", each("", json.encode(Change.new(1, sample_plan("x")))))
  expect desk.admit(sample_plan()) fails Damaged { file: "changes/old.json", .. }
}

test "a record whose number can't be followed is damaged" {
  desk = new_desk()
  io.save("desk/changes/old.json", json.encode(Change.new(Int.max_value(), sample_plan("old"))))
  expect desk.admit(sample_plan("tour", ["Ben"])) fails Damaged { file: "changes/old.json", .. }
}

test "records aren't listed while one is being saved" {
  desk = new_desk()
  :admitted(hold, change) = desk.admit(sample_plan()) else panic("the desk is empty")
  is_saving = each(false, true)
  _lock = desk.lock(shared: is_saving)
  expect tasks.limit_waits(1s, () => if is_saving {
    _ = desk.changes()
  } else {
    desk.save(hold, change)
  }) fails io.Error { reason: :busy, .. }
}

test "a finished change isn't taken back until its owner has let go" {
  desk = new_desk()
  if desk.admit(reversible_plan()) is :admitted(hold, admitted) {
    var change = copy admitted
    while not change.is_settled() { change.move_on() }
    desk.save(hold, change)
    expect desk.take_back(desk.read("tour")) is :blocked(_, :held_lock)
      and not desk.wait_for_release("tour", 1s)
  }

  expect desk.wait_for_release("tour", 1s) and desk.take_back(desk.read("tour")) is :begun(_, _)
}

// Admits the tour, which is undone at once.
fn Desk.fail_tour(self) -> Change {
  :admitted(hold, admitted) = @admit(sample_plan()) else panic("its id and musicians are free")
  var change = copy admitted
  change.turn_back("a test")
  @save(hold, change)
  change
}

test "a forgotten change's number is never used again" {
  desk = new_desk()
  for number in 1..=11 {
    expect desk.fail_tour().number == number
    desk.forget("tour")
  }
}

test "a record among the forgotten is damaged if it's another's, or isn't undone" {
  desk = new_desk()
  undone = desk.fail_tour()
  desk.forget("tour")
  saved = each("", json.encode(undone), json.encode(Change.new(2, sample_plan())))
  io.save("desk/forgotten/tour.2.json", saved)
  expect desk.admit(sample_plan()) fails Damaged { file: "forgotten/tour.2.json", .. }
}

test "whoever saw a change before it was forgotten isn't handed a new one with its id" {
  desk = new_desk()
  seen = desk.fail_tour()
  desk.forget("tour")
  if each(false, true) { expect desk.admit(sample_plan()) is :admitted(_, _) }
  expect desk.take_over(seen) is some((_, found)) and found == seen
  expect desk.take_back(seen) is :undone(found) and found == seen
  expect not io.exists("desk/changes/tour.off")
}
