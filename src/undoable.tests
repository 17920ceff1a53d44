import ./change { Fate }
import ./plan { Arrangement, Label, Plan }
import ./samples { after_fates, reversible_plan, sample_plan, sample_step }

// It found the coach in place, and made a hotel for Ana alone.
fn strike() -> Change {
  var plan = reversible_plan("strike", ["Ana", "Bo"])
  plan.steps[1].musicians = ["Ana"]
  after_fates(2, plan, [:found, :made])
}

// A change of both musicians, whose one step is for this one.
fn one_step(id: Id, musician: Label, kind: Label?) -> Plan {
  var step = sample_step(id, "room")
  step.arrangement = kind.map(named => Arrangement { kind: named, to: "Post" })
  step.musicians = [musician]
  Plan { id, musicians: ["Ana", "Bo"], steps: [step] }
}

fn rests_on_strike(musician: Label, kind: Label?, fate: Fate) -> Bool {
  rests_on(after_fates(3, one_step("gala", musician, kind), [fate]), strike())
}

test rests_on_strike {
  "Ana", "hotel", :made   => true
  "ANA", "Ho tel", :found => true
  "Ana", none, :made      => true
  "Ana", "freight", :made => false
  "Ana", "coach", :made   => false
  "Bo", "hotel", :made    => false
  "Bo", none, :made       => false
}

test "every kind rests on a step with no arrangement" {
  taxi = after_fates(1, one_step("taxi", "Ana", none), [:made])
  expect rests_on(strike(), taxi)
}

test "a change that's earlier, unsettled or undone doesn't rest on another" {
  plan = one_step("gala", "Ana", "hotel")
  var undone = after_fates(3, plan, [:found])
  undone.turn_back("a test")
  other = each(after_fates(1, plan, [:made]), after_fates(3, plan, []), undone)
  expect find([other, strike()], "strike") == strike()
}

test "the changes that rest on it are named, latest first" {
  changes: List<Change> = [
    strike(),
    after_fates(3, one_step("b", "Ana", "hotel"), [:made]),
    after_fates(4, one_step("c", "Bo", "hotel"), [:made]),
    after_fates(5, one_step("a", "Ana", "hotel"), [:found]),
  ]
  expect find(changes, "strike") fails Refusal {
    message: "strike can't be taken back while other changes rest on it: a, b",
  }

  expect find(changes, "d") fails Refusal { message: "there's no change called d" }
}

test "an irreversible step is named once the change is past it" {
  expect find([after_fates(1, sample_plan(), [:made, :made])], "tour").passed.size == 2
  expect find(
    [after_fates(1, sample_plan(), [:made, :made, each(Fate.made, Fate.found)])],
    "tour",
  ) fails Refusal { message: "tour can't be taken back: it's past freight, which is irreversible" }
}
