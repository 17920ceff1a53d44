import ./plan { Plan }
import ./samples { sample_plan }

fn after_steps(plan: Plan, count: Int) -> Change {
  var change = Change.new(1, plan)
  for _ in 0..count {
    change.note_start()
    change.move_on()
  }

  change
}

test "an empty desk" {
  expect render([]) == "Travelers\n  none\n\nUnsettled changes\n  none\n\nPhone calls\n  none\n"
}

test "a later change replaces an arrangement, and a stuck one needs a call" {
  var gala = after_steps(sample_plan("gala", ["BEN"]), 2)
  gala.note_start()
  gala.note_problem("its check timed out")
  var tour = sample_plan("tour", ["Ben", "Ana"])
  tour.steps[2].musicians = ["Ben"]
  expect render([after_steps(tour, 4), gala]) == """
    Travelers
      Ana
        coach  tour coach
        hotel  tour hotel
        meal   tour meal
      Ben (reserved by gala)
        coach    gala coach (may yet be undone)
        hotel    gala hotel (may yet be undone)
        freight  UNCONFIRMED: gala freight, or else tour freight
        meal     tour meal (planned: gala meal)

    Unsettled changes
      gala: needs a phone call (freight: its check timed out)

    Phone calls
      gala, freight: call 555 0100
        For:  BEN
        Why:  its check timed out (see logs/gala.log)
        Ask:  whether it went through, which decides the whole change
        Then: rebook --desk FOLDER confirm gala freight in-place (or not-in-place)

    """
}

test "undoing a change gives back what the traveler had" {
  var gala = after_steps(sample_plan("gala"), 2)
  gala.turn_back("a test")
  gala.move_on()
  expect render([gala]).contains("coach    gala coach (to be undone)\n    hotel    old hotel\n")

  gala.move_on()
  tour = after_steps(sample_plan(), 4)
  expect render([tour, gala]) == render([tour])
}
