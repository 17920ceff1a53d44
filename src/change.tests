import ./samples { after_steps, sample_plan }

fn move_after_starting(at: Int, finding: Finding, has_failed: Bool) -> Move {
  var change = after_steps(sample_plan(), at)
  change.note_start()
  change.next_move(finding, has_failed)
}

// Step 2 is the irreversible one.
test move_after_starting {
  1, :not_in_place, true  => :turn_back
  1, :in_place, true      => :move_on
  2, :not_in_place, false => :turn_back
  2, :unknown, false      => :phone
  2, :in_place, false     => :move_on
  3, :not_in_place, false => :run_command
  3, :not_in_place, true  => :phone
}

test "a broken check stops a step from being begun" {
  expect after_steps(sample_plan(), 2).next_move(:unknown, false) == :turn_back
  expect after_steps(sample_plan(), 3).next_move(:unknown, false) == :phone
}

test "a command that said it worked is neither repeated nor given up on" {
  var change = after_steps(sample_plan(), each(0..4))
  change.note_start()
  change.note_success()
  expect change.next_move(:not_in_place, false) == :phone
}

test "only its owner takes a change as far as the irreversible step" {
  expect [0, 1, 2, 3, 4].filter(count => after_steps(sample_plan(), count).can_stop_before_step())
    == [0, 1, 2]
}

test "unwinding skips a step that was in place already" {
  var change = after_steps(sample_plan(), 1)
  change.move_on()
  change.turn_back("a test")
  expect change.step().name == "coach"
  change.move_on()
  expect change.is_settled() and change.passed == [:undone, :found]
}

test "a person's word is enough for the last step of a change that has no irreversible one" {
  var plan = sample_plan()
  plan.steps = copy plan.steps[..2]
  var change = Change.new(1, plan)
  change.move_on()
  change.note_start()
  change.accept_word(is_in_place: true)
  expect change.status() == "finished"
}

test "a record is still read if two of its names have come to be the same" {
  saved = json.encode(Change.new(1, sample_plan("tour", ["Ana", "Ben"])))
  expect json.decode_saved<Change>(saved.replace("Ben", "ANA")).plan.musicians == ["Ana", "ANA"]
}

test "a record is still read if a musician in it has nothing visible" {
  saved = json.encode(Change.new(1, sample_plan("tour", ["Ana", "\u{200b}"])))
  expect json.decode_saved<Change>(saved).plan.musicians == ["Ana", "\u{200b}"]
}

test "a record that breaks the rules isn't read" {
  saved = json.encode(after_steps(sample_plan(), 3))
  expect json.decode_saved<Change>(saved) == after_steps(sample_plan(), 3)
  expect json.decode_saved<Change>(saved.replace(`ing":false`, `ing":true`)) fails _
  expect json.decode_saved<Change>(saved.replace(`"made"`, `"made","made"`)) fails _
}
