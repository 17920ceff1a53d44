// Works out what each traveler has, from the records of their changes.
import ./cancellations { CanceledBookings, Cancellations }
import ./change { Change }
import ./plan { Arrangement, name_key }

// Travelers and their entries are found by `name_key`.
pub type Travelers = Map<Text, Traveler>
pub data Traveler { name: Text, reserved_by: Text? = none, entries: Map<Text, Entry> = Map() }

// What a traveler has of one kind, such as a hotel.
pub type Entry {
  pub readonly kind: Text,
  details: Text? = none,
  is_unconfirmed: Bool = false,
  latest_change: Text? = none,
}

pub const no_details = "nothing on record"

// A musician is in one change at a time, so replaying the changes in order gives what they have
// now.
pub fn after_changes(changes: [Change], forgotten: [Change]) -> Travelers {
  // A step that's in doubt is marked for everyone whom it's for, whatever comes after it.
  claim every change in changes {
    every at in 0..change.plan.steps.size { marks_doubt(result, change, at) }
  }

  forgotten_in_order = forgotten.sorted_by(each => each.number)
  var forgotten_to_come = forgotten_in_order[..]
  var everyone = Map<Text, Traveler>(), cancellations = Cancellations.new()
  for change in changes {
    // A forgotten change isn't shown, but what it canceled counts for those that began after it.
    count_before = forgotten_to_come.partition_point(each => each.number < change.number)
    for each in forgotten_to_come[..count_before] { cancellations.add_those_of(each) }
    forgotten_to_come = forgotten_to_come[count_before..]

    replay(edit everyone, change, cancellations)
    cancellations.add_those_of(change)
  }

  everyone
}

fn replay(edit everyone: Travelers, change: Change, cancellations: Cancellations) {
  claim keeps_marks(old everyone, everyone)
  claim every at in 0..change.plan.steps.size { marks_doubt(everyone, change, at) }

  for name in change.plan.musicians {
    invariant keeps_marks(old everyone, everyone)

    edit traveler = everyone.get_or_insert(name_key(name), Traveler { name })
    if not change.is_settled() { traveler.reserved_by = change.plan.id }
  }

  for at, origin in origins(change) {
    replay_step(edit everyone, change, at, origin, cancellations)
  }
}

// For each step, the position of the one that it's shown like. That's its own, unless the change
// has turned back, and the step only found what an earlier one had made. If several had, it's the
// last of those that still stand.
pub fn origins(change: Change) -> List<Int> {
  claim result.size == change.plan.steps.size
  claim every at, origin in result { origin == at or change.passed.get(at) == :found }

  var positions = List.filled_by(change.plan.steps.size, at => at)
  if not change.is_unwinding { return positions }

  var makers = Map<(Text, Text), Int>()
  for at, fate in change.passed {
    arrangement = change.plan.steps[at].arrangement else continue
    booking = (name_key(arrangement.kind), name_key(arrangement.to))
    if fate == :found {
      positions[at] = makers.get(booking) else at
    } else if fate == :made or not makers.has(booking) {
      makers[booking] = at
    }
  }

  positions
}

fn replay_step(
  edit everyone: Travelers,
  change: Change,
  at: Int,
  origin: Int,
  cancellations: Cancellations,
) {
  proved require origin == at or change.passed.get(at) == :found
  claim keeps_marks(old everyone, everyone)
  claim marks_doubt(everyone, change, at)

  step = change.plan.steps[at]
  arrangement = step.arrangement else return
  kind = name_key(arrangement.kind)
  names = change.plan.musicians_of(step)
  for count, name in names {
    invariant keeps_marks(old everyone, everyone)
    invariant if is_in_doubt(change, at) {
      every earlier in names[..count] { is_marked(everyone, name_key(earlier), kind) }
    }

    key = name_key(name)
    edit traveler = everyone.get(key) else panic("a step's musicians are its change's")
    edit entry = traveler.entries.get_or_insert_by(kind, () => Entry { kind: arrangement.kind })
    canceled = cancellations.of_row(key, kind)
    if not canceled.hides_step(change, at, arrangement) {
      entry.apply(change, at, origin, arrangement, canceled)
    }
  }
}

spec fn marks_doubt(everyone: Travelers, change: Change, at: Int) -> Bool {
  if is_in_doubt(change, at) and change.plan.steps[at].arrangement is some(arrangement) {
    every name in (change.plan.steps[at].musicians else change.plan.musicians) {
      is_marked(everyone, name_key(name), name_key(arrangement.kind))
    }
  } else {
    true
  }
}

spec fn keeps_marks(was: Travelers, now: Travelers) -> Bool {
  every name: Text {
    every kind: Text {
      if is_marked(was, name, kind) { is_marked(now, name, kind) }
    }
  }
}

// Whether the change is at this step, and either its command or its undo may have run with no check
// to confirm it, or it needs a phone call.
spec fn is_in_doubt(change: Change, at: Int) -> Bool {
  is_current = if change.is_unwinding {
    change.passed.get(at) == :made
      and every later in (at + 1)..change.passed.size { change.passed[later] != :made }
  } else {
    at == change.passed.size and at < change.plan.steps.size
  }

  is_current and (change.attempt is :started | :reported or change.problem is not none)
}

spec fn is_marked(everyone: Travelers, name: Text, kind: Text) -> Bool {
  everyone.get(name) is some(traveler)
    and traveler.entries.get(kind) is some(entry)
    and entry.is_unconfirmed
}

// Takes in the step at `at`, whose arrangement is of this entry's kind. It's shown like the one at
// `origin`.
fn Entry.apply(
  edit self,
  change: Change,
  at: Int,
  origin: Int,
  arrangement: Arrangement,
  canceled: CanceledBookings,
) {
  claim @is_unconfirmed == (old @is_unconfirmed or is_in_doubt(change, origin))

  // A second step's `from` is what the first would have made, and that may never have happened.
  if @details is none and @latest_change != change.plan.id {
    if arrangement.from is some(from) and not canceled.hides_from(from) { @details = from }
  }

  @latest_change = change.plan.id
  was_found = change.passed.get(at) == :found
  if change.position() == origin and (change.attempt != :untouched or change.problem is not none) {
    if was_found and @is_unconfirmed { return }  // The row has this doubt already.
    @details = "{arrangement.to}, or else {@details else no_details}"
    @is_unconfirmed = true
  } else if was_found and @is_unconfirmed {
    // It was there before, so it says nothing of the step that's in doubt.
    found = details_after(change, origin, arrangement, none) else return
    @details = "{@details else no_details} (already in place: {found})"
  } else {
    @details = details_after(change, origin, arrangement, @details)
  }
}

pub fn Entry.text(self) -> Text {
  claim if @is_unconfirmed { result.starts_with("UNCONFIRMED: ") }

  details = @details else no_details
  if @is_unconfirmed { "UNCONFIRMED: {details}" } else { details }
}

// What a traveler has, given a step that isn't in doubt and what they had before it.
fn details_after(change: Change, at: Int, arrangement: Arrangement, earlier: Text?) -> Text? {
  match change.passed.get(at) {
    some(:made) if change.is_unwinding => "{arrangement.to} (to be undone)"
    some(:made) if not change.is_committed() and not change.is_settled() =>
      "{arrangement.to} (may yet be undone)"
    some(:made | :found) => arrangement.to
    none if not change.is_unwinding => "{earlier else no_details} (planned: {arrangement.to})"
    some(:undone) | none => earlier
  }
}
