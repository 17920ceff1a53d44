// Works out what each traveler has, from the records of their changes.
import ./cancellations { CanceledBookings, Cancellations }
import ./change { Change }
import ./plan { Label, name_key }
import ./shown_steps { ShownStep, is_in_doubt, is_source_of_doubt }

// Travelers and their rows are found by `name_key`.
pub type Travelers = Map<Text, Traveler>
pub data Traveler { name: Text, reserved_by: Text? = none, rows: Map<Text, Row> = Map() }

// What a traveler has of one kind, such as a hotel.
pub type Row {
  pub readonly kind: Text,
  details: Text? = none,
  is_unconfirmed: Bool = false,
  from_offered_by: Text? = none,  // The last change that had a chance to say what the traveler had.
}

pub const no_details = "nothing on record"

// A musician is in one change at a time, so replaying the changes in order gives what they have
// now.
pub fn after_changes(changes: [Change], forgotten: [Change]) -> Travelers {
  // A step that's in doubt is marked for everyone whom it's for, whatever comes after it.
  claim every change in changes {
    every at in 0..change.plan.steps.size { marks_doubt(result, change, at) }
  }

  forgotten_in_order = forgotten.sorted_by(each => each.number)
  var forgotten_to_come = forgotten_in_order[..]
  var everyone = Map<Text, Traveler>(), cancellations = Cancellations.new()
  for change in changes {
    // A forgotten change isn't shown, but what it canceled counts for those that began after it.
    count_before = forgotten_to_come.partition_point(each => each.number < change.number)
    for each in forgotten_to_come[..count_before] { cancellations.add_those_of(each) }
    forgotten_to_come = forgotten_to_come[count_before..]

    replay(edit everyone, change, cancellations)
    cancellations.add_those_of(change)
  }

  everyone
}

fn replay(edit everyone: Travelers, change: Change, cancellations: Cancellations) {
  claim keeps_marks(old everyone, everyone)
  claim every at in 0..change.plan.steps.size { marks_doubt(everyone, change, at) }

  for name in change.plan.musicians {
    invariant keeps_marks(old everyone, everyone)

    edit traveler = everyone.get_or_insert(name_key(name), Traveler { name })
    if not change.is_settled() { traveler.reserved_by = change.plan.id }
  }

  for shown in shown_steps.of(change) { replay_step(edit everyone, change, shown, cancellations) }
}

fn replay_step(
  edit everyone: Travelers,
  change: Change,
  shown: ShownStep,
  cancellations: Cancellations,
) {
  claim keeps_marks(old everyone, everyone)
  claim if is_source_of_doubt(change, shown) {
    every name in (shown.step.musicians else change.plan.musicians) {
      is_marked(everyone, name_key(name), name_key(shown.arrangement.kind))
    }
  }

  kind = name_key(shown.arrangement.kind)
  names = change.plan.musicians_of(shown.step)
  for count, name in names {
    invariant keeps_marks(old everyone, everyone)
    invariant if is_source_of_doubt(change, shown) {
      every earlier in names[..count] { is_marked(everyone, name_key(earlier), kind) }
    }

    key = name_key(name)
    edit traveler = everyone.get(key) else panic("a step's musicians are its change's")
    edit row = traveler.rows.get_or_insert_by(kind, () => Row { kind: shown.arrangement.kind })
    canceled = cancellations.of_row(key, kind)
    if canceled.hides_step(change, shown) { continue }

    row.start_from(shown.arrangement.from, change.plan.id, canceled)
    row.add_step(shown)
  }
}

// Takes a step's `from` as what the traveler had, if nothing better is known.
fn Row.start_from(edit self, from: Label?, change_id: Str, canceled: CanceledBookings) {
  claim @is_unconfirmed == old @is_unconfirmed

  if @details is not none { return }

  // A second step's `from` is what the first would have made, and that may never have happened.
  if @from_offered_by == change_id { return }
  @from_offered_by = change_id
  if from is some(had) and not canceled.hides_from(had) { @details = had }
}

fn Row.add_step(edit self, shown: ShownStep) {
  claim @is_unconfirmed == (old @is_unconfirmed or shown.standing == :in_doubt)

  if shown.was_found and @is_unconfirmed {
    @mention_beside_doubt(shown)
  } else {
    @details = details_after(shown, @details)
    if shown.standing == :in_doubt { @is_unconfirmed = true }
  }
}

// A booking that was there before says nothing of the one that's in doubt, so it doesn't replace
// it.
fn Row.mention_beside_doubt(edit self, found: ShownStep) {
  if found.standing == :in_doubt { return }  // It's the very booking that the row doubts.
  booking = details_after(found, none) else return
  @details = "{@details else no_details} (already in place: {booking})"
}

// What a traveler has after this step, given what they had before it.
fn details_after(shown: ShownStep, earlier: Text?) -> Text? {
  to = shown.arrangement.to
  match shown.standing {
    :planned => "{earlier else no_details} (planned: {to})"
    :in_doubt => "{to}, or else {earlier else no_details}"
    :may_be_undone => "{to} (may yet be undone)"
    :in_place => to
    :to_be_undone => "{to} (to be undone)"
    :undone | :never_made => earlier
  }
}

pub fn Row.text(self) -> Text {
  claim if @is_unconfirmed { result.starts_with("UNCONFIRMED: ") }

  details = @details else no_details
  if @is_unconfirmed { "UNCONFIRMED: {details}" } else { details }
}

spec fn marks_doubt(everyone: Travelers, change: Change, at: Int) -> Bool {
  if is_in_doubt(change, at) and change.plan.steps[at].arrangement is some(arrangement) {
    every name in (change.plan.steps[at].musicians else change.plan.musicians) {
      is_marked(everyone, name_key(name), name_key(arrangement.kind))
    }
  } else {
    true
  }
}

spec fn keeps_marks(was: Travelers, now: Travelers) -> Bool {
  every name: Text {
    every kind: Text {
      if is_marked(was, name, kind) { is_marked(now, name, kind) }
    }
  }
}

spec fn is_marked(everyone: Travelers, name: Text, kind: Text) -> Bool {
  everyone.get(name) is some(traveler)
    and traveler.rows.get(kind) is some(row)
    and row.is_unconfirmed
}
