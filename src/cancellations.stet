// The bookings that changes have made and then undone, or are undoing. Later changes may mention
// them, and two rules keep that from bringing them back into the report: `hides_from` and
// `hides_step`.
import ./change { Change }
import ./plan { name_key }
import ./shown_steps { ShownStep }

// A row is found by the `name_key` of its traveler and of its kind.
pub type Cancellations { by_row: Map<(Text, Text), CanceledBookings> = Map() }

// Those of one traveler and kind. A booking's last witness is the number of the last change that
// could have met it while it stood.
pub type CanceledBookings {
  last_witnesses: Map<Text, Int> = Map(),  // By the booking's `name_key`.
  last_witness_of_any: Int? = none,
}

const nothing_canceled = CanceledBookings {}

pub fn Cancellations.new() -> Cancellations { Cancellations {} }

pub fn Cancellations.add_those_of(edit self, change: Change) {
  if not change.is_unwinding { return }

  // Unless it was taken back, it has had its musicians all along.
  last_witness = change.taken_back_after else change.number
  for shown in shown_steps.of(change) {
    // Only its own bookings count. On the way back, a step in doubt is one that's being undone.
    if shown.standing is not :to_be_undone | :in_doubt | :undone { continue }
    (kind, booking) = (name_key(shown.arrangement.kind), name_key(shown.arrangement.to))
    for name in change.plan.musicians_of(shown.step) {
      @by_row.get_or_insert((name_key(name), kind), CanceledBookings {}).add(booking, last_witness)
    }
  }
}

pub fn Cancellations.of_row(self, traveler_key: Str, kind_key: Str) -> read CanceledBookings {
  @by_row.get((traveler_key, kind_key)) else nothing_canceled
}

fn CanceledBookings.add(edit self, booking: Str, last_witness: Int) {
  edit known = @last_witnesses.get_or_insert(booking, last_witness)
  known = max(known, last_witness)
  @last_witness_of_any = max(last_witness, @last_witness_of_any else last_witness)
}

// A `from` that names one of them is ignored, however late its change began, since the change's
// file may have been written before the booking was canceled.
pub fn CanceledBookings.hides_from(self, from: Str) -> Bool { @last_witnesses.has(name_key(from)) }

// A step is ignored if it only tells of how things stood before one of them was taken back. A
// change that isn't undone still counts, unless the step only found that very booking.
pub fn CanceledBookings.hides_step(self, change: Change, shown: ShownStep) -> Bool {
  last_of_any = @last_witness_of_any else return false
  if change.number > last_of_any { return false }
  if change.is_undone() { return true }

  shown.was_found
    and @last_witnesses.get(name_key(shown.arrangement.to)) is some(last_witness)
    and change.number <= last_witness
}
