import ./change { Fate }
import ./plan { Arrangement, Label, Plan, Step }
import ./samples { after_fates, after_steps, sample_plan, sample_step }
import ./travelers { no_details }
import ./undoable

test "an empty desk" {
  expect render([]) == "Travelers\n  none\n\nUnsettled changes\n  none\n\nPhone calls\n  none\n"
}

test "a later change replaces an arrangement, and a stuck one needs a call" {
  var gala = after_steps(sample_plan("gala", ["BEN"]), 2)
  gala.note_start()
  gala.note_problem("its check timed out")
  var tour = sample_plan("tour", ["Ben", "Ana"])
  tour.steps[2].musicians = ["Ben"]
  expect render([after_steps(tour, 4), gala]) == """
    Travelers
      Ana
        coach  tour coach
        hotel  tour hotel
        meal   tour meal
      Ben (reserved by gala)
        coach    gala coach (may yet be undone)
        hotel    gala hotel (may yet be undone)
        freight  UNCONFIRMED: gala freight, or else tour freight
        meal     tour meal (planned: gala meal)

    Unsettled changes
      gala: needs a phone call (freight: its check timed out)

    Phone calls
      gala, freight: call 555 0100
        For:  BEN
        Why:  its check timed out (see logs/gala.log)
        Ask:  whether it went through, which decides the whole change
        Then: rebook --desk FOLDER confirm gala freight in-place (or not-in-place)

    """
}

test "a change that's being undone is unsettled, and still has its musicians" {
  var gala = after_steps(sample_plan("gala", ["Ben", "ana"]), 2)
  gala.turn_back("a test")
  expect render([gala]).lines().filter(line => not line.starts_with("    ")) == [
    "Travelers",
    "  ana (reserved by gala)",
    "  Ben (reserved by gala)",
    "",
    "Unsettled changes",
    "  gala: unsettled (undoing hotel)",
    "",
    "Phone calls",
    "  none",
  ]
}

test "undoing a change gives back what the traveler had" {
  var gala = after_steps(sample_plan("gala"), 2)
  gala.turn_back("a test")
  gala.move_on()
  expect render([gala]).contains("coach    gala coach (to be undone)\n    hotel    old hotel\n")

  gala.move_on()
  tour = after_steps(sample_plan(), 4)
  expect render([tour, gala]) == render([tour])
}

// A change that moves Ana to the Adler, and then on to the Post.
fn two_moves() -> Plan {
  var plan = sample_plan()
  plan.steps[0].arrangement = Arrangement { kind: "hotel", to: "Adler" }
  plan.steps[1].arrangement = Arrangement { kind: "Hotel", from: "Adler", to: "Post" }
  plan
}

test "a move that was undone isn't shown because the next step starts from it" {
  var tour = after_steps(two_moves(), each(0, 1, 2))
  tour.turn_back("a test")
  while not tour.is_settled() { tour.move_on() }
  expect render([tour]).starts_with("Travelers\n  Ana\n    hotel    nothing on record\n    freight")

  // The next change may know better.
  expect render([tour, after_steps(sample_plan("gala"), 0)])
    .contains("hotel    old hotel (planned: gala hotel)\n")
}

test "a later step of the same kind doesn't hide a doubt" {
  var tour = after_steps(two_moves(), 0)
  tour.note_start()
  doubt = "hotel    UNCONFIRMED: Adler, or else nothing on record"
  expect render([tour]).contains("{doubt} (planned: Post)\n")

  // The Post turns out to be booked already, and then the Adler's undo is begun.
  tour.move_on()
  tour.move_on()
  tour.turn_back("a test")
  tour.note_start()
  expect render([tour]).contains("{doubt} (already in place: Post)\n")
}

// What the report says to do about a change that's stuck at its current step.
fn call_for(take change: Change) -> Text {
  change.note_problem("no answer")
  render([change]).cut_text("Phone calls\n").1 else panic("the section is missing")
}

test "a change that's being undone has its call listed" {
  var plan = sample_plan("tour", ["Ana", "Ben"])
  plan.steps[1].musicians = ["Ben"]
  plan.steps[1].phone = none
  var tour = after_steps(plan, 2)
  tour.turn_back("a test")
  if each(false, true) { tour.note_start() }
  expect call_for(tour) == """
      tour, hotel: call the supplier
        For:  Ben
        Why:  no answer (see logs/tour.log)
        Ask:  to have it canceled if it went through
        Then: rebook --desk FOLDER confirm tour hotel not-in-place

    """
}

test "a call asks for a step to be made only if its change can't be undone" {
  (at, request, answer) = each(
    (1, "to have it canceled if it went through", "hotel not-in-place"),
    (3, "to have it put in place, since the change can't be undone", "meal in-place"),
  )
  var tour = after_steps(sample_plan(), at)
  tour.note_start()
  expect call_for(tour)
    .ends_with("Ask:  {request}\n    Then: rebook --desk FOLDER confirm tour {answer}\n")
}

type Event = start | succeed | get_stuck | move_on | turn_back

// The hotel's row, once the coach is booked and these have happened.
fn hotel_after(events: [Event]) -> Text {
  var tour = after_steps(sample_plan(), 1)
  for event in events {
    match event {
      :start => tour.note_start()
      :succeed => tour.note_success()
      :get_stuck => tour.note_problem("no answer")
      :move_on => tour.move_on()
      :turn_back => tour.turn_back("a test")
    }
  }

  render([tour]).lines()[3].trim_prefix("    hotel    ")
}

const in_doubt = "UNCONFIRMED: tour hotel, or else old hotel"

test hotel_after {
  []                                         => "old hotel (planned: tour hotel)"
  [:turn_back]                               => "old hotel"
  [:get_stuck]                               => in_doubt
  [:start]                                   => in_doubt
  [:start, :succeed]                         => in_doubt
  [:start, :turn_back]                       => "old hotel"
  [:move_on]                                 => "tour hotel"
  [:move_on, :turn_back]                     => "tour hotel"
  [:start, :move_on]                         => "tour hotel (may yet be undone)"
  [:start, :move_on, :start]                 => "tour hotel (may yet be undone)"
  [:start, :move_on, :move_on]               => "tour hotel"
  [:start, :move_on, :turn_back]             => "tour hotel (to be undone)"
  [:start, :move_on, :turn_back, :get_stuck] => in_doubt
  [:start, :move_on, :turn_back, :start]     => in_doubt
  [:start, :move_on, :turn_back, :start, :succeed] => in_doubt
  [:start, :move_on, :turn_back, :move_on]   => "old hotel"
}

test "a step with no arrangement has no row" {
  var plan = sample_plan()
  for at in 0..3 { plan.steps[at].arrangement = none }
  expect render([after_steps(plan, 4)]).starts_with("Travelers\n  Ana\n    meal  tour meal\n\n")
}

// A finished change that has moved Ana to this hotel, or found her there.
fn hotel_move(number: Int, to: Label, from: Label? = none, fate: Fate = :made) -> Change {
  var step = sample_step("c{number}", "hotel")
  step.arrangement = Arrangement { kind: "hotel", from, to }
  after_fates(number, Plan { id: "c{number}", musicians: ["Ana"], steps: [step] }, [fate])
}

// It has failed or, given the last change before that, been taken back.
fn undone(take change: Change, after: Int? = none) -> Change {
  if after is some(number) { change.take_back(number) } else { change.turn_back("a test") }
  while not change.is_settled() { change.move_on() }
  change
}

fn hotel_row(changes: [Change], forgotten: [Change] = []) -> Text {
  render(changes, forgotten).lines()[2].trim_prefix("    hotel").trim()
}

test "what was said of a booking before it was taken back doesn't bring it back" {
  between = undone(
    each(
      hotel_move(2, "Sacher", from: "Adler"),
      hotel_move(2, "Sacher", from: "the Adler, room 4"),
      hotel_move(2, "Hotel Adler", fate: :found),
    )
  )
  expect hotel_row([undone(hotel_move(1, "Adler"), after: 2), between]) == no_details

  var strike = hotel_move(1, "Adler", from: "Post")
  strike.take_back(2)
  expect hotel_row([strike, between]) == "Adler (to be undone)"
  strike.note_start()
  expect hotel_row([strike, between]) == "UNCONFIRMED: Adler, or else Post"
  strike.move_on()
  expect hotel_row([strike, between]) == "Post"
}

test "a later change counts, except for a `from` that names what was taken back" {
  strike = undone(hotel_move(1, "Adler"), after: 1)
  expect hotel_row([strike, hotel_move(2, "Adler")]) == "Adler"
  expect hotel_row([strike, undone(hotel_move(2, "Adler", fate: :found))]) == "Adler"
  expect hotel_row([strike, undone(hotel_move(2, "Sacher", from: "Post"))]) == "Post"
  expect hotel_row([strike, undone(hotel_move(2, "Sacher", from: "ADLER"))]) == no_details
}

test "a change that's taken back first doesn't shorten what an earlier one ignores" {
  changes: List<Change> = [
    undone(hotel_move(1, "Adler"), after: 3),
    undone(hotel_move(2, "Sacher", from: "Adler"), after: 2),
    undone(hotel_move(3, "Adler", fate: :found)),
    undone(hotel_move(4, "Post", from: "Sacher")),
  ]
  expect hotel_row(changes) == no_details
}

test "a row that a change only found isn't taken back with it" {
  strike = undone(hotel_move(1, "Adler", fate: :found), after: 2)
  expect hotel_row([strike]) == "Adler"
  expect hotel_row([strike, undone(hotel_move(2, "Post", fate: :found))]) == "Post"
}

test "a change that found its own booking doesn't bring it back" {
  found: Label = each("Adler", "Post")
  var plan = two_moves()
  plan.steps[1].arrangement = Arrangement { kind: "hotel", to: found }
  var tour = after_steps(plan, 1)
  tour.move_on()
  expect hotel_row([undone(tour, after: 1)]) == if found == "Post" { "Post" } else { no_details }
}

// Ana's step has booked the 10:00 coach, and a second step, for this musician, has found it.
fn shared_coach(finder: Label) -> Change {
  var plan = sample_plan("tour", ["Ana", "Bo"])
  plan.steps[0].arrangement = Arrangement { kind: "coach", from: "08:00", to: "10:00" }
  plan.steps[1].arrangement = Arrangement { kind: "coach", from: "08:00", to: "10:00" }
  (plan.steps[0].musicians, plan.steps[1].musicians) = (["Ana"], [finder])
  var tour = after_steps(plan, 1)
  tour.move_on()
  tour
}

fn coach_rows(changes: [Change], forgotten: [Change] = []) -> List<Text> {
  render(changes, forgotten)
    .lines()
    .filter_map(line => copy (try line.strip_prefix("    coach")).trim())
}

test "a step that found its own change's booking is shown like the step that made it" {
  (finder, count): (Label, Int) = each(("Bo", 2), ("Ana", 1))
  var tour = shared_coach(finder)
  if each(false, true) { tour.take_back(1) } else { tour.turn_back("a test") }
  expect coach_rows([tour]) == List.filled(count, "10:00 (to be undone)")
  tour.note_start()
  expect coach_rows([tour]) == List.filled(count, "UNCONFIRMED: 10:00, or else 08:00")
  tour.move_on()
  expect coach_rows([tour]) == List.filled(count, "08:00")
}

test "a step that found what two had made follows whichever is undone next" {
  var plan = copy shared_coach("Bo").plan
  plan.steps.insert(0, plan.steps[0])
  var tour = after_steps(plan, 2)
  tour.move_on()
  tour.turn_back("a test")
  while not tour.is_settled() {
    expect coach_rows([tour])[1] == "10:00 (to be undone)"
    tour.note_start()
    expect coach_rows([tour])[1] == "UNCONFIRMED: 10:00, or else 08:00"
    tour.move_on()
  }
}

test "a later change doesn't bring back a shared booking, but its own is still shown" {
  (to, fate, after, shown): (Label, Fate, Int, Text) = each(
    ("10:00", Fate.found, 2, no_details),
    ("10:00", Fate.found, 1, "10:00"),
    ("12:00", Fate.found, 2, "12:00"),
    ("12:00", Fate.made, 2, "12:00"),
  )
  var plan = copy shared_coach("Bo").plan
  plan.steps[1].arrangement = Arrangement { kind: "coach", from: "10:00", to }
  var later = after_fates(2, Plan { id: "gala", musicians: ["Bo"], steps: [plan.steps[1]] }, [fate])
  if after == 1 and each(false, true) { later = undone(later) }
  expect coach_rows([later], [undone(shared_coach("Bo"), after)]) == [shown]
}

test "a step isn't shown like one of another kind" {
  var plan = copy shared_coach("Bo").plan
  plan.steps[0].arrangement = Arrangement { kind: "train", to: "10:00" }
  var tour = after_steps(plan, 1)
  tour.move_on()
  expect coach_rows([undone(tour)]) == ["10:00"]
}

test "a `from` doesn't bring back a booking that was undone, whatever the reason" {
  first = undone(hotel_move(1, "Adler"), after: each(none, 1))
  second = undone(hotel_move(2, "Sacher", from: "Adler"))
  expect hotel_row([first, second]) == no_details and hotel_row([second], [first]) == no_details
}

test "forgetting a change doesn't bring back its booking under another name" {
  first = undone(hotel_move(1, "Adler"), after: 2)
  second = undone(hotel_move(2, "Room 4", fate: :found))
  expect hotel_row([second], [first]) == no_details
}

// The row that one undone change leaves, if change 2's Adler was taken back after change 3.
fn row_after_forgetting(number: Int, to: Label, from: Label?, fate: Fate) -> Text {
  strike = undone(hotel_move(2, "The Adler", from: "Krone"), after: 3)
  hotel_row([undone(hotel_move(number, to, from, fate))], [strike])
}

test row_after_forgetting {
  3, "Sacher", "THE ADLER", :made         => no_details
  3, "Sacher", "the Adler, room 4", :made => no_details
  3, "Adler", none, :found                => no_details
  3, "The Adler", "Post", :found          => no_details
  4, "Sacher", "The Adler", :made         => no_details
  1, "Sacher", "The Adler", :made         => "The Adler"
  1, "The Adler", none, :found            => "The Adler"
  3, "Sacher", "Post", :made              => no_details
  3, "Sacher", none, :found               => no_details
  4, "Sacher", "Post", :made              => "Post"
  4, "Sacher", none, :found               => "Sacher"
  3, "Sacher", none, :made                => no_details
  4, "The Adler", none, :found            => "The Adler"
}

test "a forgotten change leaves no trace, unless it undid its own booking for that row" {
  var plan = copy hotel_move(1, "Adler").plan
  how = each("failed", "found", "another traveler", "another kind")
  if how == "another traveler" { plan.musicians = ["Bo"] }
  if how == "another kind" {
    plan.steps[0].arrangement = Arrangement { kind: "meal", to: "Adler" }
  }

  strike = if how == "found" { hotel_move(1, "Adler", fate: :found) } else { after_steps(plan, 1) }
  later = undone(each(hotel_move(2, "Post", from: "Adler"), hotel_move(2, "Adler", fate: :found)))
  is_from_canceled = how == "failed" and later.passed == [:undone]
  expect render([later], [undone(strike, after: if how == "failed" { none } else { 2 })])
    == render([if is_from_canceled { undone(hotel_move(2, "Post")) } else { later }])
}

type House = adler | post | sacher

type Request =
  | move(to: House, from: House, fails_later: Bool, uses_nicknames: Bool)
  | undo(Place)
  | forget(Place)

type Place = Int where 0 <= it <= 3
type Requests = List<Request> where 3 <= it.size <= 12

fn nickname(house: Str) -> Label { "Room {house.size}" }

// `booked` is what the hotels really have. A `from` is true, or names a booking that there once
// was. A change that fails may have another name for a booking that it meets.
test "through any moves and undos, no needed booking is lost, and none that's gone is shown" (
  requests: Requests,
) {
  var changes = List<Change>(), forgotten = List<Change>(), booked = List<Text>()
  var ever_booked = Set<Text>()
  for request in requests {
    newest = changes.size + forgotten.size
    match request {
      :move(to, from, fails_later, uses_nicknames) => {
        [to_name, from_name] = [to, from].map(house => {
          is_renamed = fails_later and uses_nicknames and booked.has(house.name)
          if is_renamed { nickname(house.name) } else { house.name }
        }) else panic("there are two")

        change = hotel_move(
          newest + 1,
          to_name,
          from: if ever_booked.has(from.name) { from_name } else { none },
          fate: if booked.has(to.name) { :found } else { :made },
        )
        ever_booked.add(to.name)
        changes.push(if fails_later { undone(change) } else { change })
        if not fails_later { booked.push_unique(to.name) }
      }
      :undo(back) => {
        change = undoable.find(changes, "c{max(newest - back, 0)}") catch _ { continue }
        if change.is_undone() { continue }
        if change.passed == [:made] { booked.retain(house => house != house_of(change)) }
        at = changes.find(change) else panic("it was found among them")
        changes[at] = undone(change, after: changes[changes.size - 1].number)
      }
      :forget(back) => {
        at = changes.find_last_where(each => each.is_undone() and each.number <= newest - back)
          else continue
        forgotten.push(changes.remove(at))
      }
    }

    if changes.is_empty() { continue }
    standing = changes.filter(each => each.is_finished())
    expect standing.all(each => booked.has(house_of(each)))
    row = hotel_row(changes, forgotten)
    expect if standing.is_empty() {
      row == no_details
    } else {
      booked.any(house => row == house or row == nickname(house))
    }
  }
}

fn house_of(change: Change) -> Text {
  change.plan.steps[0].arrangement?.to else panic("a move has an arrangement")
}

type Party = ana | bo | both
data Stay { party: Party, house: House, is_in_capitals: Bool }
type Stays = List<Stay> where 2 <= it.size <= 6

fn Party.names(self) -> List<Label> {
  match self {
    :ana => ["Ana"]
    :bo => ["Bo"]
    :both => ["Ana", "Bo"]
  }
}

// A finished change with a step for each stay, which books its house unless that's booked already.
fn book_stays(number: Int, stays: [Stay], edit booked: List<House>) -> Change {
  steps = List.filled_by(stays.size, at => {
    stay = stays[at]
    to = if stay.is_in_capitals { stay.house.name.upper_ascii() } else { stay.house.name }
    Step {
      ..sample_step("c{number}", "{at}"),
      arrangement: Arrangement { kind: "hotel", to },
      musicians: stay.party.names(),
    }
  })

  var change = Change.new(number, Plan { id: "c{number}", musicians: ["Ana", "Bo"], steps })
  for stay in stays {
    if not booked.has(stay.house) { change.note_start() }
    booked.push_unique(stay.house)
    change.move_on()
  }

  change
}

fn hotel_of(name: Str, changes: [Change], forgotten: [Change] = []) -> Text {
  traveler = travelers.after_changes(changes, forgotten).get(name_key(name)) else return no_details
  traveler.rows.get("hotel")?.text() else no_details
}

// The Post was booked before the change began, so it's the one house that stays.
test "whoever shares a change's bookings, none is shown as certain on the way back" (
  stays: Stays,
  is_taken_back: Bool,
) {
  var booked: List<House> = [:post]
  var change = book_stays(1, stays, edit booked)
  if is_taken_back { change.take_back(1) } else { change.turn_back("a test") }
  name: Label = each("Ana", "Bo")
  own = stays.filter(stay => stay.party.names().has(name)).map(stay => stay.house)
  while change.position() is some(at) {
    row = hotel_of(name, [change]).lower_ascii()
    expect row is "post" | "nothing on record"
      or booked.any(house => house != :post and row == "{house.name} (to be undone)")

    change.note_start()
    expect hotel_of(name, [change]).starts_with("UNCONFIRMED: ") == own.has(stays[at].house)
    booked.retain(house => house != stays[at].house)
    change.move_on()
  }

  expect hotel_of(name, [change]).lower_ascii() == if own.has(:post) { "post" } else { no_details }
}
