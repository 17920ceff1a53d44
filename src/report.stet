// The report: each traveler's arrangements, the changes that are still open, and the calls to make.
import io
import shlex
import unicode
import ./change { Change }
import ./plan { Arrangement, name_key }

type Traveler { name: Text, reserved_by: Text? = none, entries: Map<Text, Entry> = Map() }

// What a traveler has of one kind, such as a hotel.
type Entry {
  kind: Text,
  details: Text? = none,
  is_unconfirmed: Bool = false,
  latest_change: Text? = none,
}

const no_details = "nothing on record"

// `changes` are in the order that they began.
pub fn print(changes: [Change]) {
  claim if succeeds { io.printed() == render(changes).bytes }

  io.with_stdout(add => add(render(changes)))
}

fn render(changes: [Change]) -> Text {
  // No phone call is left out, whichever way its change is going.
  claim every change in changes {
    if change.problem is some(problem) { result.contains(phone_call(change, problem)) }
  }

  open = changes.filter(each => not each.is_settled())
  sections: List<Text> = [
    section("Travelers", travelers(changes).map(traveler => traveler.render())),
    section("Unsettled changes", open.map(each => "  {each.plan.id}: {each.status()}\n")),
    section("Phone calls", open.filter_map(each => phone_call(each, try each.problem))),
  ]

  sections.join("\n")
}

// Each item is whole lines, which are indented already.
fn section(title: Str, items: [Text]) -> Text {
  claim every item in items { result.contains(item) }

  "{title}\n{if items.is_empty() { "  none\n" } else { items.join("") }}"
}

// A musician is in one change at a time, so replaying the changes in order gives what they have
// now.
fn travelers(changes: [Change]) -> List<Traveler> {
  var by_key = Map<Text, Traveler>()
  for change in changes {
    for name in change.plan.musicians {
      edit traveler = by_key.get_or_insert(name_key(name), Traveler { name })
      if not change.is_settled() { traveler.reserved_by = change.plan.id }
    }

    for at, step in change.plan.steps {
      arrangement = step.arrangement else continue
      kind = name_key(arrangement.kind)
      for name in change.plan.musicians_of(step) {
        edit traveler = by_key.get(name_key(name)) else panic("a step's musicians are its change's")
        edit entry = traveler.entries.get_or_insert(kind, Entry { kind: arrangement.kind })
        entry.apply(change, at, arrangement)
      }
    }
  }

  by_key.values().sorted_by(traveler => name_key(traveler.name))
}

// Takes in the step at `at`, whose arrangement is of this entry's kind.
fn Entry.apply(edit self, change: Change, at: Int, arrangement: Arrangement) {
  // A second step's `from` is what the first would have made, and that may never have happened.
  if @details is none and @latest_change != change.plan.id { @details = arrangement.from }
  @latest_change = change.plan.id
  if change.position() == at and (change.attempt != :untouched or change.problem is not none) {
    @details = "{arrangement.to}, or else {@details else no_details}"
    @is_unconfirmed = true
  } else if @is_unconfirmed and change.passed.get(at) == :found {
    // It was there before, so it says nothing of the step that's in doubt.
    @details = "{@details else no_details} (already in place: {arrangement.to})"
  } else {
    @details = details_after(change, at, arrangement, @details)
  }
}

fn Entry.text(self) -> Text {
  details = @details else no_details
  if @is_unconfirmed { "UNCONFIRMED: {details}" } else { details }
}

// What a traveler has, given a step that isn't in doubt and what they had before it.
fn details_after(change: Change, at: Int, arrangement: Arrangement, earlier: Text?) -> Text? {
  match change.passed.get(at) {
    some(:made) if change.is_unwinding => "{arrangement.to} (to be undone)"
    some(:made) if not change.is_committed() and not change.is_settled() =>
      "{arrangement.to} (may yet be undone)"
    some(:made | :found) => arrangement.to
    none if not change.is_unwinding => "{earlier else no_details} (planned: {arrangement.to})"
    some(:undone) | none => earlier
  }
}

fn Traveler.render(self) -> Text {
  heading = if @reserved_by is some(id) { "{@name} (reserved by {id})" } else { @name }
  rows: List<List<Text>> = @entries.values().map(entry => [entry.kind, entry.text()])
  "  {heading}\n{unicode.format_table(rows, []).lines().map(row => "    {row}\n").join("")}"
}

fn phone_call(change: Change, problem: Str) -> Text {
  // It says whom to call, and about which step.
  claim result.starts_with(
    "  {change.plan.id}, {change.step().name}: call {change.step().phone else "the supplier"}\n"
  )

  id = change.plan.id
  step = change.step()
  (request, answer) = if change.is_committed() {
    ("to have it put in place, since the change can't be undone", "in-place")
  } else if step.irreversible {
    ("whether it went through, which decides the whole change", "in-place (or not-in-place)")
  } else {
    ("to have it canceled if it went through", "not-in-place")
  }

  // Without `--`, a name that starts with a hyphen would be read as an option.
  separator = if id.starts_with("-") or step.name.starts_with("-") { "-- " } else { "" }
  """
      {id}, {step.name}: call {step.phone else "the supplier"}
        For:  {change.plan.musicians_of(step).join(", ")}
        Why:  {problem} (see logs/{id}.log)
        Ask:  {request}
        Then: rebook --desk FOLDER confirm {separator}{shlex.join([id, step.name])} {answer}

    """
}
