// Lays out the report: each traveler's arrangements, the open changes, and the calls to make.
import io
import unicode
import ./calls
import ./change { Change }
import ./plan { name_key }
import ./travelers { Traveler }

// `changes` are in the order that they began.
pub fn print(changes: [Change], forgotten: [Change]) {
  claim if succeeds { io.printed() == render(changes, forgotten).bytes }

  io.with_stdout(add => add(render(changes, forgotten)))
}

fn render(changes: [Change], forgotten: [Change] = []) -> Text {
  // No phone call is left out, whichever way its change is going.
  claim every change in changes {
    if change.problem is some(problem) { result.contains(calls.describe(change, problem)) }
  }

  // Nor is any traveler.
  claim every _, traveler in travelers.after_changes(changes, forgotten) {
    result.contains(render_traveler(traveler))
  }

  everyone = travelers.after_changes(changes, forgotten)
  by_name = everyone.values().sorted_by(traveler => name_key(traveler.name))
  open = changes.filter(each => not each.is_settled())
  sections: List<Text> = [
    section("Travelers", by_name.map(traveler => render_traveler(traveler))),
    section("Unsettled changes", open.map(each => "  {each.plan.id}: {each.status()}\n")),
    section("Phone calls", open.filter_map(each => calls.describe(each, try each.problem))),
  ]

  sections.join("\n")
}

// Each item is whole lines, which are indented already.
fn section(title: Str, items: [Text]) -> Text {
  claim every item in items { result.contains(item) }

  "{title}\n{if items.is_empty() { "  none\n" } else { items.join("") }}"
}

fn render_traveler(traveler: Traveler) -> Text {
  heading = if traveler.reserved_by is some(id) {
    "{traveler.name} (reserved by {id})"
  } else {
    traveler.name
  }

  rows: List<List<Text>> = traveler.rows.values().map(row => [row.kind, row.text()])
  "  {heading}\n{unicode.format_table(rows, []).lines().map(row => "    {row}\n").join("")}"
}
