const sample = `
  {
    "id": "vienna-2",
    "musicians": ["Ana Ruiz", "Ben"],
    "steps": [
      {"name": "coach", "run": "book", "check": "ask", "undo": "cancel", "timeout_seconds": 30,
       "arrangement": {"kind": "coach", "from": "09:00", "to": "14:00"}, "phone": "555 0100"},
      {"name": "freight", "run": "ship", "check": "ask", "irreversible": true, "musicians": ["ben"]},
      {"name": "hotel", "run": "move", "check": "ask"}
    ]
  }
  `

// Why the sample is refused once `part` is replaced.
fn refusal(part: Str, replacement: Str) -> Text {
  _ = parse(sample.replace(part, replacement)) catch e { return "{e}" }
  "accepted"
}

test "a change is read with all of its parts" {
  plan = parse(sample)
  expect plan.steps.map(step => step.irreversible) == [false, true, false]
  expect plan.steps[0].arrangement == Arrangement { kind: "coach", from: "09:00", to: "14:00" }
  expect plan.musicians_of(plan.steps[0]) == ["Ana Ruiz", "Ben"]
  expect plan.musicians_of(plan.steps[1]) == ["ben"]
}

test "a change that couldn't be unwound is refused" {
  expect refusal(`"undo": "cancel",`, "").contains("needs an undo command")
  expect refusal(`"irreversible": true,`, "").contains("needs an undo command")
  expect refusal(`"run": "ship"`, `"run": "ship", "undo": "x"`).contains("can't have an undo")
  expect refusal("irreversible", "irreversable").contains("irreversable")
}

test "names and commands have to make sense" {
  expect refusal("vienna-2", each("", "../x", "Vienna", "a.b")).contains("lower-case letters")
  expect refusal("Ana Ruiz", " BEN ").contains("each listed once")
  expect refusal("Ana Ruiz", each(" ", `a\nb`, `a\tb`, `\u001b[2J`)).contains("one line of text")
  expect refusal(`["Ana Ruiz", "Ben"]`, "[]").contains("at least one musician")
  expect refusal(`["ben"]`, each(`["Cy"]`, "[]")).contains("some of the change's")
  expect refusal(`["ben"]`, `["ben", "Ben"]`).contains("each listed once")
  expect refusal(`"hotel"`, `"coach"`).contains("its own name")
  expect refusal("move", each(" ", `a\u0000`)).contains("must be a command")
  expect refusal("30", "0").contains("timeout_seconds")
  expect parse(`{"id": "a", "musicians": ["Ana"], "steps": []}`) fails _
}

test "a musician with nothing visible is refused as blank" {
  expect refusal(each("Ana Ruiz", "ben"), `\u200b`).contains("blank")
}

test "a musician is the same person however the name is typed" {
  typed: Label = each("zoë ito", " ZOË  Ito ", "Zoe\u{308} Ito", "Zoë\u{a0}Ito", "Zoë Ito\u{200b}")
  expect in_both(["Ben", "Zoë Ito"], [typed, "Benn"]) == ["Zoë Ito"]
}

// Each row has the ways that one character may be typed.
const typings: List<List<Text>> = [
  ["a", "A"],
  ["b", "B"],
  ["é", "É", "e\u{301}", "E\u{301}"],
  ["i", "I", "İ", "ı", "I\u{307}"],
  ["σ", "ς", "Σ"],
  ["山"],
  ["."],
  ["'", "’", "‘", "ʼ", "´", "`"],
  ["-", "‐", "‑", "–", "—", "−"],
]

const gaps: List<Text> = ["", " ", "  ", "\u{a0}", "\u{3000}", "\u{200b}", "\u{ad}"]

data Keystroke { row: u8, typing: u8, gap: u8 }

fn rows_of(strokes: [Keystroke]) -> List<Int> { strokes.map(each => Int(each.row) % typings.size) }

fn type_out(strokes: [Keystroke]) -> Text {
  var name = ""
  for stroke in strokes {
    row = typings[Int(stroke.row) % typings.size]
    name.add(row[Int(stroke.typing) % row.size] + gaps[Int(stroke.gap) % gaps.size])
  }

  name
}

test "names are the same just if they have the same characters, however they're typed" (
  strokes: List<Keystroke>,
  others: List<Keystroke>,
) {
  key = name_key(type_out(strokes))
  plain = strokes.map(stroke => Keystroke { row: stroke.row, typing: 0, gap: 0 })
  expect key == name_key(type_out(plain))
  expect (key == name_key(type_out(others))) == (rows_of(strokes) == rows_of(others))
}

test "accents and other letters count" {
  expect name_key("Zoë Ito") != name_key(each("Zoe Ito", "Zoë Itó", "Ito Zoë", "Zoë-Ito"))
}

// Spaces, joiners, a soft hyphen, a byte-order mark, fillers, a selector, a tag and empty symbols.
const invisibles: List<Text> = gaps + [
  "\u{200d}",
  "\u{2060}",
  "\u{feff}",
  "\u{3164}",
  "\u{ffa0}",
  "\u{fe0f}",
  "\u{e0041}",
  "\u{2800}",
  "\u{fff9}",
  "\u{1d159}",
]

test "a name is refused as blank just if nothing in it can be seen" (
  picks: List<u8>,
  stroke: Keystroke,
) {
  unseen = picks.map(pick => invisibles[Int(pick) % invisibles.size]).join("")
  expect refusal(each("Ana Ruiz", "ben"), unseen).contains("blank")
  expect refusal("Ana Ruiz", unseen + type_out([stroke]) + unseen) == "accepted"
}
