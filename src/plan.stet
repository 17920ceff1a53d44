// A change as the travel manager writes it: who is affected, and the steps to take.
import json { Json }
import unicode

// An id names files in the shared folder, which may be on a disk that ignores case.
pub type Id = Text
  where is_id(it), "must be 1 to 200 lower-case letters, digits, hyphens or underscores"

pub type Label = Text where is_label(it), "must be one line of text that isn't blank"
pub type ShellLine = Text where is_shell_line(it), "must be a command"
pub type Seconds = Int where it >= 1

const id_characters = ascii_set_where(c => c is 'a'..='z' | '0'..='9' | '-' | '_')

fn is_id(text: Str) -> Bool {
  1 <= text.size <= 200 and text.bytes.all(c => id_characters.has(c))
}

fn is_label(text: Str) -> Bool {
  not unicode.trim(text).is_empty() and not text.chars.any(c => c.is_unsafe_to_print())
}

fn is_shell_line(text: Str) -> Bool { not text.is_blank() and not text.has(0) }

// What a step means to a traveler, such as a move of their "hotel" from one house to another.
pub data Arrangement { kind: Label, from: Label? = none, to: Label }

pub data Step {
  name: Label,
  run: ShellLine,
  check: ShellLine,
  undo: ShellLine? = none,
  irreversible: Bool = false,
  arrangement: Arrangement? = none,
  musicians: List<Label>? = none,  // If it's only for some of the change's musicians.
  phone: Label? = none,
  timeout_seconds: Seconds? = none,
} where not irreversible or undo is none, "an irreversible step can't have an undo command"

pub data Plan { id: Id, musicians: List<Label>, steps: List<Step> }
  where not musicians.is_empty(), "a change needs at least one musician",
    not steps.is_empty(), "a change needs at least one step",
    // This only picks the message for a step that the next rule would refuse anyway. The rule
    // against blank names is NewPlan's, which isn't tested until all of these have passed.
    steps.all(step => step.is_within(musicians) or are_visible(step.musicians else [])),
    "a musician's name can't be blank",
    steps.all(step => step.is_within(musicians)), "a step's musicians must be some of the change's",
    can_be_unwound(steps),
    "a step needs an undo command, unless it or an earlier one is irreversible"

pub Plan is Json

// A record isn't held to these, so it can still be read as the rules for names get stricter.
type NewPlan = Plan
  where are_visible(it.musicians), "a musician's name can't be blank",
    are_distinct(it.musicians), "a change needs its musicians each listed once",
    are_distinct(it.steps.map(step => step.name)), "each step needs its own name",
    it.steps.all(step => are_distinct(it.musicians_of(step))),
    "a step needs its musicians each listed once"

// Two spellings with the same key are the same name. Case and spacing don't count, nor does the
// kind of apostrophe or hyphen, nor the invisible characters that come with pasted text.
pub fn name_key(name: Str) -> Text {
  var visible = "", key = ""
  for c in name.chars {
    if not unicode.is_default_ignorable(c) { visible.push_char(c) }
  }

  for c in unicode.name_key(visible).chars {
    if not c.is_space() { key.push_char(plain_form(c)) }
  }

  // Turkish pairs i with İ and ı with I, so all four are one letter. İ folds to an i and a dot.
  key.replace("i\u{307}", "i")
}

table plain_form(c: Char) -> Char {
  '’' or '‘' or 'ʼ' or '´' or '`' => '\''
  '‐'..='—' or '−'                => '-'
  'ı'                             => 'i'
  else                            => c
}

fn are_visible(names: [Label]) -> Bool { names.all(name => name.chars.any(c => is_visible(c))) }

// Unicode doesn't call these ignorable: the braille blank, annotation marks and the null notehead.
fn is_visible(c: Char) -> Bool {
  not (c.is_space()
    or unicode.is_default_ignorable(c)
    or c is '\u{2800}' | '\u{fff9}'..='\u{fffb}' | '\u{1d159}')
}

fn are_distinct(names: [Label]) -> Bool {
  Set.of(names.map(name => name_key(name))).size == names.size
}

fn Step.is_within(self, group: [Label]) -> Bool {
  names = @musicians else return true
  not names.is_empty() and in_both(names, group).size == names.size
}

fn can_be_unwound(steps: [Step]) -> Bool {
  every at, step in steps {
    step.undo is not none or any i in 0..=at { steps[i].irreversible }
  }
}

// Those of `names` who are also among `others`.
pub fn in_both(names: [Label], others: [Label]) -> List<Label> {
  claim if result.is_empty() {
    every name in names {
      every other in others { name_key(name) != name_key(other) }
    }
  }

  keys = Set.of(others.map(other => name_key(other)))
  names.filter(name => keys.has(name_key(name)))
}

pub fn Plan.musicians_of(self, step: Step) -> List<Label> { step.musicians else @musicians }

// A misspelled field is refused, since it might have been "irreversible".
pub fn parse(source: [u8]) -> Plan { json.decode_strict<NewPlan>(source) }
