// Splits a request into lines, and a line such as `tube small: capacity 1.5 mL, dead volume 10 uL`
// into its kind, its name and its labeled values.

import ./units { PositiveVolume }

// Something that the technician has to correct.
pub data Mistake { message: Text }

pub fn mistake(message: Str) -> Mistake { Mistake { message } }

// A line ends at a line feed, a carriage return, or the usual pair of them.
pub fn lines_of(text: Str) -> List<Text> {
  text.trim_prefix("\u{feff}")
    .replace("\r\n", "\n")
    .replace("\r", "\n")
    .lines()
    .map(line => copy line)
}

// Whether a line is blank or a comment. A comment is refused if an editor might show the rest of it
// as a line of its own, which would seem to count.
pub fn says_nothing(line: Str) -> Bool {
  if not line.trim().starts_with("#") { return line.is_blank() }
  for char in line.chars {
    if Int(char) is 0x0b | 0x0c | 0x85 | 0x2028 | 0x2029 {
      fail mistake("a comment can't hold the line break U+{Int(char).hex(4).upper_ascii()}")
    }
  }

  true
}

pub table Kind | labels: Str {
  stock        | "concentration, error, dead volume, sold by, on hand"
  pipette      | "range, step, error"
  tube         | "capacity, dead volume"
  target       | "concentration, volume, tolerance"
  series       | "concentration, factor, spacing, points, volume, tolerance"
}

pub type Entry { pub readonly kind: Kind, pub readonly name: Text, values: Map<Text, Text> }

pub fn Entry.parse(line: Str) -> Entry {
  (head, some(fields)) =
    line.cut(':') else fail mistake("expected a colon, as in \"tube small: …\"")
  words = head.words().list()
  kind = Kind.from_name(words.first() else "")
    else fail mistake("a line has to begin with stock, pipette, tube, target or series")

  name = words[1..].join(" ")
  if name.is_empty() and kind is not :stock { fail mistake("the {kind.name} needs a name") }
  if name.chars.any(char => char.is_unsafe_to_print()) {
    fail mistake("a name can't have control characters")
  }

  var values = Map<Text, Text>()
  for field in fields.split(',') {
    text = field.words().list().join(" ")
    labels = kind.labels.split_text(", ")
    label = labels.first_where(each => text.starts_with(each))
      else fail mistake("can't read \"{text}\". The parts of a {kind.name} are: {kind.labels}")

    if values.has(label) { fail mistake("the {label} is given twice") }
    values[label] = text[label.size..].trim()
  }

  Entry { kind, name, values }
}

pub fn Entry.optional<T>(self, label: Str, parse: fn(Str) -> T fails units.Misread) -> T? {
  text = try @values.get(label)
  parse(text) catch e { fail mistake("{label} \"{text}\": {e.message}") }
}

pub fn Entry.required<T>(self, label: Str, parse: fn(Str) -> T fails units.Misread) -> T {
  @optional(label, parse) else fail mistake("the {label} is missing")
}

pub fn positive_volume(text: Str) -> PositiveVolume {
  PositiveVolume.of(units.read_volume(text)) else fail units.Misread.zero
}
