// The rules for the names of phases: which are allowed, when two are one phase, and their order.
import unicode

// What the whole mine is called. No phase may have this name.
pub const whole_mine = "All phases"

pub data Name {
  // The one spelling for all the ways that a file can hold the name. It has no invisible
  // characters, one plain space between words, and its accents joined to their letters.
  text: Text,
  is_printable: Bool,  // What was written isn't blank, and can be shown on one line.
}

pub fn read(written: Str) -> Name {
  seen = visible(written)
  trimmed = unicode.trim(seen)
  Name { text: unicode.nfc(unicode.words(trimmed).join(" ")), is_printable: is_printable(trimmed) }
}

// Leaves out the invisible characters, which include the marks of direction.
fn visible(name: Str) -> Text {
  var seen = ""
  for c in name.chars {
    if not unicode.is_default_ignorable(c) { seen.push_char(c) }
  }

  seen
}

// XML can't hold most control characters, or the last two of these.
fn is_printable(name: Str) -> Bool {
  for c in name.chars {
    if c.is_unsafe_to_print() or c is '\u{fffe}' | '\u{ffff}' { return false }
  }

  not name.is_empty()
}

pub fn Name.suggests_totals(self) -> Bool { @text.lower_ascii().contains("total") }

// The names of a table's phases, each under a key that ignores case.
pub type Roster { pub readonly by_key: Map<Text, Text> }
  claim not @by_key.has(unicode.name_key(whole_mine))

pub data NameTaken { reason: Text }

pub fn Roster.new() -> Roster { Roster { by_key: Map() } }

// Records the name of a new phase. One that differs from another only in case is refused, since we
// can't tell which spelling was meant.
pub fn Roster.add(edit self, name: Str) {
  key = unicode.name_key(name)
  if key == unicode.name_key(whole_mine) {
    rule = "\"{whole_mine}\" is the name of the whole mine"
    fail NameTaken { reason: "the phase is \"{name}\", but {rule}" }
  }

  if @by_key.get(key) is some(earlier) {
    fail NameTaken { reason: "the phases \"{earlier}\" and \"{name}\" differ only in case" }
  }

  @by_key[key] = name
}

pub spec fn Roster.has(self, name: Str) -> Bool { @by_key.get(unicode.name_key(name)) == name }

// A key that puts "Fase 2" before "Fase 10".
pub fn sort_key(name: Str) -> (List<(Size, List<u8>)>, Text) {
  var parts = List<(Size, List<u8>)>()
  for run in name.bytes.chunks_by(byte => byte.is_digit()) {
    if run[0].is_digit() {
      // Without its leading zeros, a longer number is a greater one.
      digits = run[min(run.skip(0, "0"), run.size - 1)..]
      parts.push((digits.size, copy digits))
    } else {
      parts.push((0, copy run))
    }
  }

  (parts, name)
}
