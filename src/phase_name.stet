// When two names are the same phase.
import unicode

// What the whole mine is called. No phase may have this name.
pub const whole_mine = "All phases"

// Returns one spelling for the different ways that a file can hold a name. It has no invisible
// characters, one plain space between words, and its accents joined to their letters.
pub fn tidy(name: Str) -> Text { unicode.nfc(unicode.words(visible(name)).join(" ")) }

// Leaves out the invisible characters, which include the marks of direction.
pub fn visible(name: Str) -> Text {
  var seen = ""
  for c in name.chars {
    if not unicode.is_default_ignorable(c) { seen.push_char(c) }
  }

  seen
}
