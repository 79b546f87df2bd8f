// These tests give their names to the table's reader, which is what applies the rules.
import ./block_table { Phase, parse, refusal }
import ./samples { block }
import ./tables { header }

type Width = Int where 1 <= it <= 5

// The marks of direction, and every other character that Unicode says is invisible.
fn invisible_characters() -> List<Char> {
  named = "\u{61c}\u{200e}\u{200f}\u{202a}\u{202b}\u{202c}\u{202d}\u{202e}\u{2066}\u{2067}\u{2068}\u{2069}"
  var found = named.char_list()
  for code in 0..0x110000 {
    if Char.of(u32(code)) is some(c) and unicode.is_default_ignorable(c) { found.push(c) }
  }

  found
}

// Different names, each in small letters and in capitals.
table Label | small: Str  | capital: Str {
  numbered  | "fase 1"    | "FASE 1"
  plain     | "canon sur" | "CANON SUR"
  accented  | "cañón sur" | "CAÑÓN SUR"
  greek     | "νότος"     | "ΝΌΤΟΣ"
}

// How a name is typed: which of its letters are capitals, and how the file holds it.
data Typing { capitals: List<Position>, is_untidy: Bool }
type Position = Int where 0 <= it <= 9

fn Typing.seen(self, small: Str, capital: Str) -> Text {
  var name = ""
  for at, letter in small.char_list() {
    name.push_char(if @capitals.has(at) { capital.char_list()[at] } else { letter })
  }

  name
}

fn Typing.row(self, name: Str) -> Text {
  if not @is_untidy { return "1,1,1,{name}\n" }
  "1,1,1, \u{200b}{unicode.nfd(name).replace(" ", " \u{a0}")} \n"
}

test "numbers in the names of phases are in order" {
  phases = parse("{header}1,1,1,F10\n1,1,1,F2b\n1,1,1,F2\n1,1,1,E\n")
  expect phases.map(phase => phase.name).join(" ") == "E F2 F2b F10"
}

test "leading zeros don't move a phase" {
  phases = parse("{header}1,1,1,F10\n1,1,1,F002\n1,1,1,F3\n1,1,1,F01\n")
  expect phases.map(phase => phase.name).join(" ") == "F01 F002 F3 F10"
}

test "numbered phases are in the order of their numbers" (numbers: List<(u8, Width)>) {
  prefix = each("", "Fase ")
  rows = numbers.map(((number, width)) => "1,1,1,{prefix}{Int(number).zero_pad(width)}\n")
  phases = parse("{header}{rows.join("")}1,1,1,{prefix}7")
  found = phases.map(phase => phase.name.trim_prefix(prefix).to_int() else panic("it's numbered"))
  expect found.is_sorted()
}

test "names that look different are different phases" {
  other = each("Cañón1", "Canon 1", "Cañón 01", "Cañón ¹")
  expect parse("{header}1,1,1,Cañón 1\n1,1,1,{other}").size == 2
}

test "an invisible character changes nothing, wherever it is in a name" {
  for c in invisible_characters() {
    for name in ["{c}Fa{c}se {c} n{c}\u{303}{c}", "{c}\tFase ñ\t{c}"] {
      expect parse("{header}1,1,1,{name}\n1,1,1,Fase ñ")
        == [Phase { name: "Fase ñ", blocks: [block(1, 1), block(1, 1)] }]
    }

    for name in ["{c}", "{c} {c}", "Fase{c}\t1", "\"Fase{c}\n1\""] {
      expect refusal("{header}1,1,1,{name}").starts_with("2: the phase must be")
    }
  }
}

test "a table is refused just when, and where, a name changes case" (rows: List<(Label, Typing)>) {
  var text = "{header}1,1,1,other\n", spellings = Map<Label, Text>()
  for at, (name, typing) in rows {
    seen = typing.seen(name.small, name.capital)
    text.add(typing.row(seen))
    first = spellings.get_or_insert(name, seen)
    if seen != first {
      expect refusal(text + typing.row(seen))
        == "{at + 3}: the phases \"{first}\" and \"{seen}\" differ only in case"
      return
    }

    expect parse(text).size == spellings.size + 1
  }
}

test "the whole mine's name is a bad row, however it's typed" (above: List<Label>, typing: Typing) {
  rows = above.map(name => typing.row(name.small)).join("")
  seen = typing.seen("all phases", "ALL PHASES")
  expect refusal("{header}{rows}{typing.row(seen)}{rows}")
    .starts_with("{above.size + 2}: the phase is \"{seen}\", but ")
}

test "a name may be close to the whole mine's" {
  name = each("All phases 2", "Not all phases", "All phase", "Allphases", "Áll phases")
  expect refusal("{header}1,1,1,{name}") == "accepted"
}

test "a row of totals is refused, however it's typed and whatever its figures" (
  above: List<Label>,
  typing: Typing,
) {
  rows = above.map(name => typing.row(name.small)).join("")
  (prefix, suffix) = each(("", ""), ("Sub", ""), ("Fase 1 ", ""), ("", "es"), ("(", " año)"))
  seen = "{prefix}{typing.seen("total", "TOTAL")}{suffix}"
  written = each(seen, seen.char_list().map(letter => "{letter}\u{200b}").join(""))

  // A spreadsheet leaves a total's density and grade empty, or adds them up.
  row = typing.row(written).replace("1,1,1", each("1,1,1", "400,,", "2e9,250,180"))
  expect refusal("{header}{rows}{row}{rows}")
    == "{above.size + 2}: the phase is \"{seen}\", which looks like a row of totals"
}

test "a row with several faults is refused for the one that tells most" {
  (row, reason) = each(
    ("1,1,,Total A", "the phase is \"Total A\", which looks like a row of totals"),
    ("1,1,,Total\tA", "the phase is \"Total A\", which looks like a row of totals"),
    ("1,1,1,Total\tA", "the phase must be a name on one line"),
    ("1,1,,Fase\tA", "the grade must be"),
    ("1,1,,All phases", "the grade must be"),
  )
  expect refusal("{header}{row}").starts_with("2: {reason}")
}

test "any other name is a phase, even if it may be a sum" {
  name = each("Suma", "-99", "Totoral", "Tota", "To tal", "Tótal", "Totaĺ")
  expect parse("{header}1,1,1,{name}").map(phase => phase.name) == [name]
}
