// Works out the room that each text on a card takes, from the SVG's own positions and style sheet
// and the widths of Helvetica's letters, which Arial shares. It uses none of the code that drew it.
import unicode
import ./reading { Card, Element }

// In thousandths of the font's size: how far a line of type reaches above and below its baseline.
const ascent = 905.0
const descent = 212.0

// Plain and bold, in the same units. A character that isn't listed counts as the widest that is.
table widths(letter: Char) -> (Int, Int) {
  'i' or 'j' or 'l'                      => (222, 278)
  ' ' or ',' or '.' or 'I'               => (278, 278)
  'f' or 't'                             => (278, 333)
  '(' or ')' or '-'                      => (333, 333)
  'r'                                    => (333, 389)
  'z'                                    => (500, 500)
  'J' or 'c' or 'k' or 's' or 'v' or 'x' or 'y' => (500, 556)
  '0'..='9' or 'a' or 'e'                => (556, 556)
  'L' or 'b' or 'd' or 'g' or 'h' or 'n' or 'o' or 'p' or 'q' or 'u' => (556, 611)
  'F' or 'T' or 'Z'                      => (611, 611)
  'E' or 'P' or 'S' or 'V' or 'X' or 'Y' => (667, 667)
  'A' or 'B' or 'K'                      => (667, 722)
  'C' or 'D' or 'H' or 'N' or 'R' or 'U' => (722, 722)
  'w'                                    => (722, 778)
  'G' or 'O' or 'Q'                      => (778, 778)
  'M'                                    => (833, 833)
  'm'                                    => (833, 889)
  '%'                                    => (889, 889)
  'W'                                    => (944, 944)
  '\u{300}'..='\u{36f}'                  => (0, 0)  // accents
  else                                   => (944, 944)
}

// Each selector of the style sheets, with the value of each property that it sets.
type Styles = Map<Text, Map<Text, Text>>

fn read_styles(svg: Str) -> Styles {
  sheets = svg.split_text("<style>").list()[1..].map(rest => rest.cut_text("</style>").0).join("")
  var styles = Map<Text, Map<Text, Text>>()
  for rule in sheets.split('}') {
    (selectors, some(body)) = rule.cut('{') else continue
    for selector in selectors.split(',') {
      edit properties = styles.get_or_insert(selector.trim(), Map())
      for declaration in body.split(';') {
        (name, some(value)) = declaration.cut(':') else continue
        properties[name.trim()] = value.trim()
      }
    }
  }

  styles
}

// The most specific rule wins.
fn property(styles: Styles, text: Element, name: Str) -> Text? {
  selectors: List<Text> = [".{text.group} text", ".{text.class()}", "text"]
  for selector in selectors {
    if styles.get(selector)?.get(name) is some(value) { return value }
  }

  none
}

fn font_size(styles: Styles, text: Element) -> F64 {
  font = property(styles, text, "font") else panic("a text has no font")
  (usual, some(_)) = font.cut_text(" Helvetica,") else panic("we have no widths for {font}")
  size = property(styles, text, "font-size") else usual
  reading.number_in(size.trim_suffix("px"))
}

data Transform { x: F64 = 0.0, y: F64 = 0.0, scale: F64 = 1.0 }

fn transform_of(text: Element) -> Transform {
  written = text.attributes.get("transform") else return Transform {}
  spaced = written.replace("(", " ").replace(")", " ")
  ["translate", x, y, "scale", scale] = spaced.words().list() else panic("can't follow {written}")
  Transform { x: reading.number_in(x), y: reading.number_in(y), scale: reading.number_in(scale) }
}

// Adds up x and dx, or y and dy. Each is 0 unless it's given.
fn position(text: Element, coordinate: Str) -> F64 {
  var total = 0.0
  for name in ["{coordinate}", "d{coordinate}"] {
    if text.attributes.has(name) { total += text.number(name) }
  }

  total
}

// In pixels from the corner of its card.
data Label { words: Text, left: F64, top: F64, right: F64, bottom: F64 }

fn measure(text: Element, card: Card, styles: Styles) -> Label {
  words = if text.class() == "name" { card.name } else { text.text }
  is_bold = property(styles, text, "font-weight") == "bold"
  thousandths =
    unicode.nfd(words).char_list().sum(c => if is_bold { widths(c).1 } else { widths(c).0 })

  transform = transform_of(text)
  unit = font_size(styles, text) * transform.scale / 1000.0
  width = F64(thousandths) * unit
  x = transform.x + position(text, "x") * transform.scale
  y = transform.y + position(text, "y") * transform.scale
  anchor = property(styles, text, "text-anchor")
  left = if anchor == "end" { x - width } else if anchor == "middle" { x - width / 2.0 } else { x }
  Label { words, left, top: y - ascent * unit, right: left + width, bottom: y + descent * unit }
}

fn Label.overlaps(self, other: Label) -> Bool {
  @left < other.right and other.left < @right and @top < other.bottom and other.top < @bottom
}

fn Label.is_within(self, width: F64, height: F64) -> Bool {
  0.0 <= @left < @right <= width and 0.0 <= @top < @bottom <= height
}

// Describes each text that overlaps another or leaves its card.
pub fn faults(svg: Str) -> List<Text> {
  styles = read_styles(svg)
  var found = List<Text>()
  for card in reading.read_chart(svg).cards {
    outline = card.only("rect", "")
    labels = card.elements
      .filter(element => element.tag == "text")
      .map(text => measure(text, card, styles))
    for at, label in labels {
      if not label.is_within(outline.number("width"), outline.number("height")) {
        found.push("{card.name}: '{label.words}' leaves the card")
      }

      for other in labels[..at] {
        if label.overlaps(other) {
          found.push("{card.name}: '{label.words}' hides '{other.words}'")
        }
      }
    }
  }

  found
}

// A card that's 100 pixels square, with the text "00" from 40 to 51.1 across, and a second text.
fn faults_with(attributes: Str) -> Text {
  faults("""
    <style>text \{ font: 10px Helvetica, Arial } .end \{ text-anchor: end } .large \{ font-size: 20px }</style>
    <rect class="card" width="100" height="100"/>
    <text x="40" y="50">00</text><text {attributes}>11</text>
    """)
    .join("")
}

test faults_with {
  "x='52' y='50'"                         => ""
  "x='51' y='50'"                         => ": '11' hides '00'"
  "x='52' y='50' class='end'"             => ": '11' hides '00'"
  "x='40' y='62'"                         => ""
  "x='40' y='62' dy='-1'"                 => ": '11' hides '00'"
  "x='40' y='62' class='large'"           => ": '11' hides '00'"
  "transform='translate(40 62) scale(2)'" => ": '11' hides '00'"
  "x='88' y='97'"                         => ""
  "x='89' y='97'"                         => ": '11' leaves the card"
  "x='88' y='98'"                         => ": '11' leaves the card"
  "x='-1' y='10'"                         => ": '11' leaves the card"
  "x='0' y='9'"                           => ": '11' leaves the card"
}
