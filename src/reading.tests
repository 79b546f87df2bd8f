// Reads a finished chart as a person does: a scale is what its labels and its heading say, and
// everything else is measured against those. It uses none of the code that drew the chart.

// `text` is what follows the opening tag, and `group` is the class of the <g> that it's in.
pub data Element { tag: Text, attributes: Map<Text, Text>, text: Text, group: Text }

pub fn Element.class(self) -> Text { @attributes.get("class") else "" }

pub fn Element.number(self, name: Str) -> F64 {
  number_in(@attributes.get(name) else panic("<{@tag}> has no {name}"))
}

pub fn number_in(text: Str) -> F64 { text.to_float() else panic("\"{text}\" isn't a number") }

fn elements_of(svg: Str) -> List<Element> {
  var elements = List<Element>(), groups: List<Text> = [""]
  for piece in svg.replace("'", "\"").split('<') {
    (inside, some(text)) = piece.cut('>') else continue
    if inside == "/g" { _ = groups.pop() }

    // A card's heading is the text after its tooltip.
    if inside.starts_with("/") and inside != "/title" { continue }

    (tag, rest) = inside.cut(' ')
    parts = (rest else "").split('"').list()
    var attributes = Map<Text, Text>()
    for at in 1..parts.size by 2 {
      attributes[parts[at - 1].trim().trim_suffix("=")] = parts[at]
    }

    elements.push(Element { tag, attributes, text, group: groups[groups.size - 1] })
    if tag == "g" { groups.push(attributes.get("class") else "") }
  }

  elements
}

// `legend` gives the group, and so the color, that each of its titles stands for.
pub data Chart { legend: Map<Text, Text>, cards: List<Card> }
pub data Card { name: Text, elements: List<Element> }

pub fn read_chart(svg: Str) -> Chart {
  var legend = Map<Text, Text>(), cards = List<Card>()
  for element in elements_of(svg) {
    if element.class() == "card" { cards.push(Card { name: "", elements: [] }) }
    if edit cards.last() is some(card) {
      if element.tag == "/title" { card.name = element.text }
      card.elements.push(element)
    } else if element.tag == "text" {
      legend[element.text] = element.group
    }
  }

  Chart { legend, cards }
}

pub fn Card.all(self, tag: Str, group: Str) -> List<Element> {
  @elements.filter(element => element.tag == tag and element.group == group)
}

pub fn Card.only(self, tag: Str, group: Str) -> Element {
  found = @all(tag, group)
  [element] = found else panic("{@name} has {found.size} of <{tag}> in \"{group}\"")
  element
}

// Every number in the lines under a card's name, in millionths.
pub fn Card.stated_numbers(self) -> List<Int> {
  lines = @elements.filter(element => element.class() == "lead").map(element => element.text)
  lines.join(" ")
    .words()
    .filter_map(word => Millionths.read(word.replace(",", "").trim_chars(around_numbers))?.units)
}

type Millionths = Decimal(6)
const around_numbers = ascii_set("(%")

// Values are in millionths of a tonne or of a percent.
pub data Tick { pixel: F64, value: F64 }
pub data Scale { ticks: List<Tick> }

// The SVG's positions are rounded to a tenth of a pixel.
const rounding = 0.0501

pub fn Scale.first(self) -> Tick { @ticks[0] }
pub fn Scale.last(self) -> Tick { @ticks[@ticks.size - 1] }
pub fn Scale.pixels(self) -> List<F64> { @ticks.map(tick => tick.pixel) }

pub fn Scale.value_at(self, pixel: F64) -> F64 {
  along = (pixel - @first().pixel) / (@last().pixel - @first().pixel)
  @first().value + along * (@last().value - @first().value)
}

// How far out a value may be, from the rounding of its position.
pub fn Scale.precision(self) -> F64 { (@value_at(rounding) - @value_at(0.0)).abs() }

// True if the value is within the scale, and this pixel is its place.
pub fn Scale.shows(self, pixel: F64, value: F64) -> Bool {
  @first().value <= value <= @last().value * (1.0 + F64.epsilon())
    and (@value_at(pixel) - value).abs() <= @precision()
}

fn Card.scale(self, group: Str, coordinate: Str, unit: F64) -> Scale {
  Scale {
    ticks: @all("text", group).filter(label => label.class() != "name").filter_map(label => {
      Tick { pixel: label.number(coordinate), value: unit * try label.text.to_float() }
    }),
  }
}

pub fn Card.cutoff_scale(self) -> Scale {
  if not @all("text", "").any(label => label.text == "Cutoff grade (% Cu)") {
    panic("{@name} doesn't say what's along the bottom")
  }

  @scale("", "x", 1e6)
}

// Where the grid's lines are: "x" for the upright ones, and "y" for the level ones.
pub fn Card.grid(self, coordinate: Str) -> List<F64> {
  @all("line", "")
    .filter(line => line.number("{coordinate}1") == line.number("{coordinate}2"))
    .map(line => line.number("{coordinate}1"))
}

// A level part of a curve, in pixels.
pub data Stretch { left: F64, right: F64, y: F64 }

// A curve, with the vertical axis that has its color.
pub data Trace { group: Text, unit: Text, scale: Scale, stretches: List<Stretch> }

// Finds an axis by its heading, which is the quantity and then its unit.
pub fn Card.trace(self, quantity: Str) -> Trace {
  heading = @elements.first_where(
    element => element.group != "" and element.text.starts_with("{quantity}, ")
  ) else panic("{@name} has no axis for {quantity}")
  unit = heading.text.trim_prefix("{quantity}, ")
  millionths = match (quantity == "Grade", unit) {
    (true, "%") | (false, "t") => 1e6
    (false, "kt") => 1e9
    (false, "Mt") => 1e12
    else => panic("{quantity} isn't measured in {unit}")
  }

  path = @only("path", heading.group).attributes.get("d") else panic("a path has a shape")
  Trace {
    group: heading.group,
    unit,
    scale: @scale(heading.group, "y", millionths),
    stretches: stretches_of(path),
  }
}

fn stretches_of(path: Str) -> List<Stretch> {
  var stretches = List<Stretch>(), x = 0.0, y = 0.0
  for command in path.replace("H", ";H").replace("V", ";V").split(';') {
    if command.is_empty() { continue }
    (first, second) = command[1..].cut(' ')
    match (command[0], second) {
      ('M', some(height)) => {
        x = number_in(first)
        y = number_in(height)
      }
      ('V', none) => y = number_in(first)
      ('H', none) => {
        stretches.push(Stretch { left: x, right: number_in(first), y })
        x = number_in(first)
      }
      else => panic("\"{command}\" isn't part of a staircase")
    }
  }

  stretches
}
