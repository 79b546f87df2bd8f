// Lays out the SVG: a card for the whole mine and one for each phase, all on one axis of cutoffs.
import markup
import unicode
import ./axis { Axis }
import ./deposit { Deposit, Part }
import ./panel { Frame, Series }
import ./plot { Plot }
import ./rock { Grade, Measure }

const style: Html = embed "style.html"

// In pixels.
const page_width = 1300
const gap = 20
const header_height = 84
const card_height = 440
const full_width = page_width - 2 * gap
const half_width = (full_width - gap) / 2

data Place { left: Int, top: Int, width: Int }

// The axis of cutoffs goes to `up_to`, or by default to where the ore has all but run out.
pub fn draw(deposit: Deposit, up_to: Grade?) -> Text {
  ends = deposit.phases.map(phase => up_to else plot.start_of_tail(phase.curve))
  cutoff_axis = plot.axis_past(ends)

  // A single phase is the whole mine, so there's no need to show both.
  shows_whole = deposit.phases.size > 1
  count = deposit.phases.size + if shows_whole { 1 } else { 0 }
  var cards = List<Html>()
  if shows_whole {
    cards.push(card(deposit.whole, cutoff_axis, place_of(0, count)))
  }

  for phase in deposit.phases {
    cards.push(card(phase, cutoff_axis, place_of(cards.size, count)))
  }

  height = place_of(count - 1, count).top + card_height + gap
  page: Html = """
    <svg xmlns="http://www.w3.org/2000/svg" width="{page_width}" height="{height}" viewBox="0 0 {page_width} {height}">
    <title>Ore grade and tonnage curves</title>
    {style}<rect width="{page_width}" height="{height}" fill="#f5f3ee"/>
    <text class="title" x="{gap}" y="40">Ore grade and tonnage curves</text>
    {legend()}{cards}</svg>

    """
  page.xml()
}

// Cards go two to a row. If their number is odd, the first gets a row to itself.
fn place_of(index: Int, count: Int) -> Place {
  if count % 2 == 1 and index == 0 {
    return Place { left: gap, top: header_height, width: full_width }
  }

  cell = index + count % 2
  Place {
    left: gap + cell % 2 * (half_width + gap),
    top: header_height + cell / 2 * (card_height + gap),
    width: half_width,
  }
}

fn legend() -> Html {
  var keys = List<Html>(), x = gap
  for series in Series.all {
    keys.push("""
      <g class="{series.name}" transform="translate({x} 63)"><path d="M0 0H27"/><text x="35" y="4">{series.title}</text></g>

      """)
    x += 70 + 6 * series.title.size
  }

  Html.join(keys)
}

fn card(part: Part, cutoff_axis: Axis, place: Place) -> Html {
  frame = Frame { left: 66, top: 116, right: place.width - 126, bottom: card_height - 52 }
  """
    <g transform="translate({place.left} {place.top})">
    <rect class="card" width="{place.width}" height="{card_height}" rx="6"/>
    <text class="name" x="18" y="29"><title>{part.name}</title>{unicode.truncate(part.name, 40)}</text>
    <text class="lead" x="18" y="50">{describe_rock(part)}</text>
    {panel.draw(Plot(part.curve, cutoff_axis, [], 0), frame)}</g>

    """
}

fn describe_rock(part: Part) -> Text {
  all = part.curve.at(0)
  average = all.average_grade else return "No rock"
  "{all.ore.with_commas()} t of rock at {describe_average(average)}, holding {describe_copper(all.copper)}"
}

type Thousandths = Decimal(3)

fn describe_average(grade: Grade) -> Text {
  "{Thousandths.from_decimal(Measure.units(grade.units), :half_up) else panic("a grade fits")}% Cu"
}

// Whole tonnes would hide the copper of a small table.
fn describe_copper(grams: rock.Grams) -> Text {
  tonnes = Measure.units(grams)
  shown = tonnes.round(if tonnes < 1000 { 3 } else { 0 }, :down) else panic("rounding down fits")
  "{rock.plain(shown).with_commas()} t of copper"
}
