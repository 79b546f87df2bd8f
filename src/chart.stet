// Lays out the SVG: a card for the whole mine and one for each phase, all on one axis of cutoffs.
import markup
import unicode
import ./axis { Axis }
import ./curve { Split }
import ./deposit { Deposit, Part }
import ./mill { Demand, Policy }
import ./notation { Notation }
import ./panel { Frame, Panel, Series }
import ./plot { Plot }
import ./rock { Grade, Measure }

const style: Html = embed "style.html"
const break_even_style: Html = embed "break_even_style.html"

// In pixels.
const page_width = 1300
const gap = 20
const header_height = 84
const card_height = 460
const full_width = page_width - 2 * gap
const half_width = (full_width - gap) / 2

data Place { left: Int, top: Int, width: Int }

// `demands` has an item for each phase, and `notation` is the table's.
pub fn draw(
  deposit: Deposit,
  demands: [Demand],
  policy: Policy,
  up_to: Grade?,
  notation: Notation,
) -> Text {
  require demands.size == deposit.phases.size

  // Each phase gets one card, in order, with its own demand. All have the one break-even grade
  // and the one step.
  claim phase_card.calls.size == deposit.phases.size
  claim before phase_card(phase, demand, followed, _, _, _) {
    phase_card.calls.size < demands.size
      and phase == deposit.phases[phase_card.calls.size]
      and demand == demands[phase_card.calls.size]
      and followed == policy
  }

  claim if deposit.phases.size > 1 { whole_card called }
  claim before whole_card(whole, grade, _, _, _) {
    whole == deposit.whole and grade == policy.break_even
  }

  // Every plot has the same axis of cutoffs, and vertical axes that share their grid lines.
  claim before Panel.draw(shown) {
    shown.plot.cutoff_axis == shared_axis(deposit.phases, demands, policy, up_to)
      and plot.has_aligned_axes(shown.plot)
  }

  cutoff_axis = shared_axis(deposit.phases, demands, policy, up_to)

  // A single phase is the whole mine, so there's no need to show both.
  shows_whole = deposit.phases.size > 1
  count = deposit.phases.size + if shows_whole { 1 } else { 0 }
  var cards = List<Html>()
  if shows_whole {
    cards.push(
      whole_card(deposit.whole, policy.break_even, cutoff_axis, place_of(0, count), notation)
    )
  }

  for at, phase in deposit.phases {
    invariant phase_card.calls.size == at  // Each earlier phase has its one card.

    place = place_of(cards.size, count)
    cards.push(phase_card(phase, demands[at], policy, cutoff_axis, place, notation))
  }

  height = place_of(count - 1, count).top + card_height + gap
  styles: List<Html> = if policy.break_even is none { [style] } else { [style, break_even_style] }
  page: Html = """
    <svg xmlns="http://www.w3.org/2000/svg" width="{page_width}" height="{height}" viewBox="0 0 {page_width} {height}">
    <title>Ore grade and tonnage curves</title>
    {styles}<rect width="{page_width}" height="{height}" fill="#f5f3ee"/>
    <text class="title" x="{gap}" y="40">Ore grade and tonnage curves</text>
    {legend(policy)}{cards}</svg>

    """
  page.xml()
}

// The axis goes to `up_to`, or by default to where the ore has all but run out. Either way, it's
// extended to show the mark of every phase, and the break-even grade.
fn shared_axis(phases: [Part], demands: [Demand], policy: Policy, up_to: Grade?) -> Axis {
  proved require demands.size == phases.size
  claim every at, phase in phases { has_room_for_mark(result, phase, demands[at], policy) }

  claim reaches(result, policy.break_even)
  claim reaches(result, up_to)

  var marks = List<Grade>()
  for at, phase in phases {
    invariant every done in 0..at {
      if mill.supply(phases[done].curve, demands[done], policy) is :fills(cutoff) {
        marks.has(cutoff)
      }
    }

    if mill.supply(phase.curve, demands[at], policy) is :fills(cutoff) { marks.push(cutoff) }
  }

  if policy.break_even is some(grade) { marks.push(grade) }
  if up_to is some(end) { return axis.single(max(end, marks.max() else 0).units) }
  plot.axis_past(marks + phases.map(phase => plot.start_of_tail(phase.curve)))
}

spec fn has_room_for_mark(cutoff_axis: Axis, phase: Part, demand: Demand, policy: Policy) -> Bool {
  if mill.supply(phase.curve, demand, policy) is :fills(cutoff) {
    cutoff.units <= plot.top(cutoff_axis)
  } else {
    true
  }
}

spec fn reaches(cutoff_axis: Axis, grade: Grade?) -> Bool {
  if grade is some(mark) { mark.units <= plot.top(cutoff_axis) } else { true }
}

// Cards go two to a row. If their number is odd, the first gets a row to itself.
fn place_of(index: Int, count: Int) -> Place {
  if count % 2 == 1 and index == 0 {
    return Place { left: gap, top: header_height, width: full_width }
  }

  cell = index + count % 2
  Place {
    left: gap + cell % 2 * (half_width + gap),
    top: header_height + cell / 2 * (card_height + gap),
    width: half_width,
  }
}

fn legend(policy: Policy) -> Html {
  curve_key: Html = "<path d='M0 0H27'/>"
  line_key: Html = "<line x2='27'/>"
  var keys = List<Html>(), x = gap
  for series in Series.all { keys.push(key(edit x, series.name, curve_key, series.title)) }
  keys.push(key(edit x, "demand", line_key, "Ore that fills the mill"))
  cutoff_title = if policy.step is none { "Highest cutoff that fills it" } else { "Working cutoff" }
  keys.push(key(edit x, "cutoff", line_key, cutoff_title))
  if policy.break_even is not none {
    keys.push(key(edit x, "break-even", line_key, "Break-even grade"))
  }

  Html.join(keys)
}

// Draws one entry of the legend at x, and moves x past it.
fn key(edit x: Int, class: Str, sample: Html, title: Str) -> Html {
  left = x
  x += 70 + 6 * title.size
  "<g class='{class}' transform='translate({left} 63)'>{sample}<text x='35' y='4'>{title}</text></g>\n"
}

fn Place.frame(self, break_even: Grade?) -> Frame {
  top = if break_even is none { 130 } else { 130 + panel.break_even_row }
  Frame { left: 66, top, right: @width - 126, bottom: card_height - 52 }
}

fn whole_card(
  whole: Part,
  break_even: Grade?,
  cutoff_axis: Axis,
  place: Place,
  notation: Notation,
) -> Html {
  proved require reaches(cutoff_axis, break_even)

  claim Panel.draw called
  claim before Panel.draw(shown) { plot.draws(shown.plot, whole.curve) }
  claim before card(name, _, _, _) { name == whole.name }

  // The break-even grade is marked just when there is one, on the very axes that are drawn.
  claim if break_even is not none { Panel.mark_break_even called }
  claim before Panel.mark_break_even(shown, grade) {
    last Panel.draw(shown) returned _
      and break_even == grade
      and plot.is_exact_at(shown.plot.points, whole.curve, grade)
  }

  marks: List<Grade> = if break_even is some(grade) { [grade] } else { [] }
  plotted = Plot(whole.curve, cutoff_axis, marks, 0)
  panel = Panel { plot: plotted, frame: place.frame(break_even), notation }

  var drawing: List<Html> = [panel.draw()]
  if break_even is some(grade) { drawing.push(panel.mark_break_even(grade)) }

  card(whole.name, [describe_rock(whole, notation)], Html.join(drawing), place)
}

fn phase_card(
  phase: Part,
  demand: Demand,
  policy: Policy,
  cutoff_axis: Axis,
  place: Place,
  notation: Notation,
) -> Html {
  proved require has_room_for_mark(cutoff_axis, phase, demand, policy)
  proved require reaches(cutoff_axis, policy.break_even)

  claim Panel.draw called and Panel.mark_demand called
  claim before Panel.draw(shown) { plot.draws(shown.plot, phase.curve) }
  claim before Panel.mark_demand(shown, tonnes) {
    tonnes == demand and demand * 1_000_000 <= plot.top(shown.plot.ore_axis)
  }

  claim before card(name, _, _, _) { name == phase.name }

  // The marks are placed on the very axes that are drawn.
  claim before Panel.mark_demand(shown) { last Panel.draw(shown) returned _ }
  claim before Panel.mark_cutoff(shown) { last Panel.draw(shown) returned _ }

  claim before Panel.mark_shortfall(shown) { last Panel.draw(shown) returned _ }

  // The break-even grade is marked just when there is one.
  claim if policy.break_even is not none { Panel.mark_break_even called }
  claim before Panel.mark_break_even(shown, grade) {
    last Panel.draw(shown) returned _
      and policy.break_even == grade
      and plot.is_exact_at(shown.plot.points, phase.curve, grade)
  }

  // A phase is marked with its cutoff or with its shortfall, and never with both.
  claim Panel.mark_cutoff called or Panel.mark_shortfall called
  claim before Panel.mark_cutoff(shown, marked, figures) {
    mill.supply(phase.curve, demand, policy) == :fills(marked)
      and figures == phase.curve.at(marked)
      and plot.is_exact_at(shown.plot.points, phase.curve, marked)
  }

  claim before Panel.mark_shortfall(_, tonnes, lacking) {
    tonnes == demand and mill.supply(phase.curve, demand, policy) == :short(lacking)
  }

  // The ore and waste that are stated are those of the blocks that are sent to the mill.
  claim if policy.break_even is not none { describe_split called }
  claim before describe_split(figures, _) {
    figures
      == phase.curve.at(mill.supply(phase.curve, demand, policy).lowest_sent(policy.break_even))
  }

  supply = mill.supply(phase.curve, demand, policy)
  var marks: List<Grade> = if supply is :fills(cutoff) { [cutoff] } else { [] }
  if policy.break_even is some(grade) { marks.push(grade) }
  plotted = Plot(phase.curve, cutoff_axis, marks, demand * rock.grams_per_tonne)
  panel = Panel { plot: plotted, frame: place.frame(policy.break_even), notation }

  var lines: List<Text> = [describe_rock(phase, notation)]
  var drawing: List<Html> = [panel.draw(), panel.mark_demand(demand)]
  if policy.break_even is some(grade) { drawing.push(panel.mark_break_even(grade)) }

  needed = "{notation.in_thousands(demand)} t"
  match supply {
    :fills(cutoff) => {
      split = phase.curve.at(cutoff)
      wording = if policy.step is none { "cutoffs up to" } else { "a working cutoff of" }
      percent = notation.plain(cutoff)
      lines.push("The mill needs {needed}, and is filled at {wording} {percent}% Cu, which gives")
      lines.push(describe_split(split, notation))
      drawing.push(panel.mark_cutoff(cutoff, split))
    }
    :short(shortfall) => {
      lacking = "The mill needs {needed}, and is {notation.in_thousands(shortfall)} t short"
      if policy.break_even is some(grade) {
        lines.push("{lacking} at break-even, which gives")
        lines.push(describe_split(phase.curve.at(grade), notation))
      } else {
        lines.push("{lacking} even with no cutoff")
      }

      drawing.push(panel.mark_shortfall(demand, shortfall))
    }
  }

  card(phase.name, lines, Html.join(drawing), place)
}

fn card(name: Str, lines: [Text], drawing: Html, place: Place) -> Html {
  var lead = List<Html>()
  for at, line in lines {
    lead.push("<text class='lead' x='18' y='{50 + 18 * at}'>{line}</text>\n")
  }

  """
    <g transform="translate({place.left} {place.top})">
    <rect class="card" width="{place.width}" height="{card_height}" rx="6"/>
    {heading(name)}
    {lead}{drawing}</g>

    """
}

// This many of the widest letters fit across the narrowest card.
const heading_columns = 36

// A long name is made smaller and never cut, since its end may be all that tells it from another.
fn heading(name: Str) -> Html {
  scale = F64(heading_columns) / F64(max(unicode.display_width(name), heading_columns))
  "<text class='name' transform='translate(18 29) scale({scale})'><title>{name}</title>{name}</text>"
}

fn describe_split(split: Split, notation: Notation) -> Text {
  var ore = "{notation.in_thousands(split.ore)} t of ore"
  if split.average_grade is some(average) { ore.add(" at {describe_average(average, notation)}") }
  copper = describe_copper(split.copper, notation)
  "{ore} ({copper}) and {notation.in_thousands(split.waste)} t of waste"
}

fn describe_rock(part: Part, notation: Notation) -> Text {
  all = part.curve.at(0)
  average = all.average_grade else return "No rock"
  total = "{notation.in_thousands(all.ore)} t of rock at {describe_average(average, notation)}"
  "{total}, holding {describe_copper(all.copper, notation)}"
}

type Thousandths = Decimal(3)

fn describe_average(grade: Grade, notation: Notation) -> Text {
  shown = Thousandths.from_decimal(Measure.units(grade.units), :half_up) else panic("a grade fits")
  "{notation.localize(shown.text())}% Cu"
}

// Whole tonnes would hide the copper of a small table.
fn describe_copper(grams: rock.Grams, notation: Notation) -> Text {
  tonnes = Measure.units(grams)
  shown = tonnes.round(if tonnes < 1000 { 3 } else { 0 }, :down) else panic("rounding down fits")
  "{notation.localize(rock.plain(shown).with_commas())} t of copper"
}
