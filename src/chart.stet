// Lays out the SVG: a card for the whole mine and one for each phase, all on one axis of cutoffs.
import markup
import ./axis { Axis }
import ./card { Common, Place, card_height }
import ./deposit { Deposit, Part }
import ./mill { Demand, Feed, Policy }
import ./notation { Notation }
import ./panel { Series }
import ./plot { reaches }
import ./rock { Grade }

const style: Html = embed "style.html"

// This is a sheet of its own, so that a chart with no break-even grade doesn't mention one at all.
const break_even_style: Html = embed "break_even_style.html"

// In pixels.
const page_width = 1300
const gap = 20
const header_height = 84
const full_width = page_width - 2 * gap
const half_width = (full_width - gap) / 2

// `demands` has an item for each phase, and `notation` is the table's.
pub fn draw(
  deposit: Deposit,
  demands: [Demand],
  policy: Policy,
  up_to: Grade?,
  notation: Notation,
) -> Text {
  require demands.size == deposit.phases.size

  // If there are several phases, the whole mine gets the first card. Then each phase gets one, in
  // order, with its own demand and supply.
  spec first_phase = if deposit.phases.size > 1 { 1 } else { 0 }
  claim card.draw.calls.size == first_phase + deposit.phases.size
  claim before card.draw(part, feed) {
    at = card.draw.calls.size - first_phase
    if at < 0 {
      part == deposit.whole and feed is none
    } else {
      at < demands.size
        and part == deposit.phases[at]
        and feed is some(fed)
        and is_feed_of(fed, part, demands[at], policy)
    }
  }

  // Every plot is on a card, and all the cards have the one policy and the one axis of cutoffs.
  claim never uses panel.Panel.draw except [card.draw]
  claim before card.draw(common: given) {
    fed = feeds_of(deposit.phases, demands, policy)
    given.policy == policy
      and given.cutoff_axis == shared_axis(deposit.phases, fed, policy.break_even, up_to)
  }

  feeds = feeds_of(deposit.phases, demands, policy)
  cutoff_axis = shared_axis(deposit.phases, feeds, policy.break_even, up_to)
  common = Common { cutoff_axis, policy, notation }

  // A single phase is the whole mine, so there's no need to show both.
  shows_whole = deposit.phases.size > 1
  count = deposit.phases.size + if shows_whole { 1 } else { 0 }
  var cards = List<Html>()
  if shows_whole {
    cards.push(card.draw(deposit.whole, none, common, place_of(0, count)))
  }

  for at, phase in deposit.phases {
    invariant card.draw.calls.size == first_phase + at  // Each earlier phase has its one card.

    cards.push(card.draw(phase, feeds[at], common, place_of(cards.size, count)))
  }

  height = place_of(count - 1, count).top + card_height + gap
  styles: List<Html> = if policy.break_even is none { [style] } else { [style, break_even_style] }
  page: Html = """
    <svg xmlns="http://www.w3.org/2000/svg" width="{page_width}" height="{height}" viewBox="0 0 {page_width} {height}">
    <title>Ore grade and tonnage curves</title>
    {styles}<rect width="{page_width}" height="{height}" fill="#f5f3ee"/>
    <text class="title" x="{gap}" y="40">Ore grade and tonnage curves</text>
    {legend(policy)}{cards}</svg>

    """
  page.xml()
}

fn feeds_of(phases: [Part], demands: [Demand], policy: Policy) -> List<Feed> {
  proved require demands.size == phases.size
  claim result.size == phases.size
  claim every at, feed in result { is_feed_of(feed, phases[at], demands[at], policy) }

  List.filled_by(phases.size, at => {
    Feed { demand: demands[at], supply: mill.supply(phases[at].curve, demands[at], policy) }
  })
}

spec fn is_feed_of(feed: Feed, phase: Part, demand: Demand, policy: Policy) -> Bool {
  feed.demand == demand and feed.supply == mill.supply(phase.curve, demand, policy)
}

// The axis goes to `up_to`, or by default to where the ore has all but run out. Either way, it's
// extended to show the mark of every phase, and the break-even grade.
fn shared_axis(phases: [Part], feeds: [Feed], break_even: Grade?, up_to: Grade?) -> Axis {
  claim every feed in feeds { reaches(result, feed.supply.cutoff()) }
  claim reaches(result, break_even)
  claim reaches(result, up_to)

  var marks = feeds.filter_map(feed => feed.supply.cutoff())
  if break_even is some(grade) { marks.push(grade) }
  if up_to is some(end) { return axis.single(max(end, marks.max() else 0).units) }
  plot.axis_past(marks + phases.map(phase => plot.start_of_tail(phase.curve)))
}

// Cards go two to a row. If their number is odd, the first gets a row to itself.
fn place_of(index: Int, count: Int) -> Place {
  if count % 2 == 1 and index == 0 {
    return Place { left: gap, top: header_height, width: full_width }
  }

  cell = index + count % 2
  Place {
    left: gap + cell % 2 * (half_width + gap),
    top: header_height + cell / 2 * (card_height + gap),
    width: half_width,
  }
}

fn legend(policy: Policy) -> Html {
  curve_key: Html = "<path d='M0 0H{sample_width}'/>"
  line_key: Html = "<line x2='{sample_width}'/>"
  var keys = List<Html>(), x = gap
  for series in Series.all { keys.push(key(edit x, series.name, curve_key, series.title)) }
  keys.push(key(edit x, "demand", line_key, "Ore that fills the mill"))
  cutoff_title = if policy.step is none { "Highest cutoff that fills it" } else { "Working cutoff" }
  keys.push(key(edit x, "cutoff", line_key, cutoff_title))
  if policy.break_even is not none {
    keys.push(key(edit x, "break-even", line_key, "Break-even grade"))
  }

  Html.join(keys)
}

// In pixels. An entry of the legend is a sample of its line, its title, and a space.
const sample_width = 27
const title_left = sample_width + 8
const space_after_key = 35

// We can't measure text, but this is about the average in the legend's type.
const letter_width = 6

// Draws one entry of the legend at x, and moves x past it.
fn key(edit x: Int, class: Str, sample: Html, title: Str) -> Html {
  left = x
  x += title_left + letter_width * title.size + space_after_key
  "<g class='{class}' transform='translate({left} 63)'>{sample}<text x='{title_left}' y='4'>{title}</text></g>\n"
}
