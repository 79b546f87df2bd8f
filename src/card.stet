// Draws one card: the name of a phase or of the whole mine, its caption, and its marked plot.
import markup
import unicode
import ./axis { Axis }
import ./caption
import ./curve { Curve }
import ./deposit { Part }
import ./mill { Feed, Policy }
import ./notation { Notation }
import ./panel { Frame, Panel }
import ./plot { Plot }
import ./rock { Grade, grams_per_tonne }

// In pixels.
pub const card_height = 460
pub data Place { left: Int, top: Int, width: Int }

// What all the cards of a chart have in common.
pub data Common { cutoff_axis: Axis, policy: Policy, notation: Notation }

// The whole mine has no `feed`, since each phase fills the mill by itself.
pub fn draw(part: Part, feed: Feed?, common: Common, place: Place) -> Html {
  proved require plot.reaches(common.cutoff_axis, feed?.supply.cutoff())
  proved require plot.reaches(common.cutoff_axis, common.policy.break_even)

  // The heading, the caption and the plot are the part's own, and the plot is on the common axis.
  claim caption.lines called and Panel.draw called
  claim before heading(name) { name == part.name }
  claim before caption.lines(curve, fed, policy) {
    curve == part.curve and fed == feed and policy == common.policy
  }

  claim before Panel.draw(shown) {
    plot.draws(shown.plot, part.curve)
      and plot.has_aligned_axes(shown.plot)
      and shown.plot.cutoff_axis == common.cutoff_axis
  }

  // The break-even grade is marked just when there is one.
  claim if common.policy.break_even is not none { Panel.mark_break_even called }
  claim before Panel.mark_break_even(shown, grade) {
    common.policy.break_even == grade and is_drawn_at(shown, part.curve, grade)
  }

  // A phase is marked with its demand, and with its cutoff or its shortfall, but never with both.
  claim if feed is not none {
    Panel.mark_demand called and (Panel.mark_cutoff called or Panel.mark_shortfall called)
  }

  claim before Panel.mark_demand(shown, tonnes) {
    feed?.demand == tonnes
      and is_drawn(shown)
      and tonnes * 1_000_000 <= plot.top(shown.plot.ore_axis)
  }

  claim before Panel.mark_cutoff(shown, cutoff, figures) {
    feed?.supply == :fills(cutoff)
      and figures == part.curve.at(cutoff)
      and is_drawn_at(shown, part.curve, cutoff)
  }

  claim before Panel.mark_shortfall(shown, tonnes, lacking) {
    feed?.demand == tonnes and feed?.supply == :short(lacking) and is_drawn(shown)
  }

  Common { cutoff_axis, policy, notation } = common
  panel = Panel {
    plot: plot_of(part.curve, feed, policy.break_even, cutoff_axis),
    frame: place.frame(policy.break_even),
    notation,
  }

  lines = caption.lines(part.curve, feed, policy, notation)
  """
    <g transform="translate({place.left} {place.top})">
    <rect class="card" width="{place.width}" height="{card_height}" rx="6"/>
    {heading(part.name)}
    {lead(lines)}{marked(panel, part.curve, feed, policy.break_even)}</g>

    """
}

// A mark has to go on the very axes that were drawn.
spec fn is_drawn(panel: Panel) -> Bool { last Panel.draw(panel) returned _ }

spec fn is_drawn_at(panel: Panel, curve: Curve, grade: Grade) -> Bool {
  is_drawn(panel) and plot.is_exact_at(panel.plot.points, curve, grade)
}

fn plot_of(curve: Curve, feed: Feed?, break_even: Grade?, cutoff_axis: Axis) -> Plot {
  proved require plot.reaches(cutoff_axis, feed?.supply.cutoff())
  proved require plot.reaches(cutoff_axis, break_even)

  var marks = List<Grade>()
  if feed?.supply.cutoff() is some(cutoff) { marks.push(cutoff) }
  if break_even is some(grade) { marks.push(grade) }
  Plot(curve, cutoff_axis, marks, (feed?.demand else 0) * grams_per_tonne)
}

// Draws the plot and then its marks. Later ones are painted over earlier ones.
fn marked(panel: Panel, curve: Curve, feed: Feed?, break_even: Grade?) -> List<Html> {
  var drawing: List<Html> = [panel.draw()]
  if feed is some(fed) { drawing.push(panel.mark_demand(fed.demand)) }
  if break_even is some(grade) { drawing.push(panel.mark_break_even(grade)) }
  if feed is some(fed) {
    drawing.push(match fed.supply {
      :fills(cutoff) => panel.mark_cutoff(cutoff, curve.at(cutoff))
      :short(shortfall) => panel.mark_shortfall(fed.demand, shortfall)
    })
  }

  drawing
}

// The caption's lines are this far apart, in pixels, and the first has its baseline here.
const line_height = 18
const first_line = 50

// Every card keeps room for the longest caption, so that plots side by side are level.
const caption_bottom = first_line + caption.max_lines * line_height

fn lead(lines: [Text]) -> List<Html> {
  List.filled_by(lines.size, at => {
    "<text class='lead' x='18' y='{first_line + line_height * at}'>{lines[at]}</text>\n"
  })
}

// The plot fills what the caption and the panel's own lettering leave of the card.
fn Place.frame(self, break_even: Grade?) -> Frame {
  extra_row = if break_even is none { 0 } else { panel.break_even_row }
  Frame {
    left: panel.left_margin,
    top: caption_bottom + extra_row + panel.top_margin,
    right: @width - panel.right_margin,
    bottom: card_height - panel.bottom_margin,
  }
}

// This many of the widest letters fit across the narrowest card.
const heading_columns = 36

// A long name is made smaller and never cut, since its end may be all that tells it from another.
fn heading(name: Str) -> Html {
  scale = F64(heading_columns) / F64(max(unicode.display_width(name), heading_columns))
  "<text class='name' transform='translate(18 29) scale({scale})'><title>{name}</title>{name}</text>"
}
