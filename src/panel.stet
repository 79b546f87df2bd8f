// Draws one plot: its grid, its axes, its three curves and the marks on them.
import markup
import ./axis { Axis }
import ./curve { Split }
import ./mill { Demand }
import ./notation { Notation }
import ./plot { Plot }
import ./rock { Grade, grams_per_tonne }

// The rectangle that the curves fill, in pixels. Their axes are outside it.
pub data Frame { left: Int, top: Int, right: Int, bottom: Int }

// The room that a panel needs around its frame, in pixels. The tests measure the longest labels.
pub const left_margin = 66                      // The axis of ore.
pub const right_margin = grade_axis_width + 64  // The axis of grade, and then that of copper.
pub const top_margin = 26                       // One row of labels.
pub const bottom_margin = 52                    // The cutoffs, and the title of their axis.
const grade_axis_width = 62

// The break-even label needs this much more. It has a row to itself, above that of the cutoff or
// the shortfall, so they can't meet however near the lines are.
pub const break_even_row = 16

// The axes' headings and the label of the cutoff or the shortfall share one baseline. It's high
// enough to clear the top ticks' labels.
fn Frame.label_row(self) -> Int { @top - 14 }

// A marked grade's line goes past the frame, to just below that row.
fn Frame.mark_top(self) -> Int { @top - 8 }

// The curves and their marks are all drawn from one of these, so they share their scales.
pub data Panel { plot: Plot, frame: Frame, notation: Notation }

// Each name is also a class in style.html.
pub table Series | title: Str {
  ore            | "Ore tonnage"
  grade          | "Average grade of the ore"
  copper         | "Contained copper"
}

fn Series.axis(self, plot: Plot) -> Axis {
  match self {
    :ore => plot.ore_axis
    :grade => plot.grade_axis
    :copper => plot.copper_axis
  }
}

// In the units of the series' axis.
fn Series.value(self, split: Split) -> Int? {
  match self {
    :ore => split.ore * grams_per_tonne
    :grade => split.average_grade?.units
    :copper => split.copper
  }
}

fn pixels(position: F64) -> Text { position.to_fixed(1).without_trailing_zeros() }

fn Panel.x(self, cutoff: Int) -> F64 {
  F64(@frame.left) + F64(@frame.right - @frame.left) * @plot.cutoff_axis.fraction(cutoff)
}

fn Panel.y(self, axis: Axis, value: Int) -> F64 {
  F64(@frame.bottom) - F64(@frame.bottom - @frame.top) * axis.fraction(value)
}

pub fn Panel.draw(self) -> Html {
  var parts: List<Html> = [@grid()]
  for series in Series.all {
    parts.push("""
      <g class="{series.name}">
      {@vertical_axis(series)}<path d="{@staircase(series)}"/>
      </g>

      """)
  }

  Html.join(parts)
}

fn Panel.grid(self) -> Html {
  Frame { left, top, right, bottom } = @frame
  var parts = List<Html>()
  for tick, label in @plot.cutoff_axis.labels() {
    x = pixels(@x(tick * @plot.cutoff_axis.spacing))
    parts.push("<line class='grid' x1='{x}' x2='{x}' y1='{top}' y2='{bottom}'/>")
    shown = @notation.localize(label)
    parts.push("<text class='middle' x='{x}' y='{bottom + 19}'>{shown}</text>\n")
  }

  for tick in 0..=@plot.ore_axis.intervals {
    y = pixels(@y(@plot.ore_axis, tick * @plot.ore_axis.spacing))
    class = if tick == 0 { "base" } else { "grid" }
    parts.push("<line class='{class}' x1='{left}' x2='{right}' y1='{y}' y2='{y}'/>\n")
  }

  middle = (left + right) / 2
  parts.push("<text class='middle' x='{middle}' y='{bottom + 38}'>Cutoff grade (% Cu)</text>\n")
  Html.join(parts)
}

// Ore is on the left, and the other two are side by side on the right.
fn Panel.vertical_axis(self, series: Series) -> Html {
  axis = series.axis(@plot)
  unit = axis.mass_unit()
  (x, outward, heading, labels) = match series {
    :ore => (@frame.left, -1, "Ore, {unit.symbol}", axis.labels(unit.tonnes))
    :grade => (@frame.right, 1, "Grade, %", axis.labels())
    :copper => (@frame.right + grade_axis_width, 1, "Cu, {unit.symbol}", axis.labels(unit.tonnes))
  }

  anchor = if outward < 0 { "end" } else { "start" }
  var parts: List<Html> = [
    "<text class='{anchor}' x='{x + 6 * outward}' y='{@frame.label_row()}'>{heading}</text>",
    "<line x1='{x}' x2='{x}' y1='{@frame.top}' y2='{@frame.bottom}'/>\n",
  ]
  for tick, label in labels {
    y = pixels(@y(axis, tick * axis.spacing))
    parts.push("<line class='tick' x1='{x}' x2='{x + 5 * outward}' y1='{y}' y2='{y}'/>")
    shown = @notation.localize(label)
    parts.push("<text class='{anchor}' x='{x + 9 * outward}' y='{y}' dy='4'>{shown}</text>\n")
  }

  Html.join(parts)
}

// Blocks of equal grade switch together, so the curve moves in steps, and never on a slope.
fn Panel.staircase(self, series: Series) -> Text {
  var path = ""
  for point in @plot.points {
    value = series.value(point.split) else break
    y = pixels(@y(series.axis(@plot), value))
    path.add(if path.is_empty() { "M{@frame.left} {y}" } else { "V{y}" })
    path.add("H{pixels(@x(point.cutoff.units))}")
  }

  path
}

// Marks a cutoff that fills the mill, with a dot where it crosses each curve.
pub fn Panel.mark_cutoff(self, cutoff: Grade, split: Split) -> Html {
  x = pixels(@x(cutoff.units))
  anchor = @anchor_at(cutoff)
  percent = @notation.plain(cutoff)
  var parts: List<Html> = [
    "<g class='cutoff'><line x1='{x}' x2='{x}' y1='{@frame.mark_top()}' y2='{@frame.bottom}'/>",
    "<text class='{anchor}' x='{x}' y='{@frame.label_row()}'>Cutoff {percent}%</text></g>\n",
  ]
  for series in Series.all {
    value = series.value(split) else panic("a cutoff that fills the mill leaves some ore")
    y = pixels(@y(series.axis(@plot), value))
    parts.push("<g class='{series.name}'><circle cx='{x}' cy='{y}' r='4.5'/></g>\n")
  }

  Html.join(parts)
}

pub fn Panel.mark_break_even(self, grade: Grade) -> Html {
  x = pixels(@x(grade.units))
  anchor = @anchor_at(grade)
  y = @frame.label_row() - break_even_row
  """
    <g class="break-even"><line x1="{x}" x2="{x}" y1="{@frame.mark_top()}" y2="{@frame.bottom}"/>
    <text class="{anchor}" x="{x}" y="{y}">Break-even {@notation.plain(grade)}%</text></g>

    """
}

// Keeps the label of a vertical line between the sides of the frame.
fn Panel.anchor_at(self, grade: Grade) -> Str {
  along = @plot.cutoff_axis.fraction(grade.units)
  if along < 0.2 { "start" } else if along > 0.8 { "end" } else { "middle" }
}

pub fn Panel.mark_demand(self, demand: Demand) -> Html {
  y = pixels(@y(@plot.ore_axis, demand * grams_per_tonne))
  "<g class='demand'><line x1='{@frame.left}' x2='{@frame.right}' y1='{y}' y2='{y}'/></g>\n"
}

// Shades the gap between what a phase sends to the mill and the mill's demand.
pub fn Panel.mark_shortfall(self, demand: Demand, shortfall: Int) -> Html {
  top = @y(@plot.ore_axis, demand * grams_per_tonne)
  bottom = @y(@plot.ore_axis, (demand - shortfall) * grams_per_tonne)
  Frame { left, right, .. } = @frame
  middle = (left + right) / 2
  """
    <g class="short"><rect x="{left}" y="{pixels(top)}" width="{right - left}" height="{pixels(bottom - top)}"/>
    <text class="middle" x="{middle}" y="{@frame.label_row()}">Shortfall {@notation.in_thousands(shortfall)} t</text></g>

    """
}
