import ./curve { Curve }
import ./plot
import ./samples { Sample, block, blocks_of }

fn panel_of(curve: Curve) -> Panel {
  Panel {
    plot: Plot(curve, Axis { spacing: 200_000, intervals: 5 }, [], 0),
    frame: Frame { left: 100, top: 0, right: 600, bottom: 400 },
    notation: Notation { separator: ',', has_byte_order_mark: false },
  }
}

test "the curves are steps, and the average grade ends with the ore" {
  steps = panel_of(Curve([block(300, 0.4), block(100, 0.8)]))
  expect (steps.plot.ore_axis.top(), steps.plot.grade_axis.top()) == (400_000_000, 800_000)
  expect steps.staircase(:ore) == "M100 0H300V300H500V400H600"
  expect steps.staircase(:grade) == "M100 150H300V0H500"
  expect steps.staircase(:copper) == "M100 0H300V240H500V400H600"
}

// Returns the height of each line of this class.
fn heights(svg: Html, class: Str) -> List<Text> {
  lines = svg.text().split('<').filter(tag => tag.starts_with("line class='{class}'"))
  lines.map(line => "{line.trim().cut_text("y1=").1 else panic("a line has ends")}")
}

test "every tick that's drawn is on a grid line" (samples: List<Sample>, series: Series) {
  drawn = panel_of(Curve(blocks_of(samples)))
  lines = heights(drawn.grid(), "base") + heights(drawn.grid(), "grid")[6..]
  expect lines.size >= 5
  expect heights(drawn.vertical_axis(series), "tick") == lines
}

test "the marks are drawn on the scales of the curves" {
  curve = Curve([block(300, 0.4), block(100, 0.8)])
  marked = panel_of(curve)
  svg = marked.mark_cutoff(0.8, curve.at(0.8)).into_text()
  expect svg.contains("<line x1='500' x2='500'")
  expect svg.contains("'ore'><circle cx='500' cy='300'")
  expect svg.contains("'grade'><circle cx='500' cy='0'")
  expect svg.contains("'copper'><circle cx='500' cy='240'")
  expect marked.mark_demand(50).text().contains("y1='350' y2='350'")
  expect marked.mark_shortfall(300, 50).text().contains(`y="100" width="500" height="50"`)
}
