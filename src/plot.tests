import ./samples { Sample, block, blocks_of }

test "the curve steps at each grade, and ends with no ore" {
  curve = Curve([block(100, 0.5), block(200, 1.234567), block(700, 0.1), block(300, 0.5)])
  plot = Plot(curve, axis_past([start_of_tail(curve)]), [], 0)
  expect plot.points.map(point => "{rock.plain(point.cutoff)}:{point.split.ore}").join(" ")
    == "0.0994:1300 0.4998:600 1.234567:200 1.4:0"
}

test "one freak block doesn't stretch the axis of cutoffs" {
  curve = Curve([block(10_000, 0.5), block(1, 60)])
  expect axis_past([start_of_tail(curve)]).top() == 600_000
}

expect axis_past([100]).top() == 100_000_000
expect axis_past([0]).top() >= 1_000_000

test "every point is on the axes, whose ticks line up" (samples: List<Sample>, least_ore: Grams) {
  curve = Curve(blocks_of(samples))
  plot = Plot(curve, axis_past([start_of_tail(curve)]), [], least_ore)
  expect plot.ore_axis.intervals == plot.grade_axis.intervals == plot.copper_axis.intervals
  expect plot.ore_axis.top() >= least_ore
  expect plot.points[0].split == curve.at(0)
  for point in plot.points {
    expect point.split == curve.at(point.cutoff)
    expect point.cutoff.units <= plot.cutoff_axis.top()
    expect point.split.ore * grams_per_tonne <= plot.ore_axis.top()
    expect (point.split.average_grade?.units else 0) <= plot.grade_axis.top()
    expect point.split.copper <= plot.copper_axis.top()
  }
}
