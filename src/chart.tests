import ./lettering
import ./rock { Measure, Step }
import ./tables { header }

fn chart_of(
  rows: Str,
  demand: Demand = 1,
  up_to: Grade? = none,
  break_even: Grade? = none,
  step: Step? = none,
) -> Text {
  (deposit, notation) = tables.load(header + rows)
  demands = List.filled(deposit.phases.size, demand)
  draw(deposit, demands, Policy { break_even, step }, up_to, notation)
}

test "there's a card for each phase, and one for them all" {
  svg = chart_of("1000,2.5,0.5,A\n1000000,2.5,0.8,B")
  expect svg.count(`class="card"`) == 3
  expect svg.contains("2,502,500 t of rock at 0.800% Cu, holding 20,012 t of copper")
}

expect chart_of("1,2,1,A").count(`class="card"`) == 1
expect chart_of("0,2,1,A").contains("No rock")
expect not chart_of("1,2,1,<b>&").contains("<b>")

test "phases with long names can be told apart" {
  pit = "Rajo Chuquicamata Expansión Norte"
  svg = chart_of("1,2,1,{pit} Fase 11\n1,2,1,{pit} Fase 12")
  expect svg.contains("Fase 11</text>") and svg.contains("Fase 12</text>")
}

test "the axis of cutoffs can be set" {
  expect not chart_of("1,2,1,A").contains(">70</text>")
  expect chart_of("1,2,1,A", up_to: 65).contains(">70</text>")
}

test "a phase that fills the mill is marked at its cutoff" {
  svg = chart_of("1000,2,0.4,A\n1000,2,0.8,A\n500,2,0.1,A", 2001)
  expect svg.contains("The mill needs 2,001 t, and is filled at cutoffs up to 0.4% Cu")
  expect svg.contains("4,000 t of ore at 0.600% Cu (24 t of copper) and 1,000 t of waste")
  expect svg.contains(">Cutoff 0.4%<") and not svg.contains("Shortfall")
}

test "a phase that can't fill the mill is labeled with its shortfall" {
  svg = chart_of("1000,2,0.4,A", 3500)
  expect svg.contains("The mill needs 3,500 t, and is 1,500 t short")
  expect svg.contains(">Shortfall 1,500 t<") and not svg.contains("<circle")
}

test "a phase that's short at break-even says what it has there" {
  rows = "1000,2,0.4,A\n500,2,0.1,A"
  svg = chart_of(rows, 2500, break_even: 0.2)
  expect svg.contains("The mill needs 2,500 t, and is 500 t short at break-even, which gives")
  expect svg.contains(">2,000 t of ore at 0.400% Cu (8 t of copper) and 1,000 t of waste<")
  expect chart_of(rows, 2500, break_even: 0.5)
    .contains(">0 t of ore (0 t of copper) and 3,000 t of waste<")
}

test "a step leaves a short phase's card as it is" {
  rows = "1000,2,0.488,A\n500,2,0.17,A"
  break_even: Grade? = each(none, 0.19)
  (_, some(card)) =
    chart_of(rows, 3500, none, break_even).cut_text(`class="card"`) else panic("there's no card")
  expect chart_of(rows, 3500, none, break_even, 0.05).ends_with(card)
}

expect not chart_of("1,2,1,A\n0,1,0,B").lower_ascii().contains("break-even")

test "the axis reaches a mark that's beyond where it would end" {
  phases = Deposit.parse("{header}1000,2,0.4,A\n1,2,9,A").phases
  feeds = feeds_of(phases, [2], Policy {})
  expect shared_axis(phases, feeds, none, each(none, 0.5)).top() >= 9_000_000
}

// Any two blocks that a table may have, from those that weigh nothing to the heaviest.
type Volume = Measure where 0 <= it <= 1_000_000_000

test "any table can be drawn" (
  first: (Volume, Grade),
  second: (Volume, Grade),
  demand: Demand,
  up_to: Grade?,
  break_even: Grade?,
  step: Step?,
) {
  rows = "{first.0},25,{first.1},A\n{second.0},1,{second.1},{each("A", "B")}"
  svg = chart_of(rows, demand, up_to, break_even, step)
  expect not svg.contains("NaN") and not svg.contains("inf")
  expect not svg.contains("='-") and not svg.contains("=\"-") and not svg.contains("V-")
  expect lettering.faults(svg) == []
}

// In these tests, phase B is there to make the cards narrow.
test "the longest sentences fit a narrow card" {
  rows = "1000000000,25,100,A\n".repeat(20) + "1000000000,25,99.999999,A\n".repeat(20)
  demand = each(rock.max_tonnes / 2, rock.max_tonnes)
  break_even: Grade? = each(none, 99.999999, 100)
  step: Step? = each(none, 0.000001)
  expect lettering.faults(chart_of("{rows}0,1,0,B", demand, none, break_even, step)) == []
}

test "the longest tick labels fit a narrow card" {
  grade = Measure.units(each(1, 79, 199))
  expect lettering.faults(chart_of("100,1,{grade},A\n0,1,0,B")) == []
}

test "a cutoff's label is clear of the axes' headings, wherever it is" {
  grade = Measure.units(each(0..=20) * 4_999_999)
  expect lettering.faults(chart_of("1,2,{grade},A\n0,1,0,B", up_to: 100)) == []
}

test "the break-even label is clear of the cutoff's and the shortfall's, however near" {
  cutoff = each(0..=20) * 4_999_999
  break_even = Measure.units(max(cutoff - each(0, 1, 2_000_001, 15_000_001), 0))
  svg = chart_of("1,2,{Measure.units(cutoff)},A\n0,1,0,B", up_to: 100, break_even: break_even)
  expect svg.count(">Cutoff {rock.plain(Measure.units(cutoff))}%<") == 1
  expect svg.count(">Shortfall 1 t<") == 1 and lettering.faults(svg) == []
}

test "a name in wide letters fits a narrow card" {
  name = "W".repeat(each(36, 37, 200))
  expect lettering.faults(chart_of("1,2,1,{name}\n0,1,0,B")) == []
}

test "cards stay on the page and don't overlap" {
  count = each(1..8)
  for index in 0..count {
    place = place_of(index, count)
    expect place.left + place.width <= page_width - gap
    if index == 0 { continue }
    before = place_of(index - 1, count)
    expect place.top > before.top + card_height
      or (place.top == before.top and place.left > before.left + before.width)
  }
}

// Color is all that ties a curve to its axis and to the legend.
test "each curve has a color of its own, which its axis shares" {
  svg = chart_of("1,2,1,A")
  var colors = Set<Text>()
  for series in Series.all {
    (_, some(rule)) = svg.cut_text(".{series.name} path, .{series.name} line \{ stroke: ")
      else panic("{series.name} has no color")
    colors.add(rule.cut(' ').0)
  }

  expect colors.size == Series.all.size
}

test "the break-even line has a color of its own, and dashes that the cutoff's doesn't" {
  svg = chart_of("1,2,1,A", break_even: 1)
  (_, some(rest)) = svg.cut_text(".break-even line \{ stroke: ") else panic("it has no color")
  expect svg.count(rest.cut(';').0) == 1 and rest.cut('}').0.contains("stroke-dasharray")
}
