// Checks what a person would read off the finished SVG against the model.
import ./block_table { Phase }
import ./chart
import ./lettering
import ./mill { Demand, Policy }
import ./model { Figures }
import ./reading { Card, Chart, Scale }
import ./rock { Block, Grade, Measure }
import ./samples { BreakEven, CutoffStep, Mine, Share, block, demands_of }
import ./tables { table_of }

table Quantity | heading: Str | title: Str {
  ore          | "Ore"        | "Ore tonnage"
  grade        | "Grade"      | "Average grade of the ore"
  copper       | "Cu"         | "Contained copper"
}

// In millionths, as a scale is.
fn Quantity.of(self, figures: Figures) -> F64? {
  match self {
    :ore => F64(figures.ore * 1_000_000)
    :grade => F64(try figures.average_grade)
    :copper => F64(figures.copper)
  }
}

fn check_axes(card: Card, legend: Map<Text, Text>) {
  across = card.cutoff_scale()
  check_scale(across, card.grid("x"))
  expect across.first().pixel < across.last().pixel
  for quantity in Quantity.all {
    trace = card.trace(quantity.heading)
    expect legend.get(quantity.title) == trace.group
    check_scale(trace.scale, card.grid("y"))
    expect trace.scale.first().pixel > trace.scale.last().pixel
    ticks = card.all("line", trace.group).filter(line => line.class() == "tick")
    expect ticks.map(tick => tick.number("y1")) == trace.scale.pixels()
  }
}

// A scale starts at 0, is even, and has a label on each of the grid's lines.
fn check_scale(scale: Scale, grid: [F64]) {
  expect scale.pixels()[..] == grid
  expect scale.first().value == 0.0 and scale.last().value > 0.0
  for tick in scale.ticks { expect scale.shows(tick.pixel, tick.value) }
}

// Returns all the figures that hold at some cutoff from `low` to `high`.
fn figures_between(blocks: [Block], low: F64, high: F64) -> List<Figures> {
  var found: List<Figures> = [
    model.figures_at(blocks, high.floor().to_int() else panic("a grade fits")),
  ]
  for rock in blocks {
    if low <= F64(rock.grade.units) <= high {
      found.push(model.figures_at(blocks, rock.grade.units))
    }
  }

  found
}

fn check_curves(card: Card, blocks: [Block]) {
  across = card.cutoff_scale()
  blur = across.precision()

  // A curve is drawn from a thousand cutoffs, so a step may come this much early.
  sampling = (across.last().value / 1000.0).ceil()
  for quantity in Quantity.all {
    trace = card.trace(quantity.heading)
    var reached = across.first().pixel
    for stretch in trace.stretches {
      expect reached == stretch.left <= stretch.right <= across.last().pixel
      reached = stretch.right

      // A true curve only goes one way, so a stretch that's right at both ends is right between.
      left = across.value_at(stretch.left)
      right = across.value_at(stretch.right)
      for (low, high) in [(left - blur, left + blur + sampling), (right - blur, right + blur)] {
        values = figures_between(blocks, low, high).filter_map(figures => quantity.of(figures))
        expect values.any(value => trace.scale.shows(stretch.y, value))
      }
    }

    // A curve crosses the whole plot, unless it's the average and the ore has run out.
    end = across.value_at(reached)
    expect reached == across.last().pixel
      or figures_between(blocks, end, end + blur + sampling)
        .any(figures => quantity.of(figures) is none)
  }
}

fn check_mill(card: Card, blocks: [Block], demand: Demand, break_even: Int?, step: Int?) {
  across = card.cutoff_scale()
  ore = card.trace("Ore").scale
  line = card.only("line", "demand")
  expect (line.number("x1"), line.number("x2")) == (across.first().pixel, across.last().pixel)
  for end in ["y1", "y2"] { expect ore.shows(line.number(end), F64(demand * 1_000_000)) }

  all = model.figures_at(blocks, 0)
  var numbers = summary(all) + [demand * 1_000_000]
  if model.cutoff_of(blocks, demand, break_even, step) is some(cutoff) {
    figures = model.figures_at(blocks, cutoff)
    check_cutoff(card, cutoff, figures, figures != model.figures_at(blocks, cutoff + 1))
    expect not card.elements.any(element => element.group == "short")
    numbers += [cutoff] + summary(figures) + [figures.waste * 1_000_000]
  } else {
    sent = model.figures_at(blocks, break_even else 0)
    check_shortfall(card, sent.ore, demand)
    expect not card.elements.any(element => element.group == "cutoff" or element.tag == "circle")
    numbers.push((demand - sent.ore) * 1_000_000)
    if break_even is not none {
      // With no ore there's no average, but the tonnes of ore and of copper are still given.
      numbers += if sent.average_grade is none { [0, 0] } else { summary(sent) }
      numbers.push(sent.waste * 1_000_000)
    }
  }

  expect card.stated_numbers() == numbers
}

fn check_cutoff(card: Card, cutoff: Int, figures: Figures, is_corner: Bool) {
  line = card.only("line", "cutoff")
  x = line.number("x1")
  expect card.cutoff_scale().shows(x, F64(cutoff)) and line.number("x2") == x
  label = card.only("text", "cutoff")
  expect label.text == "Cutoff {"{Measure.units(cutoff)}".without_trailing_zeros()}%"
  expect label.number("x") == x

  for quantity in Quantity.all {
    trace = card.trace(quantity.heading)
    dot = card.only("circle", trace.group)
    expect dot.number("cx") == x
    expect quantity.of(figures) is some(value) and trace.scale.shows(dot.number("cy"), value)

    // The dot is on its curve, and on the very corner if the curve steps there.
    level = trace.stretches.filter(stretch => stretch.y == dot.number("cy"))
    expect level.any(stretch => stretch.left <= x <= stretch.right)
    if is_corner { expect level.any(stretch => stretch.right == x) }
  }
}

fn check_break_even(card: Card, break_even: Int?) {
  grade = break_even else {
    expect not card.elements.any(element => element.group == "break-even")
    return
  }

  line = card.only("line", "break-even")
  x = line.number("x1")
  expect card.cutoff_scale().shows(x, F64(grade)) and line.number("x2") == x
  ore = card.trace("Ore").scale
  expect line.number("y1") <= ore.last().pixel and line.number("y2") == ore.first().pixel
  label = card.only("text", "break-even")
  expect label.text == "Break-even {"{Measure.units(grade)}".without_trailing_zeros()}%"
  expect label.number("x") == x
}

fn check_shortfall(card: Card, tonnes: Int, demand: Demand) {
  expect card.only("text", "short").text == "Shortfall {(demand - tonnes).with_commas()} t"
  ore = card.trace("Ore").scale
  band = card.only("rect", "short")
  expect ore.shows(band.number("y"), F64(demand * 1_000_000))

  // The band's top and its height are each rounded.
  bottom = ore.value_at(band.number("y") + band.number("height"))
  expect (bottom - F64(tonnes * 1_000_000)).abs() <= 2.0 * ore.precision()
}

// The ore, its average grade and its copper, in millionths, and rounded as NOTES.md says.
fn summary(figures: Figures) -> List<Int> {
  average = figures.average_grade else return []
  copper_step = if figures.copper < 1_000_000_000 { 1_000 } else { 1_000_000 }
  [
    figures.ore * 1_000_000,
    (average + 500) / 1000 * 1000,
    figures.copper / copper_step * copper_step,
  ]
}

pub fn check_chart(
  svg: Str,
  phases: [Phase],
  demands: [Demand],
  up_to: Grade?,
  policy: Policy = Policy {},
) {
  Policy { break_even, step } = policy
  Chart { legend, cards } = reading.read_chart(svg)
  var parts = copy phases
  if phases.size > 1 { parts.insert(0, model.all_phases(phases)) }
  expect cards.map(card => card.name) == parts.map(part => part.name)
  expect lettering.faults(svg) == []

  cutoffs = cards[0].cutoff_scale().ticks.map(tick => tick.value)
  for at, card in cards {
    expect card.cutoff_scale().ticks.map(tick => tick.value) == cutoffs
    check_axes(card, legend)
    check_curves(card, parts[at].blocks)
    check_break_even(card, break_even?.units)
  }

  for at, card in cards.last_items(phases.size) {
    check_mill(card, phases[at].blocks, demands[at], break_even?.units, step?.units)
  }

  if phases.size > 1 {
    expect cards[0].stated_numbers() == summary(model.figures_at(parts[0].blocks, 0))
    expect cards[0].elements.all(element => element.group is not "demand" | "cutoff" | "short")
  }

  expect legend.get("Ore that fills the mill") == "demand"
  expect (legend.get("Highest cutoff that fills it") == "cutoff") == (step is none)
  expect (legend.get("Working cutoff") == "cutoff") == (step is not none)
  expect (legend.get("Break-even grade") == "break-even") == (break_even is not none)

  end = cutoffs[cutoffs.size - 1].round().to_int() else panic("a grade fits")
  expect (up_to?.units else 0) <= end <= 100_000_000
  if up_to is none and end < 100_000_000 {
    for phase in phases {
      left = model.figures_at(phase.blocks, end)
      expect left.ore * 100 <= left.ore + left.waste
    }
  }
}

fn draw_and_check(
  phases: [Phase],
  demands: [Demand],
  up_to: Grade? = none,
  policy: Policy = Policy {},
) -> Chart {
  (deposit, notation) = tables.load(table_of(phases))
  svg = chart.draw(deposit, demands, policy, up_to, notation)
  check_chart(svg, phases, demands, up_to, policy)
  reading.read_chart(svg)
}

fn check_mine(mine: Mine, shares: [Share; 3], up_to: Grade?, policy: Policy) {
  phases = mine.phases()
  _ = draw_and_check(phases, demands_of(phases, shares), up_to, policy)
}

// Stet limits the work that each test does, and charts are slow to read. So these three stay apart:
// as one test, they'd try a third as many charts.
test "any mine's chart reads true" (mine: Mine, shares: [Share; 3], up_to: Grade?) {
  check_mine(mine, shares, up_to, Policy {})
}

test "any break-even grade reads true" (
  mine: Mine,
  shares: [Share; 3],
  up_to: Grade?,
  break_even: BreakEven,
) {
  check_mine(mine, shares, up_to, Policy { break_even: break_even.grade() })
}

test "any working cutoff reads true" (
  mine: Mine,
  shares: [Share; 3],
  up_to: Grade?,
  break_even: BreakEven?,
  step: CutoffStep,
) {
  check_mine(mine, shares, up_to, Policy { break_even: break_even?.grade(), step: step.size() })
}

test "a working cutoff reads true at 0, between blocks, above break-even and on it" {
  phases = [
    Phase { name: "A", blocks: [block(1000, 0.197), block(1000, 0.195), block(1000, 0.17)] },
    Phase { name: "B", blocks: [block(1000, 0.197), block(1000, 0.1)] },
  ]
  policy = Policy { break_even: each(none, 0.193293), step: each(0.002, 0.05, 100) }
  _ = draw_and_check(phases, [1000, 1000], each(none, 0), policy)
}

test "the axis reaches the break-even grade, beyond --up-to and beyond all the rock" {
  phases = [
    Phase { name: "A", blocks: [block(700, 0.1), block(300, 0.412345)] },
    Phase { name: "B", blocks: [block(50, 0)] },
  ]
  policy = Policy { break_even: each(0, 0.412345, 7.654321, 100) }
  _ = draw_and_check(phases, [400, 50], each(none, 0, 0.2), policy)
}

test "a card is headed with its phase's whole name" (length: u8) {
  name = "{"Rajo ".repeat(Int(length) / 5)}{length}"
  _ = draw_and_check([Phase { name, blocks: [block(2, 1)] }], [1])
}

test "each axis is read in its own unit" {
  (tonnes, ore_unit, copper_unit) =
    each((3, "t", "t"), (3_000, "kt", "t"), (3_000_000, "Mt", "kt"), (300_000_000, "Mt", "Mt"))
  weight = Measure.units(tonnes * 1_000_000)
  phase = Phase { name: "A", blocks: [block(weight, 0.412345), block(weight, 0.876543)] }
  card = draw_and_check([phase], [tonnes + 1]).cards[0]
  expect card.trace("Ore").unit == ore_unit and card.trace("Cu").unit == copper_unit
}

test "the poorest, richest, lightest and heaviest phases read true" {
  odd = each(block(0, 1), block(0.000001, 0.000001), block(5, 0), block(1_000_000_000, 100))
  phases = [Phase { name: "A", blocks: [odd] }, Phase { name: "B", blocks: [block(0, 9), odd] }]
  _ = draw_and_check(phases, [1, each(5, rock.max_tonnes)], each(none, 0, 100))
}

test "curves read true when their steps are closer together than the pixels" {
  blocks = List.filled_by(
    400,
    at => block(Measure.units((at % 7 + 1) * 337_500_000), Measure.units(at * at * 7)),
  )
  _ = draw_and_check([Phase { name: "A", blocks }], [500_000])
}

test "a mark between the sampled cutoffs is on its curves, even beyond --up-to" {
  phases = [
    Phase { name: "A", blocks: [block(700, 0.1), block(300, 0.412345), block(100, 0.876543)] },
    Phase { name: "B", blocks: [block(50, 0.2), block(1, 2.345678), block(0.5, 3)] },
  ]
  _ = draw_and_check(phases, [each(100, 101, 400, 1100, 1101), each(1, 52)], each(none, 0.2, 100))
}
