// The spec's rules, worked out slowly and a block at a time, to compare the program's output with.
// It mustn't call the code that it checks.
import ./block_table { Phase }
import ./mill { Demand }
import ./rock { Block }

// Ore and waste are in tonnes, copper is in grams, and grades are in millionths of a percent.
pub data Figures { ore: Int, waste: Int, average_grade: Int?, copper: Int }

pub fn figures_at(blocks: [Block], cutoff: Int) -> Figures {
  var total = 0, ore = 0, metal: i128 = 0
  for block in blocks {
    total += block.grams
    if block.grade.units >= cutoff {
      ore += block.grams
      metal += i128(block.grams) * block.grade.units
    }
  }

  Figures {
    ore: ore / 1_000_000,
    waste: total / 1_000_000 - ore / 1_000_000,
    average_grade: if ore == 0 { none } else { Int(metal / ore) },
    copper: Int(metal / 100_000_000),
  }
}

// Tries every block's grade. Returns none if no cutoff fills the mill.
pub fn highest_cutoff(blocks: [Block], demand: Int) -> Int? {
  grades = blocks.map(block => block.grade.units)
  grades.filter(grade => figures_at(blocks, grade).ore >= demand).max()
}

pub fn all_phases(phases: [Phase]) -> Phase {
  Phase { name: "All phases", blocks: phases.flat_map(phase => phase.blocks) }
}

// Writes a number as a table with this separator has it.
pub fn decimal(millionths: Int, separator: Str) -> Text {
  digits = "{millionths / 1_000_000}.{(millionths % 1_000_000).zero_pad(6)}"
  digits.without_trailing_zeros().replace(".", if separator == ";" { "," } else { "." })
}

// The cells of the sweep of a table that has this separator.
pub fn sweep_of(phases: [Phase], step: Int, separator: Str = ",") -> List<List<Text>> {
  var rows: List<List<Text>> = [
    ["phase", "cutoff_pct", "ore_t", "waste_t", "total_t", "average_grade_pct", "copper_t"],
  ]
  var parts = copy phases
  parts.insert(0, all_phases(phases))
  for part in parts {
    total = part.blocks.sum(block => block.grams) / 1_000_000
    for cutoff in 0..100_000_000 by step {
      figures = figures_at(part.blocks, cutoff)
      rows.push([
        part.name,
        decimal(cutoff, separator),
        "{figures.ore}",
        "{figures.waste}",
        "{total}",
        figures.average_grade.map(grade => decimal(grade, separator)) else "",
        decimal(figures.copper, separator),
      ])
      if figures.average_grade is none { break }
    }
  }

  rows
}

// What a phase, or the whole mine, has and what it does with it.
data Outcome { part: Phase, demand: Int, cutoff: Int?, sent: List<Block>, shortfall: Int }

fn tonnes_in(blocks: [Block]) -> Int { blocks.sum(block => block.grams) / 1_000_000 }

pub fn worth_milling(blocks: [Block], break_even: Int?) -> List<Block> {
  blocks.filter(block => block.grade.units >= (break_even else 0))
}

// Returns the working cutoff if there's a step, or else the highest. A short phase has neither.
pub fn cutoff_of(blocks: [Block], demand: Int, break_even: Int?, step: Int?) -> Int? {
  highest = try highest_cutoff(worth_milling(blocks, break_even), demand)
  size = step else return highest

  // The highest multiple that fills the mill, or the break-even grade if that's higher.
  multiples = blocks.map(block => block.grade.units / size * size)
  filling = try multiples.filter(multiple => figures_at(blocks, multiple).ore >= demand).max()
  if break_even is some(grade) and grade > filling { grade } else { filling }
}

fn outcome_of(phase: Phase, demand: Int, break_even: Int?, step: Int?) -> Outcome {
  usable = worth_milling(phase.blocks, break_even)
  cutoff = cutoff_of(phase.blocks, demand, break_even, step)
  sent = usable.filter(block => block.grade.units >= (cutoff else 0))
  Outcome { part: phase, demand, cutoff, sent, shortfall: max(demand - tonnes_in(sent), 0) }
}

// The cells of the plan of a table that has this separator.
pub fn plan_of(
  phases: [Phase],
  demands: [Demand],
  break_even: Int?,
  step: Int?,
  separator: Str = ",",
) -> List<List<Text>> {
  outcomes =
    List.filled_by(phases.size, at => outcome_of(phases[at], demands[at], break_even, step))
  whole = Outcome {
    part: all_phases(phases),
    demand: outcomes.sum(outcome => outcome.demand),
    cutoff: none,
    sent: outcomes.flat_map(outcome => outcome.sent),
    shortfall: outcomes.sum(outcome => outcome.shortfall),
  }

  var rows: List<List<Text>> = [
    [
      "phase", "demand_t", "break_even_pct", "cutoff_pct", "ore_t", "waste_t", "total_t",
      "shortfall_t", "low_grade_t", "average_grade_pct", "copper_t", "strip_ratio",
    ],
  ]
  for Outcome { part, demand, cutoff, sent, shortfall } in [whole] + outcomes {
    Figures { ore, average_grade, copper, .. } = figures_at(sent, 0)
    waste = tonnes_in(part.blocks) - ore
    low_grade = tonnes_in(worth_milling(part.blocks, break_even)) - ore
    rows.push([
      part.name,
      "{demand}",
      break_even.map(grade => decimal(grade, separator)) else "",
      cutoff.map(grade => decimal(grade, separator)) else "",
      "{ore}",
      "{waste}",
      "{tonnes_in(part.blocks)}",
      "{shortfall}",
      if break_even is none { "" } else { "{low_grade}" },
      average_grade.map(grade => decimal(grade, separator)) else "",
      decimal(copper, separator),
      if ore == 0 { "" } else { decimal((200 * waste + ore) / (2 * ore) * 10_000, separator) },
    ])
  }

  rows
}
