// What each phase sends to the mill, as CSV.
import ./block_table { Notation }
import ./curve { Pile, Split }
import ./deposit { Deposit, Part }
import ./mill { Demand }
import ./rock { Grade, Measure, Tonnes }
import ./sheet { Sheet }

// The sum of the demands of very many phases may not fit in an Int.
data Row {
  name: Text,
  demand: i128,
  break_even: Grade?,
  cutoff: Grade?,
  split: Split,  // Its ore is the blocks that are sent to the mill.
  total: Tonnes,
  shortfall: i128,
  low_grade: Tonnes?,  // The waste that's worth stockpiling.
}

const headings: List<Text> = [
  "phase", "demand_t", "break_even_pct", "cutoff_pct", "ore_t", "waste_t", "total_t", "shortfall_t",
  "low_grade_t", "average_grade_pct", "copper_t", "strip_ratio",
]

// `demands` has an item for each phase, and `notation` is the table's.
pub fn write<E>(
  deposit: Deposit,
  demands: [Demand],
  break_even: Grade?,
  notation: Notation,
  add: fn([u8]) fails E,
) {
  require demands.size == deposit.phases.size

  var sheet = Sheet(notation)
  add(sheet.header(headings))
  add(sheet.row(whole_row(deposit, demands, break_even).cells(sheet)))
  for at, phase in deposit.phases {
    add(sheet.row(phase_row(phase, demands[at], break_even).cells(sheet)))
  }
}

fn phase_row(phase: Part, demand: Demand, break_even: Grade?) -> Row {
  supply = mill.supply(phase.curve, demand, break_even)
  split = phase.curve.at(supply.lowest_sent(break_even))
  Row {
    name: phase.name,
    demand,
    break_even,
    cutoff: supply.cutoff(),
    split,
    total: phase.curve.total(),
    shortfall: supply.shortfall(),
    low_grade: low_grade(phase, split, break_even),
  }
}

// Each phase decides which of its blocks are sent. They're added up in grams, and rounded once.
fn whole_row(deposit: Deposit, demands: [Demand], break_even: Grade?) -> Row {
  var sent = Pile { grams: 0, metal: 0 }, demand: i128 = 0, shortfall: i128 = 0
  for at, phase in deposit.phases {
    supply = mill.supply(phase.curve, demands[at], break_even)
    ore = phase.curve.ore(supply.lowest_sent(break_even))
    sent = Pile { grams: sent.grams + ore.grams, metal: sent.metal + ore.metal }
    demand += demands[at]
    shortfall += supply.shortfall()
  }

  total = deposit.whole.curve.total()
  split = sent.split(total)
  Row {
    name: deposit.whole.name,
    demand,
    break_even,
    cutoff: none,
    split,
    total,
    shortfall,
    low_grade: low_grade(deposit.whole, split, break_even),
  }
}

fn low_grade(part: Part, sent: Split, break_even: Grade?) -> Tonnes? {
  part.curve.at(try break_even).ore - sent.ore
}

fn Row.cells(self, sheet: Sheet) -> List<Text> {
  [
    @name,
    "{@demand}",
    sheet.figure(@break_even),
    sheet.figure(@cutoff),
    "{@split.ore}",
    "{@split.waste}",
    "{@total}",
    "{@shortfall}",
    @low_grade.map(tonnes => "{tonnes}") else "",
    sheet.figure(@split.average_grade),
    sheet.figure(Measure.units(@split.copper)),
    sheet.figure(strip_ratio(@split)),
  ]
}

// Tonnes of waste for each tonne of ore, to two places, or none if there's no ore.
fn strip_ratio(split: Split) -> Measure? {
  hundredths = try split.waste.mul_div(100, split.ore, :half_up)
  Measure.units(hundredths * 10_000)
}
