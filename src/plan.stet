// What each phase sends to the mill, as CSV.
import ./curve { Pile, Split }
import ./deposit { Deposit, Part, ore_adds_up }
import ./mill { Demand, Policy }
import ./notation { Notation }
import ./rock { Grade, Measure, Tonnes, ore_grams, ore_metal, total_grams }
import ./sheet { Sheet }

// The sum of the demands of very many phases may not fit in an Int.
type Row {
  name: Text,
  demand: i128,
  break_even: Grade?,
  cutoff: Grade?,
  sent: Pile,  // The blocks that go to the mill.
  split: Split,
  total: Tonnes,
  shortfall: i128,
  low_grade: Tonnes?,  // The waste that's worth stockpiling.
}
  // Ore and waste add up to the total, and the low-grade rock is part of the waste.
  claim @split.ore + @split.waste == @total
  claim if @low_grade is some(tonnes) { tonnes <= @split.waste }

const headings: List<Text> = [
  "phase", "demand_t", "break_even_pct", "cutoff_pct", "ore_t", "waste_t", "total_t", "shortfall_t",
  "low_grade_t", "average_grade_pct", "copper_t", "strip_ratio",
]

// `demands` has an item for each phase, and `notation` is the table's.
pub fn write<E>(
  deposit: Deposit,
  demands: [Demand],
  policy: Policy,
  notation: Notation,
  add: fn([u8]) fails E,
) {
  require demands.size == deposit.phases.size
  claim before rows_of(planned, tonnes, followed) {
    planned == deposit and tonnes == demands and followed == policy
  }

  var sheet = Sheet(notation)
  add(sheet.header(headings))
  for row in rows_of(deposit, demands, policy) { add(sheet.row(row.cells(sheet))) }
}

fn rows_of(deposit: Deposit, demands: [Demand], policy: Policy) -> List<Row> {
  proved require demands.size == deposit.phases.size

  // "All phases" comes first, and then each phase in order, with its own demand.
  claim result.size == deposit.phases.size + 1
  claim is_whole_row(result[0], deposit.whole, result[1..], policy.break_even)
  claim every at, phase in deposit.phases {
    is_phase_row(result[at + 1], phase, demands[at], policy)
  }

  phases = List.filled_by(demands.size, at => phase_row(deposit.phases[at], demands[at], policy))
  proof all_is_worth_milling(phases, deposit.phases, policy.break_even)
  proof ore_adds_up(deposit, policy.break_even else 0)
  [whole_row(deposit.whole, phases, policy.break_even)] + phases
}

fn phase_row(phase: Part, demand: Demand, policy: Policy) -> Row {
  claim is_phase_row(result, phase, demand, policy)
  claim is_worth_milling(result.sent.grams, phase, policy.break_even)

  supply = mill.supply(phase.curve, demand, policy)
  sent = phase.curve.ore(supply.lowest_sent(policy.break_even))
  Row(phase, demand, policy.break_even, supply.cutoff(), sent, supply.shortfall())
}

// Each phase decides which of its blocks are sent. They're added up in grams, and rounded once.
fn whole_row(whole: Part, phases: [Row], break_even: Grade?) -> Row {
  proved require is_worth_milling(phases.sum(row => row.sent.grams), whole, break_even)
  claim is_whole_row(result, whole, phases, break_even)

  sent = Pile { grams: phases.sum(row => row.sent.grams), metal: phases.sum(row => row.sent.metal) }
  demand = phases.sum(row => row.demand)
  Row(whole, demand, break_even, none, sent, phases.sum(row => row.shortfall))
}

fn Row.new(
  part: Part,
  demand: i128,
  break_even: Grade?,
  cutoff: Grade?,
  sent: Pile,
  shortfall: i128,
) -> Row {
  // No more is sent than is worth milling, so neither the waste nor the low-grade rock is negative.
  proved require is_worth_milling(sent.grams, part, break_even)

  total = part.curve.total()
  split = sent.split(total)
  low_grade = break_even.map(grade => part.curve.at(grade).ore - split.ore)
  Row { name: part.name, demand, break_even, cutoff, sent, split, total, shortfall, low_grade }
}

// A phase's row has the same supply and the same split as its card on the chart.
spec fn is_phase_row(row: Row, phase: Part, demand: Demand, policy: Policy) -> Bool {
  (lowest, is_marked) = match mill.supply(phase.curve, demand, policy) {
    :fills(cutoff) => (cutoff, row.cutoff == cutoff and row.shortfall == 0)
    :short(tonnes) => (policy.break_even else 0, row.cutoff is none and row.shortfall == tonnes)
  }

  is_marked
    and describes(row, phase, policy.break_even)
    and row.demand == demand
    and row.split == phase.curve.at(lowest)
    and row.sent.grams == ore_grams(phase.curve.blocks, lowest)
    and row.sent.metal == ore_metal(phase.curve.blocks, lowest)
}

spec fn is_whole_row(row: Row, whole: Part, phases: [Row], break_even: Grade?) -> Bool {
  grams = phases.sum(phase => phase.sent.grams)
  metal = phases.sum(phase => phase.sent.metal)
  describes(row, whole, break_even)
    and row.cutoff is none
    and row.demand == phases.sum(phase => phase.demand)
    and row.shortfall == phases.sum(phase => phase.shortfall)
    and row.split.ore == grams / 1_000_000
    and row.split.copper == metal / 100_000_000
    and if row.split.average_grade is some(average) {
      grams > 0 and average.units == metal / grams
    } else {
      grams == 0
    }
}

// The row has the part's own name and total. Its low-grade rock is what would pay, but isn't sent.
spec fn describes(row: Row, part: Part, break_even: Grade?) -> Bool {
  row.name == part.name
    and row.total == total_grams(part.curve.blocks) / 1_000_000
    and row.break_even == break_even
    and if break_even is some(grade) {
      row.low_grade is some(tonnes)
        and row.split.ore + tonnes == ore_grams(part.curve.blocks, grade) / 1_000_000
    } else {
      row.low_grade is none
    }
}

spec fn is_worth_milling(grams: Int, part: Part, break_even: Grade?) -> Bool {
  grams <= ore_grams(part.curve.blocks, break_even else 0)
}

proof fn all_is_worth_milling(rows: [Row], parts: [Part], break_even: Grade?) {
  require rows.size == parts.size
  require every at, row in rows { is_worth_milling(row.sent.grams, parts[at], break_even) }
  claim rows.sum(row => row.sent.grams)
    <= parts.sum(part => ore_grams(part.curve.blocks, break_even else 0))

  if rows.size > 0 {
    last = rows.size - 1
    all_is_worth_milling(rows[..last], parts[..last], break_even)
  }
}

fn Row.cells(self, sheet: Sheet) -> List<Text> {
  [
    @name,
    "{@demand}",
    sheet.figure(@break_even),
    sheet.figure(@cutoff),
    "{@split.ore}",
    "{@split.waste}",
    "{@total}",
    "{@shortfall}",
    @low_grade.map(tonnes => "{tonnes}") else "",
    sheet.figure(@split.average_grade),
    sheet.figure(Measure.units(@split.copper)),
    sheet.figure(strip_ratio(@split)),
  ]
}

// Tonnes of waste for each tonne of ore, to two places, or none if there's no ore.
fn strip_ratio(split: Split) -> Measure? {
  claim (result is none) == (split.ore == 0)
  claim if result is some(ratio) {
    ratio.units == (200 * split.waste + split.ore) / (2 * split.ore) * 10_000
  }

  hundredths = try split.waste.mul_div(100, split.ore, :half_up)
  Measure.units(hundredths * 10_000)
}
