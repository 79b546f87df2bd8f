// The break-even grade, at which a tonne of rock just pays for its milling.
import ./curve { Curve }
import ./mill { Demand, Policy }
import ./rock { Grade, Measure, Step }

// In US$ per pound of copper.
pub type Price = Measure where 0 < it <= 100, "must be above 0 and at most 100 US$ per pound"

// The share of the copper that the mill recovers, in percent. A fraction such as 0.88 is refused.
pub type Recovery = Measure where 1 < it <= 100, "must be a percentage above 1 and at most 100"

// In US$ per tonne milled.
pub type Cost = Measure where 0 <= it <= 10_000, "must be from 0 to 10000 US$ per tonne"

pub data Economics { price: Price, recovery: Recovery, cost: Cost }

type Pounds = Decimal(2)
const pounds_per_tonne: Pounds = 2204.62

// Returns the lowest grade that loses no money, or none if even pure copper does.
pub fn Economics.break_even(self) -> Grade? {
  claim never panics
  claim every grade: Grade {
    pays(self, grade) == (result is some(least) and grade >= least)
  }

  // This is cost × 10000 ÷ (price × 2204.62 × recovery). The divisor has 14 decimal places, and the
  // cost has the 6 that the grade needs.
  dividend = i128(@cost.units) * 10_000 * 100_000_000_000_000
  divisor = i128(@price.units) * pounds_per_tonne.units * @recovery.units
  units = dividend.div_round(divisor, :ceiling) else never
  if units > 100_000_000 { return none }
  Measure.units(Int(units))
}

// The copper that's recovered from a tonne at this grade sells for at least what it cost to mill.
pub spec fn pays(economics: Economics, grade: Grade) -> Bool {
  // Each percentage counts in 10⁻⁸ of the whole, the pounds in 10⁻² and the dollars in 10⁻⁶.
  revenue = grade.units * economics.recovery.units * 220_462 * economics.price.units
  revenue >= economics.cost.units * 1_000_000_000_000_000_000
}

// Whether or not a phase fills the mill, no block that it sends there loses money.
pub proof fn no_block_loses_money(economics: Economics, curve: Curve, demand: Demand, step: Step?) {
  claim if economics.break_even() is some(least) {
    supply = mill.supply(curve, demand, Policy { break_even: least, step })
    every block in curve.blocks {
      if block.grade >= supply.lowest_sent(least) { pays(economics, block.grade) }
    }
  }
}
