// Whether a phase can fill the mill, and at what cutoff.
import ./curve { Curve }
import ./rock { Grade, Measure, Step, grams_per_tonne, max_tonnes }

// The tonnes of ore that fill the mill for the length of a phase.
pub type Demand = Int where 1 <= it <= max_tonnes, "must be from 1 to 1000000000000 tonnes"

pub type Supply = fills(cutoff: Grade) | short(tonnes: Int)

// The cutoff is the highest that fills the mill, or with a step, the working cutoff.
pub fn supply(curve: Curve, demand: Demand, break_even: Grade?, step: Step? = none) -> Supply {
  // With no step, the mill is filled at the cutoff and every lower one, but at none that's higher.
  claim if step is none and result is :fills(highest) {
    every cutoff: Grade { (curve.at(cutoff).ore >= demand) == (cutoff <= highest) }
  }

  // A working cutoff fills the mill, and none does that's a step or more higher.
  claim if step is some(size) and result is :fills(working) {
    curve.at(working).ore >= demand and every cutoff: Grade {
      if cutoff.units >= working.units + size.units { curve.at(cutoff).ore < demand }
    }
  }

  // No higher multiple of the step fills the mill, even if it has stopped at the break-even grade.
  claim if step is some(size) and result is :fills(working) {
    every cutoff: Grade {
      if cutoff > working and cutoff.units % size.units == 0 { curve.at(cutoff).ore < demand }
    }
  }

  // It's a multiple of the step, or else the break-even grade.
  claim if step is some(size) and result is :fills(working) and working.units % size.units != 0 {
    break_even == working
  }

  // Rounding never promises the mill rock that isn't there, even by a gram.
  claim if result is :fills(cutoff) { rock.ore_grams(curve.blocks, cutoff) >= demand * 1_000_000 }

  // A shortfall is what's missing when every block that's worth milling goes to the mill.
  claim if result is :short(tonnes) {
    tonnes > 0 and curve.at(break_even else 0).ore + tonnes == demand
  }

  // No block below the break-even grade is sent to the mill, or counted toward filling it.
  claim if break_even is some(least) {
    sends_none_below(least, curve, result.lowest_sent(least))
      and rock.ore_grams(curve.blocks, least) >= (demand - result.shortfall()) * 1_000_000
  }

  // No cutoff is below the break-even grade, with any step or with none.
  claim if break_even is some(least) and result is :fills(cutoff) { cutoff >= least }
  claim if break_even is some(least) { result.lowest_sent(least) >= least }

  least = break_even else 0
  if curve.highest_cutoff(demand * grams_per_tonne) is some(highest) and highest >= least {
    size = step else return :fills(highest)
    return :fills(working_cutoff(highest, size, least))
  }

  :short(demand - curve.at(least).ore)
}

// Rounds down to a multiple of the step, but never past the break-even grade.
fn working_cutoff(highest: Grade, step: Step, break_even: Grade) -> Grade {
  max(Measure.units(highest.units - highest.units % step.units), break_even)
}

spec fn sends_none_below(least: Grade, curve: Curve, cutoff: Grade) -> Bool {
  every block in curve.blocks {
    if block.grade >= cutoff { block.grade >= least }
  }
}

pub fn Supply.cutoff(self) -> Grade? {
  if self is :fills(cutoff) { cutoff } else { none }
}

pub fn Supply.shortfall(self) -> Int {
  if self is :short(tonnes) { tonnes } else { 0 }
}

// The phase sends the mill its blocks that are at or above this grade.
pub fn Supply.lowest_sent(self, break_even: Grade?) -> Grade { @cutoff() else break_even else 0 }
