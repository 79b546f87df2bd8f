// Whether a phase can fill the mill, and at what cutoff.
import ./curve { Curve }
import ./rock { Grade, Measure, Step, grams_per_tonne, max_tonnes }

// The tonnes of ore that fill the mill for the length of a phase.
pub type Demand = Int where 1 <= it <= max_tonnes, "must be from 1 to 1000000000000 tonnes"

// How cutoffs are chosen, which is the same for every phase.
pub data Policy {
  break_even: Grade? = none,  // No poorer rock is worth milling.
  step: Step? = none,         // Cutoffs are rounded down to a multiple of this.
}

pub type Supply = fills(cutoff: Grade) | short(tonnes: Int)

// What the mill needs from a phase, and how the phase meets that.
pub data Feed { demand: Demand, supply: Supply }

// The cutoff is the highest that fills the mill, or with a step, the working cutoff.
pub fn supply(curve: Curve, demand: Demand, policy: Policy) -> Supply {
  // The cutoff fills the mill, to the gram, and isn't below the break-even grade.
  claim if result is :fills(cutoff) { rock.ore_grams(curve.blocks, cutoff) >= demand * 1_000_000 }
  claim if policy.break_even is some(least) and result is :fills(cutoff) { cutoff >= least }

  // With no step, the mill is filled at the cutoff and every lower one, but at none that's higher.
  claim if policy.step is none and result is :fills(highest) {
    every cutoff: Grade { (curve.at(cutoff).ore >= demand) == (cutoff <= highest) }
  }

  // With a step, it's a multiple of that or else the break-even grade. Either way, no higher
  // multiple fills the mill.
  claim if policy.step is some(size)
      and result is :fills(working)
      and working.units % size.units != 0 {
    policy.break_even == working
  }

  claim if policy.step is some(size) and result is :fills(working) {
    every cutoff: Grade {
      if cutoff > working and cutoff.units % size.units == 0 { curve.at(cutoff).ore < demand }
    }
  }

  // A shortfall is what's missing when every block that's worth milling goes to the mill.
  claim if result is :short(tonnes) {
    tonnes > 0 and curve.at(policy.break_even else 0).ore + tonnes == demand
  }

  // Those are the rule, and this is the harm that it must prevent. Whether the phase is short or
  // not, no block below the break-even grade is sent to the mill, or counted toward filling it.
  claim if policy.break_even is some(least) {
    result.lowest_sent(least) >= least
      and rock.ore_grams(curve.blocks, least) >= (demand - result.shortfall()) * 1_000_000
  }

  least = policy.break_even else 0
  if curve.highest_cutoff(demand * grams_per_tonne) is some(highest) and highest >= least {
    size = policy.step else return :fills(highest)
    return :fills(working_cutoff(highest, size, least))
  }

  :short(demand - curve.at(least).ore)
}

// Rounds down to a multiple of the step, but never past the break-even grade.
fn working_cutoff(highest: Grade, step: Step, break_even: Grade) -> Grade {
  max(Measure.units(highest.units - highest.units % step.units), break_even)
}

pub fn Supply.cutoff(self) -> Grade? {
  if self is :fills(cutoff) { cutoff } else { none }
}

pub fn Supply.shortfall(self) -> Int {
  if self is :short(tonnes) { tonnes } else { 0 }
}

// The phase sends the mill its blocks that are at or above this grade.
pub fn Supply.lowest_sent(self, break_even: Grade?) -> Grade { @cutoff() else break_even else 0 }
