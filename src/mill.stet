// Whether a phase can fill the mill, and at what cutoff.
import ./curve { Curve }
import ./rock { Grade, grams_per_tonne, max_tonnes }

// The tonnes of ore that fill the mill for the length of a phase.
pub type Demand = Int where 1 <= it <= max_tonnes, "must be from 1 to 1000000000000 tonnes"

pub type Supply = fills(cutoff: Grade) | short(tonnes: Int)

pub fn supply(curve: Curve, demand: Demand) -> Supply {
  // The mill is filled at the marked cutoff and at every lower one, but at none that's higher.
  claim if result is :fills(highest) {
    every cutoff: Grade { (curve.at(cutoff).ore >= demand) == (cutoff <= highest) }
  }

  // Rounding never promises the mill rock that isn't there, even by a gram.
  claim if result is :fills(highest) { rock.ore_grams(curve.blocks, highest) >= demand * 1_000_000 }

  // A shortfall is what's missing when every block goes to the mill.
  claim if result is :short(tonnes) { tonnes > 0 and curve.at(0).ore + tonnes == demand }

  cutoff = curve.highest_cutoff(demand * grams_per_tonne) else return :short(demand - curve.total())
  :fills(cutoff)
}

pub type DemandError = missing(phase: Text) | unknown(phase: Text) | repeated(phase: Text)

// Returns the demand for each of `phases`, which is its entry in `by_phase`, or else `usual`.
pub fn demands(phases: [Text], usual: Demand?, by_phase: [(Text, Demand)]) -> List<Demand> {
  var named = Map<Text, Demand>()
  for (phase, demand) in by_phase {
    // A misspelled phase would otherwise get the usual demand, and a wrong cutoff.
    if not phases.has(phase) { fail DemandError.unknown(phase) }
    if named.has(phase) { fail DemandError.repeated(phase) }
    named[phase] = demand
  }

  phases.map(phase => named.get(phase) else usual else fail DemandError.missing(phase))
}
