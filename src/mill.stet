// Whether a phase can fill the mill, and at what cutoff.
import ./curve { Curve }
import ./phase_name
import ./rock { Grade, Measure, Step, grams_per_tonne, max_tonnes }

// The tonnes of ore that fill the mill for the length of a phase.
pub type Demand = Int where 1 <= it <= max_tonnes, "must be from 1 to 1000000000000 tonnes"

// The demand of one phase, which is written PHASE=TONNES.
pub data PhaseDemand { phase: Text, tonnes: Demand }

pub PhaseDemand is Shown {
  fn text(self) -> Text { "{@phase}={@tonnes}" }
}

pub PhaseDemand is FromText {
  misfit = "must be PHASE=TONNES, with from 1 to 1000000000000 whole tonnes"

  fn read(text: Str) -> PhaseDemand? {
    // A phase's name may have = in it, but a number can't.
    (phase, some(digits)) = text.cut_last('=') else return none
    PhaseDemand { phase: phase_name.read(phase).text, tonnes: try Demand.of(try digits.to_int()) }
  }
}

pub type Supply = fills(cutoff: Grade) | short(tonnes: Int)

// The cutoff is the highest that fills the mill, or with a step, the working cutoff.
pub fn supply(curve: Curve, demand: Demand, break_even: Grade?, step: Step? = none) -> Supply {
  // With no step, the mill is filled at the cutoff and every lower one, but at none that's higher.
  claim if step is none and result is :fills(highest) {
    every cutoff: Grade { (curve.at(cutoff).ore >= demand) == (cutoff <= highest) }
  }

  // A working cutoff fills the mill, and none does that's a step or more higher.
  claim if step is some(size) and result is :fills(working) {
    curve.at(working).ore >= demand and every cutoff: Grade {
      if cutoff.units >= working.units + size.units { curve.at(cutoff).ore < demand }
    }
  }

  // No higher multiple of the step fills the mill, even if it has stopped at the break-even grade.
  claim if step is some(size) and result is :fills(working) {
    every cutoff: Grade {
      if cutoff > working and cutoff.units % size.units == 0 { curve.at(cutoff).ore < demand }
    }
  }

  // It's a multiple of the step, or else the break-even grade.
  claim if step is some(size) and result is :fills(working) and working.units % size.units != 0 {
    break_even == working
  }

  // Rounding never promises the mill rock that isn't there, even by a gram.
  claim if result is :fills(cutoff) { rock.ore_grams(curve.blocks, cutoff) >= demand * 1_000_000 }

  // A shortfall is what's missing when every block that's worth milling goes to the mill.
  claim if result is :short(tonnes) {
    tonnes > 0 and curve.at(break_even else 0).ore + tonnes == demand
  }

  // No block below the break-even grade is sent to the mill, or counted toward filling it.
  claim if break_even is some(least) {
    sends_none_below(least, curve, result.lowest_sent(least))
      and rock.ore_grams(curve.blocks, least) >= (demand - result.shortfall()) * 1_000_000
  }

  // No cutoff is below the break-even grade, with any step or with none.
  claim if break_even is some(least) and result is :fills(cutoff) { cutoff >= least }
  claim if break_even is some(least) { result.lowest_sent(least) >= least }

  least = break_even else 0
  if curve.highest_cutoff(demand * grams_per_tonne) is some(highest) and highest >= least {
    size = step else return :fills(highest)
    return :fills(working_cutoff(highest, size, least))
  }

  :short(demand - curve.at(least).ore)
}

// Rounds down to a multiple of the step, but never past the break-even grade.
fn working_cutoff(highest: Grade, step: Step, break_even: Grade) -> Grade {
  max(Measure.units(highest.units - highest.units % step.units), break_even)
}

spec fn sends_none_below(least: Grade, curve: Curve, cutoff: Grade) -> Bool {
  every block in curve.blocks {
    if block.grade >= cutoff { block.grade >= least }
  }
}

pub fn Supply.cutoff(self) -> Grade? {
  if self is :fills(cutoff) { cutoff } else { none }
}

pub fn Supply.shortfall(self) -> Int {
  if self is :short(tonnes) { tonnes } else { 0 }
}

// The phase sends the mill its blocks that are at or above this grade.
pub fn Supply.lowest_sent(self, break_even: Grade?) -> Grade { @cutoff() else break_even else 0 }

pub type DemandError = missing(phase: Text) | unknown(phase: Text) | repeated(phase: Text)

// Returns the demand for each of `phases`, which is its entry in `by_phase`, or else `usual`.
pub fn demands(phases: [Text], usual: Demand?, by_phase: [PhaseDemand]) -> List<Demand> {
  claim succeeds == is_complete(phases, usual, by_phase)
  claim if succeeds { are_demands_of(result, phases, usual, by_phase) }

  var named = Map<Text, Demand>()
  for at, PhaseDemand { phase, tonnes } in by_phase {
    invariant every entry in by_phase[..at] { named.get(entry.phase) == entry.tonnes }
    invariant every name, _ in named { is_named(name, by_phase[..at]) }

    // A misspelled phase would otherwise get the usual demand, and a wrong cutoff.
    if not phases.has(phase) { fail DemandError.unknown(phase) }
    if named.has(phase) { fail DemandError.repeated(phase) }
    named[phase] = tonnes
  }

  phases.map(phase => named.get(phase) else usual else fail DemandError.missing(phase))
}

// A phase gets the demand that's given for it by name. Only if there's none does it get the usual.
pub spec fn are_demands_of(
  found: [Demand],
  phases: [Text],
  usual: Demand?,
  by_phase: [PhaseDemand],
) -> Bool {
  found.size == phases.size and every at, phase in phases {
    if is_named(phase, by_phase) {
      every entry in by_phase {
        if entry.phase == phase { found[at] == entry.tonnes }
      }
    } else {
      usual == found[at]
    }
  }
}

pub spec fn is_complete(phases: [Text], usual: Demand?, by_phase: [PhaseDemand]) -> Bool {
  names_each_once(phases, by_phase)
    and every phase in phases { usual is not none or is_named(phase, by_phase) }
}

spec fn names_each_once(phases: [Text], by_phase: [PhaseDemand]) -> Bool {
  every at, entry in by_phase {
    phases.has(entry.phase) and every earlier in 0..at { by_phase[earlier].phase != entry.phase }
  }
}

spec fn is_named(phase: Text, by_phase: [PhaseDemand]) -> Bool {
  any entry in by_phase { entry.phase == phase }
}
