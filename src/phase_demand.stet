// Reads --mill-for, and matches it to the table's phases.
import ./mill { Demand }
import ./phase_name

// The demand of one phase, which is written PHASE=TONNES.
pub data PhaseDemand { phase: Text, tonnes: Demand }

pub PhaseDemand is Shown {
  fn text(self) -> Text { "{@phase}={@tonnes}" }
}

pub PhaseDemand is FromText {
  misfit = "must be PHASE=TONNES, with from 1 to 1000000000000 whole tonnes"

  fn read(text: Str) -> PhaseDemand? {
    // A phase's name may have = in it, but a number can't.
    (phase, some(digits)) = text.cut_last('=') else return none
    PhaseDemand { phase: phase_name.read(phase).text, tonnes: try Demand.of(try digits.to_int()) }
  }
}

pub type DemandError = missing(phase: Text) | unknown(phase: Text) | repeated(phase: Text)

// Returns the demand for each of `phases`, which is its entry in `by_phase`, or else `usual`.
pub fn demands(phases: [Text], usual: Demand?, by_phase: [PhaseDemand]) -> List<Demand> {
  claim succeeds == is_complete(phases, usual, by_phase)
  claim if succeeds { are_demands_of(result, phases, usual, by_phase) }

  var named = Map<Text, Demand>()
  for at, PhaseDemand { phase, tonnes } in by_phase {
    invariant every entry in by_phase[..at] { named.get(entry.phase) == entry.tonnes }
    invariant every name, _ in named { is_named(name, by_phase[..at]) }

    // A misspelled phase would otherwise get the usual demand, and a wrong cutoff.
    if not phases.has(phase) { fail DemandError.unknown(phase) }
    if named.has(phase) { fail DemandError.repeated(phase) }
    named[phase] = tonnes
  }

  phases.map(phase => named.get(phase) else usual else fail DemandError.missing(phase))
}

// A phase gets the demand that's given for it by name. Only if there's none does it get the usual.
pub spec fn are_demands_of(
  found: [Demand],
  phases: [Text],
  usual: Demand?,
  by_phase: [PhaseDemand],
) -> Bool {
  found.size == phases.size and every at, phase in phases {
    if is_named(phase, by_phase) {
      every entry in by_phase {
        if entry.phase == phase { found[at] == entry.tonnes }
      }
    } else {
      usual == found[at]
    }
  }
}

pub spec fn is_complete(phases: [Text], usual: Demand?, by_phase: [PhaseDemand]) -> Bool {
  names_each_once(phases, by_phase)
    and every phase in phases { usual is not none or is_named(phase, by_phase) }
}

spec fn names_each_once(phases: [Text], by_phase: [PhaseDemand]) -> Bool {
  every at, entry in by_phase {
    phases.has(entry.phase) and every earlier in 0..at { by_phase[earlier].phase != entry.phase }
  }
}

spec fn is_named(phase: Text, by_phase: [PhaseDemand]) -> Bool {
  any entry in by_phase { entry.phase == phase }
}
