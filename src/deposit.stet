// The curves of a whole mine.
import ./block_table
import ./curve { Curve }

pub data Part { name: Text, curve: Curve }

// `whole` has the blocks of every phase.
pub data Deposit { whole: Part, phases: List<Part> }

pub fn Deposit.parse(text: Str) -> Deposit {
  phases = block_table.parse(text)
  Deposit {
    whole: Part { name: "All phases", curve: Curve(phases.flat_map(phase => phase.blocks)) },
    phases: phases.map(phase => Part { name: phase.name, curve: Curve(phase.blocks) }),
  }
}
