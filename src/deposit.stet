// The curves of a whole mine.
import unicode
import ./block_table { Phase }
import ./curve { Curve }
import ./phase_name
import ./rock { Block, Grade, ore_grams }

pub data Part { name: Text, curve: Curve }

pub type Deposit { pub readonly whole: Part, pub readonly phases: List<Part> }
  // "All phases" has every block of every phase, once, and no others.
  claim is_permutation(@whole.curve.blocks, blocks_of(@phases))

  // No two phases have names that differ only in case.
  claim @phases.all_distinct(phase => unicode.name_key(phase.name))

  // Only the whole mine is called "All phases", in any case.
  claim @whole.name == "All phases"
  claim every phase in @phases {
    unicode.name_key(phase.name) != unicode.name_key(@whole.name)
  }

  // No phase has "total" in its name, in any case, as a row of totals does.
  claim every phase in @phases { not phase.name.lower_ascii().contains("total") }

pub fn Deposit.parse(text: Str) -> Deposit {
  claim if succeeds {
    last block_table.parse(read) returned phases and read == text and has_phases(result, phases)
  }

  Deposit(block_table.parse(text))
}

fn Deposit.new(phases: [Phase]) -> Deposit {
  proved require block_table.has_clear_names(phases)
  claim has_phases(result, phases)

  whole = Part { name: phase_name.whole_mine, curve: Curve(phases.flat_map(phase => phase.blocks)) }
  parts = phases.map(phase => Part { name: phase.name, curve: Curve(phase.blocks) })
  proof same_blocks(parts, phases)
  Deposit { whole, phases: parts }
}

// Each phase keeps its place, its name and exactly its own blocks.
spec fn has_phases(deposit: Deposit, phases: [Phase]) -> Bool {
  deposit.phases.size == phases.size and every at, part in deposit.phases {
    part.name == phases[at].name and is_permutation(part.curve.blocks, phases[at].blocks)
  }
}

// At any cutoff, the mine's ore is its phases' ore, but for the part of a tonne that each drops.
pub proof fn phases_add_up(deposit: Deposit, cutoff: Grade) {
  spec by_phase = ore_tonnes(deposit.phases, cutoff)
  claim by_phase <= deposit.whole.curve.at(cutoff).ore <= by_phase + max(deposit.phases.size - 1, 0)

  rounding_is_small(deposit.phases, cutoff)
}

// In grams, nothing is dropped.
pub proof fn ore_adds_up(deposit: Deposit, cutoff: Grade) {
  claim ore_grams(deposit.whole.curve.blocks, cutoff)
    == deposit.phases.sum(phase => ore_grams(phase.curve.blocks, cutoff))

  ore_of_parts(deposit.phases, cutoff)
}

spec fn ore_tonnes(parts: [Part], cutoff: Grade) -> Int {
  parts.sum(part => ore_grams(part.curve.blocks, cutoff) / 1_000_000)
}

spec fn blocks_of(parts: [Part]) -> [Block] { parts.flat_map(part => part.curve.blocks) }

proof fn same_blocks(parts: [Part], phases: [Phase]) {
  require parts.size == phases.size
  require every at, part in parts { is_permutation(part.curve.blocks, phases[at].blocks) }
  claim is_permutation(blocks_of(parts), phases.flat_map(phase => phase.blocks))

  if parts.size > 0 {
    last = parts.size - 1
    same_blocks(parts[..last], phases[..last])
  }
}

proof fn rounding_is_small(parts: [Part], cutoff: Grade) {
  spec dropped = ore_grams(blocks_of(parts), cutoff) - ore_tonnes(parts, cutoff) * 1_000_000
  claim 0 <= dropped <= parts.size * 999_999

  if parts.size > 0 { rounding_is_small(parts[..parts.size - 1], cutoff) }
}

proof fn ore_of_parts(parts: [Part], cutoff: Grade) {
  claim ore_grams(blocks_of(parts), cutoff)
    == parts.sum(part => ore_grams(part.curve.blocks, cutoff))

  if parts.size > 0 { ore_of_parts(parts[..parts.size - 1], cutoff) }
}
