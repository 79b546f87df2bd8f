// Blocks of rock and their units. All of it is exact, so that equal grades compare as equal and
// sums don't depend on the order of the table.

// A number that's kept to a millionth.
pub type Measure = Decimal(6)

// Percent copper, by weight.
pub type Grade = Measure where 0 <= it <= 100, "must be a grade from 0 to 100"

// How far apart cutoffs are, in percent copper.
pub type Step = Measure where 0 < it <= 100, "must be above 0 and at most 100"

pub const grams_per_tonne = 1_000_000

// Far more than any mine holds, and little enough to count in grams.
pub const max_tonnes = 1_000_000_000_000
pub const max_grams = max_tonnes * grams_per_tonne

pub type Tonnes = Int where 0 <= it <= max_tonnes
pub type Grams = Int where 0 <= it <= max_grams

pub data Block { grams: Grams, grade: Grade }

// Writes every digit that matters, as in 0.45 or 12.
pub fn plain(number: Measure) -> Text { number.text().without_trailing_zeros() }

// These define ore for the claims, in the spec's words and with no sorting or searching.

pub spec fn total_grams(blocks: [Block]) -> Int { blocks.sum(block => block.grams) }

pub spec fn ore_grams(blocks: [Block], cutoff: Grade) -> Int {
  blocks.sum(block => if block.grade >= cutoff { block.grams } else { 0 })
}

// Metal is grams times grade, in millionths of a percent.
pub spec fn total_metal(blocks: [Block]) -> Int {
  blocks.sum(block => block.grams * block.grade.units)
}

pub spec fn ore_metal(blocks: [Block], cutoff: Grade) -> Int {
  blocks.sum(block => if block.grade >= cutoff { block.grams * block.grade.units } else { 0 })
}
