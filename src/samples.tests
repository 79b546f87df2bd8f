// Blocks for the tests to share.
import ./rock { Block, Grade, Measure }

pub fn block(tonnes: Measure, grade: Grade) -> Block { Block { grams: tonnes.units, grade } }

// A generated block. It has few grades, so that ties are common, and seldom weighs whole tonnes.
pub data Sample { kilograms: u16, level: Level }
pub type Level = Int where 0 <= it <= 8

pub fn grade_of(level: Level) -> Grade { Measure.units(level * 125_000) }

pub fn blocks_of(samples: [Sample]) -> List<Block> {
  samples.map(sample => Block {
    grams: Int(sample.kilograms) * 1000,
    grade: grade_of(sample.level),
  })
}
