// The grade and tonnage curve of a set of blocks: what's ore at any cutoff.
import ./rock { Block, Grade, Grams, Measure, Tonnes, grams_per_tonne }
import ./rock { ore_grams, ore_metal, total_grams, total_metal }

// How the rock divides at one cutoff.
pub data Split {
  ore: Tonnes,
  waste: Tonnes,
  average_grade: Grade?,  // This is none if there's no ore.
  copper: Grams,
}

// The sums over some blocks. `metal` is grams times millionths of a percent.
pub data Pile { grams: Grams, metal: i128 }

// The blocks are richest first, so the ore at any cutoff is the first n, and `piles[n]` sums those.
pub type Curve { pub readonly blocks: List<Block>, piles: List<Pile> }
  claim is_richest_first(@blocks)
  claim @piles.size == @blocks.size + 1
  claim every n, pile in @piles { sums(pile, @blocks[..n]) }

spec fn is_richest_first(blocks: [Block]) -> Bool {
  every i in 0..blocks.size {
    every j in i..blocks.size { blocks[i].grade >= blocks[j].grade }
  }
}

spec fn sums(pile: Pile, blocks: [Block]) -> Bool {
  pile.grams == total_grams(blocks) and pile.metal == total_metal(blocks)
}

// The blocks can't weigh more than `rock.max_grams` in all.
pub fn Curve.new(take blocks: List<Block>) -> Curve {
  // No block is lost or counted twice, and their order makes no difference.
  claim is_permutation(result.blocks, old blocks)
  claim total_grams(result.blocks) == total_grams(old blocks)
  claim every cutoff: Grade {
    ore_grams(result.blocks, cutoff) == ore_grams(old blocks, cutoff)
  }

  claim every cutoff: Grade {
    ore_metal(result.blocks, cutoff) == ore_metal(old blocks, cutoff)
  }

  blocks.sort_by_int(block => -block.grade.units)
  var pile = Pile { grams: 0, metal: 0 }
  var piles: List<Pile> = [pile]
  for at, block in blocks {
    invariant piles.size == at + 1 and sums(pile, blocks[..at])

    pile = Pile {
      grams: pile.grams + block.grams,
      metal: pile.metal + i128(block.grams) * block.grade.units,
    }

    piles.push(pile)
  }

  Curve { blocks, piles }
}

pub fn Curve.total(self) -> Tonnes {
  claim result == total_grams(@blocks) / 1_000_000

  @piles[@blocks.size].grams / grams_per_tonne
}

// The grade of the richest block, or 0 if there are none.
pub fn Curve.top_grade(self) -> Grade { @blocks.first()?.grade else 0 }

// The blocks that are at or above the cutoff.
pub fn Curve.ore(self, cutoff: Grade) -> Pile {
  claim never panics
  claim result.grams == ore_grams(@blocks, cutoff) and result.metal == ore_metal(@blocks, cutoff)

  count = @blocks.partition_point(block => block.grade >= cutoff)
  proof ore_comes_first(@blocks, cutoff, count)  // The ore is exactly the first `count` blocks.
  @piles[count]
}

pub fn Curve.at(self, cutoff: Grade) -> Split {
  claim never panics
  spec grams = ore_grams(@blocks, cutoff)
  claim result.ore == grams / 1_000_000
  claim result.ore + result.waste == total_grams(@blocks) / 1_000_000
  claim (result.average_grade is none) == (grams == 0)
  claim if result.average_grade is some(average) {
    average.units == ore_metal(@blocks, cutoff) / grams
  }

  claim result.copper == ore_metal(@blocks, cutoff) / 100_000_000

  // Ore is never poorer than the cutoff.
  claim if result.average_grade is some(average) { average >= cutoff }

  proof ore_is_bounded(@blocks, cutoff)
  @ore(cutoff).split(@total())
}

// Returns the highest cutoff that leaves at least this much ore, or none if all the rock is too
// little.
pub fn Curve.highest_cutoff(self, wanted: Grams) -> Grade? {
  require wanted > 0
  claim (result is none) == (total_grams(@blocks) < wanted)
  claim if result is some(highest) {
    every cutoff: Grade {
      (ore_grams(@blocks, cutoff) >= wanted) == (cutoff <= highest)
    }
  }

  count = @piles.partition_point(pile => pile.grams < wanted)
  if count > @blocks.size { return none }
  prove every cutoff: Grade {
    (ore_grams(@blocks, cutoff) >= wanted) == (cutoff <= @blocks[count - 1].grade)
  } by {
    ore_around(@blocks, cutoff, count - 1)
  }

  @blocks[count - 1].grade
}

proof fn ore_comes_first(blocks: [Block], cutoff: Grade, count: Int) {
  require 0 <= count <= blocks.size
  require every block in blocks[..count] { block.grade >= cutoff }
  require every block in blocks[count..] { block.grade < cutoff }
  claim ore_grams(blocks, cutoff) == total_grams(blocks[..count])
  claim ore_metal(blocks, cutoff) == total_metal(blocks[..count])
}

// A cutoff takes either this block and all before it, or neither it nor any after it.
proof fn ore_around(blocks: [Block], cutoff: Grade, at: Int) {
  require is_richest_first(blocks), 0 <= at < blocks.size
  claim if cutoff <= blocks[at].grade {
    ore_grams(blocks, cutoff) >= total_grams(blocks[..at + 1])
  } else {
    ore_grams(blocks, cutoff) <= total_grams(blocks[..at])
  }
}

proof fn ore_is_bounded(blocks: [Block], cutoff: Grade) {
  spec grams = ore_grams(blocks, cutoff)
  claim 0 <= grams <= total_grams(blocks)
  claim grams * cutoff.units <= ore_metal(blocks, cutoff) <= grams * 100_000_000

  if blocks.size > 0 { ore_is_bounded(blocks[..blocks.size - 1], cutoff) }
}

// The rock that a higher cutoff gives up is no richer than that cutoff.
proof fn lost_ore_is_poorer(blocks: [Block], low: Grade, high: Grade) {
  require low <= high

  spec lost = ore_grams(blocks, low) - ore_grams(blocks, high)
  claim lost >= 0
  claim 0 <= ore_metal(blocks, low) - ore_metal(blocks, high) <= lost * high.units

  if blocks.size > 0 { lost_ore_is_poorer(blocks[..blocks.size - 1], low, high) }
}

// Raising the cutoff never increases the ore or the copper, and never lowers the average grade.
pub proof fn raising_the_cutoff(curve: Curve, low: Grade, high: Grade) {
  require low <= high
  claim curve.at(high).ore <= curve.at(low).ore
  claim curve.at(high).copper <= curve.at(low).copper
  claim if curve.at(high).average_grade is some(raised) {
    curve.at(low).average_grade is some(average) and average <= raised
  }

  spec blocks = curve.blocks
  lost_ore_is_poorer(blocks, low, high)
  ore_is_bounded(blocks, high)
}

const pure_copper: Grade = 100

// Divides `total` tonnes of rock, of which this pile is the ore. The ore is rounded down and the
// waste is what's left, since rounding both could lose a tonne.
pub fn Pile.split(self, total: Tonnes) -> Split {
  ore = @grams / grams_per_tonne
  Split {
    ore,
    waste: total - ore,
    average_grade: @average_grade(),
    copper: Int(@metal / pure_copper.units),
  }
}

fn Pile.average_grade(self) -> Grade? {
  if @grams == 0 { return none }
  Measure.units(Int(@metal / @grams))
}
