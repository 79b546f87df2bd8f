// The grade and tonnage curve of a set of blocks: what's ore at any cutoff.
import ./rock { Block, Grade, Grams, Measure, Tonnes, grams_per_tonne }

// How the rock divides at one cutoff.
pub data Split {
  ore: Tonnes,
  waste: Tonnes,
  average_grade: Grade?,  // This is none if there's no ore.
  copper: Grams,
}

// The sums over some blocks. `metal` is grams times millionths of a percent.
data Pile { grams: Grams, metal: i128 }

// The blocks are richest first, so the ore at any cutoff is the first n, and `piles[n]` sums those.
pub type Curve { pub readonly blocks: List<Block>, piles: List<Pile> }

// The blocks can't weigh more than `rock.max_grams` in all.
pub fn Curve.new(take blocks: List<Block>) -> Curve {
  blocks.sort_by_int(block => -block.grade.units)
  var pile = Pile { grams: 0, metal: 0 }
  var piles: List<Pile> = [pile]
  for block in blocks {
    pile = Pile {
      grams: pile.grams + block.grams,
      metal: pile.metal + i128(block.grams) * block.grade.units,
    }

    piles.push(pile)
  }

  Curve { blocks, piles }
}

pub fn Curve.total(self) -> Tonnes { @piles[@blocks.size].grams / grams_per_tonne }

// The grade of the richest block, or 0 if there are none.
pub fn Curve.top_grade(self) -> Grade { @blocks.first()?.grade else 0 }

// The ore is rounded down and the waste is what's left, since rounding both could lose a tonne.
pub fn Curve.at(self, cutoff: Grade) -> Split {
  pile = @piles[@blocks.partition_point(block => block.grade >= cutoff)]
  ore = pile.grams / grams_per_tonne
  Split {
    ore,
    waste: @total() - ore,
    average_grade: pile.average_grade(),
    copper: Int(pile.metal / pure_copper.units),
  }
}

// Returns the highest cutoff that leaves at least this much ore, or none if all the rock is too
// little.
pub fn Curve.highest_cutoff(self, wanted: Grams) -> Grade? {
  require wanted > 0

  count = @piles.partition_point(pile => pile.grams < wanted)
  if count > @blocks.size { none } else { @blocks[count - 1].grade }
}

const pure_copper: Grade = 100

fn Pile.average_grade(self) -> Grade? {
  if @grams == 0 { return none }
  Measure.units(Int(@metal / @grams))
}
