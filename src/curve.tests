import ./rock
import ./samples { Level, Sample, block, blocks_of, grade_of }

test "a block at the cutoff is ore, and equal grades switch together" {
  curve = Curve([block(100, 0.5), block(200, 1.25), block(700, 0.1), block(300, 0.5)])
  expect curve.at(0.5) == Split { ore: 600, waste: 700, average_grade: 0.75, copper: 4_500_000 }
  expect curve.at(0.500001)
    == Split { ore: 200, waste: 1100, average_grade: 1.25, copper: 2_500_000 }
}

test "above the richest block there's no ore, and so no average grade" {
  expect Curve([block(10, 1)]).at(2) == Split { ore: 0, waste: 10, average_grade: none, copper: 0 }
  expect Curve([]).at(0) == Split { ore: 0, waste: 0, average_grade: none, copper: 0 }
}

test "parts of a tonne are added up before they're rounded" {
  curve = Curve(List.filled(1000, block(337.5, 1)) + [block(0.5, 2), block(0.5, 0)])
  expect curve.total() == 337_501
  expect (curve.at(1).ore, curve.at(1).waste) == (337_500, 1)
}

test "the heaviest and richest deposit doesn't overflow" {
  split = Curve([Block { grams: rock.max_grams, grade: 100 }]).at(100)
  expect split
    == Split { ore: rock.max_tonnes, waste: 0, average_grade: 100, copper: rock.max_grams }
}

test "matches weighing the blocks one at a time" (samples: List<Sample>, level: Level) {
  var total = 0, ore = 0, metal = 0
  for sample in samples {
    total += sample.kilograms
    if sample.level >= level {
      ore += sample.kilograms
      metal += Int(sample.kilograms) * sample.level * 125_000
    }
  }

  split = Curve(blocks_of(samples)).at(grade_of(level))
  expect (split.ore, split.ore + split.waste) == (ore / 1000, total / 1000)
  expect split.average_grade?.units == if ore == 0 { none } else { metal / ore }
  expect split.copper == metal / 100_000
}
