import ./samples { Level, Sample, block, blocks_of, grade_of }

test "the cutoff falls a whole grade at a time as the mill needs more" {
  curve = Curve([block(100, 0.5), block(200, 1.25), block(700, 0), block(300, 0.5)])
  expect supply(curve, each(1, 200), Policy {}) == :fills(1.25)
  expect supply(curve, each(201, 301, 600), Policy {}) == :fills(0.5)
  expect supply(curve, each(601, 1300), Policy {}) == :fills(0)
  expect supply(curve, 1301, Policy {}) == :short(1)
}

expect supply(Curve([block(999.999999, 1)]), 1000, Policy {}) == :short(1)
expect supply(Curve([]), max_tonnes, Policy {}) == :short(max_tonnes)

test "a block that weighs nothing doesn't set the cutoff" {
  expect supply(Curve([block(0, 9), block(10, 1), block(0, 0.5)]), 10, Policy {}) == :fills(1)
}

test "a cutoff is kept at the break-even grade, and lost just below it" {
  curve = Curve([block(100.5, 0.5), block(200, 1.25), block(700, 0), block(300, 0.5)])
  expect supply(curve, 600, Policy { break_even: each(0, 0.499999, 0.5) }) == :fills(0.5)
  expect supply(curve, 600, Policy { break_even: each(0.500001, 1.25) }) == :short(400)
  expect supply(curve, 600, Policy { break_even: each(1.250001, 100) }) == :short(600)
}

test "barren rock fills the mill only if it breaks even" {
  curve = Curve([block(54.9, 0.5), block(100, 0)])
  expect supply(curve, 146, Policy { break_even: 0 }) == :fills(0)
  expect supply(curve, 146, Policy { break_even: 0.000001 }) == :short(92)
  expect supply(curve, 200, Policy { break_even: 0.000001 }) == :short(146)
}

fn rounded(grade: Grade, step: Step) -> Grade? {
  supply(Curve([block(1, grade)]), 1, Policy { step }).cutoff()
}

test "a working cutoff is rounded down to a multiple of the step" {
  expect rounded(0.488, 0.05) == 0.45 and rounded(0.35, 0.05) == 0.35 and rounded(0.04, 0.05) == 0
  expect rounded(0.349999, 0.05) == 0.3 and rounded(0.349999, 0.000001) == 0.349999
  expect rounded(100, 100) == 100 and rounded(99.999999, 100) == 0
}

test "a working cutoff stops at the break-even grade, whatever blocks lie between" {
  poorest: Grade = each(0.149999, 0.15, 0.189999, 0.19)
  curve = Curve([block(100, 0.197), block(each(0, 50), poorest)])
  expect supply(curve, 100, Policy { break_even: 0.19, step: 0.05 }) == :fills(0.19)
}

test "rounding doesn't fill a short phase with rock below the break-even grade" {
  curve = Curve([block(100, 0.197), block(50, 0.17)])
  expect supply(curve, 120, Policy { break_even: 0.19, step: 0.05 }) == :short(20)
}

type SmallDemand = Int where 1 <= it <= 200

test "matches trying every cutoff" (
  samples: List<Sample>,
  demand: SmallDemand,
  break_even: Level?,
) {
  least = break_even else 0
  worth_milling = samples.filter(sample => sample.level >= least)
  var expected = Supply.short(demand - worth_milling.sum(sample => Int(sample.kilograms)) / 1000)
  for level in least..=8 {
    ore = samples.filter(sample => sample.level >= level).sum(sample => Int(sample.kilograms))
    if ore >= demand * 1000 { expected = :fills(grade_of(level)) }
  }

  policy = Policy { break_even: break_even.map(grade_of) }
  expect supply(Curve(blocks_of(samples)), demand, policy) == expected
}
