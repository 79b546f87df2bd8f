import ./block_table { Phase }
import ./model
import ./rock { max_tonnes }
import ./samples { BreakEven, CutoffStep, Mine, Share, block, demands_of }
import ./tables { table_of }

fn planned(phases: [Phase], demands: [Demand], policy: Policy = Policy {}) -> List<Text> {
  (deposit, notation) = tables.load(table_of(phases))
  var output = List<u8>()
  write(deposit, demands, policy, notation, bytes => output.extend(bytes))
  output.utf8_lossy().lines().map(line => "{line}")
}

test "the whole plan matches the model" (
  mine: Mine,
  shares: [Share; 3],
  break_even: BreakEven,
  step: CutoffStep,
) {
  phases = mine.phases()
  demands = demands_of(phases, shares)
  policy = Policy { break_even: each(none, break_even.grade()), step: each(none, step.size()) }
  expected = model.plan_of(phases, demands, policy.break_even?.units, policy.step?.units)
  expect planned(phases, demands, policy) == expected.map(row => row.join(","))
}

test "one phase's surplus doesn't hide another's shortfall, and the whole is rounded once" {
  phases = [
    Phase { name: "A", blocks: [block(100.5, 2), block(7.25, 1)] },
    Phase { name: "B", blocks: [block(3.5, 2), block(0.25, 0)] },
  ]
  expect planned(phases, [10, 10])[1..].join("\n") == """
    All phases,20,,,104,7,111,7,,1.995203,2.08,0.07
    A,10,,2,100,7,107,0,,2,2.01,0.07
    B,10,,,3,0,3,7,,1.866666,0.07,0
    """
}

test "the phases may need more between them than a mine can hold" {
  phases = [Phase { name: "A", blocks: [block(1, 1)] }, Phase { name: "B", blocks: [block(0, 1)] }]
  expect planned(phases, [max_tonnes, max_tonnes])[1]
    == "All phases,2000000000000,,,1,0,1,1999999999999,,1,0.01,0"
}

fn ratio(waste: Tonnes, ore: Tonnes) -> Measure? {
  strip_ratio(Split { ore, waste, average_grade: 1, copper: 0 })
}

test "the strip ratio has two places, and halves go up" {
  expect ratio(1, 8) == 0.13 and ratio(1, 200) == 0.01 and ratio(1, 201) == 0
  expect ratio(max_tonnes - 1, 1) == 999_999_999_999
  expect ratio(each(0, 5), 0) is none
}
