import ./rock { max_tonnes }

fn given(phase: Str, tonnes: Demand) -> PhaseDemand { PhaseDemand { phase, tonnes } }

test "each phase needs exactly one demand" {
  phases: List<Text> = ["A", "B"]
  expect demands(phases, 5, [given("B", 7)]) == [5, 7]
  expect demands(phases, none, [given("B", 7), given("A", 6)]) == [6, 7]
  expect demands(phases, none, [given("B", 7)]) fails :missing("A")
  expect demands(phases, 5, [given("b", 7)]) fails :unknown("b")
  expect demands(phases, 5, [given("B", 7), given("B", 8)]) fails :repeated("B")
}

test "a phase's demand is its name and a whole number of tonnes" {
  expect PhaseDemand.read("Z=3200=1000000000000") == given("Z=3200", max_tonnes)
  expect PhaseDemand.read(each("A", "5", "A=", "A=0", "A=1.500", "A=1000000000001")) is none
}
