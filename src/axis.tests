expect [0, 11, 21, 26, 50, 51, 2_400_000].map(least => round_spacing(least))[..]
  == [10, 20, 25, 50, 50, 100, 2_500_000]

expect single(1_450_000).labels().join(" ") == "0.0 0.2 0.4 0.6 0.8 1.0 1.2 1.4 1.6"
expect single(100_000_000).labels().join(" ") == "0 20 40 60 80 100"

test "tonnes, grade and copper get the same number of round ticks" {
  axes = aligned([118_000_000_000_000, 1_400_000, 560_000_000_000])
  expect axes.map(axis => axis.mass_unit())[..] == [:megatonne, :tonne, :kilotonne]
  expect axes[0].labels(1_000_000).join(" ") == "0 20 40 60 80 100 120"
  expect axes[1].labels().join(" ") == "0.00 0.25 0.50 0.75 1.00 1.25 1.50"
  expect axes[2].labels(1_000).join(" ") == "0 100 200 300 400 500 600"
}

test "aligned axes cover their values without wasting most of the room" (extents: List<Extent>) {
  axes = aligned(extents)
  for at, extent in extents {
    expect axes[at].intervals == axes[0].intervals
    expect axes[at].top() >= extent
    if extent >= 100 { expect axes[at].fraction(extent) >= 0.5 }
  }
}

test "a label reads back as its tick's exact value" (extent: Extent) {
  axis = aligned([extent])[0]
  unit = axis.mass_unit().tonnes
  for tick, label in axis.labels(unit) {
    expect Measure.read(label).map(value => value.units * unit) == tick * axis.spacing
  }
}

test "an axis of grades never passes 100 percent" (grade: rock.Grade) {
  expect grade.units <= single(grade.units).top() <= 100_000_000
}
