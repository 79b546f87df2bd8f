import ./model { Mine }

fn swept(text: Str, step: Step) -> Text {
  var output = List<u8>()
  write(Deposit.parse(text), step, bytes => output.extend(bytes))
  output.utf8_lossy()
}

fn decimal(millionths: Int) -> Text {
  "{millionths / 1_000_000}.{(millionths % 1_000_000).zero_pad(6)}".without_trailing_zeros()
}

test "the whole sweep matches the model" (mine: Mine) {
  // The first step lands on every grade that a block has, and the second falls between them.
  step = each(123_457, 250_000)
  phases = mine.phases()
  var expected = "phase,cutoff_pct,ore_t,waste_t,total_t,average_grade_pct,copper_t\n"
  for part in [model.all_phases(phases)] + phases {
    total = part.blocks.sum(block => block.grams) / 1_000_000
    for cutoff in 0..100_000_000 by step {
      figures = model.figures_at(part.blocks, cutoff)
      average = figures.average_grade.map(grade => decimal(grade)) else ""
      expected.add("{part.name},{decimal(cutoff)},{figures.ore},{figures.waste},{total},")
      expected.add("{average},{decimal(figures.copper)}\n")
      if average.is_empty() { break }
    }
  }

  expect swept(model.table_of(phases), Measure.units(step)) == expected
}
