import ./model { Mine }

fn swept(text: Str, step: Step) -> Text {
  var output = List<u8>()
  write(Deposit.parse(text), step, bytes => output.extend(bytes))
  output.utf8_lossy()
}

test "the whole sweep matches the model" (mine: Mine) {
  // The first step lands on every grade that a block has, and the second falls between them.
  step = each(123_457, 250_000)
  phases = mine.phases()
  expected = model.sweep_of(phases, step).map(row => "{row.join(",")}\n").join("")
  expect swept(model.table_of(phases), Measure.units(step)) == expected
}
