import csv
import ./block_table { Phase }
import ./model
import ./samples { Mine, block }
import ./tables { table_of }

fn swept(text: Str, step: Step) -> Text {
  (deposit, notation) = tables.load(text)
  var output = List<u8>()
  write(deposit, step, notation, bytes => output.extend(bytes))
  output.utf8_lossy()
}

test "the whole sweep matches the model" (mine: Mine) {
  // The first step lands on every grade that a block has, and the second falls between them.
  step = each(123_457, 250_000)
  phases = mine.phases()
  expected = model.sweep_of(phases, step).map(row => "{row.join(",")}\n").join("")
  expect swept(table_of(phases), Measure.units(step)) == expected
}

test "a name that looks like a figure keeps its own marks" {
  name = each("1.5", "1,5", "1;5", "-1.500,25")
  separator = each(",", ";")
  table = table_of([Phase { name, blocks: [block(2.5, 0.5)] }], separator)
  expect csv.rows(swept(table, 1), separator[0])[3][0] == name
}
