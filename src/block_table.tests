import ./samples { Pit, Style, TableRow, block, grade_of }
import ./tables { header }

// Returns the line and the reason for which a table is refused.
pub fn refusal(text: Str) -> Text {
  _ = parse(text) catch e { return "{e.line}: {e.reason}" }
  "accepted"
}

test "blocks are weighed and grouped by phase" {
  expect parse("{header}1000,2.7,0.5,B\n125,2.7,1.25,A\n\n,,,\n0,2.7,0, B \n") == [
    Phase { name: "A", blocks: [block(337.5, 1.25)] },
    Phase { name: "B", blocks: [block(2700, 0.5), block(0, 0)] },
  ]
}

test "a Chilean spreadsheet has Spanish headings, semicolons and decimal commas" {
  expect parse("\u{feff}Fase;X;Ley;Densidad;Volumen\r\nCañón;7;0,45;2,5;1000\r\n")
    == [Phase { name: "Cañón", blocks: [block(2500, 0.45)] }]
}

test "commas in a column that's ignored don't hide the semicolons" {
  (heading, note) = each(("x, y, z, a, b, c", "1,2,3"), ("note", "\"1,1,1,A\n1;1;1;A\""))
  phases = parse("phase;{heading};volume;density;grade\n" + "A;{note};1;2;1\n".repeat(3))
  expect phases == [Phase { name: "A", blocks: List.filled(3, block(2, 1)) }]
}

expect refusal("volume;density;phase\n1;1;A") == "1: no column is named grade or ley"
expect refusal("grade|phase|volume|density\n1|A|1|1") == "accepted"

test "a row of empty cells is skipped, however many it has" {
  empty = each("   ", ",,", ",,,,,,")
  expect parse("{header}1,2,1,A\n{empty}\n1,3,1,A")[0].blocks == [block(2, 1), block(3, 1)]
}

test "a sheet may begin with an empty row" {
  expect refusal(";;;\r\nvolumen;densidad;ley;fase\r\n1;2;0,5;A\r\n") == "accepted"
}

test "columns that are ignored may share a heading" {
  expect parse("x,volume,density,grade,phase,x\n7,1,2,1,A,8")[0].blocks == [block(2, 1)]
  expect refusal("volume,density,grade,phase,grade\n1,2,1,A,2") == "1: two columns give the grade"
}

test "one grade is the same however it's written" {
  grade = each("0.3", ".30", "3e-1", "0.30000000000000004", "0.29999998")
  expect parse("{header}1,1,{grade},A")[0].blocks == [block(1, 0.3)]
}

test "a bad cell is refused with its line" {
  grade = each("-99", "100.1", "", "nan", "1e400", "1e30", "0.5%")
  expect refusal("{header}1,1,1,A\n1,1,{grade},A")
    == "3: the grade must be from 0 to 100 percent, but is \"{grade}\""
}

expect refusal("{header}-1,1,1,A") == `2: the volume must be from 0 to 1000000000 m³, but is "-1"`
expect refusal("{header}1,2700,1,A") == `2: the density must be from 0 to 25 t/m³, but is "2700"`
expect refusal("{header}1,1,1,") == `2: the phase must be a name on one line, but is ""`
expect refusal("{header}1,1,1,\u{200b}").starts_with("2: the phase must be")
expect refusal("{header}1,1,1,a\u{1}").starts_with("2: the phase must be")
expect refusal("{header}1,1,1\n").starts_with("2: ")
expect refusal(header).ends_with("the table has no blocks")
expect refusal("") == "1: no column is named volume or volumen"
expect refusal("volume,density,grade,Ley,phase\n") == "1: two columns give the grade"

test "a thousands separator is never taken for a decimal mark" {
  expect refusal("volume;density;grade;phase\n1.000;2,7;1;A")
    == `2: the volume is "1.000", but a table with semicolons takes a decimal comma and no points`
  expect refusal("{header}\"1,000\",2.7,1,A")
    == `2: the volume is "1,000", but a table without semicolons takes a decimal point and no commas`
}

test "the limit on the total weight is exact" {
  heaviest = header + "1000000000,25,100,A\n".repeat(40)
  expect refusal(heaviest) == "accepted"
  expect refusal("{heaviest}1,1,0,B") == "42: the blocks weigh more than 1,000,000,000,000 t in all"
}

test "a damaged table is refused, or read without a panic" (position: u16, new_byte: u8?) {
  var input = copy "{header}1000,2.7,0.5,\"F 1\"\r\n1e3,25,100,F2\n".bytes
  index = Int(position) % input.size
  if new_byte is some(byte) { input[index] = byte } else { input.truncate(index) }
  _ = refusal(input.utf8_lossy())
}

test "every row becomes one block of its own phase" (
  first: TableRow,
  others: List<TableRow>,
  style: Style,
) {
  rows = [first] + others
  var expected = List<Phase>()
  for pit in Pit.all {
    blocks = rows
      .filter(row => row.phase == pit)
      .map(row => Block { grams: Int(row.volume) * row.density, grade: grade_of(row.level) })
    if not blocks.is_empty() { expected.push(Phase { name: pit.name, blocks }) }
  }

  expect parse(style.table(rows)) == expected
}

test "a bad row anywhere is refused with its line" (
  above: List<TableRow>,
  row: TableRow,
  style: Style,
) {
  start = style.table(above)
  var cells = style.cells(row)
  match each("blank", "negative", "missing", "extra") {
    "blank" => cells[each(0..4)] = " "
    "negative" => cells[each(0..3)] = "-99"
    "missing" => _ = cells.remove(each(0..5))
    else => cells.push("1")
  }

  text = start + style.line(cells) + style.line(style.cells(row))
  expect refusal(text).starts_with("{start.count("\n") + 1}: ")
}
