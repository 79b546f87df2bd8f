import ./samples { Level, Pit, block, grade_of }
import ./tables { header }

// Returns the line and the reason for which a table is refused.
pub fn refusal(text: Str) -> Text {
  _ = parse(text) catch e { return "{e.line}: {e.reason}" }
  "accepted"
}

test "blocks are weighed and grouped by phase" {
  expect parse("{header}1000,2.7,0.5,B\n125,2.7,1.25,A\n\n,,,\n0,2.7,0, B \n") == [
    Phase { name: "A", blocks: [block(337.5, 1.25)] },
    Phase { name: "B", blocks: [block(2700, 0.5), block(0, 0)] },
  ]
}

test "a Chilean spreadsheet has Spanish headings, semicolons and decimal commas" {
  expect parse("\u{feff}Fase;X;Ley;Densidad;Volumen\r\nCañón;7;0,45;2,5;1000\r\n")
    == [Phase { name: "Cañón", blocks: [block(2500, 0.45)] }]
}

test "commas in a column that's ignored don't hide the semicolons" {
  (heading, note) = each(("x, y, z, a, b, c", "1,2,3"), ("note", "\"1,1,1,A\n1;1;1;A\""))
  phases = parse("phase;{heading};volume;density;grade\n" + "A;{note};1;2;1\n".repeat(3))
  expect phases == [Phase { name: "A", blocks: List.filled(3, block(2, 1)) }]
}

expect refusal("volume;density;phase\n1;1;A") == "1: no column is named grade or ley"
expect refusal("grade|phase|volume|density\n1|A|1|1") == "accepted"

test "a row of empty cells is skipped, however many it has" {
  empty = each("   ", ",,", ",,,,,,")
  expect parse("{header}1,2,1,A\n{empty}\n1,3,1,A")[0].blocks == [block(2, 1), block(3, 1)]
}

test "a sheet may begin with an empty row" {
  expect refusal(";;;\r\nvolumen;densidad;ley;fase\r\n1;2;0,5;A\r\n") == "accepted"
}

test "columns that are ignored may share a heading" {
  expect parse("x,volume,density,grade,phase,x\n7,1,2,1,A,8")[0].blocks == [block(2, 1)]
  expect refusal("volume,density,grade,phase,grade\n1,2,1,A,2") == "1: two columns give the grade"
}

test "one grade is the same however it's written" {
  grade = each("0.3", ".30", "3e-1", "0.30000000000000004", "0.29999998")
  expect parse("{header}1,1,{grade},A")[0].blocks == [block(1, 0.3)]
}

test "a bad cell is refused with its line" {
  grade = each("-99", "100.1", "", "nan", "1e400", "1e30", "0.5%")
  expect refusal("{header}1,1,1,A\n1,1,{grade},A")
    == "3: the grade must be from 0 to 100 percent, but is \"{grade}\""
}

expect refusal("{header}-1,1,1,A") == `2: the volume must be from 0 to 1000000000 m³, but is "-1"`
expect refusal("{header}1,2700,1,A") == `2: the density must be from 0 to 25 t/m³, but is "2700"`
expect refusal("{header}1,1,1,") == `2: the phase must be a name on one line, but is ""`
expect refusal("{header}1,1,1,\u{200b}").starts_with("2: the phase must be")
expect refusal("{header}1,1,1,a\u{1}").starts_with("2: the phase must be")
expect refusal("{header}1,1,1\n").starts_with("2: ")
expect refusal(header).ends_with("the table has no blocks")
expect refusal("") == "1: no column is named volume or volumen"
expect refusal("volume,density,grade,Ley,phase\n") == "1: two columns give the grade"

test "a thousands separator is never taken for a decimal mark" {
  expect refusal("volume;density;grade;phase\n1.000;2,7;1;A")
    == `2: the volume is "1.000", but a table with semicolons takes a decimal comma and no points`
  expect refusal("{header}\"1,000\",2.7,1,A")
    == `2: the volume is "1,000", but a table without semicolons takes a decimal point and no commas`
}

test "the limit on the total weight is exact" {
  heaviest = header + "1000000000,25,100,A\n".repeat(40)
  expect refusal(heaviest) == "accepted"
  expect refusal("{heaviest}1,1,0,B") == "42: the blocks weigh more than 1,000,000,000,000 t in all"
}

test "a damaged table is refused, or read without a panic" (position: u16, new_byte: u8?) {
  var input = copy "{header}1000,2.7,0.5,\"F 1\"\r\n1e3,25,100,F2\n".bytes
  index = Int(position) % input.size
  if new_byte is some(byte) { input[index] = byte } else { input.truncate(index) }
  _ = refusal(input.utf8_lossy())
}

// A generated row, whose volume and density are in thousandths.
data TableRow { volume: u16, density: u8, level: Level, phase: Pit, before: Filler }

// What comes before a row. A long note puts the row itself on two lines.
type Filler = nothing | blank_line | empty_cells | long_note

table Dialect | separator: Str | mark: Str | ending: Str {
  commas      | ","            | "."       | "\n"
  semicolons  | ";"            | ","       | "\r\n"
  tabs        | "\t"           | "."       | "\n"
  bars        | "|"            | "."       | "\r\n"
}

// `turn` rotates the columns, and `top` comes before the headings.
data Style { dialect: Dialect, turn: u8, top: [Filler; 2] }

fn Style.line(self, cells: [Text]) -> Text {
  first = Int(@turn) % cells.size
  (copy cells[first..] + cells[..first]).join(@dialect.separator) + @dialect.ending
}

fn Style.number(self, thousandths: Int) -> Text {
  "{thousandths / 1000}{@dialect.mark}{(thousandths % 1000).zero_pad(3)}"
}

fn Style.cells(self, row: TableRow) -> List<Text> {
  note: Text = if row.before == :long_note { "\"1,1,1,A\n1;1;1;A\"" } else { "" }
  [@number(row.volume), @number(row.density), @number(row.level * 125), row.phase.name, note]
}

fn Style.empty_row(self, filler: Filler) -> Text {
  match filler {
    :blank_line => @dialect.ending
    :empty_cells => @line(["", " ", "", "", ""])
    :nothing | :long_note => ""
  }
}

fn Style.table(self, rows: [TableRow]) -> Text {
  var text = @top.map(filler => @empty_row(filler)).join("")
  text.add(@line(["volume", "density", "grade", "phase", "note"]))
  for row in rows {
    text.add(@empty_row(row.before))
    text.add(@line(@cells(row)))
  }

  text
}

test "every row becomes one block of its own phase" (
  first: TableRow,
  others: List<TableRow>,
  style: Style,
) {
  rows = [first] + others
  var expected = List<Phase>()
  for pit in Pit.all {
    blocks = rows
      .filter(row => row.phase == pit)
      .map(row => Block { grams: Int(row.volume) * row.density, grade: grade_of(row.level) })
    if not blocks.is_empty() { expected.push(Phase { name: pit.name, blocks }) }
  }

  expect parse(style.table(rows)) == expected
}

test "a bad row anywhere is refused with its line" (
  above: List<TableRow>,
  row: TableRow,
  style: Style,
) {
  start = style.table(above)
  var cells = style.cells(row)
  match each("blank", "negative", "missing", "extra") {
    "blank" => cells[each(0..4)] = " "
    "negative" => cells[each(0..3)] = "-99"
    "missing" => _ = cells.remove(each(0..5))
    else => cells.push("1")
  }

  text = start + style.line(cells) + style.line(style.cells(row))
  expect refusal(text).starts_with("{start.count("\n") + 1}: ")
}

// A quote that someone typed by hand, in one of the five columns.
data Stray { column: ColumnIndex, place: StrayPlace }
type ColumnIndex = Int where 0 <= it <= 4
type StrayPlace = alone | first | last

fn Style.line_with(self, take cells: List<Text>, strays: [Stray]) -> Text {
  for stray in strays {
    cell = cells[stray.column]
    cells[stray.column] = match stray.place {
      :alone => "\""
      :first => "\"{cell}"
      :last => "{cell}\""
    }
  }

  @line(cells)
}

// Each line after the headings is a block, as a person reads the table.
test "stray quotes never lose a block in silence" (
  in_header: Stray?,
  rows: List<(TableRow, [Stray?; 3])>,
  style: Style,
) {
  headings: List<Text> = ["volume", "density", "grade", "phase", "note"]
  var lines: List<Text> = [style.line_with(headings, [in_header].filter_map(stray => stray))]
  for (row, strays) in rows {
    cells = style.cells(TableRow { ..row, before: :nothing })
    lines.push(style.line_with(cells, strays.filter_map(stray => stray)))
  }

  // The first fault hides all that's after it, so try each run of rows. One row is left untouched,
  // since a table whose every line is joined alike is good CSV with a heading of two lines.
  untouched = style.line(["1", "2", "1", "A", ""])
  for start in 1..lines.size {
    for end in start + 1..=min(start + 4, lines.size) {
      phases = parse(lines[0] + lines[start..end].join("") + untouched) catch _ { continue }
      expect phases.sum(phase => phase.blocks.size) == end - start + 1
    }
  }
}

test "two rows with ditto marks in any of their cells are refused" {
  style = Style { dialect: each(Dialect.all), turn: 0, top: [:nothing, :nothing] }
  cells: List<Text> = ["1", "2", "1", "A", ""]
  marked = List.filled_by(32, columns => {
    style.line(List.filled_by(5, at => if (columns >> at) % 2 == 1 { "\"" } else { cells[at] }))
  })

  for first in marked[1..] {
    for second in marked {
      expect parse(style.table([]) + style.line(cells) + first + second) fails BadTable { .. }
    }
  }
}

test "two ditto marks in any column are refused where the first is" (
  above: List<TableRow>,
  marked: [TableRow; 2],
  between: Filler,
  style: Style,
) {
  ditto = Stray { column: each(0..5), place: :alone }
  lines =
    marked.map(row => style.line_with(style.cells(TableRow { ..row, before: :nothing }), [ditto]))
  start = style.table(above)
  reason = refusal(start + lines.join(style.empty_row(between)))
  expect reason.starts_with("{start.count("\n") + 1}: ") and reason.contains("stray quote")
}

test "a note is refused just if it spans lines and has as many separators as the headings" {
  style = Style { dialect: each(Dialect.all), turn: each(0, 4), top: [:nothing, :nothing] }
  (width, count) = each((5, 3), (5, 4), (5, 9), (8, 6), (8, 7))
  line_break = each("", "\n", "\r\n", "\r")
  var rows: List<List<Text>> = [["volume", "density", "grade", "phase"], ["1", "2", "1", "A"]]
  for edit row in rows { row.grow_to(width, "note") }

  at = each(0, 1)
  rows[at][4] = "\"a{style.dialect.separator.repeat(count)}{line_break}b\""
  reason = refusal(rows.map(row => style.line(row)).join(""))
  if not line_break.is_empty() and count >= width - 1 {
    expect reason.starts_with("{at + 1}: ") and reason.contains("stray quote")
  } else {
    expect reason == "accepted"
  }
}

test "stray quotes that share a row's separators among several cells are refused" {
  top = "volume,density,grade,phase,a,b,c"
  dittos = "1,2,1,\",\",\",z\n1,2,1,A,x,y,z\n"
  expect refusal("{top}\n1,2,1,A,\",y,z\n{dittos}").starts_with("2: a cell spans lines")
  expect refusal("volume,density,grade,phase,\",b,c\n{dittos}").starts_with("1: a cell spans lines")
}

test "real notes may have a row's worth of separators between them" {
  notes =
    each("\"a,b\nc,d\",\"e,f,g,h\"", "\"a,b,c\nd\",\"e,f,g\nh,i\"", "\"a,b,c\",\"d,e,f\ng,h\"")
  expect refusal("volume,density,grade,phase,x,y\n1,2,1,A,{notes}") == "accepted"
  expect refusal("x,y,volume,density,grade,phase\n{notes},1,2,1,A") == "accepted"
}
