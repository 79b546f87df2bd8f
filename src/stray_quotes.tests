// These tests give whole tables to the reader, since it's the CSV rules that join the rows.
import ./block_table { BadTable, parse, refusal }
import ./samples { Dialect, Filler, Style, TableRow }

// A quote that someone typed by hand, in one of the five columns.
data Stray { column: ColumnIndex, place: StrayPlace }
type ColumnIndex = Int where 0 <= it <= 4
type StrayPlace = alone | first | last

fn Style.line_with(self, take cells: List<Text>, strays: [Stray]) -> Text {
  for stray in strays {
    cell = cells[stray.column]
    cells[stray.column] = match stray.place {
      :alone => "\""
      :first => "\"{cell}"
      :last => "{cell}\""
    }
  }

  @line(cells)
}

// Each line after the headings is a block, as a person reads the table.
test "stray quotes never lose a block in silence" (
  in_header: Stray?,
  rows: List<(TableRow, [Stray?; 3])>,
  style: Style,
) {
  headings: List<Text> = ["volume", "density", "grade", "phase", "note"]
  var lines: List<Text> = [style.line_with(headings, [in_header].filter_map(stray => stray))]
  for (row, strays) in rows {
    cells = style.cells(TableRow { ..row, before: :nothing })
    lines.push(style.line_with(cells, strays.filter_map(stray => stray)))
  }

  // The first fault hides all that's after it, so try each run of rows. One row is left untouched,
  // since a table whose every line is joined alike is good CSV with a heading of two lines.
  untouched = style.line(["1", "2", "1", "A", ""])
  for start in 1..lines.size {
    for end in start + 1..=min(start + 4, lines.size) {
      phases = parse(lines[0] + lines[start..end].join("") + untouched) catch _ { continue }
      expect phases.sum(phase => phase.blocks.size) == end - start + 1
    }
  }
}

test "two rows with ditto marks in any of their cells are refused" {
  style = Style { dialect: each(Dialect.all), turn: 0, top: [:nothing, :nothing] }
  cells: List<Text> = ["1", "2", "1", "A", ""]
  marked = List.filled_by(32, columns => {
    style.line(List.filled_by(5, at => if (columns >> at) % 2 == 1 { "\"" } else { cells[at] }))
  })

  for first in marked[1..] {
    for second in marked {
      expect parse(style.table([]) + style.line(cells) + first + second) fails BadTable { .. }
    }
  }
}

test "two ditto marks in any column are refused where the first is" (
  above: List<TableRow>,
  marked: [TableRow; 2],
  between: Filler,
  style: Style,
) {
  ditto = Stray { column: each(0..5), place: :alone }
  lines =
    marked.map(row => style.line_with(style.cells(TableRow { ..row, before: :nothing }), [ditto]))
  start = style.table(above)
  reason = refusal(start + lines.join(style.empty_row(between)))
  expect reason.starts_with("{start.count("\n") + 1}: ") and reason.contains("stray quote")
}

test "a note is refused just if it spans lines and has as many separators as the headings" {
  style = Style { dialect: each(Dialect.all), turn: each(0, 4), top: [:nothing, :nothing] }
  (width, count) = each((5, 3), (5, 4), (5, 9), (8, 6), (8, 7))
  line_break = each("", "\n", "\r\n", "\r")
  var rows: List<List<Text>> = [["volume", "density", "grade", "phase"], ["1", "2", "1", "A"]]
  for edit row in rows { row.grow_to(width, "note") }

  at = each(0, 1)
  rows[at][4] = "\"a{style.dialect.separator.repeat(count)}{line_break}b\""
  reason = refusal(rows.map(row => style.line(row)).join(""))
  if not line_break.is_empty() and count >= width - 1 {
    expect reason.starts_with("{at + 1}: ") and reason.contains("stray quote")
  } else {
    expect reason == "accepted"
  }
}

test "stray quotes that share a row's separators among several cells are refused" {
  top = "volume,density,grade,phase,a,b,c"
  dittos = "1,2,1,\",\",\",z\n1,2,1,A,x,y,z\n"
  expect refusal("{top}\n1,2,1,A,\",y,z\n{dittos}").starts_with("2: a cell spans lines")
  expect refusal("volume,density,grade,phase,\",b,c\n{dittos}").starts_with("1: a cell spans lines")
}

test "real notes may have a row's worth of separators between them" {
  notes =
    each("\"a,b\nc,d\",\"e,f,g,h\"", "\"a,b,c\nd\",\"e,f,g\nh,i\"", "\"a,b,c\",\"d,e,f\ng,h\"")
  expect refusal("volume,density,grade,phase,x,y\n1,2,1,A,{notes}") == "accepted"
  expect refusal("x,y,volume,density,grade,phase\n{notes},1,2,1,A") == "accepted"
}
