// Stray quotes, such as ditto marks, can join two rows into one that's still good CSV. This tells
// such a row from one that has a real note of several lines.
import csv
import ./column { Column }

const line_breaks = ascii_set("\r\n")

// `width` is the number of headings.
pub fn may_have_joined(cells: [Text], separator: csv.Separator, width: Size) -> Bool {
  cells.any(spans_lines)
    and has_room_for_row(cells, separator, width)
    and (has_row_in_one_cell(cells, separator, width)
      or has_two_whole_rows(cells, separator, width))
}

// Two rows have twice the separators of one, so if they're read as `width` cells, a row's worth is
// inside those cells. An ordinary note has fewer, and is spared the slower tests.
fn has_room_for_row(cells: [Text], separator: csv.Separator, width: Size) -> Bool {
  cells.sum(cell => separators_in(cell, separator)) >= width - 1
}

// Two quotes in one column put a whole row's separators in one cell.
fn has_row_in_one_cell(cells: [Text], separator: csv.Separator, width: Size) -> Bool {
  cells.any(cell => spans_lines(cell) and separators_in(cell, separator) >= width - 1)
}

// Quotes in different columns can share those separators among several cells, but then the lines
// still look like rows.
fn has_two_whole_rows(cells: [Text], separator: csv.Separator, width: Size) -> Bool {
  unquoted = cells.join("{Char(separator)}").replace("\"", "")
  unquoted.split_in(line_breaks).count(line => looks_like_row(line, separator, width)) > 1
}

fn spans_lines(cell: Str) -> Bool { cell.bytes.find_in(line_breaks) is not none }

fn separators_in(cell: Str, separator: csv.Separator) -> Int {
  cell.bytes.count(byte => byte == separator)
}

// A row has a volume, a density and a grade, or their headings. A ditto mark leaves an empty cell.
fn looks_like_row(line: Str, separator: csv.Separator, width: Size) -> Bool {
  cells = line.split(separator).map(cell => cell.trim().replace(",", "."))
  cells.size == width
    and 3 <= cells.count(cell => {
      cell.is_empty()
        or cell.to_float() is not none
        or Column.all.any(column => column.is_named(cell))
    })
}
