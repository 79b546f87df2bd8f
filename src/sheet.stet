// Writes CSV as the table was written, so that the same spreadsheet can open it.
import csv
import ./notation { Notation, byte_order_mark }
import ./rock { Measure }

pub type Sheet { notation: Notation, writer: csv.Writer }

// `notation` is the table's. A table with tabs or bars gets commas.
pub fn Sheet.new(notation: Notation) -> Sheet {
  separator: csv.Separator = if notation.has_decimal_comma() { ';' } else { ',' }
  Sheet { notation, writer: csv.Writer.for_people(separator, line_ending: :lf) }
}

// Returns all that comes before the first row.
pub fn Sheet.header(edit self, headings: [Text]) -> Text {
  line = @row(headings)
  if @notation.has_byte_order_mark { "{byte_order_mark}{line}" } else { line }
}

pub fn Sheet.row(edit self, cells: [Text]) -> Text {
  @writer.write_row(cells)
  @writer.take_text()
}

// The cell is empty if there's no number.
pub fn Sheet.figure(self, number: Measure?) -> Text { @notation.plain(number else return "") }
