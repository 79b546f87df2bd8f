// How numbers are written for the readers of a table.
import csv
import ./rock { Measure }

// How a table is written, which tells us what the spreadsheet that saved it can read.
pub data Notation { separator: csv.Separator, has_byte_order_mark: Bool }

pub const byte_order_mark = "\u{feff}"

pub fn Notation.has_decimal_comma(self) -> Bool { @separator == ';' }

// Rewrites one number that has a decimal point, and any commas between thousands, with the marks
// that the table's readers expect. The chart, the plan and the sweep all get their marks here.
pub fn Notation.localize(self, take number: Text) -> Text {
  if not @has_decimal_comma() { return number }
  (whole, fraction) = number.cut('.')
  var written = whole.replace(",", ".")
  if fraction is some(digits) { written.add(",{digits}") }
  written
}

pub fn Notation.plain(self, number: Measure) -> Text { @localize(rock.plain(number)) }
pub fn Notation.in_thousands(self, number: Int) -> Text { @localize(number.with_commas()) }
