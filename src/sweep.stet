// The sweep of the cutoff, as CSV.
import csv
import ./block_table { Notation, byte_order_mark }
import ./deposit { Deposit, Part }
import ./rock { Grade, Measure }

pub type Step = Measure where 0 < it <= 100, "must be above 0 and at most 100"

const headings: List<Text> = [
  "phase", "cutoff_pct", "ore_t", "waste_t", "total_t", "average_grade_pct", "copper_t",
]

// `notation` is the table's. Passes `add` a row at a time, since a small step makes very many.
pub fn write<E>(deposit: Deposit, step: Step, notation: Notation, add: fn([u8]) fails E) {
  if notation.has_byte_order_mark { add(byte_order_mark) }
  var writer = writer_for(notation)
  writer.write_row(headings)
  add(writer.take_text())

  write_part(deposit.whole, step, notation, add)
  for phase in deposit.phases { write_part(phase, step, notation, add) }
}

// Ends at the first cutoff that leaves no ore, or at the last that's a possible grade.
fn write_part<E>(part: Part, step: Step, notation: Notation, add: fn([u8]) fails E) {
  var writer = writer_for(notation), cutoff: Grade = 0
  loop {
    split = part.curve.at(cutoff)
    writer.write_row([
      part.name,
      figure(cutoff, notation),
      "{split.ore}",
      "{split.waste}",
      "{part.curve.total()}",
      split.average_grade.map(grade => figure(grade, notation)) else "",
      figure(Measure.units(split.copper), notation),
    ])
    add(writer.take_text())

    if split.average_grade is none { return }
    cutoff = Grade.of(cutoff + step) else return
  }
}

// A table with tabs or bars gets commas.
fn writer_for(notation: Notation) -> csv.Writer {
  csv.Writer.for_people(if notation.has_decimal_comma() { ';' } else { ',' }, line_ending: :lf)
}

fn figure(number: Measure, notation: Notation) -> Text {
  digits = rock.plain(number)
  if notation.has_decimal_comma() { digits.replace(".", ",") } else { digits }
}
