// The sweep of the cutoff, as CSV.
import ./deposit { Deposit, Part }
import ./notation { Notation }
import ./rock { Grade, Measure, Step }
import ./sheet { Sheet }

const headings: List<Text> = [
  "phase", "cutoff_pct", "ore_t", "waste_t", "total_t", "average_grade_pct", "copper_t",
]

// `notation` is the table's. Passes `add` a row at a time, since a small step makes very many.
pub fn write<E>(deposit: Deposit, step: Step, notation: Notation, add: fn([u8]) fails E) {
  var sheet = Sheet(notation)
  add(sheet.header(headings))
  write_part(deposit.whole, step, edit sheet, add)
  for phase in deposit.phases { write_part(phase, step, edit sheet, add) }
}

// Ends at the first cutoff that leaves no ore, or at the last that's a possible grade.
fn write_part<E>(part: Part, step: Step, edit sheet: Sheet, add: fn([u8]) fails E) {
  var cutoff: Grade = 0
  loop {
    split = part.curve.at(cutoff)
    add(sheet.row([
      part.name,
      sheet.figure(cutoff),
      "{split.ore}",
      "{split.waste}",
      "{part.curve.total()}",
      sheet.figure(split.average_grade),
      sheet.figure(Measure.units(split.copper)),
    ]))

    if split.average_grade is none { return }
    cutoff = Grade.of(cutoff + step) else return
  }
}
