// The sweep of the cutoff, as CSV.
import csv
import ./deposit { Deposit, Part }
import ./rock { Grade, Measure }

pub type Step = Measure where 0 < it <= 100, "must be above 0 and at most 100"

const header = "phase,cutoff_pct,ore_t,waste_t,total_t,average_grade_pct,copper_t\n"

// Passes `add` a row at a time, since a small step makes very many.
pub fn write<E>(deposit: Deposit, step: Step, add: fn([u8]) fails E) {
  add(header)
  write_part(deposit.whole, step, add)
  for phase in deposit.phases { write_part(phase, step, add) }
}

// Ends at the first cutoff that leaves no ore, or at the last that's a possible grade.
fn write_part<E>(part: Part, step: Step, add: fn([u8]) fails E) {
  var writer = csv.Writer.for_people(',', line_ending: :lf), cutoff: Grade = 0
  loop {
    split = part.curve.at(cutoff)
    writer.write_row([
      part.name,
      rock.plain(cutoff),
      "{split.ore}",
      "{split.waste}",
      "{part.curve.total()}",
      split.average_grade.map(grade => rock.plain(grade)) else "",
      rock.plain(Measure.units(split.copper)),
    ])
    add(writer.take_text())

    if split.average_grade is none { return }
    cutoff = Grade.of(cutoff + step) else return
  }
}
