// Compares the CSV of the sweep and of the plan with the model, for every separator.
import csv
import server/scenarios { run_command }
import ../block_table { Phase }
import ../main { with_tool }
import ../model
import ../samples { BreakEven, Mine, Piece }
import ../tables { table_of }

fn with_prefix(phases: [Phase], pieces: [Piece]) -> List<Phase> {
  prefix = pieces.map(piece => piece.text).join("")
  phases.map(phase => Phase { ..phase, name: prefix + phase.name })
}

// Runs the command on a table with each separator. `cells` gives what's expected for that one.
fn check_sheets(command: Str, phases: [Phase], has_mark: Bool, cells: fn(Str) -> List<List<Text>>) {
  mark = if has_mark { "\u{feff}" } else { "" }
  with_tool(() => {
    var name_columns = Set<List<Text>>()
    for separator in [",", ";", "\t", "|"] {
      table = "{mark}{table_of(phases, separator)}"
      output = run_command(command, input: table).stdout
      expect output.starts_with("{mark}phase") and not output.has('\r')

      var rows = csv.rows(output, if separator == ";" { ';' } else { ',' })
      name_columns.add(rows.map(row => row[0]))
      for edit row in rows {
        expect row[0][0] is not '=' | '-'
        row[0] = csv.unescape_formula(row[0])
      }

      expect rows == cells(separator)
    }

    // Even the marks that stop a formula are the same for every separator.
    expect name_columns.size == 1
  })
}

test "any sweep has the model's cells, written as its table was" (
  mine: Mine,
  pieces: List<Piece>,
  has_mark: Bool,
) with scenarios {
  phases = with_prefix(mine.phases(), pieces)
  check_sheets("sweep - --step 0.25", phases, has_mark, separator => {
    model.sweep_of(phases, 250_000, separator)
  })
}

test "any plan has the model's cells, written as its table was" (
  mine: Mine,
  pieces: List<Piece>,
  has_mark: Bool,
  break_even: BreakEven,
) with scenarios {
  phases = with_prefix(mine.phases(), pieces)
  grade = break_even.grade()
  check_sheets("plan - --mill 50 --break-even {grade}", phases, has_mark, separator => {
    model.plan_of(phases, List.filled(phases.size, 50), grade.units, none, separator)
  })
}
