// These tests run the real main on a simulated machine.
import csv
import server/scenarios { CommandResult, check_all_or_nothing, read_file, run_command, write_file }
import ./block_table { Phase }
import ./model
import ./reading
import ./samples { BreakEven, CutoffStep, Mine, Piece, Share }
import ./tables { four_blocks, table_of, weightless_and_barren }

pub fn with_tool(scene: fn()) {
  scenarios.run(main, autostart: false, files: [("in", four_blocks), ("old", "old")], scene)
}

pub fn refused(exit_code: u8, message: Str) -> CommandResult {
  CommandResult { exit_code, stderr: "orecurve: {message}\n" }
}

pub fn plan_with(rows: Str) -> CommandResult {
  CommandResult {
    stdout: """
      phase,demand_t,break_even_pct,cutoff_pct,ore_t,waste_t,total_t,shortfall_t,low_grade_t,average_grade_pct,copper_t,strip_ratio
      {rows}

      """,
  }
}

test "the plan refuses what the chart refuses, in the same words" with scenarios {
  (arguments, exit_code) = each(
    ("in -o old", 2),
    ("in --mill 1 --mill-for F3=1 -o old", 2),
    ("in --mill 1 --mill-for F2=1 --mill-for F2=2", 2),
    ("in --mill 0", 2),
    ("in --mill 1 -o ./in", 2),
    ("x --mill 1", 2),
    ("- --mill 1 -o old", 1),
    ("in --mill 1 -o nowhere/out", 3),
  )
  input = "{four_blocks}\n1,1,1,f1"
  with_tool(() => {
    result = run_command("plan {arguments}", input: input)
    expect result.exit_code == exit_code and result.stdout == ""
    expect result == run_command("chart {arguments}", input: input)
    expect read_file("in") == four_blocks and read_file("old") == "old"
  })
}

fn with_prefix(phases: [Phase], pieces: [Piece]) -> List<Phase> {
  prefix = pieces.map(piece => piece.text).join("")
  phases.map(phase => Phase { ..phase, name: prefix + phase.name })
}

// Runs the command on a table with each separator. `cells` gives what's expected for that one.
fn check_sheets(command: Str, phases: [Phase], has_mark: Bool, cells: fn(Str) -> List<List<Text>>) {
  mark = if has_mark { "\u{feff}" } else { "" }
  with_tool(() => {
    var name_columns = Set<List<Text>>()
    for separator in [",", ";", "\t", "|"] {
      table = "{mark}{table_of(phases, separator)}"
      output = run_command(command, input: table).stdout
      expect output.starts_with("{mark}phase") and not output.has('\r')

      var rows = csv.rows(output, if separator == ";" { ';' } else { ',' })
      name_columns.add(rows.map(row => row[0]))
      for edit row in rows {
        expect row[0][0] is not '=' | '-'
        row[0] = csv.unescape_formula(row[0])
      }

      expect rows == cells(separator)
    }

    // Even the marks that stop a formula are the same for every separator.
    expect name_columns.size == 1
  })
}

test "any sweep has the model's cells, written as its table was" (
  mine: Mine,
  pieces: List<Piece>,
  has_mark: Bool,
) with scenarios {
  phases = with_prefix(mine.phases(), pieces)
  check_sheets("sweep - --step 0.25", phases, has_mark, separator => {
    model.sweep_of(phases, 250_000, separator)
  })
}

test "any plan has the model's cells, written as its table was" (
  mine: Mine,
  pieces: List<Piece>,
  has_mark: Bool,
  break_even: BreakEven,
) with scenarios {
  phases = with_prefix(mine.phases(), pieces)
  grade = break_even.grade()
  check_sheets("plan - --mill 50 --break-even {grade}", phases, has_mark, separator => {
    model.plan_of(phases, List.filled(phases.size, 50), grade.units, none, separator)
  })
}

fn options_for(
  phases: [Phase],
  shares: [Share; 3],
  break_even: BreakEven?,
  step: CutoffStep?,
) -> Text {
  var options = break_even.map(drawn => "--break-even {drawn.grade()}") else ""
  if step is some(drawn) { options.add(" --cutoff-step {drawn.size()}") }
  for at, demand in samples.demands_of(phases, shares) {
    options.add(" --mill-for '{phases[at].name}={demand}'")
  }

  options
}

test "the plan and the chart give each phase the same cutoff, tonnes and shortfall" (
  mine: Mine,
  shares: [Share; 3],
  break_even: BreakEven?,
  step: CutoffStep?,
) with scenarios {
  phases = mine.phases()
  input = table_of(phases)
  options = options_for(phases, shares, break_even, step)
  with_tool(() => {
    rows = csv.rows(run_command("plan - {options}", input: input).stdout, ',')
    cards = reading.read_chart(run_command("chart - {options}", input: input).stdout).cards
    expect rows.size == 2 + phases.size
    for at, card in cards.last_items(phases.size) {
      [name, demand, _, cutoff, ore, waste, total, shortfall, ..] =
        rows[2 + at] else panic("a row is too short")
      texts = card.elements.map(element => element.text.replace(",", ""))
      expect card.name == name and texts.any(text => text.starts_with("The mill needs {demand} t "))
      expect texts.has("Cutoff {cutoff}%") == (shortfall == "0")
      expect texts.has("Shortfall {shortfall} t") == cutoff.is_empty()

      // With no break-even grade, a short phase's card has just the figures for all of its rock.
      if break_even is none and cutoff.is_empty() {
        expect ore == total and waste == "0"
        expect texts.any(
          text => text.starts_with("{ore} t of rock") or (ore, text) == ("0", "No rock")
        )
      } else {
        expect texts.any(
          text => text.starts_with("{ore} t of ore") and text.ends_with(" {waste} t of waste")
        )
      }
    }
  })
}

// Returns the SVG with points and commas exchanged in each number that it shows, outside of names.
fn with_other_marks(svg: Str) -> Text {
  svg.split('<')
    .map(piece => {
      (tag, some(text)) = piece.cut('>') else return "{piece}"
      if tag is "style" | "title" | "/title" { return "{piece}" }

      var shown = copy text.bytes
      for at in 1..text.size - 1 {
        if not (text[at - 1].is_digit() and text[at + 1].is_digit()) { continue }
        if text[at] == '.' { shown[at] = ',' } else if text[at] == ',' { shown[at] = '.' }
      }

      "{tag}>{shown.utf8_lossy()}"
    })
    .join("<")
}

test "every number on a chart has its plan's decimal mark, and nothing else changes" (
  mine: Mine,
  shares: [Share; 3],
  break_even: BreakEven?,
  step: CutoffStep?,
) with scenarios {
  phases = mine.phases().map(phase => Phase { ..phase, name: "{phase.name} 1.5 2,500" })
  options = options_for(phases, shares, break_even, step)
  with_tool(() => {
    with_points = run_command("chart - {options}", input: table_of(phases)).stdout
    expect with_points.starts_with("<svg ")
    for separator in [";", "\t", "|"] {
      input = table_of(phases, separator)
      has_commas = run_command("plan - {options}", input: input).stdout.starts_with("phase;")
      expect has_commas == (separator == ";")
      expect run_command("chart - {options}", input: input).stdout
        == if has_commas { with_other_marks(with_points) } else { with_points }
    }
  })
}

test "a run that's refused says why, and changes no file" with scenarios {
  with_tool(() => {
    expect run_command("sweep - -o old", input: "{four_blocks}\n1,1,-99,F1")
      == refused(1, `line 6: the grade must be from 0 to 100 percent, but is "-99"`)
    write_file("latin", [u8(0xf1)])
    expect run_command("sweep latin") == refused(1, "the table isn't UTF-8. Save it as CSV UTF-8")
    expect run_command("sweep x -o old") == refused(2, `"x": no such file or folder`)
    expect run_command("sweep in -o ./in")
      == refused(2, "--out would overwrite the table of blocks")
    expect run_command("sweep in --step 0").exit_code == 2
    expect run_command("sweep in -o nowhere/out").exit_code == 3
    expect read_file("in") == four_blocks
    expect read_file("old") == "old"
  })
}

test "whatever fails, the saved file is the old one or the new one" with scenarios {
  command = each("sweep in", "plan in --mill 5000")
  with_tool(() => check_all_or_nothing("{command} -o old"))
}

test "a good table is left as it was by options that don't fit it" with scenarios {
  with_tool(() => {
    write_file("blocks.csv", weightless_and_barren)
    expect run_command("chart blocks.csv --mill 500 --mill-for Oeste=100")
      == refused(2, `--mill-for names "Oeste", which isn't a phase in the table`)
    expect run_command("plan blocks.csv --mill 500 -o ./blocks.csv")
      == refused(2, "--out would overwrite the table of blocks")
    expect read_file("blocks.csv") == weightless_and_barren
  })
}
