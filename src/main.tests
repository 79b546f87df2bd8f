// These tests run the real main on a simulated machine.
import csv
import shlex
import server/scenarios { CommandResult, check_all_or_nothing, read_file, run_command, write_file }
import ./block_table { Phase }
import ./model
import ./reading
import ./samples { BreakEven, CutoffStep, Mine, Piece, Share }
import ./tables { four_blocks, header, row_in, table_of, weightless_and_barren }

pub fn with_tool(scene: fn()) {
  scenarios.run(main, autostart: false, files: [("in", four_blocks), ("old", "old")], scene)
}

pub fn refused(exit_code: u8, message: Str) -> CommandResult {
  CommandResult { exit_code, stderr: "orecurve: {message}\n" }
}

pub fn plan_with(rows: Str) -> CommandResult {
  CommandResult {
    stdout: """
      phase,demand_t,break_even_pct,cutoff_pct,ore_t,waste_t,total_t,shortfall_t,low_grade_t,average_grade_pct,copper_t,strip_ratio
      {rows}

      """,
  }
}

test "the plan refuses what the chart refuses, in the same words" with scenarios {
  (arguments, exit_code) = each(
    ("in -o old", 2),
    ("in --mill 1 --mill-for F3=1 -o old", 2),
    ("in --mill 1 --mill-for F2=1 --mill-for F2=2", 2),
    ("in --mill 0", 2),
    ("in --mill 1 -o ./in", 2),
    ("x --mill 1", 2),
    ("- --mill 1 -o old", 1),
    ("in --mill 1 -o nowhere/out", 3),
  )
  input = "{four_blocks}\n1,1,1,f1"
  with_tool(() => {
    result = run_command("plan {arguments}", input: input)
    expect result.exit_code == exit_code and result.stdout == ""
    expect result == run_command("chart {arguments}", input: input)
    expect read_file("in") == four_blocks and read_file("old") == "old"
  })
}

test "--mill-for can name a phase that has = in its name" with scenarios {
  with_tool(() => {
    table = "volume,density,grade,phase\n1,2,1,Z=3200"
    result = run_command("chart - --mill-for Z=3200=5", input: table)
    expect result.stderr == "" and result.stdout.contains(">Shortfall 3 t<")
  })
}

test "--mill-for can name any phase that a table can" (first: Piece, others: List<Piece>)
    with scenarios {
  name = ([first] + others).map(piece => piece.text).join("")

  // As in any command, a value that starts with a dash has to be joined to its option.
  gap = if first == :minus { "=" } else { " " }
  with_tool(() => {
    result = run_command(
      "chart - --mill 1 --mill-for{gap}{shlex.join(["{name}=5"])}",
      input: "volume,density,grade,phase\n{row_in(name)}{row_in("other")}",
    )
    expect result.stderr == ""
    expect result.stdout.count(">Shortfall 3 t<") == 1 and result.stdout.count(">Cutoff 1%<") == 1
  })
}

fn with_prefix(phases: [Phase], pieces: [Piece]) -> List<Phase> {
  prefix = pieces.map(piece => piece.text).join("")
  phases.map(phase => Phase { ..phase, name: prefix + phase.name })
}

// Runs the command on a table with each separator. `cells` gives what's expected for that one.
fn check_sheets(command: Str, phases: [Phase], has_mark: Bool, cells: fn(Str) -> List<List<Text>>) {
  mark = if has_mark { "\u{feff}" } else { "" }
  with_tool(() => {
    var name_columns = Set<List<Text>>()
    for separator in [",", ";", "\t", "|"] {
      table = "{mark}{table_of(phases, separator)}"
      output = run_command(command, input: table).stdout
      expect output.starts_with("{mark}phase") and not output.has('\r')

      var rows = csv.rows(output, if separator == ";" { ';' } else { ',' })
      name_columns.add(rows.map(row => row[0]))
      for edit row in rows {
        expect row[0][0] is not '=' | '-'
        row[0] = csv.unescape_formula(row[0])
      }

      expect rows == cells(separator)
    }

    // Even the marks that stop a formula are the same for every separator.
    expect name_columns.size == 1
  })
}

test "any sweep has the model's cells, written as its table was" (
  mine: Mine,
  pieces: List<Piece>,
  has_mark: Bool,
) with scenarios {
  phases = with_prefix(mine.phases(), pieces)
  check_sheets("sweep - --step 0.25", phases, has_mark, separator => {
    model.sweep_of(phases, 250_000, separator)
  })
}

test "any plan has the model's cells, written as its table was" (
  mine: Mine,
  pieces: List<Piece>,
  has_mark: Bool,
  break_even: BreakEven,
) with scenarios {
  phases = with_prefix(mine.phases(), pieces)
  grade = break_even.grade()
  check_sheets("plan - --mill 50 --break-even {grade}", phases, has_mark, separator => {
    model.plan_of(phases, List.filled(phases.size, 50), grade.units, none, separator)
  })
}

test "a phase isn't split in two by a difference that can't be seen" with scenarios {
  other = each("Can\u{303}o\u{301}n 1", "Cañón\u{a0}1", "Cañón  1", "\u{feff}Cañón 1\u{200b}")
  with_tool(() => {
    table = "volume,density,grade,phase\n{row_in("Cañón 1")}{row_in(other)}"
    svg = run_command("chart - --mill 4", input: table).stdout
    expect svg.count(">Shortfall ") == 0 and svg.count(">Cutoff 1%<") == 1
  })
}

test "a name that's pasted with marks of direction is the same phase" with scenarios {
  table = """
    volume,density,grade,phase
    100,2,1,Fase 1
    100,2,0.5,Fase 1\u{200e}
    100,2,0.2,\u{202a}Fase\u{2066} 1\u{2069}\u{202c}
    """
  expected = plan_with("""
    All phases,300,,,400,200,600,0,,0.75,3,0.5
    Fase 1,300,,0.5,400,200,600,0,,0.75,3,0.5
    """)
  with_tool(() => {
    expect run_command("plan - --mill 300", input: table) == expected
  })
}

// Something that a reader sees, and two other ways for a file to hold it.
table Glyph | usual: Str | second: Str | third: Str {
  letter    | "F"        | "F\u{200b}" | "\u{feff}F"
  digit     | "1"        | "1\u{ad}"   | "\u{2060}1"
  accented  | "ñ"        | "n\u{303}"  | "n\u{200b}\u{303}"
  words     | "a b"      | "a\u{a0}b"  | "a \u{200b} b"
}

type Way = usual | second | third

// A glyph, with the ways that it's held in two rows of the table and on the command line.
data Written { glyph: Glyph, ways: [Way; 3] }

fn spelling(name: [Written], place: Int) -> Text {
  name
    .map(written => match written.ways[place] {
      :usual => written.glyph.usual
      :second => written.glyph.second
      :third => written.glyph.third
    })
    .join("")
}

fn chart_with(first_row: Str, second_row: Str, option: Str) -> CommandResult {
  run_command(
    shlex.join(["chart", "-", "--mill-for", "{option}=4"]),
    input: "volume,density,grade,phase\n{row_in(first_row)}{row_in(second_row)}",
  )
}

test "names that look the same give the same chart" (first: Written, others: List<Written>)
    with scenarios {
  name = [first] + others
  usual = name.map(written => written.glyph.usual).join("")
  with_tool(() => {
    expected = chart_with(usual, usual, usual)
    expect expected.stdout.contains("<title>{usual}</title>")
    expect chart_with(spelling(name, 0), spelling(name, 1), " {spelling(name, 2)} ") == expected
  })
}

test "a name typed in capitals is refused, and not charted as short" with scenarios {
  table = """
    volume,density,grade,phase
    100,2.5,0.8,Fase 1
    100,2.5,0.5,Fase 1
    40,2.5,0.6,FASE 1
    """
  command = each("chart - --mill 400", "sweep -")
  with_tool(() => {
    expect run_command(command, input: table)
      == refused(1, `line 4: the phases "Fase 1" and "FASE 1" differ only in case`)
  })
}

test "an accented capital is refused at the line where it first appears" with scenarios {
  table = """
    volumen;densidad;ley;fase
    100;2,5;0,8;Cañón Sur
    100;2,5;0,7;Norte
    40;2,5;0,6;CAÑÓN  SUR
    40;2,5;0,5;CAÑÓN SUR
    """
  with_tool(() => {
    expect run_command("sweep -", input: table)
      == refused(1, `line 4: the phases "Cañón Sur" and "CAÑÓN SUR" differ only in case`)
  })
}

test "names that differ in an accent are two phases" with scenarios {
  table = "volume,density,grade,phase\n100,2.5,0.8,Cañón\n40,2.5,0.6,Canon\n"
  stdout = """
    phase,cutoff_pct,ore_t,waste_t,total_t,average_grade_pct,copper_t
    All phases,0,350,0,350,0.742857,2.6
    All phases,1,0,350,350,,0
    Canon,0,100,0,100,0.6,0.6
    Canon,1,0,100,100,,0
    Cañón,0,250,0,250,0.8,2
    Cañón,1,0,250,250,,0

    """
  with_tool(() => {
    expect run_command("sweep - --step 1", input: table) == CommandResult { stdout }
  })
}

test "--mill-for needs the table's own case" with scenarios {
  with_tool(() => {
    expect run_command("chart in --mill 1 --mill-for f2=1")
      == refused(2, `--mill-for names "f2", which isn't a phase in the table`)
  })
}

test "a phase can't pass for the whole mine, even if it's the only one" with scenarios {
  reason = `but "All phases" is the name of the whole mine`
  with_tool(() => {
    expect run_command(
      "sweep - --step 1",
      input: "{header}100,2.5,0.8,Fase 1\n40,2.5,0.6,All phases\n",
    ) == refused(1, "line 3: the phase is \"All phases\", {reason}")
    expect run_command("chart - --mill 100", input: "{header}100,2.5,0.8, ALL  Phases \n")
      == refused(1, "line 2: the phase is \"ALL Phases\", {reason}")
  })
}

test "a row of totals is refused, and not counted as rock" with scenarios {
  table = "volume,density,grade,phase\n200,2.5,1,A\n200,2.5,0.6,A\n400,2.5,0.8,Total general\n"
  command = each("plan - --mill 1000", "chart - --mill 1000", "sweep -")
  with_tool(() => {
    expect run_command(command, input: table)
      == refused(1, `line 4: the phase is "Total general", which looks like a row of totals`)
  })
}

const stray_quote = "a cell spans lines and a row's worth of separators is in quotes, so a stray quote may have joined rows"

test "ditto marks are refused, as a note or as a phase" with scenarios {
  table = each(
    "volume,density,grade,phase,note\n100,2,1,A,oxide\n{"100,2,1,A,\"\n".repeat(4)}",
    "volumen;densidad;ley;fase\r\n200;2,5;1;Fase 1\r\n200;2,5;0,8;\"\r\n200;2,5;0,6;\"\r\n",
  )
  command = each("plan - --mill 1000", "chart - --mill 1000", "sweep -")
  with_tool(() => {
    expect run_command(command, input: table) == refused(1, "line 3: {stray_quote}")
  })
}

test "a note may span lines, or hold many separators on one" with scenarios {
  table = """
    volume,density,grade,phase,note
    200,2.5,1,Totoral,"oxide, wet, soft,
    see the log"
    200,2.5,0.6,Totoral,"total, a, b, c, d"
    """
  expected = plan_with("""
    All phases,1000,,,1000,0,1000,0,,0.8,8,0
    Totoral,1000,,0.6,1000,0,1000,0,,0.8,8,0
    """)
  with_tool(() => {
    expect run_command("plan - --mill 1000", input: table) == expected
  })
}

fn options_for(
  phases: [Phase],
  shares: [Share; 3],
  break_even: BreakEven?,
  step: CutoffStep?,
) -> Text {
  var options = break_even.map(drawn => "--break-even {drawn.grade()}") else ""
  if step is some(drawn) { options.add(" --cutoff-step {drawn.size()}") }
  for at, demand in samples.demands_of(phases, shares) {
    options.add(" --mill-for '{phases[at].name}={demand}'")
  }

  options
}

test "the plan and the chart give each phase the same cutoff, tonnes and shortfall" (
  mine: Mine,
  shares: [Share; 3],
  break_even: BreakEven?,
  step: CutoffStep?,
) with scenarios {
  phases = mine.phases()
  input = table_of(phases)
  options = options_for(phases, shares, break_even, step)
  with_tool(() => {
    rows = csv.rows(run_command("plan - {options}", input: input).stdout, ',')
    cards = reading.read_chart(run_command("chart - {options}", input: input).stdout).cards
    expect rows.size == 2 + phases.size
    for at, card in cards.last_items(phases.size) {
      [name, demand, _, cutoff, ore, waste, total, shortfall, ..] =
        rows[2 + at] else panic("a row is too short")
      texts = card.elements.map(element => element.text.replace(",", ""))
      expect card.name == name and texts.any(text => text.starts_with("The mill needs {demand} t "))
      expect texts.has("Cutoff {cutoff}%") == (shortfall == "0")
      expect texts.has("Shortfall {shortfall} t") == cutoff.is_empty()

      // With no break-even grade, a short phase's card has just the figures for all of its rock.
      if break_even is none and cutoff.is_empty() {
        expect ore == total and waste == "0"
        expect texts.any(
          text => text.starts_with("{ore} t of rock") or (ore, text) == ("0", "No rock")
        )
      } else {
        expect texts.any(
          text => text.starts_with("{ore} t of ore") and text.ends_with(" {waste} t of waste")
        )
      }
    }
  })
}

// Returns the SVG with points and commas exchanged in each number that it shows, outside of names.
fn with_other_marks(svg: Str) -> Text {
  svg.split('<')
    .map(piece => {
      (tag, some(text)) = piece.cut('>') else return "{piece}"
      if tag is "style" | "title" | "/title" { return "{piece}" }

      var shown = copy text.bytes
      for at in 1..text.size - 1 {
        if not (text[at - 1].is_digit() and text[at + 1].is_digit()) { continue }
        if text[at] == '.' { shown[at] = ',' } else if text[at] == ',' { shown[at] = '.' }
      }

      "{tag}>{shown.utf8_lossy()}"
    })
    .join("<")
}

test "every number on a chart has its plan's decimal mark, and nothing else changes" (
  mine: Mine,
  shares: [Share; 3],
  break_even: BreakEven?,
  step: CutoffStep?,
) with scenarios {
  phases = mine.phases().map(phase => Phase { ..phase, name: "{phase.name} 1.5 2,500" })
  options = options_for(phases, shares, break_even, step)
  with_tool(() => {
    with_points = run_command("chart - {options}", input: table_of(phases)).stdout
    expect with_points.starts_with("<svg ")
    for separator in [";", "\t", "|"] {
      input = table_of(phases, separator)
      has_commas = run_command("plan - {options}", input: input).stdout.starts_with("phase;")
      expect has_commas == (separator == ";")
      expect run_command("chart - {options}", input: input).stdout
        == if has_commas { with_other_marks(with_points) } else { with_points }
    }
  })
}

test "a run that's refused says why, and changes no file" with scenarios {
  with_tool(() => {
    expect run_command("sweep - -o old", input: "{four_blocks}\n1,1,-99,F1")
      == refused(1, `line 6: the grade must be from 0 to 100 percent, but is "-99"`)
    write_file("latin", [u8(0xf1)])
    expect run_command("sweep latin") == refused(1, "the table isn't UTF-8. Save it as CSV UTF-8")
    expect run_command("sweep x -o old") == refused(2, `"x": no such file or folder`)
    expect run_command("sweep in -o ./in")
      == refused(2, "--out would overwrite the table of blocks")
    expect run_command("sweep in --step 0").exit_code == 2
    expect run_command("sweep in -o nowhere/out").exit_code == 3
    expect read_file("in") == four_blocks
    expect read_file("old") == "old"
  })
}

test "whatever fails, the saved file is the old one or the new one" with scenarios {
  command = each("sweep in", "plan in --mill 5000")
  with_tool(() => check_all_or_nothing("{command} -o old"))
}

test "a good table is left as it was by options that don't fit it" with scenarios {
  with_tool(() => {
    write_file("blocks.csv", weightless_and_barren)
    expect run_command("chart blocks.csv --mill 500 --mill-for Oeste=100")
      == refused(2, `--mill-for names "Oeste", which isn't a phase in the table`)
    expect run_command("plan blocks.csv --mill 500 -o ./blocks.csv")
      == refused(2, "--out would overwrite the table of blocks")
    expect read_file("blocks.csv") == weightless_and_barren
  })
}

test "ditto marks in different columns are refused" with scenarios {
  table = """
    volume,density,grade,phase,a,b,c
    100,2,1,A,",y,z
    100,2,1,",",",z
    100,2,1,A,x,y,z
    """
  with_tool(() => {
    expect run_command("plan - --mill 100", input: table) == refused(1, "line 2: {stray_quote}")
  })
}

test "a subtotal with empty cells is refused as a row of totals" with scenarios {
  table = "volume,density,grade,phase\n200,2.5,1,A\n200,2.5,0.6,A\n400,,,Subtotal\n"
  with_tool(() => {
    expect run_command("sweep -", input: table)
      == refused(1, `line 4: the phase is "Subtotal", which looks like a row of totals`)
  })
}

test "a point between thousands is refused in a table with semicolons" with scenarios {
  table = "volumen;densidad;ley;fase\n200;2,5;1;A\n1.500;2,5;0,6;A\n"
  rule = "a table with semicolons takes a decimal comma and no points"
  with_tool(() => {
    expect run_command("sweep -", input: table)
      == refused(1, "line 3: the volume is \"1.500\", but {rule}")
  })
}
