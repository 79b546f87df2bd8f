// Runs the commands on phases whose names are odd, untidy or alike.
import shlex
import server/scenarios { CommandResult, run_command }
import ../main { plan_with, refused, with_tool }
import ../samples { Piece }
import ../tables { header, row_in }

// Something that a reader sees, and two other ways for a file to hold it.
table Glyph | usual: Str | second: Str | third: Str {
  letter    | "F"        | "F\u{200b}" | "\u{feff}F"
  digit     | "1"        | "1\u{ad}"   | "\u{2060}1"
  accented  | "ñ"        | "n\u{303}"  | "n\u{200b}\u{303}"
  words     | "a b"      | "a\u{a0}b"  | "a \u{200b} b"
}

type Way = usual | second | third

// A glyph, with the ways that it's held in two rows of the table and on the command line.
data Written { glyph: Glyph, ways: [Way; 3] }

fn spelling(name: [Written], place: Int) -> Text {
  name
    .map(written => match written.ways[place] {
      :usual => written.glyph.usual
      :second => written.glyph.second
      :third => written.glyph.third
    })
    .join("")
}

fn chart_with(first_row: Str, second_row: Str, option: Str) -> CommandResult {
  run_command(
    shlex.join(["chart", "-", "--mill-for", "{option}=4"]),
    input: "volume,density,grade,phase\n{row_in(first_row)}{row_in(second_row)}",
  )
}

test "a phase isn't split in two by a difference that can't be seen" with scenarios {
  other = each("Can\u{303}o\u{301}n 1", "Cañón\u{a0}1", "Cañón  1", "\u{feff}Cañón 1\u{200b}")
  with_tool(() => {
    table = "volume,density,grade,phase\n{row_in("Cañón 1")}{row_in(other)}"
    svg = run_command("chart - --mill 4", input: table).stdout
    expect svg.count(">Shortfall ") == 0 and svg.count(">Cutoff 1%<") == 1
  })
}

test "a name that's pasted with marks of direction is the same phase" with scenarios {
  table = """
    volume,density,grade,phase
    100,2,1,Fase 1
    100,2,0.5,Fase 1\u{200e}
    100,2,0.2,\u{202a}Fase\u{2066} 1\u{2069}\u{202c}
    """
  expected = plan_with("""
    All phases,300,,,400,200,600,0,,0.75,3,0.5
    Fase 1,300,,0.5,400,200,600,0,,0.75,3,0.5
    """)
  with_tool(() => {
    expect run_command("plan - --mill 300", input: table) == expected
  })
}

test "names that look the same give the same chart" (first: Written, others: List<Written>)
    with scenarios {
  name = [first] + others
  usual = name.map(written => written.glyph.usual).join("")
  with_tool(() => {
    expected = chart_with(usual, usual, usual)
    expect expected.stdout.contains("<title>{usual}</title>")
    expect chart_with(spelling(name, 0), spelling(name, 1), " {spelling(name, 2)} ") == expected
  })
}

test "a name typed in capitals is refused, and not charted as short" with scenarios {
  table = """
    volume,density,grade,phase
    100,2.5,0.8,Fase 1
    100,2.5,0.5,Fase 1
    40,2.5,0.6,FASE 1
    """
  command = each("chart - --mill 400", "sweep -")
  with_tool(() => {
    expect run_command(command, input: table)
      == refused(1, `line 4: the phases "Fase 1" and "FASE 1" differ only in case`)
  })
}

test "an accented capital is refused at the line where it first appears" with scenarios {
  table = """
    volumen;densidad;ley;fase
    100;2,5;0,8;Cañón Sur
    100;2,5;0,7;Norte
    40;2,5;0,6;CAÑÓN  SUR
    40;2,5;0,5;CAÑÓN SUR
    """
  with_tool(() => {
    expect run_command("sweep -", input: table)
      == refused(1, `line 4: the phases "Cañón Sur" and "CAÑÓN SUR" differ only in case`)
  })
}

test "names that differ in an accent are two phases" with scenarios {
  table = "volume,density,grade,phase\n100,2.5,0.8,Cañón\n40,2.5,0.6,Canon\n"
  stdout = """
    phase,cutoff_pct,ore_t,waste_t,total_t,average_grade_pct,copper_t
    All phases,0,350,0,350,0.742857,2.6
    All phases,1,0,350,350,,0
    Canon,0,100,0,100,0.6,0.6
    Canon,1,0,100,100,,0
    Cañón,0,250,0,250,0.8,2
    Cañón,1,0,250,250,,0

    """
  with_tool(() => {
    expect run_command("sweep - --step 1", input: table) == CommandResult { stdout }
  })
}

test "a phase can't pass for the whole mine, even if it's the only one" with scenarios {
  reason = `but "All phases" is the name of the whole mine`
  with_tool(() => {
    expect run_command(
      "sweep - --step 1",
      input: "{header}100,2.5,0.8,Fase 1\n40,2.5,0.6,All phases\n",
    ) == refused(1, "line 3: the phase is \"All phases\", {reason}")
    expect run_command("chart - --mill 100", input: "{header}100,2.5,0.8, ALL  Phases \n")
      == refused(1, "line 2: the phase is \"ALL Phases\", {reason}")
  })
}

test "--mill-for needs the table's own case" with scenarios {
  with_tool(() => {
    expect run_command("chart in --mill 1 --mill-for f2=1")
      == refused(2, `--mill-for names "f2", which isn't a phase in the table`)
  })
}

test "--mill-for can name a phase that has = in its name" with scenarios {
  with_tool(() => {
    table = "volume,density,grade,phase\n1,2,1,Z=3200"
    result = run_command("chart - --mill-for Z=3200=5", input: table)
    expect result.stderr == "" and result.stdout.contains(">Shortfall 3 t<")
  })
}

test "--mill-for can name any phase that a table can" (first: Piece, others: List<Piece>)
    with scenarios {
  name = ([first] + others).map(piece => piece.text).join("")

  // As in any command, a value that starts with a dash has to be joined to its option.
  gap = if first == :minus { "=" } else { " " }
  with_tool(() => {
    result = run_command(
      "chart - --mill 1 --mill-for{gap}{shlex.join(["{name}=5"])}",
      input: "volume,density,grade,phase\n{row_in(name)}{row_in("other")}",
    )
    expect result.stderr == ""
    expect result.stdout.count(">Shortfall 3 t<") == 1 and result.stdout.count(">Cutoff 1%<") == 1
  })
}
