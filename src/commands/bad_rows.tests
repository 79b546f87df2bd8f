// Runs the commands on tables with rows of totals, stray quotes and numbers that could be misread.
import server/scenarios { run_command }
import ../main { plan_with, refused, with_tool }

const stray_quote = "a cell spans lines and a row's worth of separators is in quotes, so a stray quote may have joined rows"

test "a row of totals is refused, and not counted as rock" with scenarios {
  table = "volume,density,grade,phase\n200,2.5,1,A\n200,2.5,0.6,A\n400,2.5,0.8,Total general\n"
  command = each("plan - --mill 1000", "chart - --mill 1000", "sweep -")
  with_tool(() => {
    expect run_command(command, input: table)
      == refused(1, `line 4: the phase is "Total general", which looks like a row of totals`)
  })
}

test "a subtotal with empty cells is refused as a row of totals" with scenarios {
  table = "volume,density,grade,phase\n200,2.5,1,A\n200,2.5,0.6,A\n400,,,Subtotal\n"
  with_tool(() => {
    expect run_command("sweep -", input: table)
      == refused(1, `line 4: the phase is "Subtotal", which looks like a row of totals`)
  })
}

test "a point between thousands is refused in a table with semicolons" with scenarios {
  table = "volumen;densidad;ley;fase\n200;2,5;1;A\n1.500;2,5;0,6;A\n"
  rule = "a table with semicolons takes a decimal comma and no points"
  with_tool(() => {
    expect run_command("sweep -", input: table)
      == refused(1, "line 3: the volume is \"1.500\", but {rule}")
  })
}

test "ditto marks are refused, as a note or as a phase" with scenarios {
  table = each(
    "volume,density,grade,phase,note\n100,2,1,A,oxide\n{"100,2,1,A,\"\n".repeat(4)}",
    "volumen;densidad;ley;fase\r\n200;2,5;1;Fase 1\r\n200;2,5;0,8;\"\r\n200;2,5;0,6;\"\r\n",
  )
  command = each("plan - --mill 1000", "chart - --mill 1000", "sweep -")
  with_tool(() => {
    expect run_command(command, input: table) == refused(1, "line 3: {stray_quote}")
  })
}

test "ditto marks in different columns are refused" with scenarios {
  table = """
    volume,density,grade,phase,a,b,c
    100,2,1,A,",y,z
    100,2,1,",",",z
    100,2,1,A,x,y,z
    """
  with_tool(() => {
    expect run_command("plan - --mill 100", input: table) == refused(1, "line 2: {stray_quote}")
  })
}

test "a note may span lines, or hold many separators on one" with scenarios {
  table = """
    volume,density,grade,phase,note
    200,2.5,1,Totoral,"oxide, wet, soft,
    see the log"
    200,2.5,0.6,Totoral,"total, a, b, c, d"
    """
  expected = plan_with("""
    All phases,1000,,,1000,0,1000,0,,0.8,8,0
    Totoral,1000,,0.6,1000,0,1000,0,,0.8,8,0
    """)
  with_tool(() => {
    expect run_command("plan - --mill 1000", input: table) == expected
  })
}
