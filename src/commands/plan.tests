// Runs the plan command, with its demands.
import server/scenarios { CommandResult, read_file, run_command }
import ../main { plan_with, with_tool }
import ../tables { two_phases }

test "the plan is printed or saved, and a short phase sends every block" with scenarios {
  command = "plan - --mill 1500 --mill-for 'Fase 1=4100'"
  expected = plan_with("""
    All phases,5600,,,7000,0,7000,100,,0.385714,27,0
    Fase 1,4100,,,4000,0,4000,100,,0.525,21,0
    Fase 2,1500,,0.05,3000,0,3000,0,,0.2,6,0
    """)
  with_tool(() => {
    expect run_command(command, input: two_phases) == expected
    expect run_command("{command} -o old", input: two_phases) == CommandResult {}
    expect read_file("old") == expected.stdout
  })
}

test "numbered phases are planned in order, each with its own demand" with scenarios {
  table = """
    volume,density,grade,phase
    200,2.5,0.4,Fase 3
    400,2.5,0.9,Fase 10
    400,2.5,0.2,Fase 10
    400,2.5,0.5,Fase 002
    """
  options = "--mill-for 'Fase 3=500' --mill-for 'Fase 10=1000' --mill-for 'Fase 002=1500'"
  expected = plan_with("""
    All phases,3000,,,2500,1000,3500,500,,0.64,16,0.4
    Fase 002,1500,,,1000,0,1000,500,,0.5,5,0
    Fase 3,500,,0.4,500,0,500,0,,0.4,2,0
    Fase 10,1000,,0.9,1000,1000,2000,0,,0.9,9,1
    """)
  with_tool(() => {
    expect run_command("plan - {options}", input: table) == expected
  })
}

test "the parts of a tonne that the phases drop count in the whole mine's row" with scenarios {
  table = """
    volume,density,grade,phase
    4,2.65,1,A
    1,2.6,0.4,A
    4,2.65,0.5,B
    1,2.7,0.1,B
    0.2,2.5,2,C
    """
  expected = plan_with("""
    All phases,30,0.3,,21,6,27,10,3,0.778801,0.169,0.29
    A,10,0.3,1,10,3,13,0,3,1,0.106,0.3
    B,10,0.3,0.5,10,3,13,0,0,0.5,0.053,0.3
    C,10,0.3,,0,0,0,10,0,2,0.01,
    """)
  with_tool(() => {
    expect run_command("plan - --mill 10 --break-even 0.3", input: table) == expected
  })
}

test "a plan has its table's semicolons and byte-order mark" with scenarios {
  table = "\u{feff}volumen;densidad;ley;fase\r\n2000;2,5;3;Cañón\r\n2000;2,5;1;Cañón\r\n2000;2,5;0,5;Cañón\r\n"
  stdout = """
    \u{feff}phase;demand_t;break_even_pct;cutoff_pct;ore_t;waste_t;total_t;shortfall_t;low_grade_t;average_grade_pct;copper_t;strip_ratio
    All phases;5000;1;;5000;10000;15000;0;5000;3;150;2
    Cañón;5000;1;3;5000;10000;15000;0;5000;3;150;2

    """
  with_tool(() => {
    expect run_command("plan - --mill 5000 --break-even 1", input: table)
      == CommandResult { stdout }
  })
}
