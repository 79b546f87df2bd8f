// Runs the plan and the chart with --cutoff-step.
import server/scenarios { CommandResult, read_file, run_command }
import ../block_table
import ../main { plan_with, with_tool }
import ../mill { Policy }
import ../picture
import ../tables { fine_grades, prices }

test "a phase sends the mill its blocks at or above the working cutoff" with scenarios {
  expected = plan_with("""
    All phases,3000,,,4500,2500,7000,0,,0.680666,30.63,0.56
    Fase 1,1500,,0.45,2500,1500,4000,0,,0.7652,19.13,0.6
    Fase 2,1500,,0.35,2000,1000,3000,0,,0.575,11.5,0.5
    """)
  with_tool(() => {
    expect run_command("plan - --mill 1500 --cutoff-step 0.05", input: fine_grades) == expected
  })
}

test "a working cutoff leaves less low-grade rock, and a short phase as it was" with scenarios {
  table = """
    volume,density,grade,phase
    400,2.5,1.2,Fase 1
    400,2.5,0.488,Fase 1
    200,2.5,0.46,Fase 1
    200,2.5,0.3,Fase 1
    400,2.5,0.1,Fase 1
    200,2.5,0.8,Fase 2
    200,2.5,0.22,Fase 2
    800,2.5,0.05,Fase 2
    """
  expected = plan_with("""
    All phases,3000,0.193293,,3500,3500,7000,500,500,0.693714,24.28,1
    Fase 1,1500,0.193293,0.45,2500,1500,4000,0,500,0.7672,19.18,0.6
    Fase 2,1500,0.193293,,1000,2000,3000,500,0,0.51,5.1,2
    """)
  with_tool(() => {
    expect run_command("plan - --mill 1500 {prices} --cutoff-step 0.05", input: table) == expected
  })
}

test "a cutoff below the first step becomes 0, and sends every block" with scenarios {
  table = """
    volume,density,grade,phase
    400,2.5,0.9,Norte
    400,2.5,0.04,Norte
    200,2.5,0,Norte
    200,2.5,0.73,Sur
    200,2.5,0.01,Sur
    """
  expected = plan_with("""
    All phases,3000,,,3500,0,3500,500,,0.374285,13.1,0
    Norte,1500,,0,2500,0,2500,0,,0.376,9.4,0
    Sur,1500,,,1000,0,1000,500,,0.37,3.7,0
    """)
  with_tool(() => {
    expect run_command("plan - --mill 1500 --cutoff-step 0.05", input: table) == expected
  })
}

test "no block need have the working cutoff's grade" with scenarios {
  table = "volume,density,grade,phase\n400,2.5,1.5,Norte\n400,2.5,1,Norte\n400,2.5,0.98,Norte\n"
  expected = plan_with("""
    All phases,1500,,,2000,1000,3000,0,,1.25,25,0.5
    Norte,1500,,0.99,2000,1000,3000,0,,1.25,25,0.5
    """)
  with_tool(() => {
    expect run_command("plan - --mill 1500 --cutoff-step 0.03", input: table) == expected
  })
}

test "a working cutoff sends no block that loses money" with scenarios {
  table = """
    volume,density,grade,phase
    400,2.5,0.197,Norte
    400,2.5,0.195,Norte
    400,2.5,0.17,Norte
    400,2.5,0.197,Sur
    400,2.5,0.1,Sur
    """
  expected = plan_with("""
    All phases,2000,0.193293,,3000,2000,5000,0,0,0.196333,5.89,0.67
    Norte,1000,0.193293,0.193293,2000,1000,3000,0,0,0.196,3.92,0.5
    Sur,1000,0.193293,0.193293,1000,1000,2000,0,0,0.197,1.97,1
    """)
  with_tool(() => {
    expect run_command("plan - --mill 1000 {prices} --cutoff-step 0.05", input: table) == expected
  })
}

test "a working cutoff stops at the break-even grade, though no block is poorer" with scenarios {
  table = "volume,density,grade,phase\n400,2.5,0.45,Norte\n400,2.5,0.6,Norte\n"
  options = "--mill 2000 --break-even 0.3 --cutoff-step 0.5"
  expected = plan_with("""
    All phases,2000,0.3,,2000,0,2000,0,0,0.525,10.5,0
    Norte,2000,0.3,0.3,2000,0,2000,0,0,0.525,10.5,0
    """)
  with_tool(() => {
    expect run_command("plan - {options}", input: table) == expected
    expect run_command("chart - {options}", input: table).stdout.contains(">Cutoff 0.3%<")
  })
}

test "a working cutoff stops at break-even only if no higher multiple fills the mill"
    with scenarios {
  table = """
    volume,density,grade,phase
    400,2.5,0.22,Norte
    400,2.5,0.195,Norte
    400,2.5,0.17,Norte
    400,2.5,0.197,Oeste
    400,2.5,0.1,Oeste
    400,2.5,0.197,Sur
    400,2.5,0.17,Sur
    """
  expected = plan_with("""
    All phases,3000,0.19,,3000,4000,7000,0,1000,0.204666,6.14,1.33
    Norte,1000,0.19,0.2,1000,2000,3000,0,1000,0.22,2.2,2
    Oeste,1000,0.19,0.19,1000,1000,2000,0,0,0.197,1.97,1
    Sur,1000,0.19,0.19,1000,1000,2000,0,0,0.197,1.97,1
    """)
  with_tool(() => {
    expect run_command("plan - --mill 1000 --break-even 0.19 --cutoff-step 0.05", input: table)
      == expected
  })
}

test "the chart is marked with the working cutoffs" with scenarios {
  with_tool(() => {
    expect run_command("chart - --mill 1500 --cutoff-step 0.05 -o chart.svg", input: fine_grades)
      == CommandResult {}
    svg = read_file("chart.svg") else panic("the chart wasn't saved")
    expect svg.count(">Cutoff 0.45%<") == 1 and svg.count(">Cutoff 0.35%<") == 1
    expect svg.contains(
      ">The mill needs 1,500 t, and is filled at a working cutoff of 0.45% Cu, which gives<"
    )
    expect svg.contains(">2,500 t of ore at 0.765% Cu (19.13 t of copper) and 1,500 t of waste<")
    phases = block_table.parse(fine_grades)
    picture.check_chart(svg, phases, [1500, 1500], none, Policy { step: 0.05 })
  })
}

test "--cutoff-step is taken up to its limits, and no further" with scenarios {
  command = "{each("plan", "chart")} in --mill 1500 --cutoff-step"
  with_tool(() => {
    for value in ["0.000001", "100"] { expect run_command("{command} {value}").exit_code == 0 }
    for value in ["0", "-0.05", "100.000001", "0.0500001", "0,05", "fine", "''"] {
      result = run_command("{command} {value}")
      expect result.exit_code == 2 and result.stdout == ""
      expect result.stderr.contains("--cutoff-step")
    }
  })
}

test "the sweep doesn't take --cutoff-step" with scenarios {
  with_tool(() => {
    result = run_command("sweep - --cutoff-step 0.05", input: fine_grades)
    expect result.exit_code == 2 and result.stdout == "" and result.stderr.contains("--cutoff-step")
  })
}
