// Runs the plan and the chart with a break-even grade, or with the prices that give one.
import server/scenarios { CommandResult, read_file, run_command }
import ../block_table { Phase }
import ../main { plan_with, refused, with_tool }
import ../mill { Policy }
import ../picture
import ../samples { block }
import ../tables { prices, two_phases, weightless_and_barren }

test "a block at the break-even grade is sent to the mill, and a poorer one isn't" with scenarios {
  table = """
    volume,density,grade,phase
    400,2.5,0.1,Fase 10
    200,2.5,0.8,Fase 2
    200,2.5,0.2,Fase 2
    50,2.5,0.199999,Fase 2
    """
  expected = plan_with("""
    All phases,2000,0.2,,1000,1125,2125,1000,0,0.5,5,1.13
    Fase 2,1000,0.2,0.2,1000,125,1125,0,0,0.5,5,0.13
    Fase 10,1000,0.2,,0,1000,1000,1000,0,,0,
    """)
  with_tool(() => {
    expect run_command("plan - --mill 1000 --break-even 0.2", input: table) == expected
  })
}

test "a price, a recovery and a cost give the break-even grade" with scenarios {
  expected = plan_with("""
    All phases,3000,0.193293,,3000,4000,7000,500,1000,0.766666,23,1.33
    Fase 1,1500,0.193293,0.6,2000,2000,4000,0,1000,0.9,18,1
    Fase 2,1500,0.193293,,1000,2000,3000,500,0,0.5,5,2
    """)
  with_tool(() => {
    expect run_command("plan - --mill 1500 {prices}", input: two_phases) == expected
  })
}

test "a block that would lose the least bit of money isn't sent" with scenarios {
  table = "volume,density,grade,phase\n40,2.5,0.193293,Norte\n40,2.5,0.193292,Norte\n"
  expected = plan_with("""
    All phases,200,0.193293,,100,100,200,100,0,0.193293,0.193293,1
    Norte,200,0.193293,,100,100,200,100,0,0.193293,0.193293,1
    """)
  with_tool(() => {
    expect run_command("plan - --mill 200 {prices}", input: table) == expected
  })
}

test "barren rock fills the mill if milling costs nothing" with scenarios {
  options = "--mill 1500 --mill-for Sur=1000 --price 4 --recovery 88 --cost 0"
  expected = plan_with("""
    All phases,2500,0,,3000,1000,4000,0,1000,0.4,12,0.33
    Norte,1500,0,0,2000,0,2000,0,0,0.25,5,0
    Sur,1000,0,0.7,1000,1000,2000,0,1000,0.7,7,1
    """)
  with_tool(() => {
    expect run_command("plan - {options}", input: weightless_and_barren) == expected
  })
}

test "a price marks the break-even grade on every card, and leaves a phase short" with scenarios {
  phases = [
    Phase {
      name: "Fase 1",
      blocks: [block(1000, 1.2), block(1000, 0.6), block(1000, 0.3), block(1000, 0)],
    },
    Phase { name: "Fase 2", blocks: [block(500, 0.8), block(500, 0.2), block(2000, 0.05)] },
  ]
  options = each(prices, "--break-even 0.193293")
  with_tool(() => {
    expect run_command("chart - --mill 1500 {options} -o chart.svg", input: two_phases)
      == CommandResult {}
    svg = read_file("chart.svg") else panic("the chart wasn't saved")
    expect svg.count(">Break-even 0.193293%<") == 3
    expect svg.count(">Cutoff 0.6%<") == 1 and svg.count(">Shortfall 500 t<") == 1
    picture.check_chart(svg, phases, [1500, 1500], none, Policy { break_even: 0.193293 })
  })
}

test "the break-even grade is given in one whole form, and is at most 100" with scenarios {
  both = "give either --break-even or --price, --recovery and --cost, not both"
  needs = "the break-even grade also needs"
  (options, message) = each(
    ("--price 4 --cost 15", "{needs} --recovery"),
    ("--price 4 --recovery 88", "{needs} --cost"),
    ("--recovery 88 --cost 15", "{needs} --price"),
    ("--price 4", "{needs} --recovery and --cost"),
    ("--recovery 88", "{needs} --price and --cost"),
    ("--cost 0", "{needs} --price and --recovery"),
    ("--break-even 0.2 {prices}", "{both}"),
    ("--break-even 0 --cost 15", "{both}"),
    (
      "--price 1 --recovery 100 --cost 2204.620001",
      "the break-even grade is above 100%, so no rock would pay",
    ),
  )
  command = each("plan", "chart")
  with_tool(() => {
    expect run_command("{command} - --mill 1500 {options} -o old", input: two_phases)
      == refused(2, message)
    expect read_file("old") == "old"
  })
}

test "each option of the break-even grade is taken up to its limits, and no further"
    with scenarios {
  (option, others, taken, past) = each(
    ("--break-even", "", "0 100", "-0.000001 100.000001 0.1234567"),
    ("--price", "--recovery 88 --cost 0", "0.000001 100", "0 100.000001 4.0000001"),
    ("--recovery", "--price 4 --cost 15", "1.000001 100", "0.88 1 100.000001 88.0000001"),
    ("--cost", "--price 100 --recovery 88", "0 10000", "-0.000001 10000.000001 0.0000001"),
  )
  command = "{each("plan", "chart")} in --mill 1 {others} {option}"
  with_tool(() => {
    for value in taken.words() { expect run_command("{command} {value}").exit_code == 0 }
    for value in past.words() {
      result = run_command("{command} {value}")
      expect result.exit_code == 2 and result.stdout == "" and result.stderr.contains(option)
    }
  })
}
