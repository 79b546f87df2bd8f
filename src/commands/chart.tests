// Runs the chart command.
import server/scenarios { CommandResult, read_file, run_command }
import ../block_table { Phase }
import ../lettering
import ../main { refused, with_tool }
import ../picture
import ../samples { block }

test "the chart is printed or saved" with scenarios {
  with_tool(() => {
    svg = run_command("chart in --mill 5000").stdout
    expect svg.starts_with("<svg ") and svg.ends_with("</svg>\n")
    expect run_command("chart in --mill 5000 -o old") == CommandResult {}
    expect read_file("old") == svg
  })
}

test "each phase is measured against its own demand" with scenarios {
  with_tool(() => {
    svg = run_command("chart in --mill 2500 --mill-for F2=400").stdout
    expect svg.contains(">Cutoff 1%<") and svg.contains(">Shortfall 63 t<")
    expect run_command("chart in --mill-for F1=1")
      == refused(2, `say how many tonnes fill the mill in "F2", with --mill or --mill-for`)
    expect run_command("chart in --mill 1 --mill-for F3=1")
      == refused(2, `--mill-for names "F3", which isn't a phase in the table`)
    expect run_command("chart in --mill 1 --mill-for F2=1 --mill-for F2=2")
      == refused(2, `--mill-for names "F2" twice`)
    expect run_command("chart in --mill 0").exit_code == 2
  })
}

test "the options reach the picture" with scenarios {
  with_tool(() => {
    svg = run_command("chart in --mill-for F2=300 --mill 4000 --up-to 7").stdout
    phases = [
      Phase { name: "F1", blocks: [block(2500, 0.5), block(2500, 1), block(2500, 0.2)] },
      Phase { name: "F2", blocks: [block(337.5, 0.5)] },
    ]
    picture.check_chart(svg, phases, [4000, 300], 7)
  })
}

test "the chart of a table with semicolons has decimal commas" with scenarios {
  table = "volumen;densidad;ley;fase\n20000;2,5;1,16085;A\n40000;2,5;1,638;B\n"
  with_tool(() => {
    expect run_command("chart - --mill 50000 -o chart.svg", input: table) == CommandResult {}
    svg = read_file("chart.svg") else panic("the chart wasn't saved")
    expect svg.contains(">50.000 t of ore at 1,161% Cu (580,425 t of copper) and 0 t of waste<")
    expect svg.contains(">Cutoff 1,16085%<") and svg.contains(">0,25<")
    expect svg.contains("(1.638 t of copper)")
    expect svg.contains(">The mill needs 50.000 t, and is filled at cutoffs up to 1,638% Cu, which")
  })
}

test "no text in the saved chart overlaps another or leaves its card" with scenarios {
  table = """
    volume,density,grade,phase
    6000000,2.6,1.25,Fase 1
    4000000,2.5,0.65,Fase 1
    5000000,2.7,0.2,Fase 1
    3000000,2.6,0.9,Fase 2
    2000000,2.5,0.35,Fase 2
    """
  with_tool(() => {
    expect run_command("chart - --mill 22000000 -o chart.svg", input: table) == CommandResult {}
    svg = read_file("chart.svg") else panic("the chart wasn't saved")
    expect svg.count(`class="card"`) == 3
    expect lettering.faults(svg) == []
  })
}
