// Runs the sweep command.
import csv
import server/scenarios { CommandResult, read_file, read_file_bytes, run_command, write_file }
import ../main { with_tool }
import ../tables { four_blocks }

const swept = """
  phase,cutoff_pct,ore_t,waste_t,total_t,average_grade_pct,copper_t
  All phases,0,7837,0,7837,0.563795,44.1875
  All phases,0.5,5337,2500,7837,0.734192,39.1875
  All phases,1,2500,5337,7837,1,25
  All phases,1.5,0,7837,7837,,0
  F1,0,7500,0,7500,0.566666,42.5
  F1,0.5,5000,2500,7500,0.75,37.5
  F1,1,2500,5000,7500,1,25
  F1,1.5,0,7500,7500,,0
  F2,0,337,0,337,0.5,1.6875
  F2,0.5,337,0,337,0.5,1.6875
  F2,1,0,337,337,,0

  """

const marked_semicolons = """
  \u{feff}phase;cutoff_pct;ore_t;waste_t;total_t;average_grade_pct;copper_t
  All phases;0;10000;0;10000;2;200
  All phases;2;5000;5000;10000;3;150
  All phases;4;0;10000;10000;;0
  Cañón;0;10000;0;10000;2;200
  Cañón;2;5000;5000;10000;3;150
  Cañón;4;0;10000;10000;;0

  """

const marked_commas = """
  \u{feff}phase,cutoff_pct,ore_t,waste_t,total_t,average_grade_pct,copper_t
  All phases,0,5200,0,5200,0.85,44.2
  All phases,0.5,5200,0,5200,0.85,44.2
  All phases,1,0,5200,5200,,0
  Ñandú,0,5200,0,5200,0.85,44.2
  Ñandú,0.5,5200,0,5200,0.85,44.2
  Ñandú,1,0,5200,5200,,0

  """

test "the sweep is printed or saved" with scenarios {
  with_tool(() => {
    expect run_command("sweep in --step 0.5") == CommandResult { stdout: swept }
    expect run_command("sweep - --step 0.5 -o old", input: four_blocks) == CommandResult {}
    expect read_file("old") == swept
  })
}

test "a table with semicolons gets semicolons and decimal commas" with scenarios {
  table = "volumen;densidad;ley;fase\n1550;2,5;1,14;Cañón\n1;2,4;0,5;Cañón\n"
  with_tool(() => {
    rows = csv.rows(run_command("sweep -", input: table).stdout, ';')
    expected: List<Text> = ["Cañón", "0", "3877", "0", "3877", "1,139603", "44,187"]
    expect rows.first_where(row => row[0].starts_with("Cañón")) == expected
  })
}

test "a table's byte-order mark begins its sweep, printed or saved" with scenarios {
  (table, step, stdout) = each(
    (
      "\u{feff}volumen;densidad;ley;fase\r\n2000;2,5;3;Cañón\r\n2000;2,5;1;Cañón\r\n",
      "2",
      marked_semicolons,
    ),
    ("\u{feff}volume\tdensity\tgrade\tphase\n2000\t2.6\t0.85\tÑandú\n", "0.5", marked_commas),
  )
  source = each("marked", "-")
  with_tool(() => {
    write_file("marked", table)
    expect run_command("sweep {source} --step {step}", input: table) == CommandResult { stdout }
    expect run_command("sweep {source} --step {step} -o old", input: table) == CommandResult {}
    expect read_file_bytes("old") == copy stdout.bytes
  })
}

test "a sweep reads a table with bars, blank rows and grades written as floats" with scenarios {
  table = """
    Fase|X|LEY|Densidad|Volumen

    Norte|7|0.30000000000000004|2.5|400
    ||||
    Norte|8|3e-1|2.5|200
    Norte|9|0.1|2.5|200
    """
  stdout = """
    phase,cutoff_pct,ore_t,waste_t,total_t,average_grade_pct,copper_t
    All phases,0,2000,0,2000,0.25,5
    All phases,0.3,1500,500,2000,0.3,4.5
    All phases,0.6,0,2000,2000,,0
    Norte,0,2000,0,2000,0.25,5
    Norte,0.3,1500,500,2000,0.3,4.5
    Norte,0.6,0,2000,2000,,0

    """
  with_tool(() => {
    expect run_command("sweep - --step 0.3", input: table) == CommandResult { stdout }
  })
}

test "the sweep stops at pure copper, and a phase's name can't run as a formula" with scenarios {
  with_tool(() => {
    result = run_command("sweep - --step 100", input: "volume,density,grade,phase\n1,2,100,=A1")
    expect result.stdout.lines().last() == `"'=A1","100","2","0","2","100","2"`
  })
}
