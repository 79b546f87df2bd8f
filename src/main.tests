// Runs the real main on a simulated machine. This file has the helpers for that, and the tests of
// files and failures. The rest are in commands/, by subject.
import server/scenarios { CommandResult, check_all_or_nothing, read_file, run_command, write_file }
import ./tables { four_blocks, weightless_and_barren }

// The machine has a table in the file "in", and a file "old" to save over.
pub fn with_tool(scene: fn()) {
  scenarios.run(main, autostart: false, files: [("in", four_blocks), ("old", "old")], scene)
}

pub fn refused(exit_code: u8, message: Str) -> CommandResult {
  CommandResult { exit_code, stderr: "orecurve: {message}\n" }
}

pub fn plan_with(rows: Str) -> CommandResult {
  CommandResult {
    stdout: """
      phase,demand_t,break_even_pct,cutoff_pct,ore_t,waste_t,total_t,shortfall_t,low_grade_t,average_grade_pct,copper_t,strip_ratio
      {rows}

      """,
  }
}

test "a run that's refused says why, and changes no file" with scenarios {
  with_tool(() => {
    expect run_command("sweep - -o old", input: "{four_blocks}\n1,1,-99,F1")
      == refused(1, `line 6: the grade must be from 0 to 100 percent, but is "-99"`)
    write_file("latin", [u8(0xf1)])
    expect run_command("sweep latin") == refused(1, "the table isn't UTF-8. Save it as CSV UTF-8")
    expect run_command("sweep x -o old") == refused(2, `"x": no such file or folder`)
    expect run_command("sweep in -o ./in")
      == refused(2, "--out would overwrite the table of blocks")
    expect run_command("sweep in --step 0").exit_code == 2
    expect run_command("sweep in -o nowhere/out").exit_code == 3
    expect read_file("in") == four_blocks
    expect read_file("old") == "old"
  })
}

test "whatever fails, the saved file is the old one or the new one" with scenarios {
  command = each("sweep in", "plan in --mill 5000")
  with_tool(() => check_all_or_nothing("{command} -o old"))
}

test "a good table is left as it was by options that don't fit it" with scenarios {
  with_tool(() => {
    write_file("blocks.csv", weightless_and_barren)
    expect run_command("chart blocks.csv --mill 500 --mill-for Oeste=100")
      == refused(2, `--mill-for names "Oeste", which isn't a phase in the table`)
    expect run_command("plan blocks.csv --mill 500 -o ./blocks.csv")
      == refused(2, "--out would overwrite the table of blocks")
    expect read_file("blocks.csv") == weightless_and_barren
  })
}
