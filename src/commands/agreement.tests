// Checks that the plan and the chart agree with each other.
import csv
import server/scenarios { read_file, run_command }
import ../block_table { Phase }
import ../main { with_tool }
import ../reading
import ../samples { BreakEven, CutoffStep, Mine, Share, demands_of }
import ../tables { four_blocks, table_of }

fn options_for(
  phases: [Phase],
  shares: [Share; 3],
  break_even: BreakEven?,
  step: CutoffStep?,
) -> Text {
  var options = break_even.map(drawn => "--break-even {drawn.grade()}") else ""
  if step is some(drawn) { options.add(" --cutoff-step {drawn.size()}") }
  for at, demand in demands_of(phases, shares) {
    options.add(" --mill-for '{phases[at].name}={demand}'")
  }

  options
}

// Returns the SVG with points and commas exchanged in each number that it shows, outside of names.
fn with_other_marks(svg: Str) -> Text {
  svg.split('<')
    .map(piece => {
      (tag, some(text)) = piece.cut('>') else return "{piece}"
      if tag is "style" | "title" | "/title" { return "{piece}" }

      var shown = copy text.bytes
      for at in 1..text.size - 1 {
        if not (text[at - 1].is_digit() and text[at + 1].is_digit()) { continue }
        if text[at] == '.' { shown[at] = ',' } else if text[at] == ',' { shown[at] = '.' }
      }

      "{tag}>{shown.utf8_lossy()}"
    })
    .join("<")
}

test "the plan and the chart give each phase the same cutoff, tonnes and shortfall" (
  mine: Mine,
  shares: [Share; 3],
  break_even: BreakEven?,
  step: CutoffStep?,
) with scenarios {
  phases = mine.phases()
  input = table_of(phases)
  options = options_for(phases, shares, break_even, step)
  with_tool(() => {
    rows = csv.rows(run_command("plan - {options}", input: input).stdout, ',')
    cards = reading.read_chart(run_command("chart - {options}", input: input).stdout).cards
    expect rows.size == 2 + phases.size
    for at, card in cards.last_items(phases.size) {
      [name, demand, _, cutoff, ore, waste, total, shortfall, ..] =
        rows[2 + at] else panic("a row is too short")
      texts = card.elements.map(element => element.text.replace(",", ""))
      expect card.name == name and texts.any(text => text.starts_with("The mill needs {demand} t "))
      expect texts.has("Cutoff {cutoff}%") == (shortfall == "0")
      expect texts.has("Shortfall {shortfall} t") == cutoff.is_empty()

      // With no break-even grade, a short phase's card has just the figures for all of its rock.
      if break_even is none and cutoff.is_empty() {
        expect ore == total and waste == "0"
        expect texts.any(
          text => text.starts_with("{ore} t of rock") or (ore, text) == ("0", "No rock")
        )
      } else {
        expect texts.any(
          text => text.starts_with("{ore} t of ore") and text.ends_with(" {waste} t of waste")
        )
      }
    }
  })
}

test "every number on a chart has its plan's decimal mark, and nothing else changes" (
  mine: Mine,
  shares: [Share; 3],
  break_even: BreakEven?,
  step: CutoffStep?,
) with scenarios {
  phases = mine.phases().map(phase => Phase { ..phase, name: "{phase.name} 1.5 2,500" })
  options = options_for(phases, shares, break_even, step)
  with_tool(() => {
    with_points = run_command("chart - {options}", input: table_of(phases)).stdout
    expect with_points.starts_with("<svg ")
    for separator in [";", "\t", "|"] {
      input = table_of(phases, separator)
      has_commas = run_command("plan - {options}", input: input).stdout.starts_with("phase;")
      expect has_commas == (separator == ";")
      expect run_command("chart - {options}", input: input).stdout
        == if has_commas { with_other_marks(with_points) } else { with_points }
    }
  })
}

test "the plan refuses what the chart refuses, in the same words" with scenarios {
  (arguments, exit_code) = each(
    ("in -o old", 2),
    ("in --mill 1 --mill-for F3=1 -o old", 2),
    ("in --mill 1 --mill-for F2=1 --mill-for F2=2", 2),
    ("in --mill 0", 2),
    ("in --mill 1 -o ./in", 2),
    ("x --mill 1", 2),
    ("- --mill 1 -o old", 1),
    ("in --mill 1 -o nowhere/out", 3),
  )
  input = "{four_blocks}\n1,1,1,f1"
  with_tool(() => {
    result = run_command("plan {arguments}", input: input)
    expect result.exit_code == exit_code and result.stdout == ""
    expect result == run_command("chart {arguments}", input: input)
    expect read_file("in") == four_blocks and read_file("old") == "old"
  })
}
