// The sentences under a card's heading.
import ./curve { Curve, Split }
import ./mill { Feed, Policy }
import ./notation { Notation }
import ./rock { Grade, Measure }

pub const max_lines = 3

// The whole mine has no `feed`, and gets only the first line.
pub fn lines(curve: Curve, feed: Feed?, policy: Policy, notation: Notation) -> List<Text> {
  // The ore and waste that are stated are those of the blocks that are sent to the mill.
  claim if feed is not none and policy.break_even is not none { describe_split called }
  claim before describe_split(figures) {
    feed is some(fed) and figures == curve.at(fed.supply.lowest_sent(policy.break_even))
  }

  all_rock = describe_rock(curve, notation)
  Feed { demand, supply } = feed else return [all_rock]
  needs = "The mill needs {notation.in_thousands(demand)} t"
  match supply {
    :fills(cutoff) => {
      wording = if policy.step is none { "cutoffs up to" } else { "a working cutoff of" }
      filled = "{needs}, and is filled at {wording} {notation.plain(cutoff)}% Cu"
      [all_rock, "{filled}, which gives", describe_split(curve.at(cutoff), notation)]
    }
    :short(shortfall) => {
      lacking = "{needs}, and is {notation.in_thousands(shortfall)} t short"
      grade = policy.break_even else return [all_rock, "{lacking} even with no cutoff"]
      [all_rock, "{lacking} at break-even, which gives", describe_split(curve.at(grade), notation)]
    }
  }
}

fn describe_split(split: Split, notation: Notation) -> Text {
  var ore = "{notation.in_thousands(split.ore)} t of ore"
  if split.average_grade is some(average) { ore.add(" at {describe_average(average, notation)}") }
  copper = describe_copper(split.copper, notation)
  "{ore} ({copper}) and {notation.in_thousands(split.waste)} t of waste"
}

fn describe_rock(curve: Curve, notation: Notation) -> Text {
  all = curve.at(0)
  average = all.average_grade else return "No rock"
  total = "{notation.in_thousands(all.ore)} t of rock at {describe_average(average, notation)}"
  "{total}, holding {describe_copper(all.copper, notation)}"
}

type Thousandths = Decimal(3)

fn describe_average(grade: Grade, notation: Notation) -> Text {
  shown = Thousandths.from_decimal(Measure.units(grade.units), :half_up) else panic("a grade fits")
  "{notation.localize(shown.text())}% Cu"
}

// Whole tonnes would hide the copper of a small table.
fn describe_copper(grams: rock.Grams, notation: Notation) -> Text {
  tonnes = Measure.units(grams)
  shown = tonnes.round(if tonnes < 1000 { 3 } else { 0 }, :down) else panic("rounding down fits")
  "{notation.localize(rock.plain(shown).with_commas())} t of copper"
}
