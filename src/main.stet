// The command line, and all reading and writing of files.
import cli
import io
import system
import ./block_table { BadTable }
import ./chart
import ./deposit { Deposit }
import ./economics { Cost, Economics, Price, Recovery }
import ./mill { Demand, Policy }
import ./notation { Notation }
import ./phase_demand { PhaseDemand }
import ./plan
import ./rock { Grade, Step }
import ./sweep

// Sweeps the cutoff grade over a table of blocks, which is a CSV file with the columns volume (m³),
// density (t/m³), grade (percent copper) and phase.
data Options {
  out: cli.File?,  // save to this file instead of printing
  command: Command,
}

type Command =
  // draw the curves as SVG
  | chart(blocks: cli.FileOrDash, MillOptions, BreakEvenOptions, CutoffOptions, ChartOptions)
  // list what each phase sends to the mill, as CSV
  | plan(blocks: cli.FileOrDash, MillOptions, BreakEvenOptions, CutoffOptions)
  | sweep(blocks: cli.FileOrDash, SweepOptions)  // list ore, waste, grade and copper as CSV

data MillOptions {
  usual_demand: Demand?,             // the ore that fills the mill during one phase
  phase_demands: List<PhaseDemand>,  // the same for the named phase, in place of --mill
}

data BreakEvenOptions {
  grade: Grade?,  // the lowest grade that pays for its milling, in percent copper
  price: Price?,  // US$ per pound of copper, with --recovery and --cost in place of --break-even
  recovery: Recovery?,  // how much of the copper the mill recovers, such as 88
  cost: Cost?,  // US$ per tonne milled
}

data CutoffOptions {
  step: Step?,  // round each phase's cutoff down to a multiple of this, in percent copper
}

data ChartOptions {
  up_to: Grade?,  // how far to sweep the cutoff, instead of to where 1% of the rock is left
}

data SweepOptions {
  step: Step = 0.1,  // how far apart the cutoffs are, in percent copper
}

Options is cli.Cli { out as "-o --out FILE", command as "COMMAND" }

MillOptions is cli.Cli {
  usual_demand as "--mill TONNES", phase_demands as "--mill-for PHASE=TONNES"
}

BreakEvenOptions is cli.Cli {
  grade as "--break-even GRADE",
  price as "--price DOLLARS",
  recovery as "--recovery PERCENT",
  cost as "--cost DOLLARS"
}

CutoffOptions is cli.Cli { step as "--cutoff-step GRADE" }
ChartOptions is cli.Cli { up_to as "--up-to GRADE" }
SweepOptions is cli.Cli { step as "--step GRADE" }

// The ways that a run can fail. Each one holds the message for the user.
type Failure = bad_table(Text) | cannot_start(Text) | write_failed(Text)

fn read_table(input: Path?, out: Path?) -> (Deposit, Notation) {
  bytes = read_input(input, out) catch io.Error(e) { fail Failure.cannot_start("{e}") }
  text = bytes.utf8() else fail Failure.bad_table("the table isn't UTF-8. Save it as CSV UTF-8")
  deposit = Deposit.parse(text) catch BadTable(e) {
    fail Failure.bad_table("line {e.line}: {e.reason}")
  }

  (deposit, block_table.notation_of(text))
}

fn read_input(input: Path?, out: Path?) -> List<u8> {
  if out is some(target) {
    overwrite = Failure.cannot_start("--out would overwrite the table of blocks")
    if input is some(source) {
      if io.is_same_file(source, target) { fail overwrite }
    } else if io.open_stdin() is some(file) {
      // Standard input was redirected from a file, which now has to be read in its place.
      if io.stat(target) is some(saved) and saved.is_same_file(file.stat()) { fail overwrite }
      return file.read_all()
    } else if is_behind_stdin(target) {
      fail overwrite
    }
  }

  io.reader_or_stdin(input).read_all()
}

// Finds a file that `io.open_stdin` doesn't, because it's partly read or is open for writing too.
// A terminal may be both the input and the output.
fn is_behind_stdin(path: Path) -> Bool {
  io.stat(path)?.kind == :file and io.is_same_file("/dev/stdin", path)
}

fn demands_of(deposit: Deposit, settings: MillOptions) -> List<Demand> {
  spec phases = deposit.phases.map(phase => phase.name)
  claim succeeds == phase_demand.is_complete(phases, settings.usual_demand, settings.phase_demands)
  claim if succeeds { follows_options(result, deposit, settings) }

  names = deposit.phases.map(phase => phase.name)
  phase_demand.demands(names, settings.usual_demand, settings.phase_demands) catch e {
    fail Failure.cannot_start(match e {
      :missing(phase) =>
        "say how many tonnes fill the mill in \"{phase}\", with --mill or --mill-for"
      :unknown(phase) => "--mill-for names \"{phase}\", which isn't a phase in the table"
      :repeated(phase) => "--mill-for names \"{phase}\" twice"
    })
  }
}

spec fn follows_options(demands: [Demand], deposit: Deposit, settings: MillOptions) -> Bool {
  names = deposit.phases.map(phase => phase.name)
  phase_demand.are_demands_of(demands, names, settings.usual_demand, settings.phase_demands)
}

fn break_even_of(given: BreakEvenOptions) -> Grade? {
  claim succeeds == any grade: Grade? { is_break_even(grade, given) }
  claim if succeeds { is_break_even(result, given) }

  if (given.price, given.recovery, given.cost) is (none, none, none) { return given.grade }
  if given.grade is not none {
    fail Failure.cannot_start(
      "give either --break-even or --price, --recovery and --cost, not both"
    )
  }

  (some(price), some(recovery), some(cost)) = (given.price, given.recovery, given.cost)
    else fail Failure.cannot_start(
      "the break-even grade also needs {missing_options(given).join(" and ")}"
    )

  Economics { price, recovery, cost }.break_even()
    else fail Failure.cannot_start("the break-even grade is above 100%, so no rock would pay")
}

fn missing_options(given: BreakEvenOptions) -> List<Text> {
  var missing = List<Text>()
  if given.price is none { missing.push("--price") }
  if given.recovery is none { missing.push("--recovery") }
  if given.cost is none { missing.push("--cost") }
  missing
}

// It's --break-even if there are no prices. With all three, a grade pays just if it's at least
// this.
spec fn is_break_even(found: Grade?, given: BreakEvenOptions) -> Bool {
  match (given.grade, given.price, given.recovery, given.cost) {
    (_, none, none, none) => found == given.grade
    (none, some(price), some(recovery), some(cost)) => found is some(least) and every grade: Grade {
      economics.pays(Economics { price, recovery, cost }, grade) == (grade >= least)
    }
    else => false
  }
}

fn policy_of(money: BreakEvenOptions, cutoffs: CutoffOptions) -> Policy {
  Policy { break_even: break_even_of(money), step: cutoffs.step }
}

spec fn is_policy(policy: Policy, money: BreakEvenOptions, cutoffs: CutoffOptions) -> Bool {
  is_break_even(policy.break_even, money) and policy.step == cutoffs.step
}

fn run(options: Options) {
  claim before chart.draw(drawn, demands, policy, up_to) {
    options.command is :chart(_, needs, money, cutoffs, asked)
      and follows_options(demands, drawn, needs)
      and is_policy(policy, money, cutoffs)
      and up_to == asked.up_to
  }

  claim before plan.write(planned, demands, policy) {
    options.command is :plan(_, needs, money, cutoffs)
      and follows_options(demands, planned, needs)
      and is_policy(policy, money, cutoffs)
  }

  out = options.out?.path()
  match options.command {
    :chart(blocks, needs, money, cutoffs, settings) => {
      policy = policy_of(money, cutoffs)
      (deposit, notation) = read_table(blocks.path(), out)
      svg = chart.draw(deposit, demands_of(deposit, needs), policy, settings.up_to, notation)
      io.save_or_print(out, add => add(svg))
    }
    :plan(blocks, needs, money, cutoffs) => {
      policy = policy_of(money, cutoffs)
      (deposit, notation) = read_table(blocks.path(), out)
      demands = demands_of(deposit, needs)
      io.save_or_print(out, add => plan.write(deposit, demands, policy, notation, add))
    }
    :sweep(blocks, settings) => {
      (deposit, notation) = read_table(blocks.path(), out)
      io.save_or_print(out, add => sweep.write(deposit, settings.step, notation, add))
    }
  } catch io.Error(e) {
    fail Failure.write_failed("couldn't write the output: {e}")
  }
}

// Prints the message on standard error, with any control characters escaped, and returns the code.
fn report_error(exit_code: u8, message: Str) -> u8 {
  io.report(exit_code, "orecurve: {system.unquoted_line(message)}")
}

fn main() -> u8 {
  options = cli.read<Options>("orecurve") catch e { return cli.report(e) }
  run(options) catch failure {
    return match failure {
      :bad_table(message) => report_error(1, message)
      :cannot_start(message) => report_error(2, message)
      :write_failed(message) => report_error(3, message)
    }
  }

  0
}
