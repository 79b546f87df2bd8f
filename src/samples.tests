// The inputs that tests share: blocks, and generated mines, options, names and rows.
import ./block_table { Phase }
import ./mill { Demand }
import ./model
import ./rock { Block, Grade, Measure, Step }

pub fn block(tonnes: Measure, grade: Grade) -> Block { Block { grams: tonnes.units, grade } }

// A generated block. It has few grades, so that ties are common, and seldom weighs whole tonnes.
pub data Sample { kilograms: u16, level: Level }
pub type Level = Int where 0 <= it <= 8

pub fn grade_of(level: Level) -> Grade { Measure.units(level * 125_000) }

pub fn blocks_of(samples: [Sample]) -> List<Block> {
  samples.map(sample => Block {
    grams: Int(sample.kilograms) * 1000,
    grade: grade_of(sample.level),
  })
}

// A generated mine. Its grades are few, so that ties are common, and none but 0 is a round number.
pub data Mine { first: MineBlock, others: List<MineBlock>, bulk: Bulk }
pub data MineBlock { phase: Pit, weight: u16, level: Level }
pub type Pit = east | north | west

// Between them, these need every unit on a chart's axes.
pub table Bulk | grams: Int {
  pebbles      | 1_001
  boulders     | 1_000_001
  mountains    | 10_000_000_001
}

// Returns the phases that have blocks, in the order of their names.
pub fn Mine.phases(self) -> List<Phase> {
  var phases = List<Phase>()
  for pit in Pit.all {
    var blocks = List<Block>()
    if @first.phase == pit { blocks.push(@block(@first)) }
    for drawn in @others {
      if drawn.phase == pit { blocks.push(@block(drawn)) }
    }

    if not blocks.is_empty() { phases.push(Phase { name: pit.name, blocks }) }
  }

  phases
}

fn Mine.block(self, drawn: MineBlock) -> Block {
  Block { grams: Int(drawn.weight) * @bulk.grams, grade: Measure.units(drawn.level * 123_457) }
}

// A generated break-even grade: one that blocks have, or a millionth of a percent to either side.
pub data BreakEven { level: Level, offset: Offset }
pub type Offset = Int where -1 <= it <= 1

pub fn BreakEven.grade(self) -> Grade { Measure.units(max(@level * 123_457 + @offset, 0)) }

// A generated step of up to 1.25%. Its multiples fall on, beside or between the blocks' grades.
pub data CutoffStep { halves: Halves, offset: Offset }
pub type Halves = Int where 0 <= it <= 20

pub fn CutoffStep.size(self) -> Step { Measure.units(max(@halves * 123_457 / 2 + @offset, 1)) }

// A phase's demand, as a percentage of its rock.
pub type Share = Int where 1 <= it <= 150

pub fn demands_of(phases: [Phase], shares: [Share; 3]) -> List<Demand> {
  var demands = List<Demand>()
  for at, phase in phases {
    demands.push(max(model.figures_at(phase.blocks, 0).ore * shares[at] / 100, 1))
  }

  demands
}

// The pieces of a generated name. Most mean something to a command line, to CSV or to XML.
pub table Piece | text: Str {
  letter        | "F"
  digit         | "1"
  accented      | "ñ"
  words         | "a b"
  equals        | "="
  minus         | "-"
  comma         | ","
  point         | "."
  semicolon     | ";"
  quote         | "\""
  bracket       | "<"
}

// A generated row of a table, whose volume and density are in thousandths.
pub data TableRow { volume: u16, density: u8, level: Level, phase: Pit, before: Filler }

// What comes before a row. A long note puts the row itself on two lines.
pub type Filler = nothing | blank_line | empty_cells | long_note

pub table Dialect | separator: Str | mark: Str | ending: Str {
  commas          | ","            | "."       | "\n"
  semicolons      | ";"            | ","       | "\r\n"
  tabs            | "\t"           | "."       | "\n"
  bars            | "|"            | "."       | "\r\n"
}

// `turn` rotates the columns, and `top` comes before the headings.
pub data Style { dialect: Dialect, turn: u8, top: [Filler; 2] }

pub fn Style.line(self, cells: [Text]) -> Text {
  first = Int(@turn) % cells.size
  (copy cells[first..] + cells[..first]).join(@dialect.separator) + @dialect.ending
}

fn Style.number(self, thousandths: Int) -> Text {
  "{thousandths / 1000}{@dialect.mark}{(thousandths % 1000).zero_pad(3)}"
}

pub fn Style.cells(self, row: TableRow) -> List<Text> {
  note: Text = if row.before == :long_note { "\"1,1,1,A\n1;1;1;A\"" } else { "" }
  [@number(row.volume), @number(row.density), @number(row.level * 125), row.phase.name, note]
}

pub fn Style.empty_row(self, filler: Filler) -> Text {
  match filler {
    :blank_line => @dialect.ending
    :empty_cells => @line(["", " ", "", "", ""])
    :nothing | :long_note => ""
  }
}

pub fn Style.table(self, rows: [TableRow]) -> Text {
  var text = @top.map(filler => @empty_row(filler)).join("")
  text.add(@line(["volume", "density", "grade", "phase", "note"]))
  for row in rows {
    text.add(@empty_row(row.before))
    text.add(@line(@cells(row)))
  }

  text
}
