// Reads the production office's table of blocks, as CSV.
import csv
import unicode
import ./column { Column, Density, Volume }
import ./notation { Notation, byte_order_mark }
import ./phase_name { Roster, whole_mine }
import ./rock { Block, Grade, Grams, Measure }
import ./stray_quotes

pub data Phase { name: Text, blocks: List<Block> }

pub data BadTable { line: Int, reason: Text }

pub fn notation_of(text: Str) -> Notation {
  Notation {
    separator: find_separator(text),
    has_byte_order_mark: text.starts_with(byte_order_mark),
  }
}

// Where each column is, and how numbers are written.
data Layout { volume: Size, density: Size, grade: Size, phase: Size, has_decimal_comma: Bool }

// Returns the phases in the order of their names. Together they weigh at most `rock.max_grams`.
pub fn parse(text: Str) -> List<Phase> fails BadTable {
  claim if succeeds { has_clear_names(result) }

  parse_rows(text) catch csv.ParseError(e) {
    fail BadTable { line: e.line, reason: "{e.kind.message()}" }
  }
}

// No name can be taken for another, for the whole mine's, or for that of a row of totals.
pub spec fn has_clear_names(phases: [Phase]) -> Bool {
  phases.all_distinct(phase => unicode.name_key(phase.name))
    and every phase in phases { unicode.name_key(phase.name) != unicode.name_key(whole_mine) }
    and every phase in phases { not phase.name.lower_ascii().contains("total") }
}

fn parse_rows(text: Str) -> List<Phase> {
  claim if succeeds { has_clear_names(result) }

  notation = notation_of(text)

  // A named reader would refuse a short row of empty cells, or two ignored columns with one name.
  var rows = csv.reader(text, notation.separator)
  _ = next_filled(edit rows, notation.separator)
  width = rows.row.size
  refuse_joined_rows(rows, notation.separator, width)
  layout = Layout {
    volume: find_column(rows, :volume),
    density: find_column(rows, :density),
    grade: find_column(rows, :grade),
    phase: find_column(rows, :phase),
    has_decimal_comma: notation.has_decimal_comma(),
  }

  var blocks_by_phase = Map<Text, List<Block>>(), roster = Roster(), total: Grams = 0
  while next_filled(edit rows, notation.separator) {
    invariant every known, _ in blocks_by_phase {
      roster.has(known) and not known.lower_ascii().contains("total")
    }

    refuse_joined_rows(rows, notation.separator, width)
    if rows.row.size != width {
      fail problem(rows, "a row has a different number of cells than the header")
    }

    // Reading a name is slow, and nearly every row has one that's already known.
    if edit blocks_by_phase.get(rows.row[layout.phase]) is some(blocks) {
      blocks.push(layout.block(rows, edit total))
    } else {
      (name, block) = layout.named_block(rows, edit total)
      if not blocks_by_phase.has(name) {
        roster.add(name) catch taken { fail problem(rows, taken.reason) }
      }

      prove roster.has(name)  // It's recorded, new or not.
      blocks_by_phase.get_or_insert(name, []).push(block)
    }
  }

  if blocks_by_phase.is_empty() { fail problem(rows, "the table has no blocks") }
  var phases = blocks_by_phase.map((name, blocks) => Phase { name, blocks })
  prove has_clear_names(phases)  // Sorting keeps this true.
  phases.sort_by(phase => phase_name.sort_key(phase.name))
  phases
}

// Moves to the next row that has anything in it, or returns false if there's none. A spreadsheet
// writes a row of empty cells for a blank line. A cell that holds the separator isn't empty, or a
// row of ditto marks between tabs would be skipped.
fn next_filled(edit rows: csv.Reader, separator: csv.Separator) -> Bool {
  while rows.next() {
    if rows.row.any(cell => not cell.is_blank() or cell.has(separator)) { return true }
  }

  false
}

fn refuse_joined_rows(rows: csv.Reader, separator: csv.Separator, width: Size) {
  if stray_quotes.may_have_joined(rows.row, separator, width) {
    sign = "a cell spans lines and a row's worth of separators is in quotes"
    fail problem(rows, "{sign}, so a stray quote may have joined rows")
  }
}

const separators: List<csv.Separator> = [',', ';', '\t', '|']

// The headings decide, since a guess can be misled by commas in a column that we ignore. If none
// fits them, the table is bad, and the guess only serves to say why.
fn find_separator(text: Str) -> csv.Separator {
  separators.first_where(separator => splits_headings(text, separator))
    else csv.guess_separator(text)
}

fn splits_headings(text: Str, separator: csv.Separator) -> Bool {
  var rows = csv.reader(text, separator)
  _ = next_filled(edit rows, separator) catch csv.ParseError(_) { return false }
  Column.all.all(column => rows.row.any(heading => column.is_named(heading)))
}

fn problem(rows: csv.Reader, reason: Str) -> BadTable { BadTable { line: rows.line, reason } }

fn bad_cell(rows: csv.Reader, at: Size, column: Column) -> BadTable {
  problem(rows, "the {column.name} must be {column.expected}, but is \"{rows.row[at]}\"")
}

// `rows` is at the header.
fn find_column(rows: csv.Reader, column: Column) -> Size {
  var found: Size? = none
  for at, heading in rows.row {
    if not column.is_named(heading) { continue }
    if found is not none { fail problem(rows, "two columns give the {column.name}") }
    found = at
  }

  found else fail problem(rows, "no column is named {column.name} or {column.spanish}")
}

// Reads the row's phase as well as its block.
fn Layout.named_block(self, rows: csv.Reader, edit total: Grams) -> (Text, Block) {
  name = phase_name.read(rows.row[@phase])

  // A row of totals seldom has a block's figures, so its name is judged before they are. If they're
  // good and the name can't even be printed, that's the fault to report.
  if name.suggests_totals() and (name.is_printable or not @has_block(rows, total)) {
    fail problem(rows, "the phase is \"{name.text}\", which looks like a row of totals")
  }

  block = @block(rows, edit total)
  if not name.is_printable { fail bad_cell(rows, @phase, :phase) }
  (name.text, block)
}

fn Layout.has_block(self, rows: csv.Reader, take total: Grams) -> Bool {
  _ = @block(rows, edit total) catch _ { return false }
  true
}

// Reads the row's block, and adds its weight to `total`. This and `number` are inline because
// every row runs them, and the calls would cost 2% of a run.
inline fn Layout.block(self, rows: csv.Reader, edit total: Grams) -> Block {
  volume = Volume.of(@number(rows, @volume, :volume)) else fail bad_cell(rows, @volume, :volume)
  density =
    Density.of(@number(rows, @density, :density)) else fail bad_cell(rows, @density, :density)
  grade = Grade.of(@number(rows, @grade, :grade)) else fail bad_cell(rows, @grade, :grade)
  grams = weigh(volume, density)
  total = Grams.of(total + grams)
    else fail problem(rows, "the blocks weigh more than {rock.max_tonnes.with_commas()} t in all")

  Block { grams, grade }
}

fn weigh(volume: Volume, density: Density) -> Grams {
  claim never panics

  // The weight is right to the nearest gram. The product is in millionths of a gram.
  claim -500_000 <= result * 1_000_000 - volume.units * density.units <= 500_000

  // A millionth of a tonne is a gram.
  tonnes = Measure.units(volume.units).mul(density, :half_even) else panic("a block's weight fits")
  tonnes.units
}

// In Chile 1.500 is fifteen hundred, so a table gets one decimal mark, and the other is refused.
inline fn Layout.number(self, rows: csv.Reader, at: Size, column: Column) -> Measure {
  cell = rows.row[at].trim()
  if cell.has(if @has_decimal_comma { '.' } else { ',' }) {
    rule = if @has_decimal_comma {
      "a table with semicolons takes a decimal comma and no points"
    } else {
      "a table without semicolons takes a decimal point and no commas"
    }

    fail problem(rows, "the {column.name} is \"{cell}\", but {rule}")
  }

  parse_measure(cell.replace(",", ".")) else fail bad_cell(rows, at, column)
}

// Modeling software writes floats such as 0.30000000000000004, so extra places are rounded.
fn parse_measure(text: Str) -> Measure? {
  Measure.read(text) else Measure.from_float(try text.to_float(), :half_even)
}
