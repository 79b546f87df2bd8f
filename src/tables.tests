// The tables that several tests share, and helpers to write a table and to load it as main does.
import ./block_table { Phase }
import ./deposit { Deposit }
import ./model { decimal }
import ./notation { Notation }

pub const header = "volume,density,grade,phase\n"

pub const four_blocks = """
  volume,density,grade,phase
  1000,2.5,0.5,F1
  1000,2.5,1,F1
  1000,2.5,0.2,F1
  125,2.7,0.5,F2
  """

pub const two_phases = """
  volume,density,grade,phase
  400,2.5,1.2,Fase 1
  400,2.5,0.6,Fase 1
  400,2.5,0.3,Fase 1
  400,2.5,0,Fase 1
  200,2.5,0.8,Fase 2
  200,2.5,0.2,Fase 2
  800,2.5,0.05,Fase 2
  """

pub const fine_grades = """
  volume,density,grade,phase
  400,2.5,1.2,Fase 1
  400,2.5,0.488,Fase 1
  200,2.5,0.45,Fase 1
  200,2.5,0.449999,Fase 1
  400,2.5,0.1,Fase 1
  400,2.5,0.8,Fase 2
  400,2.5,0.35,Fase 2
  400,2.5,0.34,Fase 2
  """

pub const weightless_and_barren = """
  volume,density,grade,phase
  0,2.5,9,Norte
  400,2.5,0.5,Norte
  400,2.5,0,Norte
  400,2.5,0.7,Sur
  0,2.5,5,Sur
  400,2.5,0.2,Sur
  """

// These options give a break-even grade of 0.193293.
pub const prices = "--price 4 --recovery 88 --cost 15"

pub fn row_in(phase: Str) -> Text { "1,2,1,\"{phase.replace("\"", "\"\"")}\"\n" }

pub fn table_of(phases: [Phase], separator: Str = ",") -> Text {
  var text = header.replace(",", separator)
  for phase in phases {
    name = "\"{phase.name.replace("\"", "\"\"")}\""
    for block in phase.blocks {
      cells = [decimal(block.grams, separator), "1", decimal(block.grade.units, separator), name]
      text.add("{cells.join(separator)}\n")
    }
  }

  text
}

pub fn load(text: Str) -> (Deposit, Notation) {
  (Deposit.parse(text), block_table.notation_of(text))
}
