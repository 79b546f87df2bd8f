// Writes the tables that tests give to the program, and loads them as main does.
import ./block_table { Phase }
import ./deposit { Deposit }
import ./model { decimal }
import ./notation { Notation }

pub const header = "volume,density,grade,phase\n"

pub fn table_of(phases: [Phase], separator: Str = ",") -> Text {
  var text = header.replace(",", separator)
  for phase in phases {
    name = "\"{phase.name.replace("\"", "\"\"")}\""
    for block in phase.blocks {
      cells = [decimal(block.grams, separator), "1", decimal(block.grade.units, separator), name]
      text.add("{cells.join(separator)}\n")
    }
  }

  text
}

pub fn load(text: Str) -> (Deposit, Notation) {
  (Deposit.parse(text), block_table.notation_of(text))
}
