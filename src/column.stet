// The columns that a table of blocks must have.
import ./rock { Measure }

// A block's weight always fits in Grams at these limits. No rock is denser than 25 t/m³, so that
// limit also catches a table in kg/m³.
pub table Column | spanish: Str | expected: Str {
  volume         | "volumen"    | "from 0 to 1000000000 m³"
  density        | "densidad"   | "from 0 to 25 t/m³"
  grade          | "ley"        | "from 0 to 100 percent"
  phase          | "fase"       | "a name on one line"
}

pub type Volume = Measure where 0 <= it <= 1_000_000_000
pub type Density = Measure where 0 <= it <= 25

pub fn Column.is_named(self, heading: Str) -> Bool {
  name = heading.trim().lower_ascii()
  name == @name or name == @spanish
}
