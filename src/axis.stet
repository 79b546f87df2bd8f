// Chooses axes that have round ticks. Every axis starts at 0, and counts in millionths of a tonne
// or of a percent.
import ./rock { Grams, Measure }

// The greatest value that an axis has to show.
pub type Extent = Grams
pub type Intervals = Int where 1 <= it <= 8

// How far apart the ticks are.
type Spacing = Int where 1 <= it <= rock.max_grams

pub data Axis { spacing: Spacing, intervals: Intervals }

pub fn Axis.top(self) -> Int { @spacing * @intervals }

// How far along the axis a value is, from 0 to 1.
pub fn Axis.fraction(self, value: Int) -> F64 { F64(value) / F64(@top()) }

// Returns the least spacing of the form 1, 2, 2.5 or 5 times a power of ten that's at least
// `least`.
fn round_spacing(least: Extent) -> Spacing {
  claim result >= least

  var scale = 1
  while 50 * scale < least { scale *= 10 }
  tenths = if least <= 10 * scale {
    10
  } else if least <= 20 * scale {
    20
  } else if least <= 25 * scale {
    25
  } else {
    50
  }

  tenths * scale
}

// An extent of 0 has no scale of its own, so its axis reaches to 1.
fn divided(extent: Extent, intervals: Intervals) -> Axis {
  claim result.intervals == intervals and result.spacing * intervals >= extent

  reach = if extent == 0 { 1_000_000 } else { extent }
  Axis { spacing: round_spacing(reach.ceil_div(intervals)), intervals }
}

// Returns an axis that stands alone, and ends at the first tick that covers `extent`.
pub fn single(extent: Extent) -> Axis {
  claim result.spacing * result.intervals >= extent

  axis = divided(extent, 8)
  if extent == 0 { axis } else { Axis { ..axis, intervals: extent.ceil_div(axis.spacing) } }
}

// Returns an axis for each extent. They have the same number of ticks, and so can share grid lines.
// That number is the one that best fills the emptiest axis.
pub fn aligned(extents: [Extent]) -> List<Axis> {
  claim result.size == extents.size
  claim every axis in result { axis.intervals == result[0].intervals }
  claim every at, axis in result { axis.spacing * axis.intervals >= extents[at] }

  var best: Intervals = 4
  for intervals in 5..=8 {
    if least_fill(extents, intervals) > least_fill(extents, best) { best = intervals }
  }

  extents.map(extent => divided(extent, best))
}

fn least_fill(extents: [Extent], intervals: Intervals) -> F64 {
  var least = 1.0
  for extent in extents {
    if extent > 0 {
      least = min(least, divided(extent, intervals).fraction(extent))
    }
  }

  least
}

// A Measure's text always has this many digits after its point.
const measure_places = 6

// Labels the ticks from 0 up, in multiples of `unit`, which is a power of ten. They all get as many
// places as the spacing needs.
pub fn Axis.labels(self, unit: Int = 1) -> List<Text> {
  places = rock.plain(Measure.units(@spacing / unit)).cut('.').1?.size else 0
  List.filled_by(@intervals + 1, tick => {
    digits = Measure.units(@spacing / unit * tick).text()
    digits[..digits.size - (measure_places - places)].trim_suffix(".")
  })
}

pub table MassUnit | symbol: Str | tonnes: Int {
  tonne            | "t"         | 1
  kilotonne        | "kt"        | 1_000
  megatonne        | "Mt"        | 1_000_000
}

// The unit that keeps the labels of an axis of tonnes short.
pub fn Axis.mass_unit(self) -> MassUnit {
  tonnes = @top() / rock.grams_per_tonne
  if tonnes >= 1_000_000 { :megatonne } else if tonnes >= 1_000 { :kilotonne } else { :tonne }
}
