// What a chart shows, in tonnes and grades: its points and its axes. panel.stet draws it.
import ./axis { Axis, Extent }
import ./curve { Curve, Split }
import ./rock { Grade, Grams, Measure, grams_per_tonne }

// The split holds at this cutoff, and at those between it and the point before.
pub data Point { cutoff: Grade, split: Split }

pub data Plot {
  points: List<Point>,
  cutoff_axis: Axis,
  ore_axis: Axis,
  grade_axis: Axis,
  copper_axis: Axis,
}

// About one for each pixel of the widest chart, so that a large table doesn't make a large file.
const cutoffs_sampled = 1000

// Returns the cutoff beyond which less than a hundredth of the rock is left. A chart that went on
// to the richest block would be mostly empty, since grades have a long tail.
pub fn start_of_tail(curve: Curve) -> Grade {
  curve.highest_cutoff(max(curve.total() * grams_per_tonne / 100, 1)) else 0
}

// Returns an axis that goes past all of these grades, unless one is 100.
pub fn axis_past(grades: [Grade]) -> Axis {
  claim every grade in grades { grade.units <= top(result) }

  highest = grades.max() else 0
  axis.single(if 0 < highest < 100 { highest.units + 1 } else { highest.units })
}

// The curves are exact at each of `marks`, and the axis of ore reaches at least to `least_ore`.
pub fn Plot.new(curve: Curve, cutoff_axis: Axis, marks: [Grade], least_ore: Grams) -> Plot {
  proved require every mark in marks { mark.units <= top(cutoff_axis) }

  claim result.cutoff_axis == cutoff_axis
  claim draws(result, curve)
  claim every mark in marks { is_exact_at(result.points, curve, mark) }
  claim top(result.ore_axis) >= least_ore
  claim has_aligned_axes(result)

  points = sample(curve, cutoffs_to_sample(curve, cutoff_axis, marks))
  var ore: Extent = least_ore, grade: Extent = 0, copper: Extent = 0
  for at, point in points {
    invariant every done in points[..at] { is_within(done.split, ore, grade, copper) }

    ore = max(ore, point.split.ore * grams_per_tonne)
    copper = max(copper, point.split.copper)
    if point.split.average_grade is some(average) { grade = max(grade, average.units) }
  }

  axes = axis.aligned([ore, grade, copper])
  Plot { points, cutoff_axis, ore_axis: axes[0], grade_axis: axes[1], copper_axis: axes[2] }
}

// The points are the curve's, cross the whole plot, and are exact at each thousandth of it.
pub spec fn draws(plot: Plot, curve: Curve) -> Bool {
  end = top(plot.cutoff_axis)
  follows(plot.points, curve)
    and plot.points.size > 0
    and plot.points[plot.points.size - 1].cutoff.units == end
    and every part in 0..=1000 {
      every cutoff: Grade {
        if cutoff.units == end * part / 1000 { is_exact_at(plot.points, curve, cutoff) }
      }
    }
}

// The three vertical axes have the same number of ticks, and no point runs off them.
pub spec fn has_aligned_axes(plot: Plot) -> Bool {
  plot.ore_axis.intervals == plot.grade_axis.intervals == plot.copper_axis.intervals
    and every point in plot.points { is_on_axes(point.split, plot) }
}

spec fn follows(points: [Point], curve: Curve) -> Bool {
  every at, point in points {
    point.split == curve.at(point.cutoff) and (at == 0 or points[at - 1].cutoff < point.cutoff)
  }
}

// What's drawn at a cutoff is the first point that's at or past it. This says that there's one, and
// that it has the curve's figures for that cutoff.
pub spec fn is_exact_at(points: [Point], curve: Curve, cutoff: Grade) -> Bool {
  points.size > 0 and cutoff <= points[points.size - 1].cutoff and every at, point in points {
    if cutoff <= point.cutoff and (at == 0 or points[at - 1].cutoff < cutoff) {
      point.split == curve.at(cutoff)
    }
  }
}

spec fn is_within(split: Split, ore: Int, grade: Int, copper: Int) -> Bool {
  split.ore * 1_000_000 <= ore
    and split.copper <= copper
    and if split.average_grade is some(average) { average.units <= grade } else { true }
}

spec fn is_on_axes(split: Split, plot: Plot) -> Bool {
  is_within(split, top(plot.ore_axis), top(plot.grade_axis), top(plot.copper_axis))
}

pub spec fn top(axis: Axis) -> Int { axis.spacing * axis.intervals }

pub spec fn reaches(cutoff_axis: Axis, grade: Grade?) -> Bool {
  if grade is some(mark) { mark.units <= top(cutoff_axis) } else { true }
}

fn cutoffs_to_sample(curve: Curve, cutoff_axis: Axis, marks: [Grade]) -> List<Grade> {
  spec end = top(cutoff_axis)
  claim every at in 1..result.size { result[at - 1] <= result[at] }
  claim every mark in marks { result.has(mark) }
  claim every part in 0..=1000 {
    any cutoff in result { cutoff.units == end * part / 1000 }
  }

  claim every cutoff in result { cutoff.units <= end or marks.has(cutoff) }

  var cutoffs = copy marks
  for at in 0..=cutoffs_sampled {
    cutoffs.push(Measure.units(cutoff_axis.top() * at / cutoffs_sampled))
  }

  if curve.top_grade().units <= cutoff_axis.top() { cutoffs.push(curve.top_grade()) }
  cutoffs.sort()
  cutoffs
}

fn sample(curve: Curve, cutoffs: [Grade]) -> List<Point> {
  proved require every at in 1..cutoffs.size { cutoffs[at - 1] <= cutoffs[at] }
  claim follows(result, curve)
  claim result.last()?.cutoff == cutoffs.last()
  claim every cutoff in cutoffs { is_exact_at(result, curve, cutoff) }

  var points = List<Point>()
  for at, cutoff in cutoffs {
    invariant follows(points, curve) and points.last()?.cutoff == cutoffs[..at].last()
    invariant every done in cutoffs[..at] { is_exact_at(points, curve, done) }

    split = curve.at(cutoff)

    // A level stretch needs only its last point.
    if points.last()?.split == split { _ = points.pop() }
    points.push(Point { cutoff, split })
  }

  points
}
