// Shapes for the flock to gather into, and evenly spread places within them.

import math { tau }
import vectors { Vec2, vec2 }
import ./stage { Point }

// A filled shape is cut into at least this many rows, which is about one for each row of pixels.
const min_rows = 1024

const circle_sides = 128

// Steps of this fraction spread points evenly along a row, whichever steps the row gets.
const golden_fraction = 0.618_033_988_749_895

// `point_not_finite` holds the index of the path, and of the point within it.
pub type ShapeProblem = point_not_finite(Int, Int) | nothing_to_cover

ShapeProblem is Shown {
  fn text(self) -> Text {
    match self {
      :point_not_finite(path, point) => "point {point} of path {path} isn't finite"
      :nothing_to_cover => "the shape has no length or area for birds to cover"
    }
  }
}

// A straight piece of a shape. It covers the shape's total length or area from `start` to `end`.
data Stroke { from: Vec2<F64>, to: Vec2<F64>, start: F64, end: F64 }

// A filled shape's strokes are level, and `row_ends` has the area up to the end of each row of
// them. A shape of lines has no rows.
pub type Shape { strokes: List<Stroke>, row_ends: List<F64> } where strokes.size > 0

pub Shape is Equal

// Returns a drawing in lines. Each path joins its points in order, so to close one, repeat its
// first.
pub fn Shape.lines(paths: [List<Point>]) -> Shape fails ShapeProblem {
  check_finite(paths)

  var strokes = List<Stroke>()
  for path in paths {
    for i in 1..path.size {
      (from, to) = (path[i - 1].to_f64(), path[i].to_f64())
      add_stroke(edit strokes, from, to, (to - from).length())
    }
  }

  if strokes.is_empty() { fail :nothing_to_cover }
  Shape { strokes, row_ends: [] }
}

// Returns the area inside some outlines, which are closed for you. An outline inside another makes
// a hole, as with SVG's even-odd rule.
pub fn Shape.filled(outlines: [List<Point>]) -> Shape fails ShapeProblem {
  check_finite(outlines)

  // Where an outline doubles back on itself, rounding leaves a gap that's narrower than this.
  extent = outlines.flat_map(outline => outline.map(point => point.x.abs())).max() else 0.0
  sliver = F64(extent) * 1e-12

  borders = row_borders(outlines)
  middles = List.filled_by(max(borders.size - 1, 0), i => (borders[i] + borders[i + 1]) / 2.0)
  var strokes = List<Stroke>(), row_ends = List<F64>()
  for row, xs in crossings(outlines, middles) {
    for i in 1..xs.size by 2 {
      if xs[i] - xs[i - 1] <= sliver { continue }
      area = (xs[i] - xs[i - 1]) * (borders[row + 1] - borders[row])
      add_stroke(edit strokes, vec2(xs[i - 1], middles[row]), vec2(xs[i], middles[row]), area)
    }

    row_ends.push(covered(strokes))
  }

  if strokes.is_empty() { fail :nothing_to_cover }
  Shape { strokes, row_ends }
}

// Returns a closed path, which makes a ring in `Shape.lines` and a disc in `Shape.filled`.
pub fn Shape.circle_path(center: Point, radius: F32) -> List<Point> {
  List.filled_by(circle_sides + 1, i => {
    angle = F32(tau) * F32(i % circle_sides) / F32(circle_sides)
    center + Point { x: angle.cos(), y: angle.sin() } * radius
  })
}

// Returns the given number of places, each of which has an equal share of the shape.
pub fn Shape.places(self, count: Size) -> List<Point> {
  claim result.size == count

  share = covered(@strokes) / F64(count)
  List.filled_by(count, i => {
    amount = (F64(i) + 0.5) * share
    if @row_ends.is_empty() { return @point_at(amount) }

    // Neighboring rows would put their places nearly above each other, so the amount picks only the
    // row.
    row = @row_ends[..@row_ends.size - 1].partition_point(end => end < amount)
    start = if row == 0 { 0.0 } else { @row_ends[row - 1] }
    along = ((F64(i) + 0.5) * golden_fraction).floor_mod(1.0)
    @point_at(start + along * (@row_ends[row] - start))
  })
}

// Returns the point where the strokes have covered the given length or area.
fn Shape.point_at(self, amount: F64) -> Point {
  stroke = @strokes[@strokes[..@strokes.size - 1].partition_point(each => each.end < amount)]
  stroke.from.mix(stroke.to, (amount - stroke.start) / (stroke.end - stroke.start)).to_f32()
}

fn check_finite(paths: [List<Point>]) fails ShapeProblem {
  for i, path in paths {
    if path.find_where(point => not point.is_finite()) is some(j) { fail :point_not_finite(i, j) }
  }
}

fn covered(strokes: [Stroke]) -> F64 { strokes.last()?.end else 0.0 }

// Leaves out a stroke that covers nothing, such as one between repeated points.
fn add_stroke(edit strokes: List<Stroke>, from: Vec2<F64>, to: Vec2<F64>, amount: F64) {
  start = covered(strokes)
  if start + amount > start {
    strokes.push(Stroke { from, to, start, end: start + amount })
  }
}

// Returns the heights between rows, in order. Each corner is on one, so no thin part is missed.
fn row_borders(outlines: [List<Point>]) -> List<F64> {
  var borders = outlines.flat_map(outline => outline.map(point => F64(point.y)))
  low = borders.min() else return []
  high = borders.max() else return []
  for i in 1..min_rows { borders.push(low + (high - low) * F64(i) / F64(min_rows)) }
  borders.sort_by(y => y)
  borders.dedup()
  borders
}

// For each of the rising heights, returns where the outlines cross it, from left to right.
fn crossings(outlines: [List<Point>], heights: [F64]) -> List<List<F64>> {
  var rows = List.filled(heights.size, List<F64>())
  for outline in outlines {
    for i, corner in outline {
      (a, b) = (corner.to_f64(), outline[(i + 1) % outline.size].to_f64())
      first = heights.partition_point(y => y < min(a.y, b.y))
      end = heights.partition_point(y => y < max(a.y, b.y))
      for row in first..end {
        rows[row].push(a.x + (b.x - a.x) * (heights[row] - a.y) / (b.y - a.y))
      }
    }
  }

  for edit xs in rows { xs.sort_by(x => x) }
  rows
}
