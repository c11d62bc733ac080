// Shapes for the flock to gather into, and evenly spread places within them.

import math { tau }
import vectors { Vec2, vec2 }
import ./geometry { golden_fraction }
import ./outlines { crossings, row_borders }
import ./stage { Point }

const circle_sides = 128

// The number of places that one core works out at a time.
const batch = 1024

// A place goes on the path that has this point of its share. With a half, equal paths would put a
// place right between two of them, and rounding would choose. This is near no simple fraction.
const deciding_point = 0.5 - golden_fraction / 100.0

// `point_not_finite` holds the index of the path, and of the point within it.
pub type ShapeProblem = point_not_finite(Int, Int) | nothing_to_cover

ShapeProblem is Shown {
  fn text(self) -> Text {
    match self {
      :point_not_finite(path, point) => "point {point} of path {path} isn't finite"
      :nothing_to_cover => "the shape has no length or area for birds to cover"
    }
  }
}

// A straight piece of a shape. It covers the shape's total length or area from `start` to `end`.
data Stroke { from: Vec2<F64>, to: Vec2<F64>, start: F64, end: F64 }

// The lengths that decide which of a drawing's paths each place is on, and how far the rounding of
// its points may have put those out.
pub data Measure { path_ends: Frozen<List<F64>> = Frozen.of([]), error: F64 = 0.0 }

// A filled shape's strokes are level, and `row_ends` has the area up to the end of each row of
// them. A shape of lines has no rows, and `path_ends` has its length up to the end of each path.
// There may be millions of any of these, so copies share them.
pub type Shape {
  strokes: Frozen<List<Stroke>>,
  row_ends: Frozen<List<F64>> = Frozen.of([]),
  path_ends: Frozen<List<F64>> = Frozen.of([]),
  measure: Measure = Measure {},
}
  where strokes.size > 0
    and (row_ends.size > 0 or path_ends.size > 0)
    and measure.path_ends.size == path_ends.size

pub Shape is Equal

// Returns a drawing in lines. Each path joins its points in order, so to close one, repeat its
// first.
pub fn Shape.lines(paths: [List<Point>]) -> Shape fails ShapeProblem {
  check_finite(paths)

  var strokes = List<Stroke>(), ends = List<F64>(), extent = 0.0
  for path in paths {
    for i in 1..path.size {
      (from, to) = (path[i - 1].to_f64(), path[i].to_f64())
      add_stroke(edit strokes, from, to, (to - from).length())
      extent = max(extent, from.abs().max(to.abs()).max_abs_component())
    }

    if not strokes.is_empty() { ends.push(covered(strokes)) }
  }

  if strokes.is_empty() { fail :nothing_to_cover }

  // Each stroke is out by about a ten-millionth of the extent, and those errors partly cancel.
  (path_ends, error) = (Frozen.of(ends), 1e-6 * extent * F64(strokes.size).sqrt())
  Shape { strokes: Frozen.of(strokes), path_ends, measure: Measure { path_ends, error } }
}

// Returns the area inside some outlines, which are closed for you. An outline inside another makes
// a hole, as with SVG's even-odd rule.
pub fn Shape.filled(outlines: [List<Point>]) -> Shape fails ShapeProblem {
  check_finite(outlines)

  // Where an outline doubles back on itself, rounding leaves a gap that's narrower than this.
  extent = outlines.flat_map(outline => outline.map(point => point.x.abs())).max() else 0.0
  sliver = F64(extent) * 1e-12

  borders = row_borders(outlines)
  middles = List.filled_by(max(borders.size - 1, 0), i => (borders[i] + borders[i + 1]) / 2.0)
  var (all_xs, starts) = crossings(outlines, middles)
  var strokes = List<Stroke>(), row_ends = List<F64>()
  strokes.reserve(all_xs.size / 2)
  row_ends.reserve(middles.size)
  for row in 0..middles.size {
    edit xs = all_xs[starts[row]..starts[row + 1]]
    xs.sort_by(x => x)
    for i in 1..xs.size by 2 {
      if xs[i] - xs[i - 1] <= sliver { continue }
      area = (xs[i] - xs[i - 1]) * (borders[row + 1] - borders[row])
      add_stroke(edit strokes, vec2(xs[i - 1], middles[row]), vec2(xs[i], middles[row]), area)
    }

    row_ends.push(covered(strokes))
  }

  if strokes.is_empty() { fail :nothing_to_cover }
  Shape { strokes: Frozen.of(strokes), row_ends: Frozen.of(row_ends) }
}

// Returns a closed path, which makes a ring in `Shape.lines` and a disc in `Shape.filled`.
pub fn Shape.circle_path(center: Point, radius: F32) -> List<Point> {
  List.filled_by(circle_sides + 1, i => {
    angle = F32(tau) * F32(i % circle_sides) / F32(circle_sides)
    center + Point { x: angle.cos(), y: angle.sin() } * radius
  })
}

// Returns the given number of places, each of which has an equal share of the shape.
pub fn Shape.places(self, count: Size) -> List<Point> {
  claim result.size == count

  share = covered(@strokes) / F64(count)
  var places = List.filled(count, Point.zero())
  places.parallel_chunks(batch, (first, edit chunk) => {
    if @row_ends.is_empty() {
      @place_on_lines(first, count, edit chunk)
    } else {
      @place_in_rows(first, share, edit chunk)
    }
  })

  places
}

// These four aren't methods, since a Shape's public methods are part of the package's interface.
pub fn is_filled(shape: Shape) -> Bool { not shape.row_ends.is_empty() }
pub fn measure_of(shape: Shape) -> Measure { shape.measure }

// Gives the shape an earlier measure, if that only differs by rounding, as when a drawing slides.
// Its places stay as they are, except that one at the very end of a path may be at the start of the
// next, or the reverse.
pub fn measured_as(shape: Shape, earlier: Measure) -> Shape {
  if earlier.path_ends.size != shape.path_ends.size { return shape }

  error = max(shape.measure.error, earlier.error)
  for i, end in shape.path_ends.value {
    if (end - earlier.path_ends[i]).abs() > error { return shape }
  }

  Shape { ..shape, measure: earlier }
}

// Returns the lowest and the highest corner of the box around the strokes.
pub fn box_around(shape: Shape) -> (Vec2<F64>, Vec2<F64>) {
  var low = shape.strokes[0].from, high = shape.strokes[0].from
  for stroke in shape.strokes.value {
    (low, high) = (low.min(stroke.from.min(stroke.to)), high.max(stroke.from.max(stroke.to)))
  }

  (low, high)
}

// `first` is the number of the first of these places, among all of them.
fn Shape.place_on_lines(self, first: Size, count: Size, edit places: [Point]) {
  require not @path_ends.is_empty()

  (measured, share) = (@measure.path_ends.value, covered(@strokes) / F64(count))
  measured_share = measured[measured.size - 1] / F64(count)
  var path: Size = 0, stroke: Size = 0
  for i, edit place in places {
    number = F64(first + i)
    path = skip_while(measured, path, end => end < (number + deciding_point) * measured_share)
    (start, end) = (if path == 0 { 0.0 } else { @path_ends[path - 1] }, @path_ends[path])
    var amount = min((number + 0.5) * share, end)
    if amount <= start { amount = start.nextafter(end) }
    stroke = @next_stroke_at(stroke, amount)
    place = @strokes[stroke].point_at(amount)
  }
}

// Neighboring rows would put their places nearly above each other, so a place's share of the area
// picks only its row.
fn Shape.place_in_rows(self, first: Size, share: F64, edit places: [Point]) {
  require not @row_ends.is_empty()

  var row: Size = 0, low: Size = 0, high = @next_stroke_at(0, @row_ends[0])
  for i, edit place in places {
    middle = F64(first + i) + 0.5
    if @row_ends[row] < middle * share {
      row = skip_while(@row_ends, row, end => end < middle * share)
      low = @next_stroke_at(low, @row_start(row))
      high = @next_stroke_at(low, @row_ends[row])
    }

    (start, turns) = (@row_start(row), middle * golden_fraction)
    amount = start + (turns - turns.floor()) * (@row_ends[row] - start)
    place = @strokes[low + stroke_at(@strokes[low..high + 1], amount)].point_at(amount)
  }
}

fn Shape.row_start(self, row: Size) -> F64 {
  require row < @row_ends.size

  if row == 0 { 0.0 } else { @row_ends[row - 1] }
}

// Returns the index of the stroke in which the given length or area has been covered.
inline fn stroke_at(strokes: [Stroke], amount: F64) -> Size {
  require not strokes.is_empty()
  claim result < strokes.size

  if strokes.size > 8 {
    return strokes[..strokes.size - 1].partition_point(s => s.end < amount)
  }

  // The next place is seldom in the same stroke of its row, so a branch would be mispredicted.
  var index = 0
  for stroke in strokes[..strokes.size - 1] { index += Int(stroke.end < amount) }
  index
}

// Does the same, for a stroke that's known to be at `from` or after it.
inline fn Shape.next_stroke_at(self, from: Size, amount: F64) -> Size {
  require from < @strokes.size
  claim from <= result < @strokes.size

  skip_while(@strokes, from, stroke => stroke.end < amount)
}

// Returns the index of the first item from `from` on that isn't early, or else of the last. Its
// strides double, so it's quick whether that's the next item or millions further on.
inline fn skip_while<T>(items: [T], from: Size, is_early: fn(T) -> Bool) -> Size {
  require from < items.size
  claim from <= result < items.size

  var start = from, end = from
  while end < items.size - 1 and is_early(items[end]) {
    (start, end) = (end + 1, min(2 * end - from + 1, items.size - 1))
  }

  start + items[start..end].partition_point(is_early)
}

fn Stroke.point_at(self, amount: F64) -> Point {
  @from.mix(@to, (amount - @start) / (@end - @start)).to_f32()
}

fn check_finite(paths: [List<Point>]) fails ShapeProblem {
  for i, path in paths {
    if path.find_where(point => not point.is_finite()) is some(j) { fail :point_not_finite(i, j) }
  }
}

fn covered(strokes: [Stroke]) -> F64 { strokes.last()?.end else 0.0 }

// Leaves out a stroke that covers nothing, such as one between repeated points.
fn add_stroke(edit strokes: List<Stroke>, from: Vec2<F64>, to: Vec2<F64>, amount: F64) {
  start = covered(strokes)
  if start + amount > start {
    strokes.push(Stroke { from, to, start, end: start + amount })
  }
}
