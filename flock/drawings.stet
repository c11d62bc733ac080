// A shape that's drawn in lines, and evenly spread places along them.

import ./geometry { golden_fraction }
import ./stage { Point }
import ./strokes { Stroke, add_stroke, batch, covered, next_stroke_at, skip_while }

// A place goes on the path that has this point of its share. With a half, equal paths would put a
// place right between two of them, and rounding would choose. This is near no simple fraction.
const deciding_point = 0.5 - golden_fraction / 100.0

// A drawing's length up to the end of each of its paths, and how far the rounding of its points may
// have put those out.
pub data Measure { path_ends: Frozen<List<F64>>, error: F64 } where path_ends.size > 0

// There may be millions of strokes or paths, so copies share them.
pub type Drawing { strokes: Frozen<List<Stroke>>, pub readonly measure: Measure }
  where strokes.size > 0

pub Drawing is Equal

// Returns none if the paths have no length.
pub fn Drawing.of(paths: [List<Point>]) -> Drawing? {
  claim if result is some(drawing) { drawing.measure.path_ends.size <= paths.size }

  var strokes = List<Stroke>(), ends = List<F64>(), extent = 0.0
  for path in paths {
    for i in 1..path.size {
      (from, to) = (path[i - 1].to_f64(), path[i].to_f64())
      add_stroke(edit strokes, from, to, (to - from).length())
      extent = max(extent, from.abs().max(to.abs()).max_abs_component())
    }

    if not strokes.is_empty() { ends.push(covered(strokes)) }
  }

  if strokes.is_empty() { return none }

  // Each stroke is out by about a ten-millionth of the extent, and those errors partly cancel.
  error = 1e-6 * extent * F64(strokes.size).sqrt()
  Drawing { strokes: Frozen.of(strokes), measure: Measure { path_ends: Frozen.of(ends), error } }
}

pub spec fn only_differ_by_rounding(a: Measure, b: Measure) -> Bool {
  a.path_ends.size == b.path_ends.size and every i in 0..a.path_ends.size {
    not (a.path_ends[i] - b.path_ends[i]).abs() > max(a.error, b.error)
  }
}

// The measures of a drawing that only slides are all like each other.
pub fn Measure.is_like(self, other: Measure) -> Bool {
  claim result == only_differ_by_rounding(self, other)

  if @path_ends.size != other.path_ends.size { return false }

  error = max(@error, other.error)
  for i, end in @path_ends.value {
    if (end - other.path_ends[i]).abs() > error { return false }
  }

  true
}

// Returns the given number of places. `deciding` is the measure that says which path each is on.
// That's the drawing's own or one like it, which only moves a place from the very end of one path
// to the start of the next, or the reverse.
pub fn Drawing.places(self, count: Size, deciding: Measure) -> List<Point> {
  proved require deciding.path_ends.size == @measure.path_ends.size
  claim result.size == count

  var places = List.filled(count, Point.zero())
  places.parallel_chunks(batch, (first, edit chunk) => {
    @place_along(deciding.path_ends, first, count, edit chunk)
  })

  places
}

// `first` is the number of the first of these places, among all `count` of them.
fn Drawing.place_along(self, deciding: [F64], first: Size, count: Size, edit places: [Point]) {
  require deciding.size == @measure.path_ends.size

  (ends, share) = (@measure.path_ends.value, covered(@strokes) / F64(count))
  deciding_share = deciding[deciding.size - 1] / F64(count)
  var path: Size = 0, stroke: Size = 0
  for i, edit place in places {
    number = F64(first + i)
    path = skip_while(deciding, path, end => end < (number + deciding_point) * deciding_share)
    (start, end) = (if path == 0 { 0.0 } else { ends[path - 1] }, ends[path])
    amount = kept_on_path((number + 0.5) * share, start, end)
    stroke = next_stroke_at(@strokes, stroke, amount)
    place = @strokes[stroke].point_at(amount)
  }
}

// A place is at the middle of its share, but its path was chosen by the deciding point, and perhaps
// by another measure. So the middle may be just off that path, and then the place goes to its end.
// The length at a path's start is also the end of the last one, which the search for a stroke would
// find, so the next F64 stands in for it.
inline fn kept_on_path(middle: F64, start: F64, end: F64) -> F64 {
  amount = min(middle, end)
  if amount <= start { start.nextafter(end) } else { amount }
}
