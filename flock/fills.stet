// A shape that's filled, and evenly spread places within it.

import vectors { Vec2, vec2 }
import ./geometry { golden_fraction }
import ./outlines { crossings, row_borders }
import ./stage { Point }
import ./strokes { Stroke, add_stroke, batch, covered, next_stroke_at, skip_while, stroke_at }

// The strokes are level, and `row_ends` has the area up to the end of each row of them. There may
// be millions of either, so copies share them.
pub type Fill { strokes: Frozen<List<Stroke>>, row_ends: Frozen<List<F64>> }
  where strokes.size > 0 and row_ends.size > 0

pub Fill is Equal

// Returns none if the outlines enclose no area.
pub fn Fill.of(outlines: [List<Point>]) -> Fill? {
  // Where an outline doubles back on itself, rounding leaves a gap that's narrower than this.
  extent = outlines.flat_map(outline => outline.map(point => point.x.abs())).max() else 0.0
  sliver = F64(extent) * 1e-12

  borders = row_borders(outlines)
  middles = List.filled_by(max(borders.size - 1, 0), i => (borders[i] + borders[i + 1]) / 2.0)
  var (all_xs, starts) = crossings(outlines, middles)
  var strokes = List<Stroke>(), row_ends = List<F64>()
  strokes.reserve(all_xs.size / 2)
  row_ends.reserve(middles.size)
  for row in 0..middles.size {
    edit xs = all_xs[starts[row]..starts[row + 1]]
    xs.sort_by(x => x)
    for i in 1..xs.size by 2 {
      if xs[i] - xs[i - 1] <= sliver { continue }
      area = (xs[i] - xs[i - 1]) * (borders[row + 1] - borders[row])
      add_stroke(edit strokes, vec2(xs[i - 1], middles[row]), vec2(xs[i], middles[row]), area)
    }

    row_ends.push(covered(strokes))
  }

  if strokes.is_empty() { return none }
  Fill { strokes: Frozen.of(strokes), row_ends: Frozen.of(row_ends) }
}

// Returns the lowest and the highest corner of the box around the strokes.
pub fn Fill.box(self) -> (Vec2<F64>, Vec2<F64>) {
  var low = @strokes[0].from, high = @strokes[0].from
  for stroke in @strokes.value {
    (low, high) = (low.min(stroke.from.min(stroke.to)), high.max(stroke.from.max(stroke.to)))
  }

  (low, high)
}

pub fn Fill.places(self, count: Size) -> List<Point> {
  claim result.size == count

  share = covered(@strokes) / F64(count)
  var places = List.filled(count, Point.zero())
  places.parallel_chunks(batch, (first, edit chunk) => @place_in_rows(first, share, edit chunk))
  places
}

// Neighboring rows would put their places nearly above each other, so a place's share of the area
// picks only its row.
fn Fill.place_in_rows(self, first: Size, share: F64, edit places: [Point]) {
  var row: Size = 0, low: Size = 0, high = next_stroke_at(@strokes, 0, @row_ends[0])
  for i, edit place in places {
    middle = F64(first + i) + 0.5
    if @row_ends[row] < middle * share {
      row = skip_while(@row_ends, row, end => end < middle * share)
      low = next_stroke_at(@strokes, low, @row_start(row))
      high = next_stroke_at(@strokes, low, @row_ends[row])
    }

    (start, turns) = (@row_start(row), middle * golden_fraction)
    amount = start + (turns - turns.floor()) * (@row_ends[row] - start)
    place = @strokes[low + stroke_at(@strokes[low..high + 1], amount)].point_at(amount)
  }
}

fn Fill.row_start(self, row: Size) -> F64 {
  require row < @row_ends.size

  if row == 0 { 0.0 } else { @row_ends[row - 1] }
}
