// Compares fills with a plain version, which keeps a list for each row and searches for each place.

import ./outlines { min_rows }

fn plain_fill(outlines: [List<Point>]) -> Fill? {
  corners = outlines.flat_map(outline => outline)
  sliver = F64(try corners.map(point => point.x.abs()).max()) * 1e-12
  var borders = corners.map(point => F64(point.y))
  (low, high) = (try borders.min(), try borders.max())
  for i in 1..min_rows { borders.push(low + (high - low) * F64(i) / F64(min_rows)) }
  borders.sort_by(y => y)
  borders.dedup()

  var strokes = List<Stroke>(), row_ends = List<F64>()
  for row in 1..borders.size {
    y = (borders[row - 1] + borders[row]) / 2.0
    xs = outlines.flat_map(outline => plain_crossings(outline, y)).sorted_by(x => x)
    for i in 1..xs.size by 2 {
      if xs[i] - xs[i - 1] <= sliver { continue }
      area = (xs[i] - xs[i - 1]) * (borders[row] - borders[row - 1])
      add_stroke(edit strokes, vec2(xs[i - 1], y), vec2(xs[i], y), area)
    }

    row_ends.push(covered(strokes))
  }

  if strokes.is_empty() {
    none
  } else {
    Fill { strokes: Frozen.of(strokes), row_ends: Frozen.of(row_ends) }
  }
}

fn plain_crossings(outline: [Point], y: F64) -> List<F64> {
  var xs = List<F64>()
  for i, corner in outline {
    (a, b) = (corner.to_f64(), outline[(i + 1) % outline.size].to_f64())
    if min(a.y, b.y) <= y < max(a.y, b.y) { xs.push(a.x + (b.x - a.x) * (y - a.y) / (b.y - a.y)) }
  }

  xs
}

fn plain_places(fill: Fill, count: Size) -> List<Point> {
  (strokes, row_ends) = (fill.strokes.value, fill.row_ends.value)
  share = covered(strokes) / F64(count)
  List.filled_by(count, i => {
    row = row_ends[..row_ends.size - 1].partition_point(end => end < (F64(i) + 0.5) * share)
    start = if row == 0 { 0.0 } else { row_ends[row - 1] }
    along = ((F64(i) + 0.5) * golden_fraction).floor_mod(1.0)
    amount = start + along * (row_ends[row] - start)
    stroke = strokes[strokes[..strokes.size - 1].partition_point(each => each.end < amount)]
    stroke.from.mix(stroke.to, (amount - stroke.start) / (stroke.end - stroke.start)).to_f32()
  })
}

type Outlines = List<List<(u8, u8)>> where it.size <= 4

test "a fill and its places are exactly the plain version's" (drawn: Outlines, count: u16) {
  outlines = drawn.map(path => path.map(((x, y)) => Point { x: F32(x) / 7.0, y: F32(y) - 99.0 }))
  expect Fill.of(outlines) == plain_fill(outlines)
  if Fill.of(outlines) is some(fill) {
    expect fill.places(count % 3000) == plain_places(fill, count % 3000)
  }
}

test "the box around a fill is its outline's, to within a row" {
  corners = [Point { x: 10.0, y: 90.0 }, Point { x: 40.0, y: -10.0 }, Point { x: 70.0, y: 50.0 }]
  (low, high) = (try Fill.of([corners])).box()
  expect (low - vec2(10.0, -10.0)).length() < 0.1 and (high - vec2(70.0, 90.0)).length() < 0.1
}

test "a comb, which has many strokes in each row, has the plain version's places" {
  teeth = List.filled_by(60, i => Point { x: 10.0 * F32(i), y: F32(i % 2) * (300.0 + F32(i)) })
  fill = try Fill.of([teeth])
  expect plain_fill([teeth]) == fill
  expect fill.places(10_000) == plain_places(fill, 10_000)
}
