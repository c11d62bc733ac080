// Compares drawings with a plain version, which searches for each place.

fn plain_places(drawing: Drawing, count: Size) -> List<Point> {
  (strokes, path_ends) = (drawing.strokes.value, drawing.measure.path_ends.value)
  share = covered(strokes) / F64(count)
  List.filled_by(count, i => {
    end = path_ends.first_where(end => end >= (F64(i) + deciding_point) * share)
    amount = min((F64(i) + 0.5) * share, end else panic("every place is on a path"))
    stroke = strokes[strokes[..strokes.size - 1].partition_point(each => each.end < amount)]
    stroke.from.mix(stroke.to, (amount - stroke.start) / (stroke.end - stroke.start)).to_f32()
  })
}

type Paths = List<List<(u8, u8)>> where it.size <= 4

test "a drawing's places are exactly the plain version's" (drawn: Paths, count: u16) {
  paths = drawn.map(path => path.map(((x, y)) => Point { x: F32(x) / 7.0, y: F32(y) - 99.0 }))
  drawing = Drawing.of(paths) else return
  expect drawing.places(count % 3000, drawing.measure) == plain_places(drawing, count % 3000)
}

fn at(x: F32, y: F32) -> Point { Point { x, y } }

// Two level lines, with a length of 300 between them.
fn two_lines(first: F32) -> Drawing {
  paths: List<List<Point>> = [
    [at(0.0, 0.0), at(first, 0.0)],
    [at(0.0, 9.0), at(300.0 - first, 9.0)],
  ]
  Drawing.of(paths) else panic("the lines have a length")
}

// The middle of the second share is at 150, and its deciding point is just before that.
test "a place stays on the path that its measure chooses, even if its middle is off that path" {
  (short, long) = (two_lines(149.0), two_lines(151.0))
  expect short.places(3, short.measure) == [at(50.0, 0.0), at(1.0, 9.0), at(101.0, 9.0)]
  expect short.places(3, long.measure) == [at(50.0, 0.0), at(149.0, 0.0), at(101.0, 9.0)]

  places = long.places(3, short.measure)
  expect places[0] == at(50.0, 0.0) and places[2] == at(99.0, 9.0)
  expect (places[1] - at(0.0, 9.0)).length() < 1e-9
}
