import starlings { Point, Shape }
import ./checks { closest_pair, distance, point, rectangle }

test "places are spread evenly along lines, and not across the gap between them" {
  corner: List<Point> = [point(0.0, 0.0), point(4.0, 0.0), point(4.0, 0.0), point(4.0, 2.0)]
  dash: List<Point> = [point(10.0, 10.0), point(12.0, 10.0)]
  places = Shape.lines([corner, [], dash]).places(4)
  expect places == [point(1.0, 0.0), point(3.0, 0.0), point(4.0, 1.0), point(11.0, 10.0)]
}

test "a circle's path makes a ring or a disc" {
  center = point(500.0, 400.0)
  path = Shape.circle_path(center, 100.0)
  ring = Shape.lines([path]).places(100)
  expect ring.all(place => distance(place, center).is_near(100.0, 0.05))
  expect closest_pair(ring) > 6.2

  disc = Shape.filled([path]).places(400)
  expect disc.all(place => distance(place, center) <= 100.0)
  expect 95 <= disc.count(place => distance(place, center) < 50.0) <= 105
}

test "a fill is even, and leaves holes empty" {
  frame = Shape.filled([rectangle(0.0, 0.0, 300.0, 300.0), rectangle(100.0, 100.0, 100.0, 100.0)])
  places = frame.places(800)
  (column, row) = (each(0..3), each(0..3))
  count = places.count(place => (place / 100.0).map(x => x.floor()) == point(F32(column), F32(row)))
  expect if column == 1 and row == 1 { count == 0 } else { 96 <= count <= 104 }

  // A square grid would have them 10 apart, and random places would have a pair within about 0.3.
  // The pattern starts anew where the rows' width jumps, so pairs across those lines may be closer.
  band = places.filter(place => (place.y / 100.0).floor() == F32(row))
  expect closest_pair(band) > 5.0 and closest_pair(places) > 1.0
}

fn count_in_square(places: [Point], low: F32, high: F32) -> Int {
  places.count(place => low <= place.x <= high and low <= place.y <= high)
}

test "where two outlines of a fill overlap, there's a hole" {
  squares = [F32(100), 200.0].map(corner => rectangle(corner, corner, 200.0, 200.0))
  places = Shape.filled(squares).places(600)
  expect count_in_square(places, 200.0, 300.0) == 0
  expect 295 <= count_in_square(places, 100.0, 300.0) <= 305
  expect 295 <= count_in_square(places, 200.0, 400.0) <= 305
}

test "thin parts of a fill get their share, however far apart they are" {
  bars = Shape.filled([rectangle(0.0, 0.0, 300.0, 0.125), rectangle(0.0, 5000.0, 100.0, 0.125)])
  expect bars.places(100).count(place => place.y < 1.0) == 75
}

// Counts the sides that a ray to the right crosses.
fn is_inside(place: Point, outline: [Point]) -> Bool {
  var inside = false
  for i, corner in outline {
    (a, b) = ((corner - place).to_f64(), (outline[(i + 1) % outline.size] - place).to_f64())
    if (a.y > 0.0) != (b.y > 0.0) and a.cross(b) / (b.y - a.y) > 0.0 { inside = not inside }
  }

  inside
}

type Corners = List<(u8, u8)> where it.size <= 12

test "any outline's places are inside it, even if it crosses itself" (corners: Corners, count: u8) {
  outline = corners.map(((x, y)) => point(F32(x), F32(y)))
  shape = Shape.filled([outline]) catch :nothing_to_cover {
    for x in 0..256 by 5 {
      for y in 0..256 by 5 {
        expect not is_inside(point(F32(x) + 0.317, F32(y) + 0.713), outline)
      }
    }

    return
  }

  // A place on the very edge may be rounded to just outside it.
  nudges = [
    point(0.0, 0.0),
    point(1e-4, 0.0),
    point(-1e-4, 0.0),
    point(0.0, 1e-4),
    point(0.0, -1e-4),
  ]
  places = shape.places(count)
  expect places.size == count
  expect places.all(place => nudges.any(nudge => is_inside(place + nudge, outline)))
}

test "the largest coordinates give finite places" {
  far = F32.max_value()
  path: List<Point> = [point(-far, -far), point(far, -far), point(far, far), point(0.0, 1e-40)]
  shape = each(Shape.lines([path]), Shape.filled([path]))
  expect shape.places(50).all(place => place.is_finite())
}

test "a shape with nothing to cover is refused" {
  dot = point(3.0, 3.0)
  expect Shape.lines([]) fails :nothing_to_cover
  expect Shape.lines([[dot], [dot, dot]]) fails :nothing_to_cover
  expect Shape.filled([[]]) fails :nothing_to_cover
  expect Shape.filled([[dot, point(9.0, 3.0), point(5.0, 3.0)]]) fails :nothing_to_cover
  expect Shape.filled([[point(0.1, 0.3), point(977.7, 313.1)]]) fails :nothing_to_cover
  expect Shape.filled([
    [point(0.0, 0.0), point(1.0, 17.0), point(3.0, 51.0)],
  ]) fails :nothing_to_cover
}

test "a shape with a point that isn't finite is refused" {
  square = rectangle(0.0, 0.0, 9.0, 9.0)
  broken = square + [point(1.0, each(F32.nan(), F32.infinity()))]
  expect Shape.lines([square, broken]) fails :point_not_finite(1, 4)
  expect Shape.filled([square, broken]) fails :point_not_finite(1, 4)
}
