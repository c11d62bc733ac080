fn point(x: Int, y: Int) -> Point { Point { x: F32(x), y: F32(y) } }
fn resting_at(position: Point) -> Bird { Bird { position, velocity: Point.zero() } }

test "every place is given out once, even where birds or places tie" (
  items: List<(u8, u8, u8, u8)>,
) {
  places = items.map(item => point(item.0 % 8, item.1 % 8))
  shared = share_out(places, items.map(item => resting_at(point(item.2 % 8, item.3 % 8))))
  expect shared.sorted_by(place => (place.x, place.y))
    == places.sorted_by(place => (place.x, place.y))
}

test "birds keep their places in a shape that moves and grows" {
  positions = List.filled_by(100, i => point(i * 37 % 101, i * i * i % 101))
  moved = positions.map(position => position * 3.0 + point(500, -40))
  expect share_out(moved.reversed(), positions.map(resting_at)) == moved
}
