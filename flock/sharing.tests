import random
import ./shapes { Shape }
import /tests/plain_places { plain_share_out }

fn point(x: Int, y: Int) -> Point { Point { x: F32(x), y: F32(y) } }

fn places_for(places: [Point], positions: [Point]) -> List<Point> {
  share_out(places, positions).map(number => places[number])
}

test "every place is given out once, even where birds or places tie" (
  items: List<(u8, u8, u8, u8)>,
) {
  places = items.map(item => point(item.0 % 8, item.1 % 8))
  shared = places_for(places, items.map(item => point(item.2 % 8, item.3 % 8)))
  expect shared.sorted_by(place => (place.x, place.y))
    == places.sorted_by(place => (place.x, place.y))
}

test "birds keep their places in a shape that moves and grows" {
  positions = List.filled_by(100, i => point(i * 37 % 101, i * i * i % 101))
  moved = positions.map(position => position * 3.0 + point(500, -40))
  expect places_for(moved.reversed(), positions) == moved
}

fn expect_plain_sharing(places: [Point], positions: [Point]) {
  expect places_for(places, positions) == plain_share_out(places, positions)
}

// Few columns or rows make many ties, and a long shape is cut along one axis many times.
fn scatter(count: Size, edit rng: random.Rng) -> List<Point> {
  spans = List.filled_by(2, _ => rng.choice([1, 3, 40, 40, 100_000]) else 1)
  List.filled_by(count, _ => {
    point(rng.below(spans[0]), rng.below(spans[1])) * if rng.chance(0.1) { -1.0 } else { 1.0 }
  })
}

test "each bird gets the place that the plain version gives it" (seed: Int, count: u16) {
  var rng = random.new(seed)
  size = count % (rng.choice([10, 300, 1500]) else 1)
  expect_plain_sharing(scatter(size, edit rng), scatter(size, edit rng))
}

test "ten thousand birds get the plain version's places in a disc" {
  disc = Shape.filled([Shape.circle_path(point(960, 540), 375.0)])
  positions = List.filled_by(10_000, i => point(i * 37 % 1901, i * i * i % 1069))
  expect_plain_sharing(disc.places(10_000), positions)
}
