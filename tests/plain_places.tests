// The plain version's sharing out of places. It sorts both lists afresh for every cut. Of the
// package's code it only calls `Shape.places`, which tests/shapes.tests checks.

import starlings { Flock, Point, Shape }

type Seeker { number: Size, position: Point }

// Returns each bird's place, after a step with this shape. Birds go along with the places that they
// have, unless one of those jumps.
pub fn plain_places(flock: Flock, shape: Shape?) -> List<Point> {
  cued = shape else return []
  places = cued.places(flock.birds.size).map(place => Point {
    x: place.x.clamp(0.0, flock.settings.width),
    y: place.y.clamp(0.0, flock.settings.height),
  })

  if flock.places.is_empty() {
    return plain_share_out(places, flock.birds.map(bird => bird.position))
  }

  kept = flock.place_numbers.map(number => places[number])
  side = F64(min(flock.settings.width, flock.settings.height))
  for i, place in kept {
    if (place.to_f64() - flock.places[i].to_f64()).length() > side / 50.0 {
      return plain_share_out(places, flock.places)
    }
  }

  kept
}

pub fn in_order(points: [Point]) -> List<Point> { points.sorted_by(each => (each.x, each.y)) }

pub fn plain_share_out(take places: List<Point>, positions: [Point]) -> List<Point> {
  var seekers = List.filled_by(positions.size, i => Seeker { number: i, position: positions[i] })
  line_up(edit seekers, edit places)
  var shared = List.filled(positions.size, Point.zero())
  for i, seeker in seekers { shared[seeker.number] = places[i] }
  shared
}

fn line_up(edit seekers: [Seeker], edit places: [Point]) {
  if places.size < 2 { return }

  var low = places[0], high = places[0]
  for place in places { (low, high) = (low.min(place), high.max(place)) }
  axis = (high - low).dominant_axis()
  seekers.sort_by(seeker => seeker.position.component(axis))
  places.sort_by(place => place.component(axis))

  half = places.size / 2
  line_up(edit seekers[..half], edit places[..half])
  line_up(edit seekers[half..], edit places[half..])
}
