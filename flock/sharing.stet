// Shares out a shape's places among the birds.

import ./flight { Bird }
import ./stage { Point }

type Seeker { number: Size, position: Point }

// Returns the places in the order of the birds that get them, one each.
//
// Birds on the left get places on the left, and likewise from top to bottom. So the flock flows
// into the shape with few paths crossing, and birds keep their part of a shape that moves or grows.
pub fn share_out(take places: List<Point>, birds: [Bird]) -> List<Point> {
  require places.size == birds.size

  var seekers = List.filled_by(birds.size, i => Seeker { number: i, position: birds[i].position })
  line_up(edit seekers, edit places)

  var shared = List.filled(birds.size, Point.zero())
  for i, seeker in seekers { shared[seeker.number] = places[i] }
  shared
}

// Puts both lists in an order where each seeker is beside its place, by cutting both in half across
// the places' longer side, again and again.
fn line_up(edit seekers: [Seeker], edit places: [Point]) {
  require seekers.size == places.size
  decreases places.size

  if places.size < 2 { return }

  var low = places[0], high = places[0]
  for place in places { (low, high) = (low.min(place), high.max(place)) }
  axis = (high - low).dominant_axis()
  seekers.sort_by(seeker => seeker.position.component(axis))
  places.sort_by(place => place.component(axis))

  half = places.size / 2
  line_up(edit seekers[..half], edit places[..half])
  line_up(edit seekers[half..], edit places[half..])
}
