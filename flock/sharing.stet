// Shares out a shape's places among the birds.
//
// Both are sorted along the places' longer side and cut in half, again and again, until each bird
// is left with one place. The sorts are stable, so two of them settle every tie, and after a third
// a part's order along each axis is known for good. flock/halving.stet takes it from there.

import parallel
import sorted/numbers
import ./flight { Bird }
import ./halving
import ./stage { Point }

// A smaller part isn't worth handing to another core.
const least_for_two_cores = 1000

// The indexes of a bird and of a place.
data Pair { bird: u32, place: u32 }

// Returns the places in the order of the birds that get them, one each.
//
// Birds on the left get places on the left, and likewise from top to bottom. So the flock flows
// into the shape with few paths crossing, and birds keep their part of a shape that moves or grows.
pub fn share_out(places: [Point], birds: [Bird]) -> List<Point> {
  require places.size == birds.size
  claim result.size == birds.size

  var pairs = List.filled_by(birds.size, i => Pair { bird: u32(i), place: u32(i) })
  line_up(edit pairs, none, 0, places, birds)

  var shared = List.filled(birds.size, Point.zero())
  for pair in pairs { shared[pair.bird] = places[pair.place] }
  shared
}

// Puts each bird beside its place. Both have been sorted `sorts` times, last along `sorted_axis`.
fn line_up(edit pairs: [Pair], sorted_axis: Int?, sorts: Int, places: [Point], birds: [Bird]) {
  decreases pairs.size

  if pairs.size < 2 { return }

  axis = longer_side(pairs, places)
  if axis != sorted_axis {
    var (bird_order, place_order) = orders_along(axis, pairs, places, birds)
    if sorts == 2 {
      spots = pairs.map(pair => places[pair.place])
      place_order = halving.match_up(bird_order, place_order, axis, spots)
      for edit place in place_order { place = pairs[place].place }
      for i, edit pair in pairs { pair.place = place_order[i] }
      return
    }

    for edit bird in bird_order { bird = pairs[bird].bird }
    for edit place in place_order { place = pairs[place].place }
    for i, edit pair in pairs { pair = Pair { bird: bird_order[i], place: place_order[i] } }
  }

  (half, sorts_now) = (pairs.size / 2, sorts + Int(axis != sorted_axis))
  if pairs.size >= least_for_two_cores {
    // allow(may-not-terminate): each part is half of the pairs.
    parallel.parts(edit pairs, [0, half, pairs.size], (_, edit part) => {
      line_up(edit part, axis, sorts_now, places, birds)
    })
  } else {
    line_up(edit pairs[..half], axis, sorts_now, places, birds)
    line_up(edit pairs[half..], axis, sorts_now, places, birds)
  }
}

fn longer_side(pairs: [Pair], places: [Point]) -> Int {
  var low = places[pairs[0].place], high = places[pairs[0].place]
  for pair in pairs {
    Point { x, y } = places[pair.place]
    low = Point { x: if low.x < x { low.x } else { x }, y: if low.y < y { low.y } else { y } }
    high = Point { x: if high.x > x { high.x } else { x }, y: if high.y > y { high.y } else { y } }
  }

  (high - low).dominant_axis()
}

// Returns the indexes of the pairs, once in the order of their birds and once of their places.
fn orders_along(
  axis: Int,
  pairs: [Pair],
  places: [Point],
  birds: [Bird],
) -> (List<u32>, List<u32>) {
  if pairs.size < least_for_two_cores {
    return (
      order_of(pairs.map(pair => birds[pair.bird].position.component(axis))),
      order_of(pairs.map(pair => places[pair.place].component(axis))),
    )
  }

  parallel.both_complete(
    () => order_of(pairs.map(pair => birds[pair.bird].position.component(axis))),
    () => order_of(pairs.map(pair => places[pair.place].component(axis))),
  )
}

// Returns the indexes in the order that a stable sort would put the values in.
fn order_of(values: [F32]) -> List<u32> {
  // Adding zero makes -0 tie with 0.
  var keys =
    List.filled_by(values.size, i => (u64((values[i] + 0.0).ordered_bits()) << 32) | u32(i))
  if not keys.is_sorted() { numbers.sort_u64s(edit keys) }
  keys.map(key => u32.wrap(key))
}
