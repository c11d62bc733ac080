// Shares out a shape's places among the birds.
//
// Both are sorted along the places' longer side and cut in half, again and again, until each bird
// is left with one place. The sorts are stable, so two of them settle every tie, and after a third
// a part's order along each axis is known for good. flock/halving.stet takes it from there.

part proofs/sharing

import parallel
import sorted/numbers
import ./halving { Axis }
import ./orders { is_an_order }
import ./stage { Point }

// A smaller part isn't worth handing to another core.
const least_for_two_cores = 1000

// The indexes of a bird and of a place.
data Pair { bird: u32, place: u32 }

// Takes a point for each bird, and returns the index of each one's place.
//
// Birds on the left get places on the left, and likewise from top to bottom. So the flock flows
// into the shape with few paths crossing.
pub fn share_out(places: [Point], birds: [Point]) -> List<u32> {
  require places.size == birds.size <= u32.max_value()
  claim result.size == birds.size and is_an_order(result)

  var pairs = List.filled_by(birds.size, i => Pair { bird: u32(i), place: u32(i) })
  line_up(edit pairs, none, 0, places, birds)
  prove is_an_order(birds_of(pairs)) and is_an_order(places_of(pairs))

  var shared = List.filled(birds.size, u32(0))
  for pair in pairs { shared[pair.bird] = pair.place }

  proof orders.reordering(places_of(pairs), shared, birds_of(pairs))
  proof orders.same_numbers(places_of(pairs), shared)
  shared
}

fn are_among(pairs: [Pair], places: [Point], birds: [Point]) -> Bool {
  pairs.size <= u32.max_value()
    and pairs.all(pair => pair.bird < birds.size and pair.place < places.size)
}

// Puts each bird beside its place. Both have been sorted `sorts` times, last along `sorted_axis`.
fn line_up(edit pairs: [Pair], sorted_axis: Axis?, sorts: Int, places: [Point], birds: [Point]) {
  // The prover can't follow a recursion through a closure to a `proved require`, so this is tested
  // as well as proved.
  require 0 <= sorts <= 2, are_among(pairs, places, birds)
  claim is_reshuffled(pairs, old pairs)
  decreases 2 * pairs.size + 1

  if pairs.size < 2 { return }

  axis = longer_side(pairs, places)
  if axis != sorted_axis {
    (bird_order, place_order) = orders_along(axis, pairs, places, birds)
    if sorts == 2 {
      spots = pairs.map(pair => places[pair.place])
      reorder_places(edit pairs, halving.match_up(bird_order, place_order, axis, spots))
      return
    }

    reorder_birds(edit pairs, bird_order)
    reorder_places(edit pairs, place_order)
  }

  (half, sorts_now) = (pairs.size / 2, sorts + Int(axis != sorted_axis))
  spec sorted = pairs

  // allow(deep-input): each part is half of the pairs, so this goes 32 levels deep at most.
  line_up_both(edit pairs[..half], edit pairs[half..], axis, sorts_now, places, birds)
  proof reshuffling_halves(pairs, sorted, old pairs, half)
}

fn line_up_both(
  edit low: [Pair],
  edit high: [Pair],
  axis: Axis,
  sorts: Int,
  places: [Point],
  birds: [Point],
) {
  require low.size > 0, high.size > 0, 0 <= sorts <= 2
  require are_among(low, places, birds), are_among(high, places, birds)
  claim is_reshuffled(low, old low) and is_reshuffled(high, old high)
  decreases 2 * (low.size + high.size)

  if low.size + high.size >= least_for_two_cores {
    _ = parallel.both_complete(
      () => line_up(edit low, axis, sorts, places, birds),
      () => line_up(edit high, axis, sorts, places, birds),
    )
  } else {
    line_up(edit low, axis, sorts, places, birds)
    line_up(edit high, axis, sorts, places, birds)
  }
}

// Gives the ith pair the bird of the pair whose index is `order[i]`.
inline fn reorder_birds(edit pairs: [Pair], take order: List<u32>) {
  proved require order.size == pairs.size and is_an_order(order)
  claim is_permutation(birds_of(pairs), birds_of(old pairs))
    and places_of(pairs) == places_of(old pairs)

  for edit bird in order { bird = pairs[bird].bird }
  for i, edit pair in pairs { pair.bird = order[i] }
  proof orders.reordering(birds_of(pairs), birds_of(old pairs), old order)
}

inline fn reorder_places(edit pairs: [Pair], take order: List<u32>) {
  proved require order.size == pairs.size and is_an_order(order)
  claim is_permutation(places_of(pairs), places_of(old pairs))
    and birds_of(pairs) == birds_of(old pairs)

  for edit place in order { place = pairs[place].place }
  for i, edit pair in pairs { pair.place = order[i] }
  proof orders.reordering(places_of(pairs), places_of(old pairs), old order)
}

fn longer_side(pairs: [Pair], places: [Point]) -> Axis {
  proved require pairs.size > 0 and every pair in pairs { pair.place < places.size }

  var low = places[pairs[0].place], high = places[pairs[0].place]
  for pair in pairs {
    Point { x, y } = places[pair.place]
    low = Point { x: if low.x < x { low.x } else { x }, y: if low.y < y { low.y } else { y } }
    high = Point { x: if high.x > x { high.x } else { x }, y: if high.y > y { high.y } else { y } }
  }

  (high - low).dominant_axis()
}

// Returns the indexes of the pairs, once in the order of their birds and once of their places.
fn orders_along(
  axis: Axis,
  pairs: [Pair],
  places: [Point],
  birds: [Point],
) -> (List<u32>, List<u32>) {
  proved require are_among(pairs, places, birds)
  claim result.0.size == pairs.size and is_an_order(result.0)
  claim result.1.size == pairs.size and is_an_order(result.1)

  if pairs.size < least_for_two_cores {
    return (
      order_of(pairs.map(pair => birds[pair.bird].component(axis))),
      order_of(pairs.map(pair => places[pair.place].component(axis))),
    )
  }

  parallel.both_complete(
    () => order_of(pairs.map(pair => birds[pair.bird].component(axis))),
    () => order_of(pairs.map(pair => places[pair.place].component(axis))),
  )
}

// Returns the indexes in the order that a stable sort would put the values in.
fn order_of(values: [F32]) -> List<u32> {
  require values.size <= u32.max_value()
  claim result.size == values.size and is_an_order(result)

  var keys = List.filled_by(values.size, i => key_of(values[i], u32(i)))
  spec unsorted = keys
  prove is_an_order(unsorted.map(key => u32.wrap(key)))
  if not keys.is_sorted() { numbers.sort_u64s(edit keys) }
  proof permutation_map(keys, unsorted, key => u32.wrap(key))
  proof orders.same_numbers(keys.map(key => u32.wrap(key)), unsorted.map(key => u32.wrap(key)))
  keys.map(key => u32.wrap(key))
}

inline fn key_of(value: F32, index: u32) -> u64 {
  claim u32.wrap(result) == index

  // Adding zero makes -0 tie with 0.
  (u64((value + 0.0).ordered_bits()) << 32) | index
}
