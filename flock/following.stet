// Keeps each bird with its own part of a shape, as that moves or gives way to another.

import ./flight { Bird }
import ./orders { is_an_order }
import ./sharing { share_out }
import ./stage { Point, Settings }

// A place that moves further than this share of the backdrop's shorter side in a step has jumped.
const longest_glide = 0.02

// Gives each bird one of the `cued` places. `places` has each bird's, and `numbers` its index among
// the shape's. Both are empty if the last step had no shape.
//
// Where the birds are only matters as they first gather. After that, a flutter or a detour would
// reorder them in every frame, and some would be sent back and forth across the shape for good.
pub fn follow(
  cued: [Point],
  birds: [Bird],
  settings: Settings,
  edit places: List<Point>,
  edit numbers: List<u32>,
) {
  require cued.size == birds.size <= u32.max_value()
  proved require places.is_empty() or places.size == birds.size
  proved require numbers.size == places.size and is_an_order(numbers)
  claim places.size == birds.size and numbers.size == birds.size and is_an_order(numbers)
  claim every i, number in numbers { identical(places[i], cued[number]) }
  claim is_permutation(places, cued)

  if places.is_empty() {
    numbers = share_out(cued, birds.map(bird => bird.position))
  } else if any_jumps(cued, places, numbers, settings) {
    numbers = share_out(cued, places)
  }

  places = numbers.map(number => cued[number])
  proof orders.reordering(places, cued, numbers)
}

fn any_jumps(cued: [Point], places: [Point], numbers: [u32], settings: Settings) -> Bool {
  proved require numbers.size == places.size and every number in numbers { number < cued.size }

  most = longest_glide * F64(settings.shorter_side())
  any i, number in numbers {
    (cued[number].to_f64() - places[i].to_f64()).length_squared() > most * most
  }
}
