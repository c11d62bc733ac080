// Limits how fast a bird on cue closes in on each berth, so that it glides along a rim and doesn't
// hit it. Unlike a push, this lets it come as near as its way or its place needs.

import ./berths { Berths, Vec }
import ./stage { Point }

// In a second, a bird may cover this many times its distance from a berth. That's half of the
// distance in the longest frame.
const closing_rate = 10.0

// Returns the velocity that's nearest to the wanted one, and within every berth's limit. Meeting
// one limit at a time wouldn't do, since in a narrow gap each would turn the bird into the other
// berth, where it would hover for good.
pub fn ease_off(position: Point, wanted: Point, berths: Berths) -> Point {
  here = position.to_f64()
  var velocity = wanted.to_f64()
  for i, dancer in berths.dancers {
    (inward, allowed) = limit_toward(dancer, here, berths)
    if velocity.dot(inward) <= allowed { continue }

    // The answer so far is right at this limit, as far along it as the earlier ones let it slide.
    along = inward.perpendicular()
    var slide = wanted.to_f64().dot(along)
    for earlier in berths.dancers[..i] {
      (other_inward, other_allowed) = limit_toward(earlier, here, berths)
      (slope, room) = (along.dot(other_inward), other_allowed - allowed * inward.dot(other_inward))

      // Parallel limits never cross, though rounding can make them seem to.
      if slide * slope > room and slope.abs() > 1e-9 { slide = room / slope }
    }

    velocity = inward * allowed + along * slide
  }

  velocity.to_f32()
}

// Returns the direction to the dancer, and the most speed that a bird may have in that direction.
fn limit_toward(dancer: Vec, here: Vec, berths: Berths) -> (Vec, F64) {
  clearance = max((dancer - here).length() - berths.bend_radius(), 0.0)
  ((dancer - here).normalize_or_zero(), closing_rate * clearance)
}
