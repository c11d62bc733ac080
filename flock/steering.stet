// Decides the velocity that each bird wants.
//
// An urge is a change of velocity in a second. Here velocities are fractions of the speed limit, so
// a flock moves the same way in any unit of length.

import math { tau }
import ./flight { Bird }
import ./routes { Course }
import ./stage { Point, Settings }

// Turns of this angle spread directions evenly around a circle, however many there are.
const golden_angle = 2.399_963_229_728_653

const cruising_speed: F32 = 0.7

// Birds swirl around a dancer who is within this many berths.
const swirl_range: F32 = 3.0

// What keeps the flock changing shape, for one frame. Its cycles are out of step with each other.
pub type Weather {
  roost: Point,   // A wandering point that the flock is drawn to.
  ripple: Point,  // A wave of turns, in radians for each unit along x and along y.
  ripple_phase: F32,
  whim_turn: Point,  // The cosine and sine of the angle that every whim has turned through.
}

pub fn Weather.new(seconds: F64, settings: Settings) -> Weather {
  roost = Point {
    x: F32(0.5 + 0.3 * (0.47 * seconds).sin()),
    y: F32(0.5 + 0.2 * (0.83 * seconds).sin()),
  }

  Weather {
    roost: roost * settings.size(),
    ripple: direction(0.31 * seconds) * 9.0 / settings.size(),
    ripple_phase: F32((1.3 * seconds).floor_mod(tau)),
    whim_turn: direction(4.0 * seconds),
  }
}

// Returns a direction that's different for each bird. It parts birds that have the same position
// and velocity, which every other urge would treat alike forever.
pub fn whim_of(bird_number: Int) -> Point { direction(F64(bird_number) * golden_angle) }

fn direction(angle: F64) -> Point { Point { x: F32(angle.cos()), y: F32(angle.sin()) } }

// Returns the velocity that the bird wants for this frame, which may be over the limit. It has a
// course only while the flock is gathering into a shape.
pub fn steer(
  bird: Bird,
  flocking: Point,
  whim: Point,
  course: Course?,
  dancers: [Point],
  weather: Weather,
  settings: Settings,
) -> Point {
  velocity = bird.velocity / settings.speed_limit
  whim_now = whim.rotate(weather.whim_turn)
  var urge = flocking, freedom = F32(1)
  if course is some(to_place) {
    // A bird flies in with the flock, and ignores it as it nears its place, or the shape would
    // blur.
    far = to_place.ahead.length() / (0.25 * settings.shorter_side())
    freedom = min(far * far, 1.0)
    urge = pressing_on(urge * freedom, to_place, settings)
      + settling(to_place.ahead, velocity, whim_now, settings)
  } else {
    urge += roaming(bird.position, velocity, weather, settings)
      + shunning_edges(bird.position, settings)
      + whim_now * 0.5
  }

  // A way already leads around the dancers, and a swirl or a push could hold a bird back from it.
  if not (course?.has_way else false) {
    urge += swirling(bird.position, velocity, whim_now, freedom, dancers, settings)
  }

  (velocity + urge / settings.frames_per_second) * settings.speed_limit
}

// Keeps a bird at its cruising speed, near the roost, and weaving as the ripple passes.
fn roaming(position: Point, velocity: Point, weather: Weather, settings: Settings) -> Point {
  speed = velocity.length()
  cruise = velocity * (2.0 * (cruising_speed - speed) / (speed + 0.1))
  homing = (weather.roost - position) / settings.size() * 1.5
  weave =
    velocity.perpendicular() * (1.2 * (position.dot(weather.ripple) - weather.ripple_phase).sin())
  cruise + homing + weave
}

// Brings a bird to its place, slowing as it arrives, and then keeps it fluttering in a tiny circle.
fn settling(to_place: Point, velocity: Point, whim: Point, settings: Settings) -> Point {
  flutter = whim * (0.004 * settings.shorter_side())
  approach = (to_place + flutter) * (3.0 / settings.speed_limit)
  (approach / max(approach.length(), 1.0) - velocity) * 10.0
}

// Keeps flocking from holding a bird back by more than 80% of `settling`'s pull. Otherwise a strong
// separation could shut out a latecomer, or one that has to pass the birds that wait on a rim. On a
// way around a berth it's 20%, since the bird may have to outfly dancers at half the speed limit.
fn pressing_on(urge: Point, course: Course, settings: Settings) -> Point {
  forward = course.ahead.normalize_or_zero()
  share: F32 = if course.is_bent { 0.2 } else { 0.8 }
  pull = min(course.ahead.length() * (3.0 / settings.speed_limit), 1.0) * 10.0
  urge - forward * min(urge.dot(forward) + share * pull, 0.0)
}

// Pushes inward from a margin along each edge, and harder toward the edge itself.
fn shunning_edges(position: Point, settings: Settings) -> Point {
  margin = 0.2 * settings.shorter_side()
  near = (-position / margin + 1.0).max(Point.zero())
  far = ((position - settings.size()) / margin + 1.0).max(Point.zero())
  (near * near - far * far) * 5.0
}

// Sweeps a bird around the dancers who are near, and drives it out if it nears a berth. The less
// freedom it has to leave its place, the less it's swept.
fn swirling(
  position: Point,
  velocity: Point,
  whim: Point,
  freedom: F32,
  dancers: [Point],
  settings: Settings,
) -> Point {
  var urge = Point.zero(), crowding = F32(0)
  for dancer in dancers {
    // For a dancer who's very far away this overflows to infinity, which is still out of range.
    offset = (position - dancer) / settings.berth
    if offset.length_squared() >= swirl_range * swirl_range { continue }

    // A bird that's right on the dancer has no way out but its whim.
    distance = offset.length()
    outward = (offset + whim * (0.01 * max(1.0 - distance, 0.0))) / (distance + 0.01)
    around = outward.perpendicular()

    // This is 1 in the berth, and fades to 0 at the end of the range.
    closeness = min((swirl_range - distance) / (swirl_range - 1.0), 1.0)
    circling = around * (0.85 - velocity.dot(around))
    braking = outward * -velocity.dot(outward)
    retreat = clear_of_edges(outward, position, settings) * (2.0 * max(1.6 - distance, 0.0))
    urge += circling * (4.0 * closeness * freedom)
      + (braking + retreat) * (12.0 * closeness * closeness)
    crowding += closeness * closeness
  }

  // A huddle acts as one dancer, since a stronger urge would overshoot within a frame.
  urge / max(crowding, 1.0)
}

// Fades out the part of a push that's toward a nearby edge. Otherwise a dancer could pin birds in a
// corner, where the only way out leads past the dancer.
fn clear_of_edges(push: Point, position: Point, settings: Settings) -> Point {
  room = Point {
    x: if push.x < 0.0 { position.x } else { settings.width - position.x },
    y: if push.y < 0.0 { position.y } else { settings.height - position.y },
  }

  push * room.map(length => min(length / settings.berth, 1.0))
}
