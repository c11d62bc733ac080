// Decides the velocity that each bird wants, for a row of birds at once.
//
// An urge is a change of velocity in a second. Here velocities are fractions of the speed limit, so
// a flock moves the same way in any unit of length.

import math { tau }
import ./flight { Birds }
import ./rows { Mask, Points, Row, all_lanes, lanes }
import ./spots { Bounds, Spots }
import ./stage { Point, Settings }

// Steps of this much of a turn spread directions evenly around a circle, however many there are.
const golden_turn = 0.381_966_011_250_105_15

const cruising_speed: F32 = 0.7

// A bird on cue wants to cover its distance from its place this many times in a second, up to the
// speed limit. It makes up the difference from that velocity at the settling rate.
const approach_rate: F32 = 3.0
const settling_rate: F32 = 10.0

// The most that flocking may be, as a share of a place's pull. Birds only arrive if it's under 1.
// Otherwise a strong separation could shut out a latecomer, or keep fast birds circling.
const most_flocking: F32 = 0.8

// The most of that pull that flocking may cancel on a way around a berth, since a bird there may
// have to outfly dancers at half the speed limit.
const most_drag_on_detour: F32 = 0.2

// Birds swirl around a dancer who is within this many berths.
const swirl_range: F32 = 3.0

// Where birds on cue should head, and how far they are from their places. With no way there, it's
// the straight line. `is_bent` has those whose ways go around a berth.
pub data Courses { ahead: Points, has_way: Mask, is_bent: Mask }

// What keeps the flock changing shape, for one frame. Its cycles are out of step with each other.
// Its angles are in whole turns.
pub type Weather {
  roost: Point,   // A wandering point that the flock is drawn to.
  ripple: Point,  // A wave of turns, as its angle for each unit along x and along y.
  ripple_phase: F32,
  whim_turn: F64,  // The angle that every whim has turned through.
}

pub fn Weather.new(seconds: F64, settings: Settings) -> Weather {
  roost = Point {
    x: F32(0.5 + 0.3 * (0.47 * seconds).sin()),
    y: F32(0.5 + 0.2 * (0.83 * seconds).sin()),
  }

  ripple = Point {
    x: F32(9.0 / tau * (0.31 * seconds).cos()),
    y: F32(9.0 / tau * (0.31 * seconds).sin()),
  }

  Weather {
    roost: roost * settings.size(),
    ripple: ripple / settings.size(),
    ripple_phase: F32((1.3 / tau * seconds).floor_mod(1.0)),
    whim_turn: (4.0 / tau * seconds).floor_mod(1.0),
  }
}

// Returns a direction that's different for each bird. It parts birds that have the same position
// and velocity, which every other urge would treat alike forever.
inline fn Weather.whims(self, numbers: [u32; lanes]) -> Points {
  angles = Row.by(k => {
    turns = F64(numbers[k]) * golden_turn + @whim_turn
    F32(turns - turns.round_half_even())
  })

  Points { x: (angles + 0.25).sine_of_turns(), y: angles.sine_of_turns() }
}

// Returns the velocities that the birds want for this frame, which may be over the limit. A row's
// birds are either all in one cue, and have courses, or are all free.
pub simd fn steer(
  birds: Birds,
  numbers: [u32; lanes],
  flocking: Points,
  courses: Courses?,
  dancers: Spots,
  weather: Weather,
  settings: Settings,
) -> Points {
  velocities = birds.velocities * (1.0 / settings.speed_limit)
  whims = weather.whims(numbers)
  var urges = flocking, freedom = Row.all(1.0), has_way: Mask = 0
  if courses is some(to_places) {
    // A bird flies in with the flock, and ignores it as it nears its place, or the shape would
    // blur.
    distances = to_places.ahead.length()
    far = distances * (4.0 / settings.shorter_side())
    freedom = (far * far).at_most(1.0)
    urges = pressing_on(urges.scaled(freedom), to_places, distances, settings)
      + settling(to_places.ahead, velocities, whims, settings)
    has_way = to_places.has_way
  } else {
    urges += roaming(birds.positions, velocities, weather, settings)
      + shunning_edges(birds.positions, settings)
      + whims * 0.5
  }

  // A way already leads around the dancers, and a swirl or a push could hold a bird back from it.
  if has_way != all_lanes {
    swirls = swirling(birds.positions, velocities, whims, freedom, dancers, settings)
    urges = urges.only(has_way, urges + swirls)
  }

  birds.velocities + urges * (settings.speed_limit / settings.frames_per_second)
}

// Keeps a bird at its cruising speed, near the roost, and weaving as the ripple passes.
inline fn roaming(
  positions: Points,
  velocities: Points,
  weather: Weather,
  settings: Settings,
) -> Points {
  speeds = velocities.length()
  cruise = velocities.scaled((Row.all(cruising_speed) - speeds) * 2.0 / (speeds + 0.1))
  homing =
    (Points.all(weather.roost) - positions).stretched(settings.size().map(side => 1.5 / side))
  wave = positions.dot(Points.all(weather.ripple)) - Row.all(weather.ripple_phase)
  cruise + homing + velocities.perpendicular().scaled(wave.sine_of_turns() * 1.2)
}

// Brings a bird to its place, slowing as it arrives, and then keeps it fluttering in a tiny circle.
inline fn settling(ahead: Points, velocities: Points, whims: Points, settings: Settings) -> Points {
  flutter = whims * (0.004 * settings.shorter_side())
  approach = (ahead + flutter) * approach_per_length(settings)
  (approach.scaled(approach.length().at_least(1.0).inverse()) - velocities) * settling_rate
}

// Returns how hard `settling` pulls a bird that's at rest at each distance, apart from its flutter.
inline fn pulls_at(distances: Row, settings: Settings) -> Row {
  (distances * approach_per_length(settings)).at_most(1.0) * settling_rate
}

inline fn approach_per_length(settings: Settings) -> F32 { approach_rate / settings.speed_limit }

// Keeps flocking to its share of each place's pull, both against the course and in any direction.
inline fn pressing_on(
  urges: Points,
  courses: Courses,
  distances: Row,
  settings: Settings,
) -> Points {
  forward = courses.ahead.scaled(distances.inverse().only(distances.above(0.0)))
  shares = Row.all(most_drag_on_detour).only(courses.is_bent, Row.all(most_flocking))
  pulls = pulls_at(distances, settings)
  pressed = urges - forward.scaled((urges.dot(forward) + shares * pulls).at_most(0.0))
  (lengths, most) = (pressed.length(), pulls * most_flocking)
  pressed.scaled((most / lengths).only((lengths - most).above(0.0), Row.all(1.0)))
}

// Pushes inward from a margin along each edge, and harder toward the edge itself.
inline fn shunning_edges(positions: Points, settings: Settings) -> Points {
  per_margin = 5.0 / settings.shorter_side()
  Points {
    x: shunning_ends(positions.x, settings.width, per_margin),
    y: shunning_ends(positions.y, settings.height, per_margin),
  }
}

inline fn shunning_ends(positions: Row, side: F32, per_margin: F32) -> Row {
  near = (-positions * per_margin + 1.0).at_least(0.0)
  far = ((positions - Row.all(side)) * per_margin + 1.0).at_least(0.0)
  (near * near - far * far) * 5.0
}

// Sweeps a bird around the dancers who are near, and drives it out if it nears a berth. The less
// freedom it has to leave its place, the less it's swept.
inline fn swirling(
  positions: Points,
  velocities: Points,
  whims: Points,
  freedom: Row,
  dancers: Spots,
  settings: Settings,
) -> Points {
  // The part of a push that's toward a nearby edge fades out. Otherwise a dancer could pin birds in
  // a corner, where the only way out leads past the dancer.
  per_berth = 1.0 / settings.berth
  room_before = (positions * per_berth).at_most(1.0)
  room_after = ((Points.all(settings.size()) - positions) * per_berth).at_most(1.0)

  var urges = Points.zero(), crowding = Row.all(0.0)
  dancers.each_near(Bounds.of(positions), swirl_range * settings.berth, i => {
    offsets = (positions - Points.all(dancers.at(i))) * per_berth
    distances = offsets.length()

    // A bird that's right on the dancer has no way out but its whim.
    nudges = whims.scaled((-distances + 1.0).at_least(0.0) * 0.01)
    outward = (offsets + nudges).scaled((distances + 0.01).inverse())
    around = outward.perpendicular()

    // This is 1 in the berth, and fades to 0 at the end of the range.
    closeness =
      ((Row.all(swirl_range) - distances) / (swirl_range - 1.0)).at_most(1.0).at_least(0.0)
    circling = (-velocities.dot(around) + 0.85) * closeness * freedom * 4.0
    retreat = (-distances + 1.6).at_least(0.0) * 2.0
    braking = velocities.dot(outward)
    room = Points {
      x: room_before.x.only(outward.x.below(0.0), room_after.x),
      y: room_before.y.only(outward.y.below(0.0), room_after.y),
    }

    away = Points {
      x: outward.x * (room.x * retreat - braking),
      y: outward.y * (room.y * retreat - braking),
    }

    urges += around.scaled(circling) + away.scaled(closeness * closeness * 12.0)
    crowding += closeness * closeness
  })

  // A huddle acts as one dancer, since a stronger urge would overshoot within a frame.
  urges.scaled(crowding.at_least(1.0).inverse())
}
