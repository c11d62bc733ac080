// Moves birds by one frame. Steering only proposes a velocity, and the rules that must hold
// whatever it proposes are kept here.

part proofs/flight

import masks { Lane16 }
import math { pi }
import ./rows { Mask, Points, all_lanes, has_lane, lanes, mask_where }
import ./spots { Bounds, Spots }
import ./stage { FrameRate, Length, Point, Settings, Side, is_within_limit }

// The velocity is the distance in a second.
pub data Bird { position: Point, velocity: Point }

// A bird in each lane.
pub data Birds { positions: Points, velocities: Points }

pub inline fn Birds.at(self, k: Lane16) -> Bird {
  Bird { position: @positions.at(k), velocity: @velocities.at(k) }
}

// Returns the way that the bird faces, in radians from the x axis toward the y axis, from -pi to
// pi. It's within 4e-7 of the exact angle, and unlike `atan2` it needs no branch.
pub inline fn Bird.heading(self) -> F32 {
  (x, y) = (@velocity.x.abs(), @velocity.y.abs())
  (short, long) = (if x < y { x } else { y }, if y > x { y } else { x })

  // A bird at rest would get 0 / 0.
  (quotient, if_equal) = (short / long, if x > 0.0 { F32(1) } else { 0.0 })
  slope = if x == y { if_equal } else { quotient }

  // The terms are paired up so that they needn't wait for each other.
  square = slope * slope
  fourth = square * square
  low = (-0.333_333_23 + 0.199_986_81 * square) + (-0.142_570_45 + 0.108_657_59 * square) * fourth
  high =
    (-0.080_096_82 + 0.048_914_32 * square) + (-0.020_026_748 + 0.003_866_739 * square) * fourth
  off_axis = slope + slope * square * (low + high * (fourth * fourth))

  off_x_axis = if y > x { F32(pi / 2.0) - off_axis } else { off_axis }
  is_leftward = F32(1).copysign(@velocity.x) < 0.0
  (if is_leftward { F32(pi) - off_x_axis } else { off_x_axis }).copysign(@velocity.y)
}

pub fn Bird.is_valid(self, settings: Settings) -> Bool {
  settings.is_on_backdrop(@position) and is_within_limit(@velocity, settings.speed_limit)
}

// Whether a move is within a frame's flight at the speed limit, apart from rounding to an F32.
pub spec fn is_within_a_frame(from: Point, to: Point, settings: Settings) -> Bool {
  opaque

  flight = F64(settings.speed_limit) / F64(settings.frames_per_second)
  most = flight * 1.000_001 + 1.5e-7 * F64(max(settings.width, settings.height))
  (to.to_f64() - from.to_f64()).length_squared() <= most * most
}

// Whether a velocity points the way that it did, and is as fast as the limit, apart from rounding.
pub spec fn is_slowed_to(limit: Length, before: Point, after: Point) -> Bool {
  opaque

  exact = before.to_f64() / before.to_f64().length() * F64(limit)
  (F64(after.x) - exact.x).abs() <= 2e-6 * F64(limit)
    and (F64(after.y) - exact.y).abs() <= 2e-6 * F64(limit)
}

pub spec fn enters_berth(from: Point, to: Point, dancer: Point, settings: Settings) -> Bool {
  opaque

  settings.is_in_berth(to, dancer) and not settings.is_in_berth(from, dancer)
}

// Returns the birds a frame later, having flown as near to the wanted velocities as the rules
// allow.
pub simd fn fly(positions: Points, wanted: Points, dancers: Spots, settings: Settings) -> Birds {
  claim every k in 0..lanes {
    if settings.is_on_backdrop(positions.at(k)) {
      result.at(k).is_valid(settings)
        and is_within_a_frame(positions.at(k), result.positions.at(k), settings)
    }
  }

  // No bird flies into a berth.
  claim every k in 0..lanes {
    every i in 0..dancers.count {
      not enters_berth(positions.at(k), result.positions.at(k), dancers.at(i), settings)
    }
  }

  // Nothing else holds a bird back.
  claim every k in 0..lanes {
    identical(result.velocities.at(k), velocity_for(positions.at(k), wanted.at(k), settings))
  }

  claim every k in 0..lanes {
    spec ahead = position_after(positions.at(k), result.velocities.at(k), settings)
    identical(result.positions.at(k), ahead) or any i in 0..dancers.count {
      enters_berth(positions.at(k), ahead, dancers.at(i), settings)
    }
  }

  // Steering stays far below this, so only a bug could fail it, such as one that makes a NaN.
  if mask_where(k => is_sane(wanted.at(k))) != all_lanes { panic("steering is finite") }

  velocities = Points.by(k => velocity_for(positions.at(k), wanted.at(k), settings))
  ahead = Points.by(k => position_after(positions.at(k), velocities.at(k), settings))
  prove every k in 0..lanes { is_within_limit(velocities.at(k), settings.speed_limit) }
  prove every k in 0..lanes {
    if settings.is_on_backdrop(positions.at(k)) {
      is_within_a_frame(positions.at(k), ahead.at(k), settings)
        and is_within_a_frame(positions.at(k), positions.at(k), settings)
    }
  } by {
    hovering_is_short(positions.at(k), settings)
  }

  // Steering turns birds well before this, unless dancers and edges hem one in. Then it hovers.
  hovering = entering_any(positions, ahead, dancers, settings)
  flown = Birds { positions: positions.only(hovering, ahead), velocities }
  prove every k in 0..lanes {
    every i in 0..dancers.count {
      not enters_berth(positions.at(k), flown.positions.at(k), dancers.at(i), settings)
    }
  } by {
    prove not enters_berth(positions.at(k), positions.at(k), dancers.at(i), settings)
  }

  flown
}

// Returns the lanes whose moves would enter a berth.
inline fn entering_any(from: Points, to: Points, dancers: Spots, settings: Settings) -> Mask {
  proved require every k in 0..lanes { settings.is_on_backdrop(to.at(k)) }
  claim every k in 0..lanes {
    has_lane(result, k)
      == any i in 0..dancers.count { enters_berth(from.at(k), to.at(k), dancers.at(i), settings) }
  }

  bounds = Bounds.of(to)
  prove every k in 0..lanes {
    bounds.holds(to.at(k))
      and settings.is_on_backdrop(bounds.low)
      and settings.is_on_backdrop(bounds.high)
  }

  prove every k in 0..lanes {
    every i in 0..dancers.count {
      if enters_berth(from.at(k), to.at(k), dancers.at(i), settings) {
        bounds.is_near(dancers.at(i), settings.berth)
      }
    }
  } by {
    spots.berth_is_near(bounds, to.at(k), dancers.at(i), settings)
  }

  dancers.union_near(bounds, settings.berth, i => entering(from, to, dancers.at(i), settings))
}

inline fn entering(from: Points, to: Points, dancer: Point, settings: Settings) -> Mask {
  claim every k in 0..lanes {
    has_lane(result, k) == enters_berth(from.at(k), to.at(k), dancer, settings)
  }

  inside = mask_where(k => settings.is_in_berth(to.at(k), dancer))
  if inside == 0 { return 0 }
  inside & ~mask_where(k => settings.is_in_berth(from.at(k), dancer))
}

inline fn velocity_for(position: Point, wanted: Point, settings: Settings) -> Point {
  claim if is_sane(wanted) { is_within_limit(result, settings.speed_limit) }

  // Away from the edges, a bird gets any velocity that's within the limit.
  claim if 0.0 < position.x < settings.width and 0.0 < position.y < settings.height {
    not is_within_limit(wanted, settings.speed_limit) or result == wanted
  }

  turned = Point {
    x: bounced(wanted.x, position.x, settings.width),
    y: bounced(wanted.y, position.y, settings.height),
  }

  limited(turned, settings.speed_limit)
}

// Slows a velocity to the limit, and keeps its direction.
pub inline fn limited(velocity: Point, limit: Length) -> Point {
  claim if is_sane(velocity) { is_within_limit(result, limit) }
  claim if is_within_limit(velocity, limit) { identical(result, velocity) }
  claim if is_sane(velocity) and not is_within_limit(velocity, limit) {
    is_slowed_to(limit, velocity, result)
  } by {
    slowing_is_gentle(velocity, limit)
  }

  // This aims a little low, so that rounding can't carry the speed over the limit.
  slowed = velocity / velocity.length() * (limit * 0.999_999)
  prove if is_sane(velocity) and not is_within_limit(velocity, limit) {
    is_within_limit(slowed, limit)
  } by {
    slowing_is_enough(velocity, limit)
  }

  is_slow = is_within_limit(velocity, limit)
  Point {
    x: if is_slow { velocity.x } else { slowed.x },
    y: if is_slow { velocity.y } else { slowed.y },
  }
}

// This rules out a NaN, and a velocity whose square would overflow.
inline fn is_sane(velocity: Point) -> Bool {
  (velocity.x.abs() <= 1e18) & (velocity.y.abs() <= 1e18)
}

inline fn position_after(position: Point, velocity: Point, settings: Settings) -> Point {
  claim settings.is_on_backdrop(result)
  claim if settings.is_on_backdrop(position) and is_within_limit(velocity, settings.speed_limit) {
    is_within_a_frame(position, result, settings)
  } by {
    move_is_short(position, velocity, settings)
  }

  ahead = position + velocity / settings.frames_per_second
  Point { x: within(ahead.x, settings.width), y: within(ahead.y, settings.height) }
}

inline fn within(position: F32, side: F32) -> F32 {
  above = if position > 0.0 { position } else { 0.0 }
  if above < side { above } else { side }
}

// Along one axis, points a bird that has reached an edge back toward the middle.
inline fn bounced(velocity: F32, position: F32, side: F32) -> F32 {
  if position <= 0.0 {
    velocity.abs()
  } else if position >= side {
    -velocity.abs()
  } else {
    velocity
  }
}
