// Moves one bird by one frame. Steering only proposes a velocity, and the rules that must hold
// whatever it proposes are kept here.

import ./stage { Length, Point, Settings, is_within_limit }

// The velocity is the distance in a second.
pub data Bird { position: Point, velocity: Point }

// Returns the way that the bird faces, in radians from the x axis toward the y axis, from -pi to
// pi.
pub fn Bird.heading(self) -> F32 { @velocity.y.atan2(@velocity.x) }

pub fn Bird.is_valid(self, settings: Settings) -> Bool {
  settings.is_on_backdrop(@position) and is_within_limit(@velocity, settings.speed_limit)
}

// Returns the bird a frame later, having flown as near to the wanted velocity as the rules allow.
pub fn Bird.fly(self, wanted: Point, dancers: [Point], settings: Settings) -> Bird {
  // Steering stays far below this, so only a bug could fail it, such as one that makes a NaN.
  require wanted.x.abs() <= 1e18, wanted.y.abs() <= 1e18

  claim if @is_valid(settings) { result.is_valid(settings) }
  claim not enters_berth(@position, result.position, dancers, settings)

  // Away from the edges, a bird gets any velocity that's within the limit.
  claim if 0.0 < @position.x < settings.width and 0.0 < @position.y < settings.height {
    not is_within_limit(wanted, settings.speed_limit) or result.velocity == wanted
  }

  turned = Point {
    x: bounced(wanted.x, @position.x, settings.width),
    y: bounced(wanted.y, @position.y, settings.height),
  }

  velocity = limited(turned, settings.speed_limit)
  ahead = @position + velocity / settings.frames_per_second
  position = Point { x: ahead.x.clamp(0.0, settings.width), y: ahead.y.clamp(0.0, settings.height) }

  // Steering turns birds well before this, unless dancers and edges hem one in. Then it hovers.
  if enters_berth(@position, position, dancers, settings) {
    return Bird { position: @position, velocity }
  }

  Bird { position, velocity }
}

pub fn enters_berth(from: Point, to: Point, dancers: [Point], settings: Settings) -> Bool {
  dancers.any(dancer => settings.is_in_berth(to, dancer) and not settings.is_in_berth(from, dancer))
}

// Along one axis, points a bird that has reached an edge back toward the middle.
fn bounced(velocity: F32, position: F32, side: F32) -> F32 {
  if position <= 0.0 {
    velocity.abs()
  } else if position >= side {
    -velocity.abs()
  } else {
    velocity
  }
}

// Slows a velocity to the limit, and keeps its direction.
fn limited(velocity: Point, limit: Length) -> Point {
  require velocity.x.abs() <= 1e18, velocity.y.abs() <= 1e18

  claim is_within_limit(result, limit)

  if is_within_limit(velocity, limit) { return velocity }

  // This aims a little low, so that rounding can't carry the speed over the limit.
  speed = velocity.to_f64().length()
  prove speed >= 1e-7
  direction = velocity.to_f64() / speed
  prove direction.x.abs() <= 1.01 and direction.y.abs() <= 1.01
  prove direction.length_squared() <= 1.000_000_001
  (direction * (F64(limit) * 0.999_999)).to_f32()
}
