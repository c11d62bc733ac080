// What the tests share.

import math { tau }
import random { Rng }
import starlings { Bird, Cue, Flock, Point, Settings, Shape }
import ./plain { plain_step }
import ./plain_places { plain_roles, remembers }

pub const hd = Settings(1920.0, 1080.0)
pub const slow_frames = Settings { ..hd, frames_per_second: 20.0 }

pub fn point(x: F32, y: F32) -> Point { Point { x, y } }

pub fn distance(a: Point, b: Point) -> F64 { (a.to_f64() - b.to_f64()).length() }

pub fn rectangle(x: F32, y: F32, width: F32, height: F32) -> List<Point> {
  [point(x, y), point(x + width, y), point(x + width, y + height), point(x, y + height)]
}

pub fn unit(angle: F64) -> Point { point(F32(angle.cos()), F32(angle.sin())) }

pub fn any_direction(edit rng: Rng) -> Point { unit(rng.float() * tau) }
pub fn anywhere(edit rng: Rng) -> Point { point(F32(rng.float()), F32(rng.float())) * hd.size() }

// Returns a shape whose places are all within 0.01 of the spot.
pub fn dot_at(spot: Point) -> Shape { Shape.lines([[spot, spot + point(0.01, 0.0)]]) }

pub fn ring(center: Point, radius: F32) -> Shape {
  Shape.lines([Shape.circle_path(center, radius)])
}

pub fn disc(center: Point, radius: F32) -> Shape {
  Shape.filled([Shape.circle_path(center, radius)])
}

pub fn shape_of(paths: [List<Point>], is_filled: Bool) -> Shape {
  if is_filled { Shape.filled(paths) } else { Shape.lines(paths) }
}

pub fn cues_of(flock: Flock) -> List<Int?> {
  List.filled_by(flock.birds.size, i => flock.cue_of(i))
}

pub fn places_of(flock: Flock) -> List<Point?> {
  List.filled_by(flock.birds.size, i => flock.place_of(i))
}

pub fn have_same_roles(a: Flock, b: Flock) -> Bool {
  cues_of(a) == cues_of(b) and places_of(a) == places_of(b)
}

// Returns the indexes of a cue's birds, or of the free ones.
pub fn birds_in(flock: Flock, cue: Int?) -> List<Size> {
  List<Size>.filled_by(flock.birds.size, i => i).filter(i => flock.cue_of(i) == cue)
}

pub fn pile(count: Size, position: Point, velocity: Point = point(0.0, 0.0)) -> List<Bird> {
  List.filled(count, Bird { position, velocity })
}

// Returns where the dancers are in the given frame, as each sways from side to side.
pub fn swaying(pose: [Point], frame: Int, reach: F32 = 1.0) -> List<Point> {
  List.filled_by(pose.size, i => pose[i] + point(reach * (F32(frame) / 30.0 + F32(i)).sin(), 0.0))
}

// A free bird has no place, so it isn't at one.
pub fn is_at_place(flock: Flock, bird: Size, within: F64 = 10.0) -> Bool {
  flock.place_of(bird) is some(place) and distance(flock.birds[bird].position, place) < within
}

// Asks that of one cue's birds, or else of every bird. A flutter takes one up to 5 from its place.
pub fn has_arrived(flock: Flock, within: F64 = 10.0, cue: Int? = none) -> Bool {
  every i in 0..flock.birds.size {
    (cue is not none and flock.cue_of(i) != cue) or is_at_place(flock, i, within)
  }
}

pub fn is_outside_berths(spot: Point, dancers: [Point], settings: Settings) -> Bool {
  dancers.all(dancer => distance(spot, dancer) >= F64(settings.berth))
}

pub fn is_clear(flock: Flock, dancers: [Point]) -> Bool {
  flock.birds.all(bird => is_outside_berths(bird.position, dancers, flock.settings))
}

// A position is rounded to an F32, so it may be this far from the exact one.
fn position_rounding(settings: Settings) -> F64 {
  F64(max(settings.width, settings.height)) * 1.2e-7
}

pub fn step_and_check(edit flock: Flock, dancers: [Point] = [], shape: Shape? = none) {
  before = flock.birds
  flock.step(dancers, shape)
  check_flight(flock, before, dancers)
}

pub fn cue_and_check(edit flock: Flock, dancers: [Point], cues: [Cue]) {
  before = flock.birds
  flock.step_with_cues(dancers, cues)
  check_flight(flock, before, dancers)
}

// Checks a step's rules in F64, without any of the package's own tests of them.
fn check_flight(flock: Flock, before: [Bird], dancers: [Point]) {
  settings = flock.settings
  limit = F64(settings.speed_limit)

  expect flock.birds.size == before.size
  for i, bird in flock.birds {
    expect 0.0 <= bird.position.x <= settings.width and 0.0 <= bird.position.y <= settings.height
    expect bird.velocity.to_f64().length() <= limit
    expect bird.heading().is_finite()

    moved = distance(bird.position, before[i].position)
    expect moved <= limit / F64(settings.frames_per_second) + position_rounding(settings)

    for dancer in dancers {
      was_clear = distance(before[i].position, dancer) >= F64(settings.berth)
      expect not was_clear or distance(bird.position, dancer) >= F64(settings.berth)
    }
  }
}

// These two also compare the step with the plain version's.
pub fn step_and_compare(edit flock: Flock, dancers: [Point] = [], shape: Shape? = none) {
  before = flock
  step_and_check(edit flock, dancers, shape)
  var cues = List<Cue>()
  if shape is some(cued) {
    cues.push(Cue { number: 0, shape: cued, count: flock.birds.size })
  }

  compare(flock, before, dancers, cues)
}

pub fn cue_and_compare(edit flock: Flock, dancers: [Point], cues: [Cue]) {
  before = flock
  cue_and_check(edit flock, dancers, cues)
  compare(flock, before, dancers, cues)
}

// A step that's within rounding of a tie could rightly go one way in each version:
// - A gap that's only as wide as rounding may let a caught bird out in just one.
// - A bird that would land within rounding of a berth's edge may be stopped by just one.
// - A bird with two ways that tie within rounding may take either.
// - A caught bird whose way out is within rounding of a frame's flight may fly on in just one.
fn compare(flock: Flock, before: Flock, dancers: [Point], cues: [Cue]) {
  settings = flock.settings
  velocity_error = 1e-5 * F64(settings.speed_limit)
  position_error = velocity_error / F64(settings.frames_per_second) + position_rounding(settings)

  (roles, memories) = plain_roles(before, cues)
  expect remembers(flock, memories)
  for i, role in roles {
    expect flock.cue_of(i) == role?.cue and flock.place_of(i) == role?.place
  }

  if roles.all(role => role is none) {
    expect flock.places.is_empty()
  } else {
    expect flock.places == roles.map(role => role?.place else Point.zero())
  }

  plain = plain_step(before, dancers, roles)
  for i, bird in flock.birds {
    expect (bird.velocity.to_f64() - plain[i].velocity).length() <= velocity_error
    expect (bird.position.to_f64() - plain[i].position).length() <= position_error
  }
}

// Checks a change's rules in F64, without any of the package's own tests of them.
pub fn change_and_check(edit flock: Flock, settings: Settings) {
  before = flock
  flock.change_settings(settings)
  expect flock.settings == settings and flock.frame == before.frame
  expect flock.birds.size == before.birds.size and flock.place_numbers == before.place_numbers
  expect have_same_roles(flock, before)

  limit = F64(settings.speed_limit)
  for i, bird in flock.birds {
    was = before.birds[i]
    expect bird.position == was.position

    (speed, old_speed) = (bird.velocity.to_f64().length(), was.velocity.to_f64().length())
    if old_speed <= limit {
      expect bird.velocity == was.velocity and bird.heading() == was.heading()
    } else {
      expect limit * (1.0 - 2e-6) <= speed <= limit
      expect (bird.heading() - was.heading()).abs() <= 1e-6
    }
  }
}

pub fn closest_pair(points: [Point]) -> F32 {
  var closest = F32.infinity()
  for i, a in points {
    for b in points[..i] { closest = min(closest, (a - b).length()) }
  }

  closest
}
