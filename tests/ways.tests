// On cue, every bird with a way to its place gets there. Each test draws the way first, and then
// crowds dancers around it, so it knows that there's one without searching for it.

import random { Rng }
import starlings { Bird, Flock, Point, Settings, Shape }
import ./checks {
  any_direction, anywhere, distance, dot_at, has_arrived, hd, is_at_place, is_outside_berths, pile,
  point, rectangle, slow_frames, step_and_check, step_and_compare, swaying, unit,
}

// A way has half a berth's radius of open sky on each side.
fn on_a_way(edit rng: Rng) -> Point {
  margin = point(0.5, 0.5) * hd.berth
  anywhere(edit rng).max(margin).min(hd.size() - margin)
}

// Returns the point of the way that's nearest to the spot.
fn nearest_on(way: [Point], spot: Point) -> Point {
  nearest = List.filled_by(way.size - 1, i => {
    leg = way[i + 1] - way[i]
    way[i] + leg * ((spot - way[i]).dot(leg) / max(leg.length_squared(), 1.0)).clamp(0.0, 1.0)
  })

  nearest.min_by(each => distance(each, spot)) else panic("a way has a leg")
}

// A dancer who's drawn too near the way steps back just far enough, so many gaps are the narrowest
// that count.
fn crowd_around(way: [Point], count: Int, clearance: F32, edit rng: Rng) -> List<Point> {
  dancers = List.filled_by(count, _ => {
    spot = anywhere(edit rng)
    foot = nearest_on(way, spot)
    foot + (spot - foot).normalize_or_zero() * max((spot - foot).length(), clearance + 0.01)
  })

  dancers.filter(dancer => distance(dancer, nearest_on(way, dancer)) >= F64(clearance))
}

// Gives the birds the time to fly the way, and four seconds to set out and settle. Then they have
// to stay at their places for two more.
fn expect_arrival(way: [Point], pose: [Point], sway: F32, settings: Settings) {
  length = List.filled_by(way.size - 1, i => distance(way[i], way[i + 1])).sum()
  rate = F64(settings.frames_per_second)
  allowed = (length / F64(settings.speed_limit) + 4.0) * rate

  shape = dot_at(way[way.size - 1])
  var flock = Flock.from_birds(pile(3, way[0]), settings), frame = 0
  while F64(frame) < allowed + 2.0 * rate {
    step_and_check(edit flock, swaying(pose, frame, sway), shape)
    if F64(frame) >= allowed { expect has_arrived(flock) }
    frame += 1
  }
}

test "birds get to a place that a way leads to, however the dancers stand" (seed: Int) {
  set_time_limit(120s)
  var rng = random.new(seed)
  settings = if rng.chance(0.5) { hd } else { slow_frames }
  sway = rng.choice([F32(0), 1.0, 15.0]) else 0.0
  way = List.filled_by(rng.between(2, 5), _ => on_a_way(edit rng))
  expect_arrival(
    way,
    crowd_around(way, rng.below(30), 1.5 * hd.berth + sway, edit rng),
    sway,
    settings,
  )
}

test "birds get to a place that's just outside a berth, from any side" (seed: Int) {
  var rng = random.new(seed)
  (dancer, outward) = (point(960.0, 540.0), any_direction(edit rng))
  sway = rng.choice([F32(0), 1.0]) else 0.0
  place = dancer + outward * (hd.berth * F32(1.0 + 0.6 * rng.float().powi(3)) + sway + 0.01)
  start = dancer + any_direction(edit rng) * 300.0
  expect_arrival([start, dancer + outward.perpendicular() * 200.0, place], [dancer], sway, hd)
}

// Whatever the narrowest gap that a bird will use, a tracker's jitter may open and shut one.
test "a narrow gap that comes and goes doesn't keep birds from a wide one" (seed: Int) {
  set_time_limit(120s)
  var rng = random.new(seed)
  gap = rng.choice([F32(0), hd.berth * F32(rng.float())]) else 0.0
  jitter = rng.choice([F32(1), 3.0]) else 0.0

  // The wall runs from the left edge, with the narrow gap after its first dancer.
  wall = List.filled_by(9, i => {
    point(if i == 0 { 90.0 } else { 90.0 + 2.0 * hd.berth + gap + 170.0 * F32(i - 1) }, 540.0)
  })

  birds = List.filled_by(6, _ => {
    Bird { position: point(F32(rng.between(300, 900)), 650.0), velocity: point(0.0, 0.0) }
  })

  var flock = Flock.from_birds(birds, hd)
  shape = dot_at(point(200.0, 100.0))
  for _ in 0..900 {
    dancers = wall.map(dancer => dancer + point(jitter * F32(2.0 * rng.float() - 1.0), 0.0))
    step_and_check(edit flock, dancers, shape)
  }

  expect has_arrived(flock)
}

// Birds whose places are in a berth wait on its rim, where others have to get past them.
test "the strongest separation doesn't keep birds from passing those who wait" {
  set_time_limit(120s)
  settings = Settings { ..slow_frames, speed_limit: 2500.0, separation: 5.0, alignment: 0.0 }
  dancers = List.filled_by(5, i => point(600.0 + 150.0 * F32(i), 600.0))
  shape = Shape.filled([rectangle(560.0, 450.0, 800.0, 450.0)])
  var flock = Flock(1000, settings, 1)
  for _ in 0..300 { step_and_check(edit flock, dancers, shape) }

  for i, place in flock.places {
    if is_outside_berths(place, dancers, settings) { expect is_at_place(flock, i) }
  }

  step_and_compare(edit flock, dancers, shape)
}

// Dancers on a lattice make many ties, and many ways that touch a rim right in a gap.
test "steps around dancers agree with the plain version" (seed: Int, is_on_lattice: Bool) {
  var rng = random.new(seed)
  spots = List.filled_by(12, _ => {
    spot = anywhere(edit rng)
    if is_on_lattice { spot.map(length => (length / 120.0).round() * 120.0) } else { spot }
  })

  birds = spots[..4].map(position => Bird { position, velocity: any_direction(edit rng) * 300.0 })
  shape = Shape.lines([[spots[4], spots[4] + point(0.0, 240.0)]])
  dancers = spots[5..rng.between(6, 12)]
  var flock = Flock.from_birds(birds, slow_frames)
  for _ in 0..15 { step_and_compare(edit flock, dancers, shape) }
}

test "each bird finds its own way, when others nearby have none" {
  // A wall divides the stage, and a ring of dancers shuts in a spot on its right.
  wall = List.filled_by(7, i => point(500.0, F32(60 + 160 * i)))
  ring = List.filled_by(6, i => point(1300.0, 540.0) + unit(F64(i) * 1.047) * 180.0)
  starts = [point(300.0, 500.0), point(1300.0, 540.0), point(700.0, 520.0), point(300.0, 560.0)]
  birds = starts.map(position => Bird { position, velocity: point(0.0, 0.0) })
  shape = dot_at(point(1800.0, 500.0))
  var flock = Flock.from_birds(birds, slow_frames)
  for _ in 0..3 { step_and_compare(edit flock, wall + ring, shape) }
  for _ in 0..150 { step_and_check(edit flock, wall + ring, shape) }

  expect flock.birds[0].position.x < 500.0 and flock.birds[3].position.x < 500.0
  expect distance(flock.birds[1].position, starts[1]) < 155.0  // The ring is thinnest at 156.
  expect is_at_place(flock, 2)
}

fn compare_near_dancers(settings: Settings, seed: Int) {
  var rng = random.new(seed), flock = Flock(4, settings, seed)
  shape = Shape.lines([[Point.zero(), settings.size()]])

  // Each dancer is within three berths of a bird or a place.
  spots = flock.birds.map(bird => bird.position) + shape.places(4)
  dancers = rng.sample(spots, 4).map(spot => {
    spot + any_direction(edit rng) * (3.0 * settings.berth * F32(rng.float()))
  })

  for _ in 0..8 { step_and_compare(edit flock, dancers, shape) }
}

test "steps around dancers agree with the plain version, whatever the settings" (
  settings: Settings,
  seed: Int,
) {
  compare_near_dancers(settings, seed)
}

// In these, one bird's failed search once answered for another that was lined up with a gap.
test "steps agree with the plain version where rounding is as wide as a gap" {
  calm = Settings {
    ..slow_frames,
    sight: 1.0,
    spacing: 1.0,
    separation: 0.0,
    alignment: 0.0,
    cohesion: 0.0,
  }

  compare_near_dancers(
    Settings { ..calm, width: 238_210.0, height: 0.701_480_3, speed_limit: 1.0, berth: 0.5 },
    9,
  )
  compare_near_dancers(
    Settings { ..calm, width: 2.0, height: 940_316.0, speed_limit: 44.0, berth: 0.85 },
    0,
  )
}

test "a bird that's wedged between a berth and an edge finds its way" {
  dancer = point(960.0, 1000.0)
  wedge =
    point(960.0 + (hd.berth * hd.berth - 80.0 * 80.0).sqrt() + each(F32(0.001), 0.005), 1080.0)
  var flock = Flock.from_birds(pile(1, wedge), hd)
  shape = dot_at(point(300.0, 1000.0))
  for _ in 0..300 { step_and_compare(edit flock, [dancer], shape) }
  expect has_arrived(flock)
}
