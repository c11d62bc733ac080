// Birds that a dancer has stepped onto, on drawn stages, in free flight and on cue.

import math { tau }
import random { Rng }
import starlings { Bird, Flock, Point, Settings, Shape }
import ./checks {
  any_direction, anywhere, distance, dot_at, hd, is_clear, is_outside_berths, pile, point,
  slow_frames, step_and_check, step_and_compare, swaying, unit,
}

// Each dancer's berth overlaps an earlier one's. A huddle often reaches an edge or a corner.
fn huddle(edit rng: Rng) -> List<Point> {
  var dancers = copy [anywhere(edit rng)][..]
  for _ in 0..rng.below(5) {
    neighbor = dancers[rng.below(dancers.size)]
    dancers.push(neighbor + any_direction(edit rng) * (2.0 * hd.berth * F32(rng.float())))
  }

  dancers
}

// Feels its way from the spot in 24 directions, and returns the length of the shortest straight
// flight that leaves the berths without entering another or leaving the backdrop.
fn straight_way_out(spot: Point, dancers: [Point]) -> F64? {
  berth = F64(hd.berth)
  others = dancers.filter(dancer => distance(spot, dancer) >= berth)
  var open = List.filled_by(24, i => unit(F64(i) * tau / 24.0))
  for length in 1..400 {
    open.retain(direction => {
      ahead = spot + direction * F32(length)
      hd.is_on_backdrop(ahead) and others.all(dancer => distance(ahead, dancer) > berth + 0.1)
    })

    for direction in open {
      ahead = spot + direction * F32(length)
      if dancers.all(dancer => distance(ahead, dancer) > berth + 0.1) { return F64(length) }
    }
  }

  none
}

test "a caught bird is out as soon as the nearest way out allows" (seed: Int, is_cued: Bool) {
  var rng = random.new(seed)
  settings = if rng.chance(0.5) { hd } else { slow_frames }
  dancers = huddle(edit rng)
  shape = if is_cued { dot_at(anywhere(edit rng)) } else { none }
  birds = dancers.map(dancer => {
    spot = dancer + any_direction(edit rng) * (hd.berth * F32(rng.float()))
    Bird {
      position: spot.max(Point.zero()).min(hd.size()),
      velocity: any_direction(edit rng) * (0.99 * hd.speed_limit * F32(rng.float())),
    }
  })

  // Each bird's way, until it's out.
  var ways = birds.map(bird => straight_way_out(bird.position, dancers))
  var flock = Flock.from_birds(birds, settings)
  for frame in 0..60 {
    step_and_compare(edit flock, dancers, shape)
    for i, bird in flock.birds {
      if is_outside_berths(bird.position, dancers, settings) { ways[i] = none }

      // The one frame to spare is for a way that bends.
      flown = F64(frame) * F64(settings.speed_limit / settings.frames_per_second)
      if ways[i] is some(way) { expect flown < way }
    }
  }
}

// A drawn stage once had this bird hover for good, since each frame's flight overshot the bend.
test "a caught bird gets out through a narrow gap between two other berths" {
  dancers = [
    point(489.31207, 490.7228),
    point(437.27478, 380.49377),
    point(452.28134, 474.50427),
    point(522.5498, 299.0927),
  ]

  var flock = Flock.from_birds(pile(1, point(486.16293, 390.40326)), slow_frames)
  for _ in 0..7 { step_and_compare(edit flock, dancers) }
  expect is_clear(flock, dancers)
}

test "a caught bird gets out where its exit all but touches another berth" {
  settings = Settings { ..slow_frames, speed_limit: 69.49445, berth: 573.00616 }
  dancers = [point(1783.7882, 371.51993), point(727.9057, 261.70767), point(1193.2445, 907.83307)]
  var flock = Flock.from_birds(pile(1, point(1276.7169, 102.31777)), settings)
  for _ in 0..3 { step_and_compare(edit flock, dancers) }
  expect is_clear(flock, dancers)
}

test "a caught bird gets out, however near another berth is to its exit" (
  seed: Int,
  is_cued: Bool,
) {
  var rng = random.new(seed)
  (dancer, outward) = (point(960.0, 540.0), any_direction(edit rng))
  exit = dancer + outward * hd.berth

  // The other berth is off to one side, and is within a few slacks of the exit.
  aside =
    outward.rotate(unit(rng.choice([-1.0, 1.0]).map(side => side * (0.3 + rng.float())) else 0.0))
  dancers = [dancer, exit + aside * (hd.berth + 0.012 * F32(rng.float()))]
  shape = if is_cued { dot_at(anywhere(edit rng)) } else { none }
  birds = List.filled_by(8, _ => {
    Bird { position: exit - outward * 2.0, velocity: any_direction(edit rng) * 400.0 }
  })

  var flock = Flock.from_birds(birds, hd)
  step_and_check(edit flock, dancers, shape)
  expect is_clear(flock, dancers)
}

test "swaying dancers never get deeper into the flock than they sway" (seed: Int, is_cued: Bool) {
  var rng = random.new(seed)
  (middle, along) = (point(960.0, 540.0), any_direction(edit rng))
  (count, apart) = (rng.between(2, 6), hd.berth * F32(0.5 + 1.7 * rng.float()))
  pose = List.filled_by(count, i => middle + along * (apart * (F32(i) - F32(count - 1) / 2.0)))

  // The birds start just outside the berths, flying at the line of dancers. A cue is behind it.
  across = along.perpendicular()
  shape = if is_cued { dot_at(middle + across * 400.0) } else { none }
  birds = List.filled_by(12, i => {
    position = middle + along * (apart * (F32(i) / 6.0 - 1.0)) - across * (hd.berth + 1.5)
    Bird { position, velocity: across * (0.99 * hd.speed_limit) }
  })

  var flock = Flock.from_birds(birds, hd)
  for frame in 0..300 {
    dancers = swaying(pose, frame)
    step_and_check(edit flock, dancers, shape)
    for bird in flock.birds {
      expect dancers.all(dancer => distance(bird.position, dancer) >= F64(hd.berth) - 2.0)
    }
  }
}
