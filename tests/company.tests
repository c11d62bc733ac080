// A large company makes many overlaps, narrow gaps and pockets. The birds that are searched for
// together may be neighbors with nearby places, or have nothing in common.

import random
import starlings { Bird, Flock, Settings, Shape }
import ./checks {
  any_direction, anywhere, disc, has_arrived, hd, is_clear, point, rectangle, slow_frames,
  step_and_check, step_and_compare,
}

test "steps among a large company agree with the plain version" (seed: Int, is_cued: Bool) {
  set_time_limit(120s)
  var rng = random.new(seed)
  settings = Settings { ..slow_frames, berth: rng.choice([hd.berth, hd.berth, 40.0]) else 1.0 }
  depth = rng.choice([F32(0.5), 1.0]) else 1.0
  dancers =
    List.filled_by(rng.between(8, 36), _ => hd.size() - anywhere(edit rng) * point(1.0, depth))

  (center, spread) = (anywhere(edit rng), rng.choice([F32(5), 60.0, 900.0]) else 1.0)
  birds = List.filled_by(rng.between(1, 20), _ => {
    spot = center + any_direction(edit rng) * (spread * F32(rng.float()))
    Bird {
      position: spot.max(point(0.0, 0.0)).min(hd.size()),
      velocity: any_direction(edit rng) * 300.0,
    }
  })

  (corner, side) = (anywhere(edit rng) * 0.9, rng.choice([F32(20), 500.0]) else 1.0)
  shape = Shape.filled([rectangle(corner.x, corner.y, side, side)])
  var flock = Flock.from_birds(birds, settings)
  step_and_compare(edit flock, dancers, if is_cued { shape } else { none })
}

// Birds that are in the same berths share what they find, so this packs many into a small huddle.
test "steps under a huddle agree with the plain version" (seed: Int, is_on_lattice: Bool) {
  set_time_limit(120s)
  var rng = random.new(seed)
  center = anywhere(edit rng)
  dancers = List.filled_by(rng.between(5, 14), _ => {
    offset = any_direction(edit rng) * (190.0 * F32(rng.float()).sqrt())
    center
      + if is_on_lattice { offset.map(length => (length / 60.0).round() * 60.0) } else { offset }
  })

  birds = List.filled_by(24, _ => {
    spot = center + any_direction(edit rng) * (40.0 * F32(rng.float()))
    Bird {
      position: spot.max(point(0.0, 0.0)).min(hd.size()),
      velocity: any_direction(edit rng) * 300.0,
    }
  })

  var flock = Flock.from_birds(birds, slow_frames)
  for _ in 0..2 { step_and_compare(edit flock, dancers) }
}

test "birds that a huddle has shut in get to their places once it leaves" {
  set_time_limit(120s)
  middle = point(960.0, 540.0)
  shape = disc(middle, 60.0)
  var flock = Flock(200, hd)
  for _ in 0..400 { flock.step([], shape) }

  block = List.filled_by(24, i => middle + point(F32(i % 6) - 2.5, F32(i / 6) - 1.5) * 60.0)
  for _ in 0..120 { step_and_check(edit flock, block, shape) }
  expect not is_clear(flock, block)

  for _ in 0..5 * 60 { step_and_check(edit flock, [], shape) }
  expect has_arrived(flock, within: 5.0)
}
