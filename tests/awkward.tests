// It isn't proved that steering never makes a NaN, which would panic. These stages are drawn to
// bring one out. They put settings at the ends of their ranges, and things on or barely beside each
// other, so that lengths are zero or too small to square.

import random { Rng }
import starlings { Bird, Cue, Flock, Point, Settings, Shape }
import ./checks { any_direction, change_and_check, cue_and_check, point, step_and_check }

fn one_of(values: [F32], edit rng: Rng) -> F32 { values[rng.below(values.size)] }

fn awkward_settings(edit rng: Rng) -> Settings {
  (sides, lengths) = ([F32(1e-3), 1.0, 1080.0, 1e6], [F32(1e-6), 1e-3, 0.1, 100.0, 1e6])
  Settings {
    width: one_of(sides, edit rng),
    height: one_of(sides, edit rng),
    speed_limit: one_of(lengths, edit rng),
    frames_per_second: one_of([20.0, 1e6], edit rng),
    sight: one_of(lengths, edit rng),
    spacing: one_of(lengths, edit rng),
    berth: one_of(lengths, edit rng),
    separation: one_of([0.0, 5.0], edit rng),
    alignment: one_of([0.0, 5.0], edit rng),
    cohesion: one_of([0.0, 5.0], edit rng),
  }
}

// Each spot is a corner or the middle, or is some telling distance from an earlier one.
fn awkward_spots(count: Size, settings: Settings, edit rng: Rng) -> List<Point> {
  (size, berth) = (settings.size(), settings.berth)
  bend = berth + 2e-6 * max(size.x, size.y)
  distances = [F32(0), 1e-44, 1e-22, berth, bend, 2.0 * berth, 2.0 * bend, settings.spacing, 1e38]
  var spots: List<Point> = [Point.zero(), size * 0.5, size]
  while spots.size < count {
    directions = [point(1.0, 0.0), point(0.0, -1.0), any_direction(edit rng)]
    spot = spots[rng.below(spots.size)] + directions[rng.below(3)] * one_of(distances, edit rng)
    if spot.is_finite() { spots.push(spot) }
  }

  spots
}

test "steps keep the rules on awkward stages" (seed: Int) {
  var rng = random.new(seed)
  settings = awkward_settings(edit rng)
  spots = awkward_spots(rng.between(4, 16), settings, edit rng)
  birds = List.filled_by(rng.between(1, 20), _ => Bird {
    position: spots[rng.below(spots.size)].max(Point.zero()).min(settings.size()),
    velocity: any_direction(edit rng)
      * (settings.speed_limit * one_of([0.0, 1e-30, 0.99], edit rng)),
  })

  var flock = Flock.from_birds(birds, settings)
  for _ in 0..8 {
    dancers = rng.sample(spots, rng.below(min(spots.size, 8)))
    path = List.filled_by(4, _ => spots[rng.below(spots.size)])
    step_and_check(edit flock, dancers, awkward_shape(path, edit rng))
  }

  for _ in 0..8 {
    var cues = List<Cue>()
    for number in 0..3 {
      path = List.filled_by(4, _ => spots[rng.below(spots.size)])
      shape = awkward_shape(path, edit rng) else continue
      cues.push(Cue { number, shape, count: rng.below(birds.size / 3 + 1) })
    }

    cue_and_check(edit flock, rng.sample(spots, rng.below(min(spots.size, 8))), cues)
  }
}

test "so do changes from one end of each setting's range to the other" (seed: Int) {
  var rng = random.new(seed), flock = Flock(rng.between(1, 20), awkward_settings(edit rng), seed)
  Settings { width, height, frames_per_second, .. } = flock.settings
  for _ in 0..12 {
    spots = awkward_spots(8, flock.settings, edit rng)
    step_and_check(edit flock, rng.sample(spots, rng.below(8)), awkward_shape(spots, edit rng))
    settings = Settings { ..awkward_settings(edit rng), width, height, frames_per_second }
    change_and_check(edit flock, settings)
  }
}

// A path that covers nothing is refused, and then there's no cue.
fn awkward_shape(path: List<Point>, edit rng: Rng) -> Shape? {
  match rng.below(3) {
    0 => none
    1 => Shape.lines([path]) catch :nothing_to_cover { return none }
    else => Shape.filled([path]) catch :nothing_to_cover { return none }
  }
}
