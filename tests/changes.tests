// Changes of settings between steps.

import random { Rng }
import starlings { Bird, Cue, Flock, Point, Settings }
import ./checks {
  anywhere, change_and_check, cue_and_compare, disc, distance, hd, point, ring, slow_frames,
  step_and_compare,
}

fn three_birds() -> Flock {
  Flock.from_birds(
    [
      Bird { position: point(900.0, 500.0), velocity: point(200.0, 0.0) },
      Bird { position: point(920.0, 500.0), velocity: Point.zero() },
      Bird { position: point(920.0, 520.0), velocity: Point.zero() },
    ],
    hd,
  )
}

test "the next step flies by the new urges, sight and spacing" {
  (settings, velocity) = each(
    (hd, point(198.52, -2.91)),
    (Settings { ..hd, separation: 3.0 }, point(192.45, -3.55)),
    (Settings { ..hd, separation: 0.0, alignment: 0.0, cohesion: 0.0 }, point(206.74, -3.12)),
    (Settings { ..hd, sight: 10.0, spacing: 10.0 }, point(206.74, -3.12)),
  )

  var flock = three_birds()
  change_and_check(edit flock, settings)
  step_and_compare(edit flock)
  expect distance(flock.birds[0].velocity, velocity) < 0.01
}

test "a lower speed limit slows just the birds that are over it, at once" {
  velocities = [point(-240.0, 320.0), point(60.0, -80.0), point(30.0, 0.0), point(-0.0, 0.0)]
  birds = velocities.map(velocity => Bird { position: point(900.0, 500.0), velocity })
  var flock = Flock.from_birds(birds, hd)
  change_and_check(edit flock, Settings { ..hd, speed_limit: 100.0 })
  expect distance(flock.birds[0].velocity, point(-60.0, 80.0)) < 0.001
  expect flock.birds[1..] == birds[1..]
  step_and_compare(edit flock)
}

test "putting a speed limit back doesn't undo the slowing" {
  bird = Bird { position: point(900.0, 500.0), velocity: point(240.0, 320.0) }
  var flock = Flock.from_birds([bird], hd)
  change_and_check(edit flock, Settings { ..hd, speed_limit: 100.0 })
  change_and_check(edit flock, Settings { ..hd, speed_limit: 432.0 })
  expect flock.birds[0].position == bird.position and flock.frame == 0
  expect distance(flock.birds[0].velocity, point(60.0, 80.0)) < 0.001
}

test "a change for another projector is refused, for the first thing that differs" {
  var flock = three_birds()
  before = flock
  calm = Settings { ..hd, speed_limit: 1.0, sight: 5.0, frames_per_second: 30.0 }
  expect flock.change_settings(Settings {
    ..calm,
    width: 1920.001,
    height: 720.0,
  }) fails :width_differs

  expect flock.change_settings(Settings { ..calm, height: 2160.0 }) fails :height_differs
  expect flock.change_settings(calm) fails :frames_per_second_differs
  expect flock.settings == hd and flock.birds == before.birds
}

// Cells of another size would put the birds in another order, and so round their sums differently.
test "a flock is sorted for its new sight and spacing, as if it had been made with them" {
  (first, second) = each(
    (Settings { ..hd, sight: 1e6 }, hd),
    (Settings { ..hd, spacing: 1e6 }, hd),
    (hd, Settings { ..hd, sight: 500.0 }),
  )

  var changed = Flock(200, first), made = Flock(200, second)
  change_and_check(edit changed, second)
  changed.step([])
  made.step([])
  expect changed.birds == made.birds
}

// Each fader either stays where it is or jumps.
fn next_mood(last: Settings, edit rng: Rng) -> Settings {
  Settings {
    ..last,
    speed_limit: fader(last.speed_limit, 5.0, 1500.0, edit rng),
    berth: fader(last.berth, 20.0, 300.0, edit rng),
    sight: fader(last.sight, 5.0, 900.0, edit rng),
    spacing: fader(last.spacing, 5.0, 200.0, edit rng),
    separation: fader(last.separation, 0.0, 5.0, edit rng),
    alignment: fader(last.alignment, 0.0, 5.0, edit rng),
    cohesion: fader(last.cohesion, 0.0, 5.0, edit rng),
  }
}

fn fader(last: F32, low: F32, high: F32, edit rng: Rng) -> F32 {
  if rng.chance(0.6) { last } else { low + (high - low) * F32(rng.float()).powi(2) }
}

test "steps among any changes keep the rules, and agree with the plain version" (seed: Int) {
  set_time_limit(120s)
  var rng = random.new(seed), flock = Flock(rng.below(60), slow_frames, seed)
  dancers = List.filled_by(rng.below(4), _ => anywhere(edit rng))
  var cues = [
    Cue { number: 1, shape: ring(anywhere(edit rng), 150.0), count: 0 },
    Cue { number: 2, shape: disc(anywhere(edit rng), 80.0), count: 0 },
  ]

  for _ in 0..8 {
    for _ in 0..rng.below(3) {
      change_and_check(edit flock, next_mood(flock.settings, edit rng))
    }

    if rng.chance(0.4) {
      cues[rng.below(2)].count = rng.below(flock.birds.size / 2 + 1)
    }

    cue_and_compare(edit flock, dancers, cues)
  }
}
