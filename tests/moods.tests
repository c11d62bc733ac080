// Whole flights, in which the settings change along the way.

import starlings { Cue, Flock, Settings }
import ./checks {
  change_and_check, cue_and_check, disc, distance, has_arrived, have_same_roles, hd, is_clear,
  point, ring, step_and_check,
}

fn ring_and_disc() -> List<Cue> {
  [
    Cue { number: 1, shape: ring(point(500.0, 540.0), 200.0), count: 300 },
    Cue { number: 2, shape: disc(point(1400.0, 540.0), 200.0), count: 800 },
  ]
}

test "a higher speed limit makes a livelier scene" {
  set_time_limit(480s)
  var flock = Flock(2000, hd)
  for _ in 0..5 * 60 { flock.step([]) }
  change_and_check(edit flock, Settings { ..hd, speed_limit: 864.0 })
  expect flock.settings.speed_limit == 864.0 and flock.frame == 300

  var speeds = 0.0, samples = 0.0
  for frame in 1..=10 * 60 {
    step_and_check(edit flock)
    if frame < 3 * 60 { continue }

    for bird in flock.birds { speeds += bird.velocity.to_f64().length() }
    samples += 2000.0
  }

  expect speeds / samples > 432.0
}

test "birds that wait at a berth's rim come in as it narrows, and leave as it widens" {
  set_time_limit(120s)
  dancer = point(960.0, 540.0)
  halo = ring(dancer, 60.0)
  var flock = Flock(200, hd)
  for _ in 0..8 * 60 { flock.step([dancer], halo) }
  expect flock.birds.all(bird => F64(hd.berth) <= distance(bird.position, dancer) <= 110.0)

  change_and_check(edit flock, Settings { ..hd, berth: 40.0 })
  for _ in 0..3 * 60 { step_and_check(edit flock, [dancer], halo) }
  expect has_arrived(flock)

  // The rim is then up to 260 away, which is 37 frames at the speed limit.
  change_and_check(edit flock, Settings { ..hd, berth: 300.0 })
  for _ in 0..37 { step_and_check(edit flock, [dancer], halo) }
  expect is_clear(flock, [dancer])
}

test "a cue's birds still arrive if the speed limit falls as they fly in" {
  set_time_limit(120s)
  (dancer, shape) = (point(960.0, 540.0), disc(point(1300.0, 540.0), 150.0))
  var flock = Flock(100, hd)
  for frame in 0..12 * 60 {
    speed_limit = max(hd.speed_limit - 10.0 * F32(frame), 150.0)
    change_and_check(edit flock, Settings { ..hd, speed_limit })
    step_and_check(edit flock, [dancer], shape)
  }

  expect has_arrived(flock)
}

test "cues carry on through a change, and refused ones make no difference" {
  set_time_limit(480s)
  cues = ring_and_disc()
  var flock = Flock(2000, hd)
  for _ in 0..8 * 60 { flock.step_with_cues([], cues) }
  before = flock
  var untried = copy flock

  expect flock.change_settings(Settings {
    ..hd,
    width: 1280.0,
    height: 720.0,
    cohesion: 3.0,
  }) fails :width_differs

  expect flock.change_settings(Settings {
    ..hd,
    height: 720.0,
    frames_per_second: 30.0,
  }) fails :height_differs

  expect flock.change_settings(Settings {
    ..hd,
    frames_per_second: 30.0,
  }) fails :frames_per_second_differs

  expect flock.settings.cohesion == 1.0

  change_and_check(edit flock, Settings { ..hd, cohesion: 3.0 })
  untried.change_settings(Settings { ..hd, cohesion: 3.0 })
  expect flock.birds == before.birds and have_same_roles(flock, before)
  for _ in 0..60 {
    cue_and_check(edit flock, [], cues)
    untried.step_with_cues([], cues)
    expect flock.birds == untried.birds and have_same_roles(flock, before)
  }
}

test "faders that stay where they are make no difference to a flight" {
  set_time_limit(480s)
  cues = ring_and_disc()
  var flock = Flock(2000, hd), untouched = copy flock
  for _ in 0..600 {
    flock.change_settings(hd)
    flock.step_with_cues([], cues)
    untouched.step_with_cues([], cues)
    expect flock.birds == untouched.birds and have_same_roles(flock, untouched)
  }
}
