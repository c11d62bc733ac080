import starlings { Bird, Flock, Settings }
import ./checks { closest_pair, hd, pile, point, slow_frames, step_and_check, step_and_compare }

test "a seed always gives the same flock" {
  expect Flock(50, hd, 7).birds == Flock(50, hd, 7).birds
  expect Flock(50, hd, 7).birds != Flock(50, hd, 8).birds
}

test "the settings for a backdrop in meters are in proportion to it" {
  settings = Settings(12.0, 7.0)
  expect settings.speed_limit.is_near(2.8, 1e-6) and settings.berth.is_near(0.63, 1e-6)
  expect settings.sight.is_near(0.42, 1e-6) and settings.spacing.is_near(0.196, 1e-6)
  expect settings.frames_per_second == 60.0
  expect settings.separation == 1.0 and settings.alignment == 1.0 and settings.cohesion == 1.0
}

test "a flock may be empty" {
  var flock = Flock(0, hd)
  flock.step([])
  expect flock.birds.is_empty()
}

test "a flock can't start with a bird that breaks the rules" {
  good = Bird { position: point(1920.0, 0.0), velocity: point(0.0, hd.speed_limit) }
  expect Flock.from_birds([good], hd).birds == [good]

  bad = each(F32.nan(), F32.infinity(), -2000.0, 2000.0)
  wrong = each(point(bad, 1.0), point(1.0, bad))
  expect Flock.from_birds([good, Bird { ..good, position: wrong }], hd) fails :bird_off_backdrop(1)
  expect Flock.from_birds([good, Bird { ..good, velocity: wrong }], hd) fails :bird_too_fast(1)
}

test "each step keeps the rules and agrees with the plain version" (
  settings: Settings,
  count: u8,
  seed: Int,
) {
  var flock = Flock(count % 40, settings, seed)
  for _ in 0..10 { step_and_compare(edit flock) }
}

test "a long flight agrees with the plain version at every step" {
  var flock = Flock(60, slow_frames)
  for _ in 0..300 { step_and_compare(edit flock) }
}

// This once made a NaN, by taking the sine of a huge angle.
test "a backdrop may be far longer than it's high" {
  var flock = Flock(5, Settings(1e6, 0.001))
  for _ in 0..10 { step_and_compare(edit flock) }
}

test "birds on the same spot stay valid, and part" {
  spot = each(point(960.0, 540.0), point(0.0, 0.0), point(1920.0, 1080.0))
  velocity = each(point(0.0, 0.0), point(-hd.speed_limit, 0.0))
  var flock = Flock.from_birds(pile(each(2, 9, 30), spot, velocity), hd)
  for _ in 0..120 { step_and_compare(edit flock) }
  expect closest_pair(flock.birds.map(bird => bird.position)) > 2.0
}

test "a flock keeps flying, in step with its neighbors and clear of the edges" {
  var flock = Flock(200, Settings { ..hd, frames_per_second: 30.0 }, each(1, 2))
  var speeds = 0.0, agreement = 0.0, samples = 0.0
  for frame in 1..=600 {
    step_and_check(edit flock)
    expect flock.birds.all(
      bird => 0.0 < bird.position.x < 1920.0 and 0.0 < bird.position.y < 1080.0
    )

    // Headings clash for a moment whenever the flock folds through itself, so it takes many
    // samples.
    if frame % 20 != 0 { continue }

    for bird in flock.birds {
      others = flock.birds.filter(other => other != bird)
      nearest = others.min_by(other => (other.position - bird.position).length()) else bird
      agreement += F64((bird.heading() - nearest.heading()).cos())
      speeds += F64(bird.velocity.length() / hd.speed_limit)
      samples += 1.0
    }
  }

  expect speeds / samples > 0.5 and agreement / samples > 0.9
}
