import starlings { Bird, Flock, Point, Settings }

const hd = Settings(1920.0, 1080.0)

fn point(x: F32, y: F32) -> Point { Point { x, y } }

test "a seed always gives the same flock" {
  expect Flock(50, hd, 7).birds == Flock(50, hd, 7).birds
  expect Flock(50, hd, 7).birds != Flock(50, hd, 8).birds
}

test "a flock may be empty" {
  var flock = Flock(0, hd)
  flock.step()
  expect flock.birds.is_empty()
}

test "a flock can't start with a bird that breaks the rules" {
  good = Bird { position: point(1920.0, 0.0), velocity: point(0.0, hd.speed_limit) }
  expect Flock.from_birds([good], hd).birds == [good]

  bad = each(F32.nan(), F32.infinity(), -2000.0, 2000.0)
  wrong = each(point(bad, 1.0), point(1.0, bad))
  expect Flock.from_birds([good, Bird { ..good, position: wrong }], hd) fails :bird_off_backdrop(1)
  expect Flock.from_birds([good, Bird { ..good, velocity: wrong }], hd) fails :bird_too_fast(1)
}

// Steps the flock, and checks its rules in F64 without any of the package's own tests of them.
fn step_and_check(edit flock: Flock) {
  before = flock.birds
  settings = flock.settings
  limit = F64(settings.speed_limit)

  // A position is rounded to an F32, so a move may look this much longer than it was.
  rounding = F64(max(settings.width, settings.height)) * 1.2e-7

  flock.step()
  expect flock.birds.size == before.size
  for i, bird in flock.birds {
    expect 0.0 <= bird.position.x <= settings.width and 0.0 <= bird.position.y <= settings.height
    expect bird.velocity.to_f64().length() <= limit
    expect bird.heading().is_finite()

    moved = (bird.position.to_f64() - before[i].position.to_f64()).length()
    expect moved <= limit / F64(settings.frames_per_second) + rounding
  }
}

test "birds keep the rules with any settings" (settings: Settings, count: u8, seed: Int) {
  var flock = Flock(count % 40, settings, seed)
  for _ in 0..10 { step_and_check(edit flock) }
}
