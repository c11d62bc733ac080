// Cues that come while the dancers hold a pose, with the default settings.

import starlings { Flock, Point, Shape }
import ./checks {
  distance, has_arrived, hd, is_outside_berths, pile, point, rectangle, step_and_check, swaying,
}

// The flock has fifteen seconds to arrive.
const frames = 900

fn row(y: F32, xs: [F32]) -> List<Point> { xs.map(x => point(x, y)) }
fn banner() -> Shape { Shape.filled([rectangle(760.0, 150.0, 400.0, 250.0)]) }
fn patch(x: F32, y: F32) -> Shape { Shape.filled([rectangle(x, y, 300.0, 200.0)]) }

test "the flock gets around dancers who stand still" {
  set_time_limit(480s)
  dancers = each(row(750.0, [880.0, 1040.0]), row(800.0, [560.0, 760.0, 960.0, 1160.0, 1360.0]))
  var flock = Flock(2000, hd, 1)
  for _ in 0..400 { flock.step(dancers) }

  shape = banner()
  for _ in 0..frames { flock.step(dancers, shape) }
  expect has_arrived(flock)
}

test "the flock gets around dancers who sway, and doesn't cut through their berths" {
  set_time_limit(480s)
  pose = each(row(750.0, [880.0, 1040.0]), row(800.0, [720.0, 840.0, 960.0, 1080.0, 1200.0]))
  var flock = Flock(2000, hd, 1)
  for frame in 0..400 { flock.step(swaying(pose, frame)) }

  (shape, at_cue) = (banner(), swaying(pose, 400))
  were_outside = flock.birds.map(bird => is_outside_berths(bird.position, at_cue, hd))

  for frame in 400..400 + frames {
    dancers = swaying(pose, frame)
    flock.step(dancers, shape)
    for i, bird in flock.birds {
      if were_outside[i] {
        expect dancers.all(dancer => distance(bird.position, dancer) >= 92.0)
      }
    }
  }

  expect has_arrived(flock)
}

test "birds from one spot get around a duet that's straight ahead" {
  set_time_limit(480s)
  (dancers, shape) = ([point(960.0, 460.0), point(960.0, 620.0)], patch(1400.0, 440.0))
  var flock = Flock.from_birds(pile(each(1, 200), point(500.0, 540.0)), hd)
  for _ in 0..frames { step_and_check(edit flock, dancers, shape) }
  expect has_arrived(flock)
}

test "birds fly over a dancer at the edge, from either side" {
  set_time_limit(480s)
  (start, shape) = each((F32(1520), patch(220.0, 850.0)), (F32(400), patch(1400.0, 850.0)))
  var flock = Flock.from_birds(pile(200, point(start, 1000.0)), hd)
  for _ in 0..frames { step_and_check(edit flock, [point(960.0, 1000.0)], shape) }
  expect has_arrived(flock)
}

test "birds wait outside a wall of dancers, and come when it opens" {
  set_time_limit(480s)
  (wall, shape) = (List.filled_by(7, i => point(960.0, F32(60 + 160 * i))), patch(1400.0, 440.0))
  var flock = Flock.from_birds(pile(200, point(500.0, 540.0)), hd)
  for _ in 0..frames { step_and_check(edit flock, wall, shape) }
  expect flock.birds.all(bird => bird.position.x < 960.0)

  for _ in 0..frames { step_and_check(edit flock, wall[2..], shape) }
  expect has_arrived(flock)
}
