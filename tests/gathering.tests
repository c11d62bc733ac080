import random
import starlings { Flock, Point, Settings, Shape }
import ./checks {
  anywhere, disc, distance, has_arrived, hd, is_at_place, is_clear, pile, point, rectangle, ring,
  slow_frames, step_and_check, step_and_compare,
}
import ./plain_places { in_order }

const middle = point(960.0, 540.0)

fn square(x: F32 = 700.0) -> Shape { Shape.filled([rectangle(x, 300.0, 400.0, 400.0)]) }

test "steps toward a shape agree with the plain version" (
  settings: Settings,
  count: u8,
  seed: Int,
) {
  shape = Shape.filled([rectangle(0.0, 0.0, 1.5 * settings.width, 0.5 * settings.height)])
  var flock = Flock(1 + count % 20, settings, seed)
  for frame in 0..8 {
    dancer = flock.birds[0].position + point(0.9, 0.9) * settings.berth
    step_and_compare(edit flock, [dancer], if frame < 6 { shape } else { none })
  }
}

test "the birds gather within six seconds, each at a place of its own" {
  shape = each(square(), ring(middle, 400.0), Shape.filled([rectangle(0.0, 0.0, 1920.0, 1080.0)]))
  var flock =
    each(Flock(40, slow_frames), Flock.from_birds(pile(40, point(300.0, 900.0)), slow_frames))
  for _ in 0..120 { step_and_compare(edit flock, [], shape) }

  expect in_order(flock.places) == in_order(shape.places(40))
  expect has_arrived(flock, within: 5.0)
}

test "the strongest flocking doesn't keep birds from a small shape" {
  strong = Settings { ..slow_frames, separation: 5.0, alignment: 5.0, cohesion: 5.0 }
  shape = Shape.filled([rectangle(900.0, 500.0, 20.0, 20.0)])
  var flock = Flock(100, strong)
  for _ in 0..160 { step_and_check(edit flock, [], shape) }
  expect has_arrived(flock, within: 5.0)
}

test "birds reach any shape and stay, whatever their urges and however fast they are" (seed: Int) {
  set_time_limit(120s)
  var rng = random.new(seed)
  strengths = List.filled_by(3, _ => rng.choice([F32(0), 1.0, 5.0, 5.0]) else 0.0)
  lengths = List.filled_by(2, _ => F32(20.0 * 100.0.pow(rng.float())))
  settings = Settings {
    ..slow_frames,
    speed_limit: rng.choice([F32(2000.0 + 3400.0 * rng.float()), 5400.0, 1e6]) else 1.0,
    sight: lengths[0],
    spacing: lengths[1],
    separation: strengths[0],
    alignment: strengths[1],
    cohesion: strengths[2],
  }

  // The middle of the shape is often on an edge, or in a corner.
  center = (anywhere(edit rng) * 3.0 - hd.size()).max(Point.zero()).min(hd.size())
  shape = disc(center, F32(10.0 + 290.0 * rng.float()))
  var flock = Flock(rng.between(2, 60), settings, seed)
  for frame in 1..=14 * 20 {
    flock.step([], shape)
    if frame >= 12 * 20 { expect has_arrived(flock) }
  }
}

test "the flock follows each cue, and flies on when the shape is taken away" {
  var flock = Flock(50, slow_frames)
  for shape in [square(), ring(middle, 400.0)] {
    for _ in 0..100 { step_and_check(edit flock, [], shape) }
    expect in_order(flock.places) == in_order(shape.places(50)) and has_arrived(flock, within: 5.0)
  }

  for _ in 0..60 { step_and_check(edit flock) }
  expect flock.places.is_empty()
  expect flock.birds.count(bird => bird.velocity.length() > 0.4 * hd.speed_limit) > 40
}

test "birds keep their places while the same shape is given, even if it's built anew" {
  var flock = Flock(50, slow_frames)
  flock.step([], square())
  places = flock.places
  for _ in 0..20 { flock.step([point(900.0, 500.0)], square()) }
  expect flock.places == places
}

test "places are shared out afresh for each new shape, as the plain version shares them" {
  var flock = Flock(50, slow_frames)
  cues: List<Shape?> = [square(), ring(middle, 400.0), square(), none, square(), square(300.0)]
  for cue in cues {
    for _ in 0..10 { step_and_compare(edit flock, [], cue) }
  }
}

test "the flock follows a shape that moves in every frame" {
  var flock = Flock(50, slow_frames)
  for frame in 0..=150 {
    step_and_check(edit flock, [], square(200.0 + 3.0 * F32(frame)))
  }

  // The square ends at 650, and the birds trail it by a third of a second, which is 20.
  expect flock.birds.all(
    bird => 620.0 < bird.position.x < 1040.0 and 295.0 < bird.position.y < 705.0
  )
}

test "a shape parts around a dancer, and closes up afterward" {
  (shape, dancer) = (square(), point(800.0, 400.0))
  var flock = Flock(60, slow_frames)
  for _ in 0..100 { step_and_check(edit flock, [], shape) }

  for _ in 0..60 { step_and_compare(edit flock, [dancer], shape) }
  expect is_clear(flock, [dancer])
  for i, place in flock.places {
    if distance(place, dancer) > 2.0 * F64(hd.berth) { expect is_at_place(flock, i) }
  }

  for _ in 0..60 { step_and_check(edit flock, [], shape) }
  expect has_arrived(flock, within: 5.0)
}

test "places that are off the backdrop move to its edge" {
  shape = Shape.lines([[point(-1e30, 100.0), point(-50.0, 900.0)]])
  var flock = Flock(20, slow_frames)
  for _ in 0..160 { step_and_check(edit flock, [], shape) }
  expect flock.places.all(place => place.x == 0.0) and has_arrived(flock, within: 5.0)
}

test "a line that's drawn twice gets two birds on each spot" {
  shape = Shape.lines([[point(400.0, 540.0), point(1400.0, 540.0), point(400.0, 540.0)]])
  expect shape.places(4) == [F32(650), 1150.0, 1150.0, 650.0].map(x => point(x, 540.0))

  var flock = Flock(4, hd)
  for _ in 0..10 * 60 { step_and_check(edit flock, [], shape) }
  expect in_order(flock.places) == in_order(shape.places(4)) and has_arrived(flock, within: 5.0)
}

test "a flock of none or one can take a cue" {
  var flock = Flock(each(0, 1), slow_frames)
  for _ in 0..100 { step_and_compare(edit flock, [], ring(middle, 400.0)) }
  expect has_arrived(flock, within: 5.0)
}

test "a refused step doesn't take its cue" {
  var flock = Flock(5, hd)
  expect flock.step([point(F32.nan(), 0.0)], ring(middle, 400.0)) fails :dancer_not_finite(0)
  expect flock.places.is_empty()
}
