// Whole flights, in which cues and free birds share the stage.

import random
import starlings { Bird, Cue, Flock, Point }
import ./checks { birds_in, cue_and_check, disc, distance, has_arrived, hd, point, ring }

fn places_in(flock: Flock, cue: Int) -> List<Point> {
  birds_in(flock, cue).map(i => flock.places[i])
}

fn is_within(flock: Flock, team: [Size], center: Point, radius: F32) -> Bool {
  team.all(i => distance(flock.birds[i].position, center) <= F64(radius))
}

test "one figure pulses, jumps and ends without disturbing another" {
  set_time_limit(480s)
  (left, right) = (point(500.0, 540.0), point(1400.0, 540.0))
  still = Cue { number: 1, shape: disc(left, 200.0), count: 800 }
  var flock = Flock(2000, hd)
  flock.step_with_cues([], [still, Cue { number: 2, shape: disc(right, 200.0), count: 800 }])
  (first, second, places) = (birds_in(flock, 1), birds_in(flock, 2), places_in(flock, 1))

  for frame in 1..=15 * 60 {
    radius = 200.0 + 20.0 * (F32(frame) / 60.0).sin()
    center = if frame <= 14 * 60 { right } else { point(1400.0, 250.0) }
    flock.step_with_cues([], [still, Cue { number: 2, shape: disc(center, radius), count: 800 }])
    expect birds_in(flock, 1) == first and birds_in(flock, 2) == second
    expect places_in(flock, 1) == places
    if 8 * 60 <= frame <= 14 * 60 {
      expect is_within(flock, first, left, 230.0) and is_within(flock, second, right, radius + 30.0)
    }
  }

  for _ in 0..10 {
    flock.step_with_cues([], [still])
    expect birds_in(flock, 1) == first and places_in(flock, 1) == places
    expect birds_in(flock, none).size == 1200
  }
}

test "a halo follows a dancer while the other birds fly on" {
  set_time_limit(480s)
  var flock = Flock(2000, hd)
  for frame in 0..=14 * 60 {
    dancer = point(260.0 + 100.0 * F32(frame) / 60.0, 700.0)
    cue_and_check(edit flock, [dancer], [Cue { number: 1, shape: ring(dancer, 200.0), count: 300 }])
    if frame < 8 * 60 { continue }

    expect has_arrived(flock, within: 45.0, cue: 1)
    var speeds: F32 = 0.0
    for i in birds_in(flock, none) { speeds += flock.birds[i].velocity.length() }
    expect speeds / 1700.0 > hd.speed_limit / 2.0
  }
}

test "each cue's birds find their ways around a line of dancers" {
  set_time_limit(120s)
  var rng = random.new(each(1, 2))
  birds = List.filled_by(300, _ => {
    (x, y) = rng.float32_pair()
    Bird { position: point(100.0, 400.0) + point(x, y) * 300.0, velocity: Point.zero() }
  })

  dancers = List.filled_by(4, i => point(960.0, 300.0 + 150.0 * F32(i)))
  cues = [
    Cue { number: 1, shape: disc(point(1500.0, 300.0), 120.0), count: 100 },
    Cue { number: 2, shape: disc(point(1500.0, 780.0), 120.0), count: 100 },
  ]

  // Every bird starts outside the berths, and each step checks that none enters one.
  var flock = Flock.from_birds(birds, hd)
  for _ in 0..600 { cue_and_check(edit flock, dancers, cues) }
  expect has_arrived(flock, cue: 1) and has_arrived(flock, cue: 2)
}
