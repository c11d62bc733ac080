// Dancers who travel through a held shape, with two thousand birds and the default settings.

import starlings { Flock, Settings, Shape }
import ./checks { distance, hd, point, rectangle }

// The dancers stand at `from` for ten seconds, one at each height, and then travel to `to`.
// A bird has `grace` seconds to get back, once a berth has passed over its place.
data Crossing {
  heights: List<F32> = [760.0, 900.0],
  from: F32 = 200.0,
  to: F32 = 1600.0,
  speed: F32 = 200.0,
  frames_per_second: F32 = 60.0,
  grace: F32 = 5.0,
}

// Runs until five seconds after the dancers stop, and expects no bird to be late or overrun.
fn Crossing.expect_shape_to_close(self) {
  shape = Shape.filled([rectangle(560.0, 400.0, 800.0, 660.0)])
  var flock = Flock(2000, Settings { ..hd, frames_per_second: @frames_per_second }, 1)
  var deadlines = List.filled(2000, F32.infinity()), late = Set<Int>(), nearest = F64.infinity()
  length = (@to - @from).abs()
  frames = ((15.0 + length / @speed) * @frames_per_second).to_int() else panic("it's finite")
  for frame in 0..=frames {
    seconds = F32(frame) / @frames_per_second - 10.0
    x = @from + (@to - @from).sign() * (@speed * seconds).clamp(0.0, length)
    dancers = @heights.map(y => point(x, y))
    flock.step(dancers, shape)
    if seconds < 0.0 { continue }

    for i, bird in flock.birds {
      place = flock.places[i]
      for dancer in dancers {
        nearest = min(nearest, distance(bird.position, dancer))
        if distance(place, dancer) < F64(hd.berth) { deadlines[i] = seconds + @grace }
      }

      if seconds >= deadlines[i] and distance(bird.position, place) > 10.0 { late.add(i) }
    }
  }

  expect late.size == 0
  expect nearest >= 92.0
}

test "a shape closes behind a lift" {
  set_time_limit(480s)
  Crossing {}.expect_shape_to_close()
}

test "a shape closes behind a lift that travels left" {
  set_time_limit(480s)
  Crossing { from: 1720.0, to: 320.0 }.expect_shape_to_close()
}

test "a shape closes behind a slow lift" {
  set_time_limit(480s)
  Crossing { speed: 50.0 }.expect_shape_to_close()
}

test "a shape closes behind a lift at 30 frames a second" {
  set_time_limit(480s)
  Crossing { frames_per_second: 30.0 }.expect_shape_to_close()
}

test "a shape closes behind a close pair" {
  set_time_limit(480s)
  Crossing { heights: [840.0, 900.0] }.expect_shape_to_close()
}

test "a shape closes behind a dancer whose berth meets the floor" {
  set_time_limit(480s)
  Crossing { heights: [1000.0] }.expect_shape_to_close()
}

test "a shape closes behind four dancers abreast" {
  set_time_limit(480s)
  Crossing { heights: [330.0, 500.0, 670.0, 840.0] }.expect_shape_to_close()
}

test "a shape closes within two seconds behind a solo" {
  set_time_limit(480s)
  Crossing { heights: [760.0], grace: 2.0 }.expect_shape_to_close()
}
