import math { pi }

const settings = Settings { ..Settings(100.0, 50.0), speed_limit: 100.0, frames_per_second: 20.0 }

fn point(x: F32, y: F32) -> Point { Point { x, y } }
fn resting_at(x: F32, y: F32) -> Bird { Bird { position: point(x, y), velocity: point(0.0, 0.0) } }

fn Bird.fly(self, wanted: Point, dancers: [Point], stage: Settings) -> Bird {
  fly(Points.all(@position), Points.all(wanted), Spots(dancers), stage).at(lanes - 1)
}

test "a bird under the limit flies as it wants" {
  bird = resting_at(10.0, 10.0).fly(point(40.0, -20.0), [], settings)
  expect bird == Bird { position: point(12.0, 9.0), velocity: point(40.0, -20.0) }
}

test "a bird that wants to go too fast keeps its direction" {
  bird = resting_at(10.0, 10.0).fly(point(3.0, 4.0) * each(F32(20), 21.0, 1e17), [], settings)
  expect (bird.velocity - point(60.0, 80.0)).length() < 0.001
  expect bird.velocity.to_f64().length() <= 100.0
}

test "a bird stops at an edge, and then bounces off it" {
  low = resting_at(1.0, 1.0).fly(point(-40.0, -60.0), [], settings)
  expect low.position == point(0.0, 0.0)
  expect low.fly(low.velocity, [], settings).position == point(2.0, 3.0)

  high = resting_at(99.0, 49.0).fly(point(40.0, 60.0), [], settings)
  expect high.position == point(100.0, 50.0)
  expect high.fly(high.velocity, [], settings).position == point(98.0, 47.0)
}

test "the heading turns from the x axis toward the y axis" {
  (velocity, angle) = each(
    (point(2.0, 0.0), 0.0),
    (point(0.0, 2.0), pi / 2.0),
    (point(-2.0, -2.0), -0.75 * pi),
    (point(0.0, 0.0), 0.0),
  )

  expect F64(Bird { position: point(0.0, 0.0), velocity }.heading()).is_near(angle, 1e-6)
}

fn expect_exact_heading(velocity: Point) {
  heading = Bird { position: point(0.0, 0.0), velocity }.heading()
  exact = F64(velocity.y).atan2(F64(velocity.x))
  if exact.is_nan() {
    expect heading.is_nan()
  } else {
    expect (F64(heading) - exact).abs() <= 4e-7 and heading.abs() <= F32(pi)
  }
}

test "the heading is within 4e-7 of the exact angle, all the way round" {
  for i in 0..40_000 {
    angle = F64(i) * pi / 20_000.0
    expect_exact_heading(point(F32(angle.cos()), F32(angle.sin())) * 300.0)
  }
}

test "so is the heading of any velocity" (velocity: Point) { expect_exact_heading(velocity) }

test "a bird hovers rather than enter a berth, but may leave one" {
  narrow = Settings { ..settings, berth: 5.0 }
  dancers = [point(90.0, 40.0), point(16.0, 10.0)]
  expect resting_at(10.0, 10.0).fly(point(40.0, 0.0), dancers, narrow).position == point(10.0, 10.0)
  expect resting_at(10.0, 10.0).fly(point(20.0, 0.0), dancers, narrow).position == point(11.0, 10.0)
  expect resting_at(15.0, 10.0).fly(point(-40.0, 0.0), dancers, narrow).position
    == point(13.0, 10.0)
}
