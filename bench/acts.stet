// The acts of the show that the benchmarks run.

import math { tau }
import starlings { Flock, Point, Settings, Shape }

pub table Act | title: Str    | frames: Int {
  free        | "free"        | 900
  still_star  | "still star"  | 450
  moving_star | "moving star" | 450
}

pub const settings = Settings(1920.0, 1080.0)

// Flies the act's first frames. It returns a sum over the birds, which stands in for drawing them.
pub fn Act.perform(self, edit flock: Flock, cast: Size, frames: Int) -> F64 {
  still = star(Point { x: 960.0, y: 500.0 }, 0.0)
  var total = 0.0
  for frame in 0..frames {
    dancers = List.filled_by(cast, i => dancer_at(i, F32(flock.frame) / 60.0))
    match self {
      :free => flock.step(dancers)
      :still_star => flock.step(dancers, still)
      :moving_star => flock.step(dancers, moving_star(F32(frame) / 60.0))
    }

    for bird in flock.birds {
      total += F64(bird.position.x + bird.position.y + bird.heading())
    }
  }

  total
}

// Each dancer travels over the lower half of the backdrop, at under half the speed limit.
fn dancer_at(number: Int, seconds: F32) -> Point {
  n = F32(number)
  Point {
    x: 960.0 + 860.0 * ((0.12 + 0.013 * F32(number % 7)) * seconds + 2.4 * n).sin(),
    y: 810.0 + 230.0 * ((0.21 + 0.03 * F32(number % 5)) * seconds + 1.7 * n).sin(),
  }
}

fn moving_star(seconds: F32) -> Shape {
  center = Point { x: 960.0 + 450.0 * (0.4 * seconds).sin(), y: 500.0 + 15.0 * seconds }
  star(center, 0.5 * seconds)
}

fn star(center: Point, turn: F32) -> Shape {
  outline = List.filled_by(10, i => {
    angle = turn + F32(tau) * F32(i) / 10.0
    center + Point { x: angle.sin(), y: -angle.cos() } * if i % 2 == 0 { 390.0 } else { 160.0 }
  })

  Shape.filled([outline])
}
