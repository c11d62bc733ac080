// Times a show of 10,000 birds, once with six dancers and once with a company of 24.
//
//     stet build bench/show.stet -o tmp/show && tmp/show [BIRDS [DANCERS...]]

import math { tau }
import starlings { Flock, Point, Settings, Shape }

data Act { name: Str, frames: Int }

const acts = [
  Act { name: "free", frames: 900 },
  Act { name: "still star", frames: 450 },
  Act { name: "moving star", frames: 450 },
]

fn main() {
  numbers = Env.args().map(arg => Size.of(arg.to_int() else -1) else panic("that isn't a count"))
  casts: List<Size> = if numbers.size > 1 { copy numbers[1..] } else { [6, 24] }
  for cast in casts { perform(numbers.first() else 10_000, cast) }
}

fn perform(bird_count: Size, cast: Size) {
  var flock = Flock(bird_count, Settings(1920.0, 1080.0))
  still = star(Point { x: 960.0, y: 500.0 }, 0.0)
  for number, act in acts {
    start = Clock.monotonic()

    // This stands in for drawing the birds.
    var total = 0.0
    for frame in 0..act.frames {
      dancers = List.filled_by(cast, i => dancer_at(i, F32(flock.frame) / 60.0))
      match number {
        0 => flock.step(dancers)
        1 => flock.step(dancers, still)
        else => flock.step(dancers, moving_star(F32(frame) / 60.0))
      }

      for bird in flock.birds {
        total += F64(bird.position.x + bird.position.y + bird.heading())
      }
    }

    spent = Clock.monotonic() - start
    Console.print("{cast} dancers, {act.name}: {spent.ms()} ms, sum {total.to_fixed(0)}")
  }
}

// Each dancer travels over the lower half of the backdrop, at under half the speed limit.
fn dancer_at(number: Int, seconds: F32) -> Point {
  n = F32(number)
  Point {
    x: 960.0 + 860.0 * ((0.12 + 0.013 * F32(number % 7)) * seconds + 2.4 * n).sin(),
    y: 810.0 + 230.0 * ((0.21 + 0.03 * F32(number % 5)) * seconds + 1.7 * n).sin(),
  }
}

fn moving_star(seconds: F32) -> Shape {
  center = Point { x: 960.0 + 450.0 * (0.4 * seconds).sin(), y: 500.0 + 15.0 * seconds }
  star(center, 0.5 * seconds)
}

fn star(center: Point, turn: F32) -> Shape {
  outline = List.filled_by(10, i => {
    angle = turn + F32(tau) * F32(i) / 10.0
    center + Point { x: angle.sin(), y: -angle.cos() } * if i % 2 == 0 { 390.0 } else { 160.0 }
  })

  Shape.filled([outline])
}
