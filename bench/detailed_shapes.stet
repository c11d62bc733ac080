// Fails if holding a detailed shape makes a step much slower than holding a plain one.
// test/detailed_shapes.sh runs it.

import math { tau }
import random
import starlings { Flock, Point, Settings, Shape }

const settings = Settings(1920.0, 1080.0)

fn main() {
  corners: List<Point> = [Point.zero(), Point { x: 1920.0, y: 0.0 }, settings.size()]
  plain = step_time(Shape.filled([corners]))

  // A shape can have many strokes in a row, many rows, many paths or long ones.
  times = [
    ("a filled waveform", step_time(Shape.filled([waveform(2000)]))),
    ("a line's waveform", step_time(Shape.lines([waveform(1_000_000)]))),
    ("a smooth disc", step_time(Shape.filled([smooth_circle(1_000_000)]))),
    ("dots", step_time(Shape.filled(circles(700)))),
    ("rings", step_time(Shape.lines(circles(8000)))),
  ]

  for (name, time) in times {
    Console.print("a step takes {time} for {name}, against {plain}")
  }

  if times.any(((_, time)) => time > plain * 5) { panic("that's too slow") }
}

// Returns the outline of the area under a noisy sound.
fn waveform(samples: Size) -> List<Point> {
  var rng = random.new(1)
  wave = List.filled_by(samples, i => {
    Point { x: F32(i) / F32(samples), y: 0.2 + 0.4 * F32(rng.float()) } * settings.size()
  })

  wave + [settings.size(), Point { x: 0.0, y: settings.height }]
}

fn smooth_circle(sides: Size) -> List<Point> {
  List.filled_by(sides, i => {
    angle = 0.1 + F32(tau) * F32(i) / F32(sides)
    settings.size() * 0.5 + Point { x: angle.cos(), y: angle.sin() } * 500.0
  })
}

fn circles(count: Size) -> List<List<Point>> {
  var rng = random.new(1)
  List.filled_by(count, _ => {
    (x, y) = rng.float32_pair()
    Shape.circle_path(Point { x, y } * settings.size(), 10.0)
  })
}

// Returns the time of the quickest step, which a busy machine hardly changes.
fn step_time(shape: Shape) -> Duration {
  var flock = Flock(200, settings), least = 1h
  for _ in 0..60 {
    start = Clock.monotonic()
    flock.step([], shape)
    least = min(least, Clock.monotonic() - start)
  }

  least
}
