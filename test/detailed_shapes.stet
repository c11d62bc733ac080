// Fails if holding a detailed shape makes a step much slower than holding a plain one.

import random
import starlings { Flock, Point, Settings, Shape }

const settings = Settings(1920.0, 1080.0)

fn main() {
  corners: List<Point> = [Point.zero(), Point { x: 1920.0, y: 0.0 }, settings.size()]
  plain = step_time(Shape.filled([corners]))
  detailed = step_time(Shape.filled([waveform(2000)]))
  Console.print("a step takes {detailed} for a waveform, and {plain} for a triangle")
  if detailed > plain * 5 { panic("that's too slow") }
}

// Returns the outline of the area under a noisy sound.
fn waveform(samples: Size) -> List<Point> {
  var rng = random.new(1)
  wave = List.filled_by(samples, i => {
    Point { x: F32(i) / F32(samples), y: 0.2 + 0.4 * F32(rng.float()) } * settings.size()
  })

  wave + [settings.size(), Point { x: 0.0, y: settings.height }]
}

// Returns the time of the quickest step, which a busy machine hardly changes.
fn step_time(shape: Shape) -> Duration {
  var flock = Flock(200, settings), least = 1h
  for _ in 0..60 {
    start = Clock.monotonic()
    flock.step([], shape)
    least = min(least, Clock.monotonic() - start)
  }

  least
}
