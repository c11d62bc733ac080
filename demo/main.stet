// A made-up rehearsal. It prints an SVG sheet of stills, and logs how long the flock took.

import starlings { Flock, Point, Settings }
import ./sheet { Sheet }

const bird_count = 2000
const frame_count = 900
const frames_per_still = 75

fn main() {
  settings = Settings { ..Settings(1920.0, 1080.0), frames_per_second: 30.0 }
  var flock = Flock(bird_count, settings)
  var sheet = Sheet(), spent = 0s
  for frame in 1..=frame_count {
    dancers = dancers_at(F32(frame) / settings.frames_per_second)

    start = Clock.monotonic()
    flock.step(dancers)
    spent += Clock.monotonic() - start

    if frame % frames_per_still == 0 { sheet.add_still(flock, dancers) }
  }

  Console.print(sheet.svg(settings).text())
  Log.line("{bird_count} birds flew {frame_count} frames in {spent.ms()} ms")
}

// A soloist crosses the stage and leaps, while a pair circle each other. In a show, these positions
// would come from a tracker.
fn dancers_at(seconds: F32) -> [Point; 3] {
  soloist = Point {
    x: 960.0 + 650.0 * (0.25 * seconds).sin(),
    y: 760.0 - 120.0 * (1.1 * seconds).sin().abs(),
  }

  middle = Point { x: 960.0 - 500.0 * (0.15 * seconds).cos(), y: 720.0 }
  arm = Point { x: 260.0 * (0.5 * seconds).cos(), y: 90.0 * (0.5 * seconds).sin() }
  [soloist, middle + arm, middle - arm]
}
