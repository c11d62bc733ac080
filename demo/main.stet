// A made-up rehearsal. It prints an SVG sheet of stills, and logs how long the flock took.

import math { tau }
import starlings { Cue, Flock, Point, Settings, Shape }
import ./sheet { Sheet }

const bird_count = 2000
const frame_count = 900
const frames_per_still = 75

fn main() {
  settings = Settings { ..Settings(1920.0, 1080.0), frames_per_second: 30.0 }
  var flock = Flock(bird_count, settings)
  var sheet = Sheet(), spent = 0s
  for frame in 1..=frame_count {
    seconds = F32(frame) / settings.frames_per_second
    dancers = dancers_at(seconds)

    start = Clock.monotonic()
    flock.step_with_cues(dancers, cues_at(seconds, dancers[0]))
    spent += Clock.monotonic() - start

    if frame % frames_per_still == 0 { sheet.add_still(flock, dancers) }
  }

  Console.print(sheet.svg(settings).text())
  Log.line("{bird_count} birds flew {frame_count} frames in {spent.ms()} ms")
}

// A soloist crosses the stage and leaps, while a pair circle each other. In a show, these positions
// would come from a tracker.
fn dancers_at(seconds: F32) -> [Point; 3] {
  soloist = Point {
    x: 960.0 + 650.0 * (0.25 * seconds).sin(),
    y: 760.0 - 120.0 * (1.1 * seconds).sin().abs(),
  }

  middle = Point { x: 960.0 - 500.0 * (0.15 * seconds).cos(), y: 720.0 }
  arm = Point { x: 260.0 * (0.5 * seconds).cos(), y: 90.0 * (0.5 * seconds).sin() }
  [soloist, middle + arm, middle - arm]
}

// The cue sheet. Birds in no cue fly freely.
fn cues_at(seconds: F32, soloist: Point) -> List<Cue> {
  var cues = List<Cue>()
  if 6.0 < seconds <= 12.5 {
    shape = Shape.filled([heart(Point { x: 960.0, y: 300.0 })])
    cues.push(Cue { number: 0, shape, count: bird_count })
  }

  // This halo stays over the soloist, so it's a new shape in every frame.
  if 14.0 < seconds <= 27.5 {
    shape = Shape.lines([Shape.circle_path(soloist - Point { x: 0.0, y: 300.0 }, 130.0)])
    cues.push(Cue { number: 1, shape, count: 300 })
  }

  // A moon builds up bit by bit, and then dissolves.
  if 16.0 < seconds <= 28.0 {
    shape = Shape.filled([Shape.circle_path(Point { x: 260.0, y: 240.0 }, 170.0)])
    count = (150.0 * (6.0 - (seconds - 22.0).abs())).to_int_clamped(0, 600)
    cues.push(Cue { number: 2, shape, count })
  }

  cues
}

fn heart(center: Point) -> List<Point> {
  List.filled_by(100, i => {
    t = F32(tau) * F32(i) / 100.0
    height = 13.0 * t.cos() - 5.0 * (2.0 * t).cos() - 2.0 * (3.0 * t).cos() - (4.0 * t).cos()
    center + Point { x: 16.0 * t.sin().powi(3), y: -height } * 19.0
  })
}
