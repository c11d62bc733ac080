// Times 10,000 birds around 12 swaying dancers, each with a halo of 400. It fails if that takes
// over the limit, which test/speed.sh passes in seconds.
//
//     stet build bench/company.stet -o tmp/company && tmp/company [LIMIT]

import starlings { Cue, Flock, Point, Settings, Shape }
import ./timing { check_time_limit }

fn main() {
  var flock = Flock(10_000, Settings(1920.0, 1080.0))
  start = Clock.monotonic()
  for frame in 0..600 {
    dancers = List.filled_by(12, i => Point {
      x: 240.0 + 480.0 * F32(i % 4) + 80.0 * (F32(frame) / 60.0 + F32(i)).sin(),
      y: 200.0 + 340.0 * F32(i / 4),
    })

    flock.step_with_cues(dancers, List.filled_by(12, i => {
      Cue { number: i, shape: Shape.lines([Shape.circle_path(dancers[i], 150.0)]), count: 400 }
    }))
  }

  spent = Clock.monotonic() - start
  Console.print("12 halos, 600 frames: {spent.ms()} ms")
  check_time_limit(spent)
}
