// Shapes that are a little different in every frame.

import starlings { Flock, Shape }
import ./checks { has_arrived, hd, rectangle }

test "the flock settles on an outline that sways by half a pixel" {
  set_time_limit(480s)
  var flock = Flock(2000, hd, 1)
  for _ in 0..400 { flock.step([]) }

  for frame in 1..=900 {
    left = 400.0 + 0.5 * (F32(frame) / 60.0).sin()
    flock.step([], Shape.lines([rectangle(left, 200.0, 1100.0, 600.0)]))
    if frame >= 600 { expect has_arrived(flock) }
  }
}
