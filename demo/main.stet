// A made-up rehearsal. It prints an SVG sheet of stills, and logs how long the flock took.

import starlings { Flock, Settings }
import ./sheet { Sheet }

const bird_count = 2000
const frame_count = 900
const frames_per_still = 75

fn main() {
  settings = Settings { ..Settings(1920.0, 1080.0), frames_per_second: 30.0 }
  var flock = Flock(bird_count, settings)
  var sheet = Sheet(), spent = 0s
  for frame in 1..=frame_count {
    start = Clock.monotonic()
    flock.step()
    spent += Clock.monotonic() - start

    if frame % frames_per_still == 0 { sheet.add_still(flock) }
  }

  Console.print(sheet.svg(settings).text())
  Log.line("{bird_count} birds flew {frame_count} frames in {spent.ms()} ms")
}
