// Times 10,000 birds, with a ring and a disc among them, as faders move in every frame. It fails if
// a scene takes over the limit, which test/speed.sh passes in seconds.
//
//     stet build bench/faders.stet -o tmp/faders && tmp/faders [LIMIT]

import starlings { Cue, Flock, Point, Settings, Shape }
import ./timing { check_time_limit }

const hd = Settings(1920.0, 1080.0)
const frame_count = 600

fn main() {
  perform("no fader moves", hd, _ => hd)
  perform("cohesion rises", hd, done => Settings { ..hd, cohesion: 5.0 * done })
  perform("the speed limit falls", hd, done => Settings { ..hd, speed_limit: 432.0 - 400.0 * done })
  perform("sight shrinks", hd, done => Settings { ..hd, sight: 65.0 - 30.0 * done })
  perform("it was made with an endless sight", Settings { ..hd, sight: 1e6 }, _ => hd)
  perform("it was made with a tiny sight", Settings { ..hd, sight: 0.01, spacing: 0.01 }, _ => hd)
}

// `faders` is given the share of the scene that's done.
fn perform(name: Str, first: Settings, faders: fn(F32) -> Settings) {
  ring = Shape.lines([Shape.circle_path(Point { x: 500.0, y: 540.0 }, 200.0)])
  disc = Shape.filled([Shape.circle_path(Point { x: 1400.0, y: 540.0 }, 200.0)])
  cues = [Cue { number: 1, shape: ring, count: 300 }, Cue { number: 2, shape: disc, count: 800 }]

  var flock = Flock(10_000, first)
  flock.step_with_cues([], cues)
  start = Clock.monotonic()
  for frame in 0..frame_count {
    flock.change_settings(faders(F32(frame) / F32(frame_count - 1)))
    flock.step_with_cues([], cues)
  }

  spent = Clock.monotonic() - start
  Console.print("{name}, {frame_count} frames: {spent.ms()} ms")
  check_time_limit(spent)
}
