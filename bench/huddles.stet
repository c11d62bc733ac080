// Fails if two dozen dancers make a step of 10,000 birds too slow. test/huddles.sh runs it.
//
// A step has to fit in a frame, which is 17 ms. On four cores, that's about seven times what the
// same birds take with no dancers. Comparing with those lets this run on a slow or busy machine.

import math { tau }
import random { Rng }
import starlings { Flock, Point, Settings, Shape }
import ./props { block, middle }

const most_slowdown = 7.0

// A small disc, and a flock that has gathered into it.
data Stage { disc: Shape, gathered: Flock }

fn main() -> u8 {
  disc = Shape.filled([Shape.circle_path(middle, 60.0)])
  var flock = Flock(10_000, Settings(1920.0, 1080.0))
  for _ in 0..400 { flock.step([], disc) }
  stage = Stage { disc, gathered: flock }

  for frame in 0..600 { flock.step(block(max(220.0 - 0.3 * F32(frame), 60.0)), disc) }
  var results: List<Bool> = [
    stage.is_live("a still block", edit flock, List.filled(300, block(60.0)), disc),
    stage.is_live("a swaying block", edit flock, swaying(block(60.0), 60), disc),
    stage.is_live("a block with no cue", edit flock, List.filled(60, block(60.0)), none),
  ]

  // These dancers appear at once, so some birds are ringed and others are winding their way out.
  var rng = random.new(1)
  for pose in Pose.all {
    for apart in [F32(45), 60.0, 80.0] {
      dancers = List.filled_by(24, i => middle + pose.spot(i, edit rng) * apart)
      flock = copy stage.gathered
      results.push(stage.is_live("{pose.name} at {apart}", edit flock, swaying(dancers, 9), disc))
    }
  }

  if results.has(false) { 1 } else { 0 }
}

type Pose = scattered | ring | ringed_trio | two_rings | two_rows | spiral

// Returns where dancer i stands, in units of about the distance between two of them.
fn Pose.spot(self, i: Int, edit rng: Rng) -> Point {
  n = F32(i)
  match self {
    :scattered => around(F32(rng.float())) * (3.0 * F32(rng.float()).sqrt())
    :ring => around(n / 24.0) * 2.0
    :ringed_trio => if i < 3 { around(n / 3.0) * 0.3 } else { around(n / 25.0) * 2.0 }
    :two_rings => around(n / 12.0) * if i < 12 { 1.0 } else { 2.5 }
    :two_rows => Point { x: F32(i % 12) / 2.0 - 2.75, y: if i < 12 { -1.25 } else { 1.25 } }
    :spiral => around(n / 14.0) * (0.3 + 0.12 * n)
  }
}

fn around(turns: F32) -> Point {
  Point { x: (F32(tau) * turns).cos(), y: (F32(tau) * turns).sin() }
}

// Returns where the dancers are in each frame.
fn swaying(pose: [Point], frames: Size) -> List<List<Point>> {
  List.filled_by(frames, frame => List.filled_by(pose.size, i => {
    pose[i] + Point { x: 2.0 * (F32(frame) / 10.0 + F32(i)).sin(), y: 0.0 }
  }))
}

// Takes the steps, each beside one with no dancers. It compares the middle times, which a burst of
// other work hardly changes.
fn Stage.is_live(self, name: Str, edit flock: Flock, steps: [List<Point>], cue: Shape?) -> Bool {
  var alone = copy @gathered, times = List<F64>(), usual_times = List<F64>()
  for dancers in steps {
    times.push(step_ms(edit flock, dancers, cue))
    usual_times.push(step_ms(edit alone, [], @disc))
  }

  (mean, slowdown) = (times.sum() / F64(times.size), median(times) / median(usual_times))
  Console.print("{name}: {mean.to_fixed(1)} ms, {slowdown.to_fixed(1)} times the usual")
  slowdown <= most_slowdown
}

fn step_ms(edit flock: Flock, dancers: [Point], cue: Shape?) -> F64 {
  start = Clock.monotonic()
  flock.step(dancers, cue)
  (Clock.monotonic() - start).float_seconds() * 1000.0
}

fn median(times: [F64]) -> F64 { times.sorted_by(time => time)[times.size / 2] }
