// Prints a hash of every bit that some short shows give a designer. test/same_answers.sh compares
// what it prints in different builds, and on different numbers of cores.

import random
import starlings { Bird, Cue, Flock, Point, Settings, Shape }

const hd = Settings { ..Settings(1920.0, 1080.0), frames_per_second: 20.0 }

fn main() {
  // These are large enough for every part of a step to be shared among cores.
  perform("a large flock", Flock(4100, hd), 5, 18)
  middle = Bird { position: hd.size() * 0.5, velocity: Point.zero() }
  perform("one spot", Flock.from_birds(List.filled(1200, middle), hd), 3, 9)

  // These fill the last row of birds, and of dancers, to different lengths.
  for count in [0, 1, 15, 16, 17, 130] { perform("{count} birds", Flock(count, hd), 6, 60) }
  for cast in [16, 17, 35] { perform("{cast} dancers", Flock(150, hd, cast), cast, 18) }

  // Lengths this far apart bring out the tiny and the huge numbers.
  var rng = random.new(1)
  for i in 0..40 {
    perform("drawn settings {i}", Flock(40, any_settings(edit rng), i), 4, 9)
  }

  perform_cues()
  perform_changes()
}

fn any_settings(edit rng: random.Rng) -> Settings {
  sizes = List.filled_by(6, _ => F32(10.0.pow(rng.float() * 8.9 - 2.95)))
  Settings {
    ..hd,
    width: sizes[0],
    height: sizes[1],
    speed_limit: sizes[2],
    sight: sizes[3],
    spacing: sizes[4],
    berth: sizes[5],
  }
}

// The acts are free flight, a still ring, and a disc that moves. Dancers travel throughout.
fn perform(name: Str, take flock: Flock, cast: Size, frames: Size) {
  (size, radius) = (flock.settings.size(), 0.3 * flock.settings.shorter_side())
  var hash: u64 = 0
  for frame in 0..frames {
    time = F32(frame) / 100.0
    dancers = List.filled_by(cast, i => {
      size * Point { x: (time + 2.4 * F32(i)).sin(), y: (time + 1.7 * F32(i)).cos() } * 0.5
        + size * 0.5
    })

    flock.step(dancers, match 3 * frame / frames {
      0 => none
      1 => Shape.lines([Shape.circle_path(size * 0.5, radius), [Point.zero(), size]])
      else => Shape.filled([Shape.circle_path(size * time * 0.1, radius)])
    })

    hash = with_flock(hash, flock)
  }

  Console.print("{name}: {hash.hex(16)}")
}

// Halos of many sizes build and dissolve, and trade birds with each other and the free ones.
fn perform_cues() {
  var flock = Flock(4100, hd), hash: u64 = 0
  for frame in 0..18 {
    dancers = List.filled_by(5, i => Point { x: 300.0 * F32(i + 1), y: 400.0 + 9.0 * F32(frame) })
    flock.step_with_cues(dancers, List.filled_by(5, i => Cue {
      number: i,
      shape: Shape.lines([Shape.circle_path(dancers[i], 150.0)]),
      count: (frame / 2 + i) % 4 * (1 + 25 * i * i),
    }))

    hash = with_flock(hash, flock)
  }

  Console.print("several cues: {hash.hex(16)}")
}

// The speed limit falls, and the berth and the sight widen.
fn perform_changes() {
  var flock = Flock(4100, hd), hash: u64 = 0
  dancer = hd.size() * 0.5
  halo = Cue { number: 1, shape: Shape.lines([Shape.circle_path(dancer, 150.0)]), count: 600 }
  for frame in 1..=9 {
    fader = F32(frame)
    flock.change_settings(Settings {
      ..hd,
      speed_limit: 400.0 / fader,
      berth: 20.0 * fader,
      sight: 10.0 * fader,
    })

    hash = with_flock(hash, flock)
    flock.step_with_cues([dancer], [halo])
    hash = with_flock(hash, flock)
  }

  Console.print("changes of settings: {hash.hex(16)}")
}

fn with_flock(start: u64, flock: Flock) -> u64 {
  var hash = start
  for bird in flock.birds {
    for value in [bird.position.x, bird.position.y, bird.velocity.x, bird.velocity.y] {
      hash = mixed(hash, value)
    }

    hash = mixed(hash, bird.heading())
  }

  for place in flock.places { hash = mixed(mixed(hash, place.x), place.y) }
  hash
}

fn mixed(hash: u64, value: F32) -> u64 {
  product = (hash ^ u64(value.bits())) *% 0x9e37_79b9_7f4a_7c15
  product ^ (product >> 32)
}
