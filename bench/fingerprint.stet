// Prints a hash of every bit that some short shows give a designer. test/same_answers.sh compares
// what it prints in different builds, and on different numbers of cores.

import random
import starlings { Bird, Cue, Flock, Point, Settings, Shape }
import ./props { at, block, eight_centers, middle, square_around, trembling }

const hd = Settings { ..Settings(1920.0, 1080.0), frames_per_second: 20.0 }

fn main() {
  // These are large enough for every part of a step to be shared among cores.
  perform("a large flock", Flock(4100, hd), 5, 18)
  at_rest = Bird { position: middle, velocity: Point.zero() }
  perform("one spot", Flock.from_birds(List.filled(1200, at_rest), hd), 3, 9)

  // These fill the last row of birds, and of dancers, to different lengths.
  for count in [0, 1, 15, 16, 17, 130] { perform("{count} birds", Flock(count, hd), 6, 60) }
  for cast in [16, 17, 35] { perform("{cast} dancers", Flock(150, hd, cast), cast, 18) }

  // Lengths this far apart bring out the tiny and the huge numbers.
  var rng = random.new(1)
  for i in 0..40 {
    perform("drawn settings {i}", Flock(40, any_settings(edit rng), i), 4, 9)
  }

  perform_cues()
  perform_changes()
  perform_trembling_drawing()
  perform_turning_fill()
  perform_wavering_count()
  perform_huddle()
}

fn any_settings(edit rng: random.Rng) -> Settings {
  sizes = List.filled_by(6, _ => F32(10.0.pow(rng.float() * 8.9 - 2.95)))
  Settings {
    ..hd,
    width: sizes[0],
    height: sizes[1],
    speed_limit: sizes[2],
    sight: sizes[3],
    spacing: sizes[4],
    berth: sizes[5],
  }
}

// The acts are free flight, a still ring, and a disc that moves. Dancers travel throughout.
fn perform(name: Str, take flock: Flock, cast: Size, frames: Size) {
  (size, radius) = (flock.settings.size(), 0.3 * flock.settings.shorter_side())
  var hash: u64 = 0
  for frame in 0..frames {
    time = F32(frame) / 100.0
    dancers = List.filled_by(cast, i => {
      size * Point { x: (time + 2.4 * F32(i)).sin(), y: (time + 1.7 * F32(i)).cos() } * 0.5
        + size * 0.5
    })

    flock.step(dancers, match 3 * frame / frames {
      0 => none
      1 => Shape.lines([Shape.circle_path(size * 0.5, radius), [Point.zero(), size]])
      else => Shape.filled([Shape.circle_path(size * time * 0.1, radius)])
    })

    hash = with_flock(hash, flock)
  }

  Console.print("{name}: {hash.hex(16)}")
}

// Halos of many sizes build and dissolve, and trade birds with each other and the free ones.
fn perform_cues() {
  var flock = Flock(4100, hd), hash: u64 = 0
  for frame in 0..18 {
    dancers = List.filled_by(5, i => Point { x: 300.0 * F32(i + 1), y: 400.0 + 9.0 * F32(frame) })
    flock.step_with_cues(dancers, List.filled_by(5, i => Cue {
      number: i,
      shape: Shape.lines([Shape.circle_path(dancers[i], 150.0)]),
      count: (frame / 2 + i) % 4 * (1 + 25 * i * i),
    }))

    hash = with_flock(hash, flock)
  }

  Console.print("several cues: {hash.hex(16)}")
}

// The speed limit falls, and the berth and the sight widen.
fn perform_changes() {
  var flock = Flock(4100, hd), hash: u64 = 0
  dancer = hd.size() * 0.5
  halo = Cue { number: 1, shape: Shape.lines([Shape.circle_path(dancer, 150.0)]), count: 600 }
  for frame in 1..=9 {
    fader = F32(frame)
    flock.change_settings(Settings {
      ..hd,
      speed_limit: 400.0 / fader,
      berth: 20.0 * fader,
      sight: 10.0 * fader,
    })

    hash = with_flock(hash, flock)
    flock.step_with_cues([dancer], [halo])
    hash = with_flock(hash, flock)
  }

  Console.print("changes of settings: {hash.hex(16)}")
}

// Eight squares tremble, and two are sometimes drawn in the other order. Then they only slide.
fn perform_trembling_drawing() {
  var rng = random.new(1), flock = Flock(601, hd), hash: u64 = 0
  var squares = eight_centers().map(square_around)
  for frame in 0..60 {
    if frame % 15 == 14 { squares.swap(1, 6) }
    slid = squares.map(path => path.map(spot => spot + at(0.7, 0.3) * F32(frame)))
    flock.step([], Shape.lines(if frame < 40 { trembling(slid, edit rng) } else { slid }))
    hash = with_flock(hash, flock)
  }

  Console.print("a trembling drawing: {hash.hex(16)}")
}

// A hollow square turns for two seconds, and then trembles for long enough to come to rest.
fn perform_turning_fill() {
  var rng = random.new(1), flock = Flock(300, hd), hash: u64 = 0
  outlines = [F32(3), 2.0].map(size => square_around(Point.zero()).map(corner => corner * size))
  for frame in 0..140 {
    angle = 0.01 * F32(min(frame, 40))
    turned = outlines.map(outline => {
      outline.map(corner => middle + corner.rotate(at(angle.cos(), angle.sin())))
    })

    flock.step([], Shape.filled(trembling(turned, edit rng)))
    hash = with_flock(hash, flock)
  }

  Console.print("a turning fill: {hash.hex(16)}")
}

// One count flips between two values. Another is noisy, and drops to nothing on the way.
fn perform_wavering_count() {
  var rng = random.new(1), flock = Flock(600, hd), hash: u64 = 0
  rings = Shape.lines(eight_centers().map(center => Shape.circle_path(center, 100.0)))
  disc = Shape.filled([Shape.circle_path(middle, 300.0)])
  for frame in 0..80 {
    flock.step_with_cues(
      [],
      [
        Cue { number: 1, shape: rings, count: 250 + frame % 2 },
        Cue { number: 2, shape: disc, count: if frame == 50 { 0 } else { 200 + rng.below(9) } },
      ],
    )

    hash = with_flock(hash, flock)
  }

  Console.print("a wavering count: {hash.hex(16)}")
}

// Two dozen dancers appear over a small disc and close in, and then the cue ends.
fn perform_huddle() {
  disc = Shape.filled([Shape.circle_path(middle, 60.0)])
  birds = disc.places(300).map(position => Bird { position, velocity: Point.zero() })
  var flock = Flock.from_birds(birds, hd), hash: u64 = 0
  for frame in 0..24 {
    flock.step(block(max(130.0 - 5.0 * F32(frame), 60.0)), if frame < 18 { disc } else { none })
    hash = with_flock(hash, flock)
  }

  Console.print("a huddle: {hash.hex(16)}")
}

fn with_flock(start: u64, flock: Flock) -> u64 {
  var hash = start
  for bird in flock.birds {
    for value in [bird.position.x, bird.position.y, bird.velocity.x, bird.velocity.y] {
      hash = mixed(hash, value)
    }

    hash = mixed(hash, bird.heading())
  }

  for place in flock.places { hash = mixed(mixed(hash, place.x), place.y) }
  hash
}

fn mixed(hash: u64, value: F32) -> u64 {
  product = (hash ^ u64(value.bits())) *% 0x9e37_79b9_7f4a_7c15
  product ^ (product >> 32)
}
