// Fails if too many birds are astray while a shape is held. test/held_shapes.sh runs it.

import random
import starlings { Cue, Flock, Settings, Shape }
import ./props { at, eight_centers, square_around, trembling }

const settings = Settings(1920.0, 1080.0)
const fast = Settings { ..settings, speed_limit: 4320.0, spacing: 200.0, separation: 5.0 }

fn main() -> u8 {
  var rng = random.new(1)
  cross = props.cross()
  squares = eight_centers().map(square_around)
  rings = Shape.lines(eight_centers().map(center => Shape.circle_path(center, 100.0)))
  disc = Shape.filled([Shape.circle_path(at(960.0, 540.0), 300.0)])
  moon = Shape.filled([Shape.circle_path(at(1800.0, 100.0), 200.0)])
  corner = Shape.filled([square_around(at(100.0, 980.0))])
  results = [
    hold("a cross", 2000, 10, _ => (Shape.lines(trembling(cross, edit rng)), 2000)),
    hold("a dense cross", 10_000, 50, _ => (Shape.lines(trembling(cross, edit rng)), 10_000)),
    hold("eight squares", 2000, 40, _ => {
      (Shape.lines(trembling(squares, edit rng).map(path => path + [path[0]])), 2000)
    }),
    hold("eight filled squares", 2000, 40, _ => (Shape.filled(trembling(squares, edit rng)), 2000)),
    hold("eight rings on a fader", 2000, 20, frame => (rings, 1000 + frame % 2)),
    hold("eight rings on a noisy fader", 2000, 20, _ => (rings, 1000 + rng.below(2))),
    hold("a disc on a fader", 2000, 20, frame => (disc, 1000 + frame % 2)),
    hold("a disc on a noisy fader", 2000, 20, _ => (disc, 1000 + rng.below(2))),
    rest_in_crossfade(),
    sway_two_rings(300),
    sway_two_rings(301),
    sway_two_rings(2001),
    reach("a moon in the corner", fast, moon, [10, 60]),
    reach("a square in the corner", Settings { ..fast, frames_per_second: 30.0 }, corner, [20, 40]),
  ]

  if results.has(false) { 1 } else { 0 }
}

// Returns the indexes of the birds on cue that are over that distance from their places.
fn birds_away(flock: Flock, distance: F32) -> List<Size> {
  List<Size>.filled_by(flock.birds.size, i => i).filter(i => {
    flock.place_of(i) is some(place) and (flock.birds[i].position - place).length() > distance
  })
}

// Returns whether every bird is on its ring, and none is between them, after ten seconds.
fn sway_two_rings(birds: Size) -> Bool {
  var flock = Flock(birds, settings), worst = 0
  for frame in 0..60 * 60 {
    sway = 0.5 * (F32(frame) / 60.0).sin()
    paths = [F32(500), 1400.0].map(x => Shape.circle_path(at(x + sway, 540.0), 200.0))
    flock.step([], Shape.lines(paths))
    if frame < 10 * 60 { continue }

    astray = birds_away(flock, 40.0)
    between = flock.birds.count(bird => 720.0 < bird.position.x < 1180.0)
    worst = max(worst, max(astray.size, between))
  }

  Console.print("two rings of {birds} birds: up to {worst} astray, where none may be")
  worst == 0
}

// Returns whether each of 1,000 birds is within 10 of its place after each number of seconds.
fn reach(name: Str, mood: Settings, shape: Shape, times: [Int]) -> Bool {
  var flock = Flock(1000, mood), worst = 0
  for seconds in times {
    while F32(flock.frame) < F32(seconds) * mood.frames_per_second { flock.step([], shape) }
    worst = max(worst, birds_away(flock, 10.0).size)
  }

  Console.print("{name}: up to {worst} haven't arrived")
  worst == 0
}

// Holds one cue for a minute, with the shape and the count that each frame is given.
fn hold<E>(name: Str, birds: Size, most: Int, cue_at: fn(Int) -> (Shape, Size) fails E) -> Bool
    fails E {
  hold_cues(name, birds, most, frame => {
    (shape, count) = cue_at(frame)
    [Cue { number: 1, shape, count }]
  })
}

// The faders of two cues rest where one bird keeps passing between them.
fn rest_in_crossfade() -> Bool {
  rings = Shape.lines([F32(300), 700.0].map(x => Shape.circle_path(at(x, 540.0), 150.0)))
  disc = Shape.filled([Shape.circle_path(at(1400.0, 540.0), 250.0)])
  hold_cues("a crossfade at rest", 2000, 20, frame => [
    Cue { number: 1, shape: rings, count: 1000 + frame % 2 },
    Cue { number: 2, shape: disc, count: 1000 - frame % 2 },
  ])
}

// Flies for a minute, and returns whether no more than `most` birds are ever astray after ten
// seconds. A bird is astray if it's been in one cue for five seconds, and is over 40 from its
// place.
fn hold_cues<E>(name: Str, birds: Size, most: Int, cues_at: fn(Int) -> List<Cue> fails E) -> Bool
    fails E {
  var flock = Flock(birds, settings), worst = 0
  var last_cues = List<Int?>.filled(birds, none), joined = List.filled(birds, 0)
  for frame in 0..60 * 60 {
    cues = cues_at(frame)
    flock.step_with_cues([], cues) catch e { panic("{e}") }
    for i, edit last in last_cues {
      if flock.cue_of(i) != last { (last, joined[i]) = (flock.cue_of(i), frame) }
    }

    astray = birds_away(flock, 40.0).count(i => frame - joined[i] >= 5 * 60)
    if frame >= 10 * 60 { worst = max(worst, astray) }
  }

  Console.print("{name}: up to {worst} astray, where {most} may be")
  worst <= most
}
