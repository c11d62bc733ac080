// Steers a flock of starlings across a stage backdrop. Make a Flock, and step it once a frame.

pub module

// Every index, sum and conversion in the package is proved, and no claim may be left to tests.
must only panic explicitly
must be proved

import math { tau }
import parallel
import random
import ./flock/casting { Cast }
import ./flock/cues { check_cues }
import ./flock/flight
import ./flock/following
import ./flock/moving { Scene }
import ./flock/shapes
import ./flock/skies { Skies }
import ./flock/stage

pub type Bird = flight.Bird
pub type Cue = cues.Cue
pub type CueProblem = cues.CueProblem
pub type FrameRate = stage.FrameRate
pub type Length = stage.Length
pub type Point = stage.Point
pub type Settings = stage.Settings
pub type Shape = shapes.Shape
pub type ShapeProblem = shapes.ShapeProblem
pub type Side = stage.Side
pub type Strength = stage.Strength

// A case that holds a number gives the item's index in the caller's list.
pub type Problem = bird_off_backdrop(Int) | bird_too_fast(Int) | dancer_not_finite(Int)

Problem is Shown {
  fn text(self) -> Text {
    match self {
      :bird_off_backdrop(i) => "bird {i} isn't on the backdrop"
      :bird_too_fast(i) => "bird {i} isn't within the speed limit"
      :dancer_not_finite(i) => "the position of dancer {i} isn't finite"
    }
  }
}

// A bird keeps its index in `birds` from frame to frame.
pub type Flock {
  pub readonly settings: Settings,
  pub readonly birds: List<Bird>,
  pub readonly frame: Int,  // The number of steps so far.

  // Each bird's place, and that place's index in `shape.places` for its cue. Both are zero for a
  // free bird, and are empty if every bird is free.
  pub readonly places: List<Point>,
  pub readonly place_numbers: List<u32>,
  cast: Cast,
  skies: Skies,
}
  // Every bird is on the backdrop, which also rules out a NaN.
  claim every bird in @birds {
    0.0 <= bird.position.x <= @settings.width and 0.0 <= bird.position.y <= @settings.height
  }

  // No bird is over the speed limit.
  claim every bird in @birds {
    bird.velocity.to_f64().length_squared()
      <= F64(@settings.speed_limit) * F64(@settings.speed_limit)
  }

// Returns a loose cloud of birds, wheeling around the middle of the backdrop. The same seed gives
// the same flock.
pub fn Flock.new(count: Size, settings: Settings, seed: Int = 0) -> Flock {
  require count <= u32.max_value()
  claim result.birds.size == count and identical(result.settings, settings)

  var rng = random.new(seed)
  birds = List.filled_by(count, _ => {
    (turn, area) = rng.float32_pair()
    outward = Point { x: (turn * F32(tau)).cos(), y: (turn * F32(tau)).sin() }
    Bird {
      position: settings.size() * (outward * (0.35 * area.sqrt()) + 0.5),
      velocity: outward.perpendicular() * (0.5 * settings.speed_limit),
    }
  })

  Flock.from_birds(birds, settings) catch _ { panic("a new cloud of birds is valid") }
}

// Returns a flock that starts with the given birds. Any number of them may share a spot.
pub fn Flock.from_birds(take birds: List<Bird>, settings: Settings) -> Flock fails Problem {
  require birds.size <= u32.max_value()
  claim succeeds == (old birds).all(bird => bird.is_valid(settings))
  claim if succeeds {
    identical(result.birds, old birds) and identical(result.settings, settings)
  }

  for i, bird in birds {
    if not settings.is_on_backdrop(bird.position) { fail :bird_off_backdrop(i) }
    if not stage.is_within_limit(bird.velocity, settings.speed_limit) { fail :bird_too_fast(i) }
  }

  cast = Cast(birds.size)
  skies = Skies(cast, birds, settings)
  Flock { settings, birds, frame: 0, places: [], place_numbers: [], cast, skies }
}

// Returns the number of the cue that has the bird with this index, or none if it's free.
pub fn Flock.cue_of(self, bird: Size) -> Int? {
  require bird < @birds.size

  @cast.cue_of[bird]
}

// Returns that bird's place, or none if it's free.
pub fn Flock.place_of(self, bird: Size) -> Point? {
  require bird < @birds.size

  if @cue_of(bird) is none { none } else { @places[bird] }
}

// Moves the flock on by one frame. `birds` then has each one's new position and heading. The
// dancers may be anywhere, even off the backdrop, and may come and go.
//
// The flock gathers into a shape for as long as each step is given one, which may move or change.
// That's the same as giving `step_with_cues` a cue 0 with every bird.
pub fn Flock.step(edit self, dancers: [Point], shape: Shape? = none) fails Problem {
  claim succeeds == dancers.all(dancer => dancer.is_finite())
  claim if fails { identical(self, old self) }
  claim @birds.size == old @birds.size and identical(@settings, old @settings)

  // On cue, each of the shape's places goes to exactly one bird.
  claim if succeeds {
    if shape is some(cued) {
      spec all = Cue { number: 0, shape: cued, count: @birds.size }.places(@settings)
      @places.size == @birds.size
        and is_permutation(@places, all)
        and every i, number in @place_numbers { identical(@places[i], all[number]) }
    } else {
      @places.is_empty()
    }
  }

  // No bird flies into a berth, though a dancer may step onto a bird.
  claim every i, bird in @birds {
    every dancer in dancers {
      if @settings.is_in_berth(bird.position, dancer) {
        @settings.is_in_berth((old @birds)[i].position, dancer)
      }
    }
  }

  // No bird jumps. It moves a frame's flight at most, apart from rounding to an F32.
  claim if succeeds {
    every i, bird in @birds {
      flight.is_within_a_frame((old @birds)[i].position, bird.position, @settings)
    }
  }

  check_dancers(dancers)
  if shape is some(cued) {
    @advance(dancers, [Cue { number: 0, shape: cued, count: @birds.size }])
  } else {
    @advance(dancers, [])
  }
}

// Does the same with any number of cues, in any order. Each has its own share of the flock for as
// long as each step is given its number, and the other birds are free.
pub fn Flock.step_with_cues(edit self, dancers: [Point], cues: [Cue]) fails Problem | CueProblem {
  check_dancers(dancers)
  check_cues(cues, @birds.size)
  @advance(dancers, cues)
}

fn check_dancers(dancers: [Point]) fails Problem {
  if dancers.find_where(dancer => not dancer.is_finite()) is some(i) { fail :dancer_not_finite(i) }
}

fn Flock.advance(edit self, dancers: [Point], cues: [Cue]) {
  if not @cast.suits(cues) { @change_cast(cues) }

  // The flockmates' sums don't depend on the places, so cores work on both at once.
  (settings, cast) = (@settings, @cast)
  seconds = F64(@frame) / F64(settings.frames_per_second)
  edit places = @places[..]
  edit numbers = @place_numbers[..]
  edit skies = @skies
  (scene, _) = parallel.both_complete(
    () => {
      following.follow(cues, cast, settings, edit places, edit numbers)
      Scene(dancers, not places.is_empty(), seconds, settings)
    },
    () => skies.sense(settings),
  )

  @skies.move(scene, @places, edit @birds)
  @frame += 1
}

fn Flock.change_cast(edit self, cues: [Cue]) {
  cast = @cast.next(cues, @birds, @settings)
  following.change_cast(cues, @cast, cast, @birds, @settings, edit @places, edit @place_numbers)
  @skies.regroup(@cast, cast, @birds, @settings)
  @cast = cast
}
