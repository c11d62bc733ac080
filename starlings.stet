// Steers a flock of starlings across a stage backdrop. Make a Flock, and step it once a frame.

pub module

// Every index, sum and conversion in the package is proved, and no claim may be left to tests.
must only panic explicitly
must be proved

import math { tau }
import parallel
import random
import ./flock/casting { Cast, keeps_birds, meets }
import ./flock/cues { can_be_met, check_cues }
import ./flock/drawings { only_differ_by_rounding }
import ./flock/flight
import ./flock/following { Seating, are_numbered, is_placed }
import ./flock/grid { reach_of }
import ./flock/memories { Memories }
import ./flock/moving { Scene }
import ./flock/shapes { drawing_of, is_in_several_paths }
import ./flock/skies { Skies }
import ./flock/stage

pub type Bird = flight.Bird
pub type Cue = cues.Cue
pub type CueProblem = cues.CueProblem
pub type FrameRate = stage.FrameRate
pub type Length = stage.Length
pub type Point = stage.Point
pub type Settings = stage.Settings
pub type SettingsProblem = stage.SettingsProblem
pub type Shape = shapes.Shape
pub type ShapeProblem = shapes.ShapeProblem
pub type Side = stage.Side
pub type Strength = stage.Strength

// A case that holds a number gives the item's index in the caller's list.
pub type Problem = bird_off_backdrop(Int) | bird_too_fast(Int) | dancer_not_finite(Int)

Problem is Shown {
  fn text(self) -> Text {
    match self {
      :bird_off_backdrop(i) => "bird {i} isn't on the backdrop"
      :bird_too_fast(i) => "bird {i} isn't within the speed limit"
      :dancer_not_finite(i) => "the position of dancer {i} isn't finite"
    }
  }
}

// A bird keeps its index in `birds` from frame to frame.
pub type Flock {
  pub readonly settings: Settings,
  pub readonly birds: List<Bird>,
  pub readonly frame: Int,  // The number of steps so far.

  // Each bird's place, and that place's index in `shape.places` for its cue. Both are zero for a
  // free bird, and are empty if every bird is free.
  pub readonly places: List<Point>,
  pub readonly place_numbers: List<u32>,
  internal readonly memories: Memories = Memories(),
  cast: Cast,
  skies: Skies,
}
  // The sorted birds are these birds, each once, under its own index and among its own flockmates.
  claim @skies.hold(@cast, @birds)

  // Each of a cue's birds has a different one of its places.
  claim @places.size == @place_numbers.size and are_numbered(@cast, @place_numbers)

  // Every bird is on the backdrop, which also rules out a NaN.
  claim every bird in @birds {
    0.0 <= bird.position.x <= @settings.width and 0.0 <= bird.position.y <= @settings.height
  }

  // No bird is over the speed limit.
  claim every bird in @birds {
    bird.velocity.to_f64().length_squared()
      <= F64(@settings.speed_limit) * F64(@settings.speed_limit)
  }

// Returns a loose cloud of birds, wheeling around the middle of the backdrop. The same seed gives
// the same flock.
pub fn Flock.new(count: Size, settings: Settings, seed: Int = 0) -> Flock {
  require count <= u32.max_value()
  claim result.birds.size == count and identical(result.settings, settings)

  var rng = random.new(seed)
  birds = List.filled_by(count, _ => {
    (turn, area) = rng.float32_pair()
    outward = Point { x: (turn * F32(tau)).cos(), y: (turn * F32(tau)).sin() }
    Bird {
      position: settings.size() * (outward * (0.35 * area.sqrt()) + 0.5),
      velocity: outward.perpendicular() * (0.5 * settings.speed_limit),
    }
  })

  Flock.from_birds(birds, settings) catch _ { panic("a new cloud of birds is valid") }
}

// Returns a flock that starts with the given birds. Any number of them may share a spot.
pub fn Flock.from_birds(take birds: List<Bird>, settings: Settings) -> Flock fails Problem {
  require birds.size <= u32.max_value()
  claim succeeds == (old birds).all(bird => bird.is_valid(settings))
  claim if succeeds {
    identical(result.birds, old birds) and identical(result.settings, settings)
  }

  for i, bird in birds {
    if not settings.is_on_backdrop(bird.position) { fail :bird_off_backdrop(i) }
    if not stage.is_within_limit(bird.velocity, settings.speed_limit) { fail :bird_too_fast(i) }
  }

  cast = Cast(birds.size)
  skies = Skies(cast, birds, settings)
  Flock { settings, birds, frame: 0, places: [], place_numbers: [], cast, skies }
}

// Returns the number of the cue that has the bird with this index, or none if it's free.
pub fn Flock.cue_of(self, bird: Size) -> Int? {
  require bird < @birds.size

  @cast.cue_of[bird]
}

// Returns that bird's place, or none if it's free.
pub fn Flock.place_of(self, bird: Size) -> Point? {
  require bird < @birds.size
  claim (result is none) == (@cue_of(bird) is none)
  claim if result is some(place) { identical(place, @places[bird]) }

  if @cue_of(bird) is none { none } else { @places[bird] }
}

// Gives the flock new settings, which are in force at once. The width, the height and the frames
// per second have to stay as they are. A bird that's over the new speed limit slows to it.
pub fn Flock.change_settings(edit self, settings: Settings) fails SettingsProblem {
  spec last = old @settings

  claim if settings.width != last.width {
    fails :width_differs
  } else if settings.height != last.height {
    fails :height_differs
  } else if settings.frames_per_second != last.frames_per_second {
    fails :frames_per_second_differs
  } else {
    succeeds and identical(@settings, settings)
  }

  claim if fails or identical(settings, last) { identical(self, old self) }

  // A change isn't a step. Every bird keeps its index, its position, its cue and its place.
  claim @frame == old @frame and @birds.size == old @birds.size
  claim identical(@places, old @places) and @place_numbers == old @place_numbers
  claim every i, bird in @birds {
    identical(bird.position, (old @birds)[i].position)
      and @cue_of(i) == (old self).cue_of(i)
      and identical(@place_of(i), (old self).place_of(i))
  }

  // Only a bird that's too fast is slowed, and it isn't stopped or turned.
  claim every i, bird in old @birds {
    if stage.is_within_limit(bird.velocity, @settings.speed_limit) {
      identical(@birds[i], bird)
    } else {
      flight.is_slowed_to(@settings.speed_limit, bird.velocity, @birds[i].velocity)
    }
  }

  stage.check_same_projector(settings, @settings)

  limit = settings.speed_limit
  must_slow = @birds.any(bird => not stage.is_within_limit(bird.velocity, limit))
  if must_slow {
    for edit bird in @birds { bird.velocity = flight.limited(bird.velocity, limit) }
  }

  // The skies have a copy of the birds, in cells that suit their reach. They're kept if they can
  // be, since new ones would round their sums differently, and a long flight would take another
  // path.
  if must_slow or reach_of(settings) != reach_of(@settings) {
    @skies = Skies(@cast, @birds, settings)
  }

  @settings = settings
}

// Moves the flock on by one frame. `birds` then has each one's new position and heading. The
// dancers may be anywhere, even off the backdrop, and may come and go.
//
// The flock gathers into a shape for as long as each step is given one, which may move or change.
// That's the same as giving `step_with_cues` a cue 0 with every bird.
pub fn Flock.step(edit self, dancers: [Point], shape: Shape? = none) fails Problem {
  claim succeeds == dancers.all(dancer => dancer.is_finite())
  claim if fails { identical(self, old self) }
  claim @birds.size == old @birds.size and identical(@settings, old @settings)

  // On cue, each of the shape's places goes to exactly one bird.
  claim if succeeds {
    if shape is some(cued) {
      spec all = (old self).places_for(Cue { number: 0, shape: cued, count: @birds.size })
      @cast.cue_of.count_of(0) == @birds.size
        and @places.size == @birds.size
        and is_permutation(@places, all)
        and every i, number in @place_numbers { identical(@places[i], all[number]) }
    } else {
      @places.is_empty() and @cast.cue_of.all(cue => cue is none)
    }
  }

  claim keeps_out_of_berths(@birds, old @birds, dancers, @settings)
  claim if succeeds { makes_no_jumps(@birds, old @birds, @settings) }

  check_dancers(dancers)
  if shape is some(cued) {
    cue = Cue { number: 0, shape: cued, count: @birds.size }
    spec all = @places_for(cue)
    @advance(dancers, [cue])
    proof following.one_cue_has_all(@cast, all, @places, @place_numbers)
  } else {
    @advance(dancers, [])
  }
}

// Does the same with any number of cues, in any order. Each has its own share of the flock for as
// long as each step is given its number, and the other birds are free.
pub fn Flock.step_with_cues(edit self, dancers: [Point], cues: [Cue]) fails Problem | CueProblem {
  claim succeeds == (dancers.all(dancer => dancer.is_finite()) and can_be_met(cues, @birds.size))
  claim if fails { identical(self, old self) }
  claim @birds.size == old @birds.size and identical(@settings, old @settings)

  // Every cue has exactly its count of birds, and each of its places has one.
  claim if succeeds { meets(@cast.cue_of, cues) }
  claim if succeeds {
    every cue in cues {
      spec (team, all) = (@cast.team(cue.number), (old self).places_for(cue))
      is_placed(team, all, @places, @place_numbers)
        and is_permutation(team.map(bird => @places[bird]), all)
    }
  }

  // A bird leaves a cue only when that ends or its count falls, and the highest indexes go first.
  claim if succeeds { keeps_birds(@cast.cue_of, (old @cast).cue_of, cues) }
  claim every cue in cues {
    if cue.count >= (old @cast).cue_of.count_of(cue.number) {
      every i, number in (old @cast).cue_of { number != cue.number or @cast.cue_of[i] == number }
    }
  } by {
    casting.each_bird_counts((old @cast).cue_of, cue.number)
  }

  claim keeps_out_of_berths(@birds, old @birds, dancers, @settings)
  claim if succeeds { makes_no_jumps(@birds, old @birds, @settings) }

  check_dancers(dancers)
  check_cues(cues, @birds.size)
  @advance(dancers, cues)
  prove every cue in cues {
    is_permutation(@cast.team(cue.number).map(bird => @places[bird]), (old self).places_for(cue))
  } by {
    following.each_place_has_one(
      @cast.team(cue.number),
      (old self).places_for(cue),
      @places,
      @place_numbers,
    )
  }
}

// Returns a cue's places in the next step, which are its shape's own, moved onto the backdrop. The
// one exception is a drawing in several paths whose lengths only differ by rounding from the cue's
// last measure. It's still the same drawing, but that measure says which path each place is on.
spec fn Flock.places_for(self, cue: Cue) -> List<Point> {
  places = if is_in_several_paths(cue.shape)
      and drawing_of(cue.shape) is some(drawing)
      and @memories.measure_of(cue.number) is some(last)
      and only_differ_by_rounding(last, drawing.measure) {
    drawing.places(cue.count, last)
  } else {
    cue.shape.places(cue.count)
  }

  places.map(place => place.max(Point.zero())
    .min(Point { x: @settings.width, y: @settings.height }))
}

// No bird flies into a berth, though a dancer may step onto a bird.
spec fn keeps_out_of_berths(
  after: [Bird],
  before: [Bird],
  dancers: [Point],
  settings: Settings,
) -> Bool {
  after.size == before.size and every i, bird in after {
    every dancer in dancers {
      not settings.is_in_berth(bird.position, dancer)
        or settings.is_in_berth(before[i].position, dancer)
    }
  }
}

// Each bird moves a frame's flight at most, apart from rounding to an F32.
spec fn makes_no_jumps(after: [Bird], before: [Bird], settings: Settings) -> Bool {
  after.size == before.size and every i, bird in after {
    flight.is_within_a_frame(before[i].position, bird.position, settings)
  }
}

fn check_dancers(dancers: [Point]) fails Problem {
  if dancers.find_where(dancer => not dancer.is_finite()) is some(i) { fail :dancer_not_finite(i) }
}

fn Flock.advance(edit self, dancers: [Point], cues: [Cue]) {
  proved require can_be_met(cues, @birds.size)
  claim identical(@settings, old @settings)
  claim meets(@cast.cue_of, cues) and keeps_birds(@cast.cue_of, (old @cast).cue_of, cues)
  claim every cue in cues {
    is_placed(@cast.team(cue.number), (old self).places_for(cue), @places, @place_numbers)
  }

  claim keeps_out_of_berths(@birds, old @birds, dancers, @settings)
  claim makes_no_jumps(@birds, old @birds, @settings)

  (settings, seconds) = (@settings, F64(@frame) / F64(@settings.frames_per_second))
  @memories.carry_over(cues)
  var seating = Seating {
    places: replace(edit @places, []),
    numbers: replace(edit @place_numbers, []),
    memories: replace(edit @memories, Memories()),
    seconds,
    settings,
  }

  if not @cast.suits(cues) {
    next = @cast.next(cues, seating.memories, @birds, settings)
    seating.catch_up(cues, @cast)
    seating.change_cast(cues, @cast, next, @birds)
    @skies.regroup(@cast, next, @birds, settings)
    @cast = next
  }

  // The flockmates' sums don't depend on the places, so cores work on both at once.
  cast = @cast
  edit skies = @skies
  (scene, _) = parallel.both_complete(
    () => {
      seating.follow(cues, cast)
      Scene(dancers, not seating.places.is_empty(), seconds, settings)
    },
    () => skies.sense(settings),
  )

  (@places, @place_numbers, @memories) = (seating.places, seating.numbers, seating.memories)
  @skies.move(scene, @cast, @places, edit @birds)
  @frame += 1
  prove every i, bird in @birds {
    settings.is_on_backdrop((old @birds)[i].position)
      and scene.allows((old @birds)[i].position, bird)
  }
}
