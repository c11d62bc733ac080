// What a designer asks of the flock in one step, and when that's refused.

import ./shapes { Shape }
import ./stage { Point, Settings }

// Asks for `count` birds in a shape. A cue is known by its number from step to step.
pub data Cue { number: Int, shape: Shape, count: Size }

// `too_many_birds` holds the number that were asked for, which may not fit in an Int, and then the
// number in the flock.
pub type CueProblem = number_repeated(Int) | too_many_birds(i128, Size)

CueProblem is Shown {
  fn text(self) -> Text {
    match self {
      :number_repeated(number) => "more than one cue is numbered {number}"
      :too_many_birds(asked, size) => "the cues ask for {asked} birds of {size}"
    }
  }
}

// A place that's off the backdrop moves to the nearest point on it.
pub fn Cue.places(self, settings: Settings) -> List<Point> {
  claim result.size == @count

  onto_backdrop(@shape.places(@count), settings)
}

pub fn onto_backdrop(places: [Point], settings: Settings) -> List<Point> {
  places.map(place => place.max(Point.zero()).min(settings.size()))
}

pub spec fn can_be_met(cues: [Cue], flock_size: Int) -> Bool {
  cues.all_distinct(cue => cue.number) and cues.sum(cue => cue.count) <= flock_size
}

// Names the lowest repeated number, so that the order of the cues doesn't matter.
pub fn check_cues(cues: [Cue], flock_size: Size) fails CueProblem {
  claim succeeds == can_be_met(cues, flock_size)

  numbers = cues.map(cue => cue.number).sorted()
  proof permutation_distinct(numbers, cues.map(cue => cue.number), number => number)
  for i in 1..numbers.size {
    invariant every j in 1..min(i, numbers.size) { numbers[j - 1] < numbers[j] }

    if numbers[i - 1] == numbers[i] { fail :number_repeated(numbers[i]) }
  }

  var asked: i128 = 0
  for cue in cues { asked += cue.count }

  if asked > flock_size { fail :too_many_birds(asked, flock_size) }
}
