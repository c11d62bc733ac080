// What a cue remembers of its earlier steps, so that its shape keeps its form while it's unsteady.
//
// Sharing out all of the places again can't be undone: if the shape or the count goes back to what
// it was, many birds don't. Doing that in every step stirs the shape, so it's kept for real
// changes.

import ./cues { Cue, onto_backdrop }
import ./drawings { Measure, only_differ_by_rounding }
import ./forms { Form, Reshaping }
import ./leaps { Leaps }
import ./orders { is_an_order }
import ./shapes { Shape, drawing_of, fill_of, is_in_several_paths }
import ./stage { Point, Settings }
import ./wavering { Wavering }

// Only a drawing in several paths has a `measure`, and only a fill is ever `reshaping`.
pub data Memory {
  measure: Measure? = none,
  reshaping: Reshaping = Reshaping {},
  wavering: Wavering = Wavering {},
}

pub type Memories { pub readonly by_cue: Map<Int, Memory> }

pub fn Memories.new() -> Memories { Memories { by_cue: Map() } }

pub fn Memories.of(edit self, number: Int) -> edit Memory {
  @by_cue.get_or_insert(number, Memory {})
}

pub fn Memories.measure_of(self, number: Int) -> Measure? { @by_cue.get(number)?.measure }

pub spec fn Memories.have_measures_of(self, other: Memories) -> Bool {
  every number: Int { identical(@measure_of(number), other.measure_of(number)) }
}

// Whether a cue with this shape has the right measure, given the one that it had in the last step.
spec fn is_measure_for(shape: Shape, measure: Measure?, last: Measure?) -> Bool {
  if not is_in_several_paths(shape) { return measure is none }

  drawing = drawing_of(shape) else return false
  is_steady = last is some(earlier) and only_differ_by_rounding(earlier, drawing.measure)
  if is_steady { identical(measure, last) } else { identical(measure, some(drawing.measure)) }
}

// Begins a step with these cues. Any other cue has ended, and is forgotten.
pub fn Memories.carry_over(edit self, cues: [Cue]) {
  proved require cues.all_distinct(cue => cue.number)
  claim every cue in cues {
    is_measure_for(cue.shape, @measure_of(cue.number), (old self).measure_of(cue.number))
  }

  for at, cue in cues {
    invariant every k in 0..at {
      is_measure_for(
        cues[k].shape,
        @measure_of(cues[k].number),
        (old self).measure_of(cues[k].number),
      )
    }

    invariant every k in at..cues.size {
      identical(@measure_of(cues[k].number), (old self).measure_of(cues[k].number))
    }

    @of(cue.number).carry_over(cue)
  }

  // Each of these cues has a memory by now, so there are only more if some have ended.
  if @by_cue.size > cues.size {
    numbers = Set.of(cues.map(cue => cue.number))
    @by_cue.retain((number, _) => numbers.has(number))
  }
}

// Returns a cue's places in the step that has begun. `carry_over` has left any measure with as many
// paths as the shape, but comparing them here saves every caller from proving it.
pub fn Memories.places(self, cue: Cue, settings: Settings) -> List<Point> {
  claim result.size == cue.count

  if drawing_of(cue.shape) is some(drawing)
      and @measure_of(cue.number) is some(measure)
      and measure.path_ends.size == drawing.measure.path_ends.size {
    onto_backdrop(drawing.places(cue.count, measure), settings)
  } else {
    cue.places(settings)
  }
}

// However places are divided among paths, some drawing has one right on the line. Only its last
// measure can keep that place from flipping between two paths as the drawing slides.
fn Memory.carry_over(edit self, cue: Cue) {
  claim is_measure_for(cue.shape, @measure, old @measure)

  if drawing_of(cue.shape) is some(drawing) and drawing.measure.path_ends.size > 1 {
    is_steady = @measure is some(last) and last.is_like(drawing.measure)
    if not is_steady { @measure = drawing.measure }
  } else {
    @measure = none
  }

  if cue.count == 0 { @start_afresh() }
}

// The measure stays, since it belongs to this step's shape.
fn Memory.start_afresh(edit self) { (@reshaping, @wavering) = (Reshaping {}, Wavering {}) }

// Returns each bird's new place number, in a step in which some places have leapt.
pub fn Memory.after_leaps(
  edit self,
  shape: Shape,
  take leaps: Leaps,
  seconds: F64,
  settings: Settings,
) -> List<u32> {
  claim result.size == old leaps.places.size and is_an_order(result)

  if leaps.make_a_new_shape() { @start_afresh() }
  if fill_of(shape) is some(fill) { @reshaping.watch(Form.of(fill), seconds, settings) }
  if leaps.make_a_new_shape() { return leaps.shared_out_if_shorter() }

  // A fill's places run along level rows, so as it turns, they keep leaping across its hollows.
  // Birds that went with them would fill those in.
  if @reshaping.is_under_way(seconds) { leaps.shared_out() } else { leaps.traded() }
}
