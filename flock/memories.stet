// What a cue remembers of its earlier steps, so that its shape keeps its form while it's unsteady.
//
// Sharing out all of the places again can't be undone: if the shape or the count goes back to what
// it was, many birds don't. Doing that in every step stirs the shape, so it's kept for real
// changes.

import ./cues { Cue }
import ./forms { Form, Reshaping }
import ./leaps { Leaps }
import ./orders { is_an_order }
import ./shapes { Measure, Shape, is_filled, measure_of, measured_as }
import ./stage { Settings }
import ./wavering { Wavering }

// Only a drawing in several paths has a `measure`, and only a fill is ever `reshaping`.
pub data Memory {
  measure: Measure? = none,
  reshaping: Reshaping = Reshaping {},
  wavering: Wavering = Wavering {},
}

pub type Memories { pub readonly by_cue: Map<Int, Memory> }

pub fn Memories.new() -> Memories { Memories { by_cue: Map() } }

pub fn Memories.of(edit self, number: Int) -> edit Memory {
  @by_cue.get_or_insert(number, Memory {})
}

// However places are divided among paths, some drawing has one right on the line. Only its last
// measure can keep that place from flipping between two paths as the drawing slides.
pub fn Memories.steadied(self, cue: Cue) -> Cue {
  claim result.number == cue.number and result.count == cue.count
  claim @by_cue.has(cue.number) or identical(result, cue)

  if @by_cue.get(cue.number) is some(memory) and memory.measure is some(measure) {
    Cue { ..cue, shape: measured_as(cue.shape, measure) }
  } else {
    cue
  }
}

// Begins a step with these cues. Any other cue has ended, and is forgotten. One with no birds keeps
// only its measure.
pub fn Memories.carry_over(edit self, cues: [Cue]) {
  var last = replace(edit @by_cue, Map())
  for cue in cues {
    var memory = last.swap_remove(cue.number) else Memory {}
    measure = measure_of(cue.shape)
    memory.measure = if measure.path_ends.size > 1 { measure } else { none }
    if cue.count == 0 { memory.start_afresh() }
    @by_cue[cue.number] = memory
  }
}

// The measure stays, since it belongs to this step's shape.
fn Memory.start_afresh(edit self) { (@reshaping, @wavering) = (Reshaping {}, Wavering {}) }

// Returns each bird's new place number, in a step in which some places have leapt.
pub fn Memory.after_leaps(
  edit self,
  shape: Shape,
  take leaps: Leaps,
  seconds: F64,
  settings: Settings,
) -> List<u32> {
  claim result.size == old leaps.places.size and is_an_order(result)

  if leaps.make_a_new_shape() { @start_afresh() }
  if is_filled(shape) { @reshaping.watch(Form.of(shape), seconds, settings) }
  if leaps.make_a_new_shape() { return leaps.shared_out_if_shorter() }

  // A fill's places run along level rows, so as it turns, they keep leaping across its hollows.
  // Birds that went with them would fill those in.
  if @reshaping.is_under_way(seconds) { leaps.shared_out() } else { leaps.traded() }
}
