// Tells a fill that's turning or changing its form from one that only trembles, slides or grows.

import vectors { Vec2 }
import ./fills { Fill }
import ./stage { Point, Settings }

const sample_count = 256

// A tremble moves most places by less than this share of the backdrop's shorter side.
const widest_tremble = 0.01

// A fill counts as changing for this long after it last did, which covers a very slow turn.
const seconds_to_rest = 4.0

// A few of a fill's places, and the corners of the box around it.
pub data Form { samples: List<Point>, low: Vec2<F64>, high: Vec2<F64> }
  where samples.size == sample_count

pub fn Form.of(fill: Fill) -> Form {
  (low, high) = fill.box()
  Form { samples: fill.places(sample_count), low, high }
}

// Whether over an eighth of the places have moved within the box. A tremble makes a few leap too.
fn Form.differs_from(self, earlier: Form, settings: Settings) -> Bool {
  growth = (@high - @low) / (earlier.high - earlier.low)
  most = widest_tremble * F64(settings.shorter_side())
  var moved = 0
  for i, sample in @samples {
    expected = @low + (earlier.samples[i].to_f64() - earlier.low) * growth
    moved += Int((sample.to_f64() - expected).length_squared() > most * most)
  }

  moved > sample_count / 8
}

// `form` is the one that a fill last changed to, as of a step in which some place leapt. It counts
// as changing `until` that second of the show.
pub data Reshaping { form: Form? = none, until: F64 = 0.0 }

pub fn Reshaping.watch(edit self, take form: Form, seconds: F64, settings: Settings) {
  if @form is some(earlier) {
    if not form.differs_from(earlier, settings) { return }
    @until = seconds + seconds_to_rest
  }

  @form = form
}

pub fn Reshaping.is_under_way(self, seconds: F64) -> Bool { seconds < @until }
