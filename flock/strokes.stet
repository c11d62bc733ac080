// The straight pieces that drawings and fills are made of, and searches among them.

import vectors { Vec2 }
import ./stage { Point }

// The number of places that one core works out at a time.
pub const batch = 1024

// It covers its shape's total length or area from `start` to `end`.
pub data Stroke { from: Vec2<F64>, to: Vec2<F64>, start: F64, end: F64 }

pub fn Stroke.point_at(self, amount: F64) -> Point {
  @from.mix(@to, (amount - @start) / (@end - @start)).to_f32()
}

pub fn covered(strokes: [Stroke]) -> F64 { strokes.last()?.end else 0.0 }

// Leaves out a stroke that covers nothing, such as one between repeated points.
pub fn add_stroke(edit strokes: List<Stroke>, from: Vec2<F64>, to: Vec2<F64>, amount: F64) {
  start = covered(strokes)
  if start + amount > start {
    strokes.push(Stroke { from, to, start, end: start + amount })
  }
}

// Returns the index of the stroke in which the given length or area has been covered.
pub inline fn stroke_at(strokes: [Stroke], amount: F64) -> Size {
  require not strokes.is_empty()
  claim result < strokes.size

  if strokes.size > 8 {
    return strokes[..strokes.size - 1].partition_point(s => s.end < amount)
  }

  // The next place is seldom in the same stroke of its row, so a branch would be mispredicted.
  var index = 0
  for stroke in strokes[..strokes.size - 1] { index += Int(stroke.end < amount) }
  index
}

// Does the same, for a stroke that's known to be at `from` or after it.
pub inline fn next_stroke_at(strokes: [Stroke], from: Size, amount: F64) -> Size {
  require from < strokes.size
  claim from <= result < strokes.size

  skip_while(strokes, from, stroke => stroke.end < amount)
}

// Returns the index of the first item from `from` on that isn't early, or else of the last. Its
// strides double, so it's quick whether that's the next item or millions further on.
pub inline fn skip_while<T>(items: [T], from: Size, is_early: fn(T) -> Bool) -> Size {
  require from < items.size
  claim from <= result < items.size

  var start = from, end = from
  while end < items.size - 1 and is_early(items[end]) {
    (start, end) = (end + 1, min(2 * end - from + 1, items.size - 1))
  }

  start + items[start..end].partition_point(is_early)
}
