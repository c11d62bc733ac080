// Eight F64s side by side, for half a row of birds. Ways are planned in F64, since a berth may be
// tiny beside the backdrop.

import vectors { Vec2 }
import ./rows { Mask, Points, Row, lanes }
import ./spots { Bounds }

pub const width = lanes / 2
pub type Lane = Int where 0 <= it < width
pub type Half = Int where 0 <= it < 2

pub type Vec = Vec2<F64>

// Some of the lanes, with a bit for each.
pub type Which = u8
pub const everyone: Which = 0xff

pub data Wide { at: [F64; width] }
pub Wide is vector

// A Vec in each lane.
pub data Vecs { x: Wide, y: Wide }
pub Vecs is vector

pub inline fn which(test: fn(Lane) -> Bool) -> Which {
  var found: Which = 0
  for k in 0..width {
    found |= if test(k) { u8(1) << k } else { 0 }
  }

  found
}

pub inline fn has_lane(chosen: Which, k: Lane) -> Bool { (chosen >> k) & 1 != 0 }
pub inline fn half_of(mask: Mask, half: Half) -> Which { u8.wrap(mask >> (width * half)) }

pub inline fn Wide.by(value: fn(Lane) -> F64) -> Wide {
  var at = [0.0; width]
  for k in 0..width { at[k] = value(k) }
  Wide { at }
}

pub inline fn Wide.all(value: F64) -> Wide { Wide.by(_ => value) }
pub inline fn Wide.zero() -> Wide { Wide.all(0.0) }
pub inline fn Wide.times(self, other: Wide) -> Wide { Wide.by(k => @at[k] * other.at[k]) }
pub inline fn Wide.over(self, other: Wide) -> Wide { Wide.by(k => @at[k] / other.at[k]) }
pub inline fn Wide.sqrt(self) -> Wide { Wide.by(k => @at[k].sqrt()) }
pub inline fn Wide.abs(self) -> Wide { Wide.by(k => @at[k].abs()) }
pub inline fn Wide.below(self, other: Wide) -> Which { which(k => @at[k] < other.at[k]) }
pub inline fn Wide.above(self, other: Wide) -> Which { other.below(self) }

// Returns 1 over each positive number, and 0 for a zero.
pub inline fn Wide.inverse_or_zero(self) -> Wide {
  Wide.by(k => if @at[k] > 0.0 { 1.0 / @at[k] } else { 0.0 })
}

pub inline fn Wide.mul_add(self, factor: Wide, plus: Wide) -> Wide {
  Wide.by(k => @at[k].mul_add(factor.at[k], plus.at[k]))
}

pub inline fn Wide.min(self, other: Wide) -> Wide {
  Wide.by(k => if @at[k] < other.at[k] { @at[k] } else { other.at[k] })
}

pub inline fn Wide.max(self, other: Wide) -> Wide {
  Wide.by(k => if @at[k] > other.at[k] { @at[k] } else { other.at[k] })
}

// Returns these values in the chosen lanes, and the other's in the rest.
pub inline fn Wide.only(self, chosen: Which, other: Wide) -> Wide {
  Wide.by(k => if has_lane(chosen, k) { @at[k] } else { other.at[k] })
}

pub inline fn Wide.least(self) -> F64 {
  @reduce((a, b) => if a < b { a } else { b })
}

pub inline fn Wide.most(self) -> F64 {
  @reduce((a, b) => if a > b { a } else { b })
}

inline fn Wide.reduce(self, join: fn(F64, F64) -> F64) -> F64 {
  var half = [0.0; 4]
  for k in 0..4 { half[k] = join(@at[k], @at[k + 4]) }
  join(join(half[0], half[2]), join(half[1], half[3]))
}

pub inline fn Vecs.by(value: fn(Lane) -> Vec) -> Vecs {
  Vecs { x: Wide.by(k => value(k).x), y: Wide.by(k => value(k).y) }
}

pub inline fn Vecs.all(vec: Vec) -> Vecs { Vecs { x: Wide.all(vec.x), y: Wide.all(vec.y) } }
pub inline fn Vecs.at(self, k: Lane) -> Vec { Vec { x: @x.at[k], y: @y.at[k] } }
pub inline fn Vecs.put(edit self, k: Lane, vec: Vec) { (@x.at[k], @y.at[k]) = (vec.x, vec.y) }
pub inline fn Vecs.scaled(self, by: Wide) -> Vecs { Vecs { x: @x * by, y: @y * by } }
pub inline fn Vecs.dot(self, other: Vecs) -> Wide { @x.mul_add(other.x, @y * other.y) }
pub inline fn Vecs.cross(self, other: Vecs) -> Wide { @x * other.y - @y * other.x }
pub inline fn Vecs.perpendicular(self) -> Vecs { Vecs { x: -@y, y: @x } }
pub inline fn Vecs.length_squared(self) -> Wide { @dot(self) }
pub inline fn Vecs.length(self) -> Wide { @dot(self).sqrt() }

pub inline fn Vecs.only(self, chosen: Which, other: Vecs) -> Vecs {
  Vecs { x: @x.only(chosen, other.x), y: @y.only(chosen, other.y) }
}

// Returns the lanes whose points are nearer than the distance to the center.
pub inline fn Vecs.within(self, distance: F64, center: Vec) -> Which {
  (self - Vecs.all(center)).length_squared().below(Wide.all(distance * distance))
}

pub inline fn Vecs.bounds(self) -> Bounds { @bounds_with(self) }

// The corners are rounded to F32s.
pub inline fn Vecs.bounds_with(self, other: Vecs) -> Bounds {
  Bounds {
    low: Vec { x: @x.min(other.x).least(), y: @y.min(other.y).least() }.to_f32(),
    high: Vec { x: @x.max(other.x).most(), y: @y.max(other.y).most() }.to_f32(),
  }
}

pub inline fn Vecs.half_of(points: Points, half: Half) -> Vecs {
  Vecs {
    x: Wide.by(k => F64(points.x.at[width * half + k])),
    y: Wide.by(k => F64(points.y.at[width * half + k])),
  }
}

pub inline fn joined_mask(first: Which, second: Which) -> Mask {
  u16(first) | (u16(second) << width)
}

pub inline fn joined(first: Vecs, second: Vecs) -> Points {
  Points { x: narrowed(first.x, second.x), y: narrowed(first.y, second.y) }
}

inline fn narrowed(first: Wide, second: Wide) -> Row {
  var at = [F32(0); lanes]
  for k in 0..width { at[k] = F32(first.at[k]) }
  for k in 0..width { at[width + k] = F32(second.at[k]) }
  Row { at }
}
