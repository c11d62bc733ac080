// Sixteen F32s side by side, which a `simd fn` keeps in one AVX-512 register or two for AVX2.

import masks { Lane16 }
import cpu/filters
import ./stage { Point }

pub const lanes = 16

// Has a bit for each lane, with the first lane's lowest.
pub type Mask = u16
pub const all_lanes: Mask = 0xffff

pub data Row { at: [F32; lanes] }
pub Row is vector

// A Point in each lane.
pub data Points { x: Row, y: Row }
pub Points is vector

pub inline fn has_lane(mask: Mask, k: Lane16) -> Bool { (mask >> k) & 1 != 0 }

pub inline fn mask_where(test: fn(Lane16) -> Bool) -> Mask {
  claim every k in 0..lanes { has_lane(result, k) == test(k) }

  masks.bitmask_x16(test)
}

// Returns a mask of the first lanes, which is all of them if the count is 16 or more.
pub inline fn first_lanes(count: Size) -> Mask {
  claim every k in 0..lanes { has_lane(result, k) == (k < count) }

  u16.wrap((u32(1) << min(count, lanes)) - 1)
}

pub inline fn Row.by(value: fn(Lane16) -> F32) -> Row {
  var at = [F32(0); lanes]
  for k in 0..lanes { at[k] = value(k) }
  Row { at }
}

pub inline fn Row.all(value: F32) -> Row { Row.by(_ => value) }

pub inline fn Row.load(values: [F32], at: Size) -> Row {
  require at + lanes <= values.size

  Row.by(k => values[at + k])
}

pub inline fn Row.store(self, edit values: [F32], at: Size) {
  require at + lanes <= values.size

  for k in 0..lanes { values[at + k] = @at[k] }
}

pub inline fn Row.times(self, other: Row) -> Row { Row.by(k => @at[k] * other.at[k]) }
pub inline fn Row.over(self, other: Row) -> Row { Row.by(k => @at[k] / other.at[k]) }
pub inline fn Row.sqrt(self) -> Row { Row.by(k => @at[k].sqrt()) }

pub inline fn Row.mul_add(self, factor: Row, plus: Row) -> Row {
  Row.by(k => @at[k].mul_add(factor.at[k], plus.at[k]))
}

// These two are one instruction each, since they needn't pass a NaN on as the prelude's do.
pub inline fn Row.min(self, other: Row) -> Row {
  Row.by(k => if @at[k] < other.at[k] { @at[k] } else { other.at[k] })
}

pub inline fn Row.max(self, other: Row) -> Row {
  Row.by(k => if @at[k] > other.at[k] { @at[k] } else { other.at[k] })
}

pub inline fn Row.at_most(self, most: F32) -> Row { @min(Row.all(most)) }
pub inline fn Row.at_least(self, least: F32) -> Row { @max(Row.all(least)) }
pub inline fn Row.inverse(self) -> Row { Row.all(1.0) / self }

// Returns the sines of angles that are given in whole turns, to within 3e-7.
pub inline fn Row.sine_of_turns(self) -> Row {
  part = self - Row.by(k => @at[k].round_half_even())

  // The wave is symmetric about its peaks, a quarter of a turn each way from zero.
  near = part.min(-part + 0.5).max(-part - 0.5)
  var sum = Row.all(39.759_827)
  for factor in [F32(-76.581_17), 81.602_48, -41.341_68, 6.283_185_3] {
    sum = sum.mul_add(near * near, Row.all(factor))
  }

  sum * near
}

pub inline fn Row.below(self, limit: F32) -> Mask { mask_where(k => @at[k] < limit) }
pub inline fn Row.above(self, limit: F32) -> Mask { mask_where(k => @at[k] > limit) }

// Returns this row's values in the lanes of the mask, and the other's in the rest.
pub inline fn Row.only(self, mask: Mask, other: Row = Row { at: [0.0; lanes] }) -> Row {
  Row.by(k => if has_lane(mask, k) { @at[k] } else { other.at[k] })
}

// Moves the lanes of the mask to the front. What follows them is unspecified.
pub inline fn Row.packed(self, mask: Mask) -> Row {
  from = filters.compress_indexes<lanes>(mask)
  Row.by(k => @at[Int(from[k] & 15)])
}

pub inline fn Row.least(self) -> F32 {
  claim @at.any(value => identical(value, result))
  claim if @at.all(value => not value.is_nan()) { @at.all(value => result <= value) }

  @reduce((a, b) => if a < b { a } else { b })
}

pub inline fn Row.most(self) -> F32 {
  claim @at.any(value => identical(value, result))
  claim if @at.all(value => not value.is_nan()) { @at.all(value => result >= value) }

  @reduce((a, b) => if a > b { a } else { b })
}

inline fn Row.reduce(self, join: fn(F32, F32) -> F32) -> F32 {
  var half = [F32(0); 8], quarter = [F32(0); 4]
  for k in 0..8 { half[k] = join(@at[k], @at[k + 8]) }
  for k in 0..4 { quarter[k] = join(half[k], half[k + 4]) }
  join(join(quarter[0], quarter[2]), join(quarter[1], quarter[3]))
}

// Adds neighboring lanes, with the first row's sums in the first half. Doing this four times over
// turns sixteen rows into one that has each one's total.
pub inline fn fold(first: Row, second: Row) -> Row {
  Row.by(k => if k < 8 { first.at[(2 * k) & 15] } else { second.at[(2 * k) & 15] })
    + Row.by(k => if k < 8 { first.at[(2 * k + 1) & 15] } else { second.at[(2 * k + 1) & 15] })
}

// Folds twice, which leaves four lanes for each row.
pub inline fn fold_four(rows: [Row; 4]) -> Row {
  fold(fold(rows[0], rows[1]), fold(rows[2], rows[3]))
}

pub inline fn Points.all(point: Point) -> Points {
  Points { x: Row.all(point.x), y: Row.all(point.y) }
}

pub inline fn Points.by(value: fn(Lane16) -> Point) -> Points {
  claim every k in 0..lanes { identical(result.at(k), value(k)) }

  var x = [F32(0); lanes], y = [F32(0); lanes]
  for k in 0..lanes {
    point = value(k)
    (x[k], y[k]) = (point.x, point.y)
  }

  Points { x: Row { at: x }, y: Row { at: y } }
}

pub inline fn Points.zero() -> Points { Points.all(Point.zero()) }
pub inline fn Points.at(self, k: Lane16) -> Point { Point { x: @x.at[k], y: @y.at[k] } }
pub inline fn Points.scaled(self, by: Row) -> Points { Points { x: @x * by, y: @y * by } }
pub inline fn Points.dot(self, other: Points) -> Row { @x.mul_add(other.x, @y * other.y) }
pub inline fn Points.perpendicular(self) -> Points { Points { x: -@y, y: @x } }
pub inline fn Points.length(self) -> Row { @dot(self).sqrt() }

pub inline fn Points.only(self, mask: Mask, other: Points) -> Points {
  claim every k in 0..lanes {
    identical(result.at(k), if has_lane(mask, k) { @at(k) } else { other.at(k) })
  }

  Points { x: @x.only(mask, other.x), y: @y.only(mask, other.y) }
}

pub inline fn Points.stretched(self, by: Point) -> Points { Points { x: @x * by.x, y: @y * by.y } }

pub inline fn Points.at_most(self, most: F32) -> Points {
  Points { x: @x.at_most(most), y: @y.at_most(most) }
}
