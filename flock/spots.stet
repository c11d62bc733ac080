// Finds which of some spots, such as the dancers, are near enough to matter to a row of birds.

part proofs/spots

import masks
import ./rows { Mask, Points, Row, first_lanes, has_lane, lanes, mask_where }
import ./stage { Length, Point, Settings }

// A rectangle with level sides.
pub data Bounds { low: Point, high: Point }

pub spec fn Bounds.holds(self, point: Point) -> Bool {
  @low.x <= point.x <= @high.x and @low.y <= point.y <= @high.y
}

// This allows for rounding, so it may be true of a spot that's slightly out of reach.
pub inline fn Bounds.is_near(self, spot: Point, reach: F32) -> Bool {
  (x, y) = (outside(@low.x, @high.x, spot.x), outside(@low.y, @high.y, spot.y))
  x.mul_add(x, y * y) < reach * reach * 1.001
}

// Returns how far a number is outside a range.
inline fn outside(low: F32, high: F32, at: F32) -> F32 {
  (before, after) = (low - at, at - high)
  further = if before > after { before } else { after }
  if further > 0.0 { further } else { 0.0 }
}

pub inline fn Bounds.of(points: Points) -> Bounds {
  Bounds {
    low: Point { x: points.x.least(), y: points.y.least() },
    high: Point { x: points.x.most(), y: points.y.most() },
  }
}

pub inline fn Bounds.at(point: Point) -> Bounds { Bounds { low: point, high: point } }

pub inline fn Bounds.around(a: Points, b: Points) -> Bounds {
  Bounds {
    low: Point { x: a.x.min(b.x).least(), y: a.y.min(b.y).least() },
    high: Point { x: a.x.max(b.x).most(), y: a.y.max(b.y).most() },
  }
}

// The last row is filled up with points at infinity.
pub type Spots { pub readonly rows: List<Points>, pub readonly count: Size }
  where rows.size == count.ceil_div(lanes)

pub fn Spots.new(points: [Point]) -> Spots {
  claim result.count == points.size
  claim every i, point in points { identical(result.at(i), point) }

  nowhere = Point { x: F32.infinity(), y: F32.infinity() }
  Spots {
    rows: List.filled_by(points.size.ceil_div(lanes), row => {
      Points.by(k => points.get(row * lanes + k) else nowhere)
    }),
    count: points.size,
  }
}

pub inline fn Spots.at(self, i: Size) -> Point {
  require i < @count

  @rows[i / lanes].at(i % lanes)
}

// Gives `visit` the index of each spot that's within reach of the bounds, in order. Rounding can't
// hide one, but one that's slightly further may be visited too.
pub inline fn Spots.each_near(self, bounds: Bounds, reach: F32, visit: fn(Size)) {
  for row, spots in @rows { @each_lane(row, lanes_near(spots, bounds, reach), visit) }
}

// Returns the union of the masks that those spots are given.
pub inline fn Spots.union_near(
  self,
  bounds: Bounds,
  reach: F32,
  mask_of: fn(Size) -> Mask,
) -> Mask {
  claim every k in 0..lanes {
    has_lane(result, k)
      == any i in 0..@count { bounds.is_near(@at(i), reach) and has_lane(mask_of(i), k) }
  }

  var union: Mask = 0
  for row, spots in @rows {
    invariant every k in 0..lanes {
      has_lane(union, k) == any i in 0..min(row * lanes, @count) {
        bounds.is_near(@at(i), reach) and has_lane(mask_of(i), k)
      }
    }

    near = lanes_near(spots, bounds, reach) & first_lanes(@count - row * lanes)
    prove every i in row * lanes..row * lanes + lanes {
      has_lane(near, i - row * lanes) == (i < @count and bounds.is_near(@at(i), reach))
    }

    var left = u64(near)
    spec var done = 0
    while left != 0 {
      invariant 0 <= done <= lanes
      invariant every j in 0..64 {
        has_bit(left, j) == (done <= j < lanes and has_lane(near, j))
      }

      invariant every k in 0..lanes {
        has_lane(union, k) == any i in 0..min(row * lanes + done, @count) {
          bounds.is_near(@at(i), reach) and has_lane(mask_of(i), k)
        }
      }

      lane = masks.first_set_bit(left)
      union |= mask_of(row * lanes + lane)
      left = masks.clear_first_set_bit(left)
      spec done = lane + 1
    }
  }

  union
}

// Does the same for the line between two points. The reach has to allow for rounding here, of a few
// parts in ten million of the line's length.
pub inline fn Spots.each_near_line(self, from: Point, to: Point, reach: F32, visit: fn(Size)) {
  (line, per_square) = (Points.all(to - from), 1.0 / (to - from).length_squared())
  for row, spots in @rows {
    offsets = spots - Points.all(from)
    aside = offsets - line.scaled((offsets.dot(line) * per_square).at_least(0.0).at_most(1.0))
    @each_lane(row, aside.dot(aside).below(reach * reach * 1.001), visit)
  }
}

pub inline fn Spots.any_near(self, bounds: Bounds, reach: F32) -> Bool {
  var found: Mask = 0
  for spots in @rows { found |= lanes_near(spots, bounds, reach) }
  found != 0
}

inline fn lanes_near(spots: Points, bounds: Bounds, reach: F32) -> Mask {
  claim every k in 0..lanes { has_lane(result, k) == bounds.is_near(spots.at(k), reach) }

  mask_where(k => bounds.is_near(spots.at(k), reach))
}

// Leaves out the lanes that only fill up the last row.
inline fn Spots.each_lane(self, row: Size, mask: Mask, visit: fn(Size)) {
  var left = u64(mask)
  while left != 0 {
    i = row * lanes + masks.first_set_bit(left)
    if i >= @count { break }

    visit(i)
    left = masks.clear_first_set_bit(left)
  }
}
