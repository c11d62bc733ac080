// Finds which of some spots, such as the dancers, are near enough to matter to a row of birds.

import masks
import ./rows { Mask, Points, Row, lanes, mask_where }
import ./stage { Point }

// A rectangle with level sides.
pub data Bounds { low: Point, high: Point }

pub inline fn Bounds.of(points: Points) -> Bounds { Bounds.around(points, points) }
pub inline fn Bounds.at(point: Point) -> Bounds { Bounds { low: point, high: point } }

pub inline fn Bounds.around(a: Points, b: Points) -> Bounds {
  Bounds {
    low: Point { x: a.x.min(b.x).least(), y: a.y.min(b.y).least() },
    high: Point { x: a.x.max(b.x).most(), y: a.y.max(b.y).most() },
  }
}

// The last row is filled up with points at infinity.
pub type Spots { pub readonly rows: List<Points> }

pub fn Spots.new(points: [Point]) -> Spots {
  nowhere = Point { x: F32.infinity(), y: F32.infinity() }
  Spots {
    rows: List.filled_by(points.size.ceil_div(lanes), row => {
      Points.by(k => points.get(row * lanes + k) else nowhere)
    }),
  }
}

pub inline fn Spots.at(self, i: Size) -> Point { @rows[i / lanes].at(i % lanes) }

// Gives `visit` the index of each spot that's within reach of the bounds, in order. Rounding can't
// hide one, but one that's slightly further may be visited too.
pub inline fn Spots.each_near(self, bounds: Bounds, reach: F32, visit: fn(Size)) {
  for row, spots in @rows { each_lane(row, lanes_near(spots, bounds, reach), visit) }
}

// Does the same for the line between two points. The reach has to allow for rounding here, of a few
// parts in ten million of the line's length.
pub inline fn Spots.each_near_line(self, from: Point, to: Point, reach: F32, visit: fn(Size)) {
  (line, per_square) = (Points.all(to - from), 1.0 / (to - from).length_squared())
  for row, spots in @rows {
    offsets = spots - Points.all(from)
    aside = offsets - line.scaled((offsets.dot(line) * per_square).at_least(0.0).at_most(1.0))
    each_lane(row, aside.dot(aside).below(reach * reach * 1.001), visit)
  }
}

pub inline fn Spots.any_near(self, bounds: Bounds, reach: F32) -> Bool {
  var found: Mask = 0
  for spots in @rows { found |= lanes_near(spots, bounds, reach) }
  found != 0
}

inline fn lanes_near(spots: Points, bounds: Bounds, reach: F32) -> Mask {
  (before, after) = (Points.all(bounds.low) - spots, spots - Points.all(bounds.high))
  outside = Points {
    x: before.x.max(after.x).at_least(0.0),
    y: before.y.max(after.y).at_least(0.0),
  }

  outside.dot(outside).below(reach * reach * 1.001)
}

inline fn each_lane(row: Size, mask: Mask, visit: fn(Size)) {
  var left = u64(mask)
  while left != 0 {
    visit(row * lanes + masks.first_set_bit(left))
    left = masks.clear_first_set_bit(left)
  }
}
