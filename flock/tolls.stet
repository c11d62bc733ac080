// Makes a way through a narrow gap count as longer than it is, so that birds prefer open sky.
//
// The toll grows smoothly, from nothing at a berth's radius to no end as the gap shuts. With a
// plain cutoff at any width, a sway could switch a short way on and off, and leave birds dithering.

import ./berths { Berths }
import ./wides { Vec, Vecs, Which, Wide }

// The toll for a gap of half a berth's radius, in berths.
const half_gap_toll = 5.0

// A line across a narrow gap. It starts at a dancer, and ends at another or beyond an edge. A gap
// between two berths is also a gate from the other side, with `toll_back`, so it costs twice as
// much as one at an edge. The part that's in open sky is within half a radius of `middle`.
pub data Gate { from: Vec, to: Vec, middle: Vec, toll: F64, toll_back: F64 }

pub fn Gate.is_within(self, distance: F64, point: Vec) -> Bool {
  along = (point - @from).dot(@to - @from) / (@to - @from).length_squared()
  (point - @from.mix(@to, along.clamp(0.0, 1.0))).length_squared() <= distance * distance
}

pub fn gates_among(berths: Berths) -> List<Gate> {
  var gates = List<Gate>()
  for i, dancer in berths.dancers {
    berths.each_neighbor(i, berths.bend_radius() + berths.radius / 2.0, neighbor => {
      if not 0.0 < neighbor.gap < berths.radius or (neighbor.dancer else i) < i { return }

      // No way crosses a gap that another berth covers, and most of a huddle's are covered.
      near = dancer + neighbor.direction * berths.radius
      far = dancer + neighbor.direction * (berths.bend_radius() + neighbor.gap + 2.0 * berths.slack)
      if berths.dancers.any(
        other => berths.is_in_berth(near, other) and berths.is_in_berth(far, other)
      ) {
        return
      }

      toll = half_gap_toll * berths.radius * (berths.radius / neighbor.gap - 1.0)
      gates.push(Gate {
        from: dancer,
        to: dancer + neighbor.direction * (2.0 * neighbor.reach),
        middle: dancer + neighbor.direction * (berths.bend_radius() + neighbor.gap / 2.0),
        toll,
        toll_back: if neighbor.dancer is none { 0.0 } else { toll },
      })
    })
  }

  gates
}

// Returns the toll for a straight line. A point that's right on a gate counts as being on one side
// of it, so two lines that meet there pay once between them.
pub inline fn Gate.toll_between(self, start: Vecs, end: Vecs) -> Wide {
  (across, zero) = (Vecs.all(@to - @from), Wide.zero())
  (from, line) = (Vecs.all(@from) - start, end - start)
  (before, after) = (from.cross(across), (Vecs.all(@from) - end).cross(across))
  within = line.cross(from).above(zero) ^ line.cross(Vecs.all(@to) - start).above(zero)
  Wide.all(@toll).only(within & (before.above(zero) ^ after.above(zero)), zero)
    + Wide.all(@toll_back).only(within & (before.below(zero) ^ after.below(zero)), zero)
}
