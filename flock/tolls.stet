// Makes a way through a narrow gap count as longer than it is, so that birds prefer open sky.
//
// The toll grows smoothly, from nothing at a berth's radius to no end as the gap shuts. With a
// plain cutoff at any width, a sway could switch a short way on and off, and leave birds dithering.

import ./berths { Berths, Vec }

// The toll for a gap of half a berth's radius, in berths.
const half_gap_toll = 5.0

// A line across a narrow gap. It starts at a dancer, and ends at another or beyond an edge.
pub data Gate { from: Vec, to: Vec, toll: F64 }

pub fn Gate.distance_to(self, point: Vec) -> F64 {
  along = (point - @from).dot(@to - @from) / (@to - @from).length_squared()
  (point - @from.mix(@to, along.clamp(0.0, 1.0))).length()
}

// A gap between two berths has a gate from each side, so it costs twice as much as one at an edge.
pub fn gates_among(berths: Berths) -> List<Gate> {
  berths.dancers.flat_map(dancer => {
    narrow = berths.neighbors(dancer).filter(neighbor => 0.0 < neighbor.gap < berths.radius)
    narrow.map(neighbor => Gate {
      from: dancer,
      to: dancer + neighbor.direction * (2.0 * neighbor.reach),
      toll: half_gap_toll * berths.radius * (berths.radius / neighbor.gap - 1.0),
    })
  })
}

// Returns the tolls for a straight line. A point that's right on a gate counts as being on one side
// of it, so two lines that meet there pay once between them.
pub fn toll_between(from: Vec, to: Vec, gates: [Gate]) -> F64 {
  var total = 0.0
  for gate in gates {
    if parts(gate.from, gate.to, from, to) and parts(from, to, gate.from, gate.to) {
      total += gate.toll
    }
  }

  total
}

// Whether the line through the first two points has the other two on different sides.
fn parts(from: Vec, to: Vec, a: Vec, b: Vec) -> Bool {
  ((to - from).cross(a - from) > 0.0) != ((to - from).cross(b - from) > 0.0)
}
