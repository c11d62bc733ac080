// The dancers' berths in one frame, and the open sky that they leave on the backdrop.

import vectors { Vec2, vec2 }
import ./stage { Point, Settings }

// Ways are planned in F64, since a berth may be tiny beside the backdrop.
pub type Vec = Vec2<F64>

// Between two ways that are equally long, a bird takes the one that sets out more nearly in this
// direction, so that rounding doesn't decide. Stages are seldom symmetric about it.
pub const lean = Vec { x: 0.540_302_305_868_139_8, y: 0.841_470_984_807_896_5 }

// `slack` is several times what rounding can move a bird by. Open sky begins one slack outside a
// berth, ways bend at two and end at three, so that rounding closes none of them.
pub data Berths { dancers: List<Vec>, radius: F64, slack: F64, backdrop: Vec }

// Another berth or an edge, as a dancer sees it. `reach` is the distance to the edge, or halfway to
// the other dancer. `gap` is the width that's left for a way, which is negative if there's none.
pub data Neighbor { direction: Vec, reach: F64, gap: F64 }

// Leaves out the dancers whose berths are wholly off the backdrop.
pub fn Berths.new(dancers: [Point], settings: Settings) -> Berths {
  (radius, backdrop) = (F64(settings.berth), settings.size().to_f64())
  Berths {
    dancers: dancers.map(dancer => dancer.to_f64()).filter(dancer => {
      (dancer - dancer.max(Vec.zero()).min(backdrop)).length() < radius
    }),
    radius,
    slack: 1e-6 * backdrop.max_abs_component(),
    backdrop,
  }
}

pub fn Berths.bend_radius(self) -> F64 { @radius + 2.0 * @slack }

pub fn Berths.holds(self, dancer: Vec, point: Vec) -> Bool {
  (point - dancer).length_squared() < @radius * @radius
}

pub fn Berths.is_inside_bend(self, dancer: Vec, point: Vec) -> Bool {
  (point - dancer).length_squared() < @bend_radius() * @bend_radius()
}

// Whether the point is in any berth.
pub fn Berths.covers(self, point: Vec) -> Bool { @dancers.any(dancer => @holds(dancer, point)) }

// Whether a bird that's sent to the point is sure to land on the backdrop, and in no berth.
pub fn Berths.is_open(self, point: Vec) -> Bool {
  least = @radius + @slack
  0.0 <= point.x <= @backdrop.x
    and 0.0 <= point.y <= @backdrop.y
    and @dancers.all(dancer => (point - dancer).length_squared() >= least * least)
}

// Whether no berth lies between the two points. It doesn't look at the points themselves.
pub fn Berths.is_clear(self, from: Vec, to: Vec) -> Bool {
  (line, least) = (to - from, @radius + @slack)
  squared = line.length_squared()
  @dancers.all(dancer => {
    aside = line.cross(dancer - from)
    not (0.0 < line.dot(dancer - from) < squared) or aside * aside >= least * least * squared
  })
}

// Returns the direction and the distance from the point to each edge.
pub fn Berths.edges(self, point: Vec) -> [(Vec, F64); 4] {
  [
    (vec2(-1.0, 0.0), point.x),
    (vec2(0.0, -1.0), point.y),
    (vec2(1.0, 0.0), @backdrop.x - point.x),
    (vec2(0.0, 1.0), @backdrop.y - point.y),
  ]
}

pub fn Berths.neighbors(self, dancer: Vec) -> List<Neighbor> {
  var neighbors = @edges(dancer)
    .map(((direction, reach)) => { Neighbor { direction, reach, gap: reach - @bend_radius() } })

  for other in @dancers {
    direction = (other - dancer).normalize() else continue
    reach = (other - dancer).length() / 2.0
    neighbors.push(Neighbor { direction, reach, gap: 2.0 * (reach - @bend_radius()) })
  }

  neighbors
}

// Returns the points of open sky that could be the nearest to a point that's in a berth, or within
// rounding of one. Each is on the rim of such a berth: straight out from the dancer, or in a corner
// where the rim meets a neighbor.
pub fn Berths.exits(self, point: Vec) -> List<Vec> {
  rim = @radius + 3.0 * @slack
  var exits = List<Vec>()
  for dancer in @dancers {
    if not @is_inside_bend(dancer, point) { continue }

    exits.push(dancer + ((point - dancer).normalize() else lean) * rim)
    for neighbor in @neighbors(dancer) {
      if neighbor.reach.abs() >= rim { continue }
      middle = dancer + neighbor.direction * neighbor.reach
      aside = neighbor.direction.perpendicular() * (rim * rim - neighbor.reach.powi(2)).sqrt()
      exits.extend([middle + aside, middle - aside])
    }
  }

  exits.filter(exit => @is_open(exit))
}

// Returns how far a point that's on or inside one rim is from the next berth or edge.
pub fn Berths.room_at(self, point: Vec) -> F64 {
  var rooms = @dancers.map(dancer => (point - dancer).length() - @radius)
  rooms.extend([point.x, point.y, @backdrop.x - point.x, @backdrop.y - point.y])
  rooms.sort_by(room => room)
  max(rooms[1], 0.0)
}
