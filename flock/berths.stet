// The dancers' berths in one frame, and the open sky that they leave on the backdrop.

import vectors { vec2 }
import ./spots { Bounds, Spots }
import ./stage { Point, Settings }
import ./wides { Vec, Vecs, Which, Wide, which }

// Between two ways that are equally long, a bird takes the one that sets out more nearly in this
// direction, so that rounding doesn't decide. Stages are seldom symmetric about it.
pub const lean = Vec { x: 0.540_302_305_868_139_8, y: 0.841_470_984_807_896_5 }

// `slack` is several times what rounding can move a bird by, so a move that ends half a slack
// outside a berth is safe from it. Open sky begins at one slack, ways bend at two and end at three,
// so that rounding closes none of them.
pub type Berths {
  pub readonly dancers: List<Vec>,
  pub readonly spots: Spots,
  pub readonly radius: F64,
  pub readonly slack: F64,
  pub readonly backdrop: Vec,

  // For each dancer, the others whose berths could cover part of its rim.
  overlaps: List<List<Vec>>,

  // For each dancer, the points of open sky where its rim meets an edge or another rim.
  corners: List<List<Vec>>,
}
  where spots.count == dancers.size
    and overlaps.size == dancers.size
    and corners.size == dancers.size

// Another berth or an edge, as a dancer sees it. `reach` is the distance to the edge, or halfway to
// the other dancer. `gap` is the width that's left for a way, which is negative if there's none.
pub data Neighbor { direction: Vec, reach: F64, gap: F64, dancer: Size? = none }

// Leaves out the dancers whose berths are wholly off the backdrop.
pub fn Berths.new(dancers: [Point], settings: Settings) -> Berths {
  (radius, backdrop) = (F64(settings.berth), settings.size().to_f64())
  on_stage = dancers.map(dancer => dancer.to_f64()).filter(dancer => {
    (dancer - dancer.max(Vec.zero()).min(backdrop)).length() < radius
  })

  var berths = Berths.around(on_stage, radius, backdrop)
  for i in 0..berths.dancers.size { berths.corners[i] = berths.corners_of(i) }
  berths
}

// Returns just some of the berths, for finding ways. They have no corners, so they're no use for
// exits.
pub fn Berths.only(self, keep: fn(Vec) -> Bool) -> Berths {
  Berths.around(@dancers.filter(keep), @radius, @backdrop)
}

fn Berths.around(take dancers: List<Vec>, radius: F64, backdrop: Vec) -> Berths {
  spots = Spots(dancers.map(dancer => dancer.to_f32()))
  var berths = Berths {
    overlaps: List.filled(dancers.size, []),
    corners: List.filled(dancers.size, []),
    dancers,
    spots,
    radius,
    slack: 1e-6 * backdrop.max_abs_component(),
    backdrop,
  }

  for i in 0..berths.dancers.size {
    var others = List<Vec>()
    berths.each_near(Bounds.at(berths.dancers[i].to_f32()), 2.0 * berths.exit_radius(), j => {
      if j != i { others.push(berths.dancers[j]) }
    })

    berths.overlaps[i] = others
  }

  berths
}

fn Berths.corners_of(self, i: Size) -> List<Vec> {
  proved require i < @dancers.size

  (dancer, rim) = (@dancers[i], @exit_radius())
  var corners = List<Vec>()
  @each_neighbor(i, rim, neighbor => {
    if neighbor.reach.abs() >= rim { return }
    middle = dancer + neighbor.direction * neighbor.reach
    aside = neighbor.direction.perpendicular() * (rim * rim - neighbor.reach.powi(2)).sqrt()
    for corner in [middle + aside, middle - aside] {
      if @is_open_beside(i, corner) { corners.push(corner) }
    }
  })

  corners
}

inline fn Berths.safe_radius(self) -> F64 { @radius + @slack / 2.0 }
pub inline fn Berths.open_radius(self) -> F64 { @radius + @slack }
pub inline fn Berths.bend_radius(self) -> F64 { @radius + 2.0 * @slack }
pub inline fn Berths.exit_radius(self) -> F64 { @radius + 3.0 * @slack }

pub fn Berths.is_in_berth(self, point: Vec, dancer: Vec) -> Bool {
  (point - dancer).length_squared() < @radius * @radius
}

// Whether the point is in any berth.
pub fn Berths.covers(self, point: Vec) -> Bool {
  @dancers.any(dancer => @is_in_berth(point, dancer))
}

// Does the same for a point in each lane.
pub inline fn Berths.covered(self, points: Vecs) -> Which {
  var covered: Which = 0
  @each_near(points.bounds(), @radius, i => { covered |= points.within(@radius, @dancers[i]) })
  covered
}

// Returns the lanes whose moves could end in a berth that they don't start in, once they're
// rounded.
pub inline fn Berths.could_enter(self, starts: Vecs, ends: Vecs) -> Which {
  var entering: Which = 0
  @each_near(ends.bounds(), @safe_radius(), i => {
    entering |= ends.within(@safe_radius(), @dancers[i]) & ~starts.within(@radius, @dancers[i])
  })

  entering
}

// Gives `visit` the index of each dancer who's within reach of the bounds, and maybe a few more.
// The slack allows for bounds that were rounded.
pub inline fn Berths.each_near(self, bounds: Bounds, reach: F64, visit: fn(Size)) {
  @spots.each_near(bounds, F32(reach + @slack), visit)
}

pub inline fn Berths.any_near(self, bounds: Bounds, reach: F64) -> Bool {
  @spots.any_near(bounds, F32(reach + @slack))
}

// Returns the direction to each edge, and the distance from the origin to it in that direction.
pub inline fn Berths.edges(self) -> [(Vec, F64); 4] {
  [
    (vec2(-1.0, 0.0), 0.0),
    (vec2(0.0, -1.0), 0.0),
    (vec2(1.0, 0.0), @backdrop.x),
    (vec2(0.0, 1.0), @backdrop.y),
  ]
}

// Gives `visit` the edges, and then each berth whose `reach` is at most the given one, or a little
// more.
pub inline fn Berths.each_neighbor(self, i: Size, most: F64, visit: fn(Neighbor)) {
  proved require i < @dancers.size

  dancer = @dancers[i]
  for (direction, edge) in @edges() {
    reach = edge - dancer.dot(direction)
    visit(Neighbor { direction, reach, gap: reach - @bend_radius() })
  }

  @each_near(Bounds.at(dancer.to_f32()), 2.0 * most, j => {
    direction = (@dancers[j] - dancer).normalize() else return
    reach = (@dancers[j] - dancer).length() / 2.0
    visit(Neighbor { direction, reach, gap: 2.0 * (reach - @bend_radius()), dancer: j })
  })
}

// Whether a bird that's sent to a point by this dancer's rim is sure to land on the backdrop, and
// in no other berth.
pub fn Berths.is_open_beside(self, i: Size, point: Vec) -> Bool {
  proved require i < @dancers.size

  least = @open_radius()
  0.0 <= point.x <= @backdrop.x
    and 0.0 <= point.y <= @backdrop.y
    and @overlaps[i].all(dancer => (point - dancer).length_squared() >= least * least)
}

// Does the same for a point in each lane.
pub inline fn Berths.open_beside(self, i: Size, points: Vecs) -> Which {
  proved require i < @dancers.size

  var open = @on_backdrop(points)
  for dancer in @overlaps[i] { open &= ~points.within(@open_radius(), dancer) }
  open
}

pub inline fn Berths.on_backdrop(self, points: Vecs) -> Which {
  ~(points.x.min(points.y).below(Wide.zero())
    | points.x.above(Wide.all(@backdrop.x))
    | points.y.above(Wide.all(@backdrop.y)))
}

// Returns the lanes where the berth lies on the line that runs from a point. It doesn't look at the
// line's ends.
pub inline fn Berths.blocks(self, dancer: Vec, from: Vecs, line: Vecs) -> Which {
  (offset, squared) = (Vecs.all(dancer) - from, line.length_squared())
  (ahead, aside) = (line.dot(offset), line.cross(offset))
  (aside * aside).below(squared * (@open_radius() * @open_radius()))
    & ahead.above(Wide.zero())
    & ahead.below(squared)
}

// Gives `visit` the points of open sky that could be the nearest to a point that's in a berth, or
// within rounding of one, with the lanes that each is for. Each is on the rim of such a berth:
// straight out from the dancer, or in a corner. Returns the lanes that have such a point.
pub inline fn Berths.each_exit(self, points: Vecs, visit: fn(Vecs, Which)) -> Which {
  var inside: Which = 0
  @each_near(points.bounds(), @bend_radius(), i => {
    in_this = points.within(@bend_radius(), @dancers[i])
    if in_this == 0 { return }

    inside |= in_this
    offsets = points - Vecs.all(@dancers[i])
    distances = offsets.length()
    outward =
      offsets.scaled(distances.inverse_or_zero()).only(distances.above(Wide.zero()), Vecs.all(lean))
    straight_out = Vecs.all(@dancers[i]) + outward * @exit_radius()
    visit(straight_out, in_this & @open_beside(i, straight_out))
    for corner in @corners[i] { visit(Vecs.all(corner), in_this) }
  })

  inside
}

// `points` has the nearest exit in the lanes that are `inside`, unless they're `shut_in` and have
// none. `costs` has the straight way's cost.
pub data Exits { points: Vecs, costs: Wide, inside: Which, shut_in: Which }

// A point that needs no exit is left as it is.
pub simd fn Berths.nearest_exits(self, points: Vecs) -> Exits {
  var nearest = points, costs = Wide.all(F64.infinity())
  inside = @each_exit(points, (exits, chosen) => {
    // The first test saves most square roots.
    (ahead, most) = (exits - points, costs + Wide.all(@slack))
    if (chosen & ahead.length_squared().below(most * most)) == 0 { return }

    new_costs = @straight_costs(ahead)
    better = chosen & new_costs.below(costs)
    (nearest, costs) = (exits.only(better, nearest), new_costs.only(better, costs))
  })

  Exits { points: nearest, costs, inside, shut_in: inside & ~costs.below(Wide.all(F64.infinity())) }
}

// Returns the length of each line, less what it leans by.
pub inline fn Berths.straight_costs(self, ahead: Vecs) -> Wide {
  lengths = ahead.length()
  lengths - ahead.dot(Vecs.all(lean * @slack)) * lengths.inverse_or_zero()
}

// Returns how far each point is from the second nearest of the berths and the edges, if that's no
// more than `most`. Otherwise it returns something more than that.
pub inline fn Berths.second_nearest(self, points: Vecs, most: F64) -> Wide {
  var least = Wide.all(F64.infinity()), next = Wide.all(F64.infinity())
  for (direction, edge) in @edges() {
    room = Wide.all(edge) - points.dot(Vecs.all(direction))
    (least, next) = (least.min(room), next.min(least.max(room)))
  }

  @each_near(points.bounds(), @radius + most, i => {
    room = (points - Vecs.all(@dancers[i])).length() - Wide.all(@radius)
    (least, next) = (least.min(room), next.min(least.max(room)))
  })

  next.max(Wide.zero())
}
