// The parts of a way around the berths that are the same for every bird.
//
// A shortest way is like a taut string. It's made of straight legs that touch berths, and of bends
// along their rims from one leg to the next. The chart has the legs between berths, and the bends
// between those.

import math { pi, tau }
import ./berths { Berths }
import ./spots { Spots }
import ./tolls { Gate }
import ./wides { Lane, Vec, Vecs, Which, Wide, everyone, has_lane, which, width }

// Where a leg touches a rim, in each lane. `angles` are those of the headings, from -pi to pi.
// `costs` are lengths and tolls, and are infinite in lanes that have no leg.
pub data Legs { headings: Vecs, angles: Wide, costs: Wide }

// A leg from one rim to another. `bends[first_bend + i]` is the cost of bending from it to the ith
// link that departs from its end rim.
pub data Link {
  from_rim: Size,
  to_rim: Size,
  heading: Vec,
  angle: F64,
  cost: F64,
  end: Vec,
  first_bend: Size = 0,
}

// One sense of one berth's rim. A way bends around it from the x axis toward the y axis if the
// radius is positive, and else in the other sense. Dancer i has rims 2i and 2i + 1. Its links are
// those from `first_link` up to `end_link`, and `arrivals` has the indexes of those that end here.
pub data Rim {
  center: Vec,
  radius: F64,
  first_link: Size = 0,
  end_link: Size = 0,
  arrivals: List<Size> = [],
}

// What a bend around one berth can run into. It can't turn through the directions in `stops`, given
// as angles, where the rim meets an edge or another berth.
data Obstacles { stops: List<F64>, gates: List<Gate> }

pub type Chart {
  pub readonly berths: Berths,
  pub readonly gates: List<Gate>,
  pub readonly gate_spots: Spots,
  pub readonly rims: List<Rim>,
  pub readonly links: List<Link> = [],
  pub readonly bends: List<F64> = [],
  obstacles: List<Obstacles>,
} where gate_spots.count == gates.size
  claim @rims.size == 2 * @berths.dancers.size and @obstacles.size == @berths.dancers.size
  claim are_indexed(@links, @rims)
  claim every link in @links {
    link.first_bend + @rims[link.to_rim].departures() <= @bends.size
  }

pub inline fn Rim.departures(self) -> Int { @end_link - @first_link }

spec fn Link.is_among(self, rim_count: Int) -> Bool {
  @from_rim < rim_count and @to_rim < rim_count
}

// Whether each rim has just the links that depart from it, and only arrivals that end there.
pub spec fn are_indexed(links: [Link], rims: [Rim]) -> Bool {
  (every i, link in links {
    link.is_among(rims.size) and rims[link.from_rim].first_link <= i < rims[link.from_rim].end_link
  })
    and every r, rim in rims {
      rim.first_link <= rim.end_link <= links.size
        and (every i in rim.first_link..rim.end_link { links[i].from_rim == r })
        and every i in rim.arrivals { i < links.size and links[i].to_rim == r }
    }
}

pub simd fn Chart.new(take berths: Berths, take gates: List<Gate> = []) -> Chart {
  radius = berths.bend_radius()
  rims = List.filled_by(2 * berths.dancers.size, rim => {
    Rim { center: berths.dancers[rim / 2], radius: if rim % 2 == 0 { radius } else { -radius } }
  })

  obstacles = List.filled_by(berths.dancers.size, i => Obstacles(i, berths, gates))
  gate_spots = Spots(gates.map(gate => gate.middle.to_f32()))
  var chart = Chart { berths, gates, gate_spots, rims, obstacles }

  var links = List<Link>()
  for i in 0..chart.berths.dancers.size {
    for first in 0..i by width { chart.find_links(i, first, edit links) }
  }

  links.sort_by_int(link => link.from_rim)
  index_links(links, edit chart.rims)
  chart.bends = room_for_bends(edit links, chart.rims)
  chart.links = links
  for rim in 0..chart.rims.size { chart.find_bends(rim) }
  chart
}

inline fn Obstacles.new(i: Size, berths: Berths, gates: [Gate]) -> Obstacles {
  proved require i < berths.dancers.size

  radius = berths.bend_radius()
  var stops = List<F64>()
  berths.each_neighbor(i, radius, neighbor => {
    if neighbor.gap <= 0.0 { stops.push(angles_of(Vecs.all(neighbor.direction)).at[0]) }
  })

  Obstacles { stops, gates: gates.filter(gate => gate.is_within(radius, berths.dancers[i])) }
}

// Tells each rim which links depart from it, and which end there.
fn index_links(links: [Link], edit rims: [Rim]) {
  proved require every link in links { link.is_among(rims.size) }
  proved require every b in 0..links.size {
    every a in 0..b { links[a].from_rim <= links[b].from_rim }
  }

  proved require are_indexed([], rims)
  claim are_indexed(links, rims)

  for i, link in links {
    invariant are_indexed(links[..i], rims)

    edit rim = rims[link.from_rim]
    if rim.end_link == rim.first_link { rim.first_link = i }

    rim.end_link = i + 1
    rims[link.to_rim].arrivals.push(i)
  }
}

// Gives each link a stretch of the list that it returns.
fn room_for_bends(edit links: [Link], rims: [Rim]) -> List<F64> {
  proved require are_indexed(links, rims)
  claim are_indexed(links, rims)
  claim every link in links {
    link.first_bend + rims[link.to_rim].departures() <= result.size
  }

  var bends = List<F64>()
  for edit link in links {
    link.first_bend = bends.size
    bends.grow_by(rims[link.to_rim].departures(), 0.0)
  }

  bends
}

// Finds the links between dancer i and some earlier ones, from `first` on, both there and back.
simd fn Chart.find_links(self, i: Size, first: Size, edit links: List<Link>) {
  proved require first < i < @berths.dancers.size
  proved require every link in links { link.is_among(@rims.size) }
  claim every link in links { link.is_among(@rims.size) }

  (center, radius) = (Vecs.all(@berths.dancers[i]), @berths.bend_radius())
  others = Vecs.by(k => @berths.dancers[min(first + k, i)])
  offsets = others - center
  squares = offsets.length_squared()
  (per_square, bounds) = (squares.inverse_or_zero(), others.bounds_with(center))

  for crosses in 0..2 {
    invariant every link in links { link.is_among(@rims.size) }

    // A leg can't cross between two circles that overlap.
    left = squares - Wide.all(if crosses == 1 { 4.0 * radius * radius } else { 0.0 })
    lengths = left.max(Wide.zero()).sqrt()
    for side in 0..2 {
      (from, to) = (@rims[2 * i + side].radius, @rims[side ^ crosses].radius)
      headings =
        (offsets.scaled(lengths) - offsets.perpendicular() * (to - from)).scaled(per_square)
      starts = center - headings.perpendicular() * from
      ends = others - headings.perpendicular() * to
      var open = left.above(Wide.zero()) & @berths.open_beside(i, starts)
      for k in 0..min(width, i - first) {
        if has_lane(open, k) and not @berths.is_open_beside(first + k, ends.at(k)) {
          open ^= u8(1) << k
        }
      }

      if open == 0 { continue }
      @berths.each_near(bounds, 2.0 * radius, j => {
        open &= ~@berths.blocks(@berths.dancers[j], starts, ends - starts)
      })

      if open == 0 { continue }
      var costs = lengths
      @gate_spots.each_near(bounds, F32(2.0 * radius), j => {
        costs += @gates[j].toll_between(starts, ends)
      })

      (there, back) = (angles_of(headings), angles_of(-headings))
      for k in 0..min(width, i - first) {
        if not has_lane(open, k) { continue }

        (from_rim, to_rim) = (2 * i + side, 2 * (first + k) + (side ^ crosses))
        (heading, cost) = (headings.at(k), costs.at[k])
        links.push(Link { from_rim, to_rim, heading, angle: there.at[k], cost, end: ends.at(k) })
        links.push(Link {
          from_rim: to_rim ^ 1,
          to_rim: from_rim ^ 1,
          heading: -heading,
          angle: back.at[k],
          cost,
          end: starts.at(k),
        })
      }
    }
  }
}

simd fn Chart.find_bends(edit self, rim: Size) {
  proved require rim < @rims.size
  claim @rims.size == old @rims.size

  (first, end) = (@rims[rim].first_link, @rims[rim].end_link)
  for link in first..end by width {
    onward = legs_of(@links[link..end])
    for i in 0..@rims[rim].arrivals.size {
      arrival = @links[@rims[rim].arrivals[i]]
      costs = @costs_through(rim, arrival.legs(Wide.zero()), onward, Wide.all(F64.infinity()))
      for k in 0..min(width, end - link) {
        @bends[arrival.first_bend + link - first + k] = costs.at[k]
      }
    }
  }
}

// Returns the first few links, at no cost. The last one fills up any spare lanes.
inline fn legs_of(links: [Link]) -> Legs {
  require not links.is_empty()

  Legs {
    headings: Vecs.by(k => links[min(k, links.size - 1)].heading),
    angles: Wide.by(k => links[min(k, links.size - 1)].angle),
    costs: Wide.zero(),
  }
}

pub inline fn Link.legs(self, costs: Wide) -> Legs {
  Legs { headings: Vecs.all(@heading), angles: Wide.all(@angle), costs }
}

// Returns where a leg with each heading touches the rim.
pub inline fn Rim.touched_by(self, headings: Vecs) -> Vecs {
  Vecs.all(@center) - headings.perpendicular() * @radius
}

// Returns the cost of two legs and of the bend between them, which is infinite if the bend isn't
// open. A cost that isn't below `bounds` may leave out the bend's tolls.
pub inline fn Chart.costs_through(
  self,
  rim: Size,
  arrival: Legs,
  onward: Legs,
  bounds: Wide,
) -> Wide {
  proved require rim < @rims.size

  radius = @rims[rim].radius
  sense = if radius > 0.0 { 1.0 } else { -1.0 }
  bends = turned((onward.angles - arrival.angles) * sense)
  var costs = arrival.costs + bends * radius.abs() + onward.costs
  if costs.below(bounds) == 0 { return costs }

  // Seen from the dancer, a bird on the rim is a quarter of a turn behind its heading.
  obstacles = @obstacles[rim / 2]
  starts = turned(arrival.angles * sense + pi / 2.0) - pi
  for stop in obstacles.stops {
    stopped = turned(Wide.all(stop * sense) - starts).below(bends)
    costs = Wide.all(F64.infinity()).only(stopped, costs)
  }

  if obstacles.gates.is_empty() or costs.below(bounds) == 0 { return costs }
  costs + bend_tolls(@rims[rim], arrival.headings, onward.headings, bends, obstacles.gates)
}

// Two chords cross the same gates as a bend does, even if it's more than half a turn.
simd fn bend_tolls(rim: Rim, before: Vecs, after: Vecs, bends: Wide, gates: [Gate]) -> Wide {
  // These both point along the heading at the middle, and one is long wherever the other is short.
  sum = (-(before + after)).only(bends.above(Wide.all(pi)), before + after)
  halfway = sum + (before - after).perpendicular() * (if rim.radius > 0.0 { 1.0 } else { -1.0 })

  (start, end) = (rim.touched_by(before), rim.touched_by(after))
  middle = rim.touched_by(halfway.scaled(halfway.length().inverse_or_zero()))
  var total = Wide.zero()
  for gate in gates {
    total += gate.toll_between(start, middle) + gate.toll_between(middle, end)
  }

  total
}

// Adds a full turn to each negative angle.
inline fn turned(angles: Wide) -> Wide { (angles + tau).only(angles.below(Wide.zero()), angles) }

// Returns the angle of each heading, from -pi to pi, to within 1e-12.
pub inline fn angles_of(headings: Vecs) -> Wide {
  (x, y) = (headings.x.abs(), headings.y.abs())
  (short, long) = (x.min(y), x.max(y))

  // The series is only short enough within a sixteenth of a turn, of an axis or of a diagonal.
  diagonal = short.above(long * 0.414_213_562_373_095)
  slope = (short - long).only(diagonal, short) / (short + long).only(diagonal, long)
  var sum = Wide.all(-0.037_655_010_205_546_83)
  for factor in [
    0.069_741_916_907_849_73,
    -0.089_925_514_195_283_84,
    0.111_034_567_235_433_95,
    -0.142_853_865_415_388_36,
    0.199_999_930_531_463_12,
    -0.333_333_332_769_163_8,
    0.999_999_999_999_244_5,
  ] {
    sum = sum.mul_add(slope * slope, Wide.all(factor))
  }

  var angles = sum.mul_add(slope, Wide.all(pi / 4.0).only(diagonal, Wide.zero()))
  angles = (-angles + pi / 2.0).only(y.above(x), angles)
  angles = (-angles + pi).only(headings.x.below(Wide.zero()), angles)
  (-angles).only(headings.y.below(Wide.zero()), angles)
}
