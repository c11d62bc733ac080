// The parts of a way around the berths that are the same for every bird.
//
// A shortest way is like a taut string. It's made of straight legs that touch berths, and of bends
// along their rims from one leg to the next. The chart has the legs between berths, and the bends
// between those.

import math { pi, tau }
import ./berths { Berths }
import ./spots { Spots }
import ./tolls { Gate }
import ./wides { Lane, Vec, Vecs, Which, Wide, everyone, has_lane, which, width }

// Where a leg touches a rim, in each lane. `angles` are those of the headings, from -pi to pi.
// `costs` are lengths and tolls, and are infinite in lanes that have no leg.
pub data Legs { headings: Vecs, angles: Wide, costs: Wide }

// A leg from one rim to another. `bends[first_bend + i]` is the cost of bending from it to the ith
// link that departs from its end rim.
pub data Link {
  from_rim: Size,
  to_rim: Size,
  heading: Vec,
  angle: F64,
  cost: F64,
  end: Vec,
  first_bend: Size = 0,
}

// One sense of one berth's rim. A way bends around it from the x axis toward the y axis if the
// radius is positive, and else in the other sense. Dancer i has rims 2i and 2i + 1. Its links are
// those from `first_link` up to `end_link`, and `arrivals` has the indexes of those that end here.
pub data Rim {
  center: Vec,
  radius: F64,
  first_link: Size = 0,
  end_link: Size = 0,
  arrivals: List<Size> = [],
}

// What a bend around one berth can run into. It can't turn through the directions in `stops`, given
// as angles, where the rim meets an edge or another berth.
data Obstacles { stops: List<F64>, gates: List<Gate> }

pub type Chart {
  pub readonly berths: Berths,
  pub readonly gates: List<Gate>,
  pub readonly gate_spots: Spots,
  pub readonly rims: List<Rim> = [],
  pub readonly links: List<Link> = [],
  pub readonly bends: List<F64> = [],
  obstacles: List<Obstacles> = [],
}

pub simd fn Chart.new(take berths: Berths, take gates: List<Gate> = []) -> Chart {
  var chart = Chart { gate_spots: Spots(gates.map(gate => gate.middle.to_f32())), berths, gates }
  radius = chart.berths.bend_radius()
  for i, center in chart.berths.dancers {
    var stops = List<F64>()
    chart.berths.each_neighbor(i, radius, neighbor => {
      if neighbor.gap <= 0.0 { stops.push(angles_of(Vecs.all(neighbor.direction)).at[0]) }
    })

    chart.obstacles.push(Obstacles {
      stops,
      gates: chart.gates.filter(gate => gate.is_within(radius, center)),
    })

    chart.rims.extend([Rim { center, radius }, Rim { center, radius: -radius }])
  }

  var links = List<Link>()
  for i in 0..chart.berths.dancers.size {
    for first in 0..i by width { chart.find_links(i, first, edit links) }
  }

  links.sort_by_int(link => link.from_rim)
  for i, link in links {
    edit rim = chart.rims[link.from_rim]
    if rim.end_link == 0 { rim.first_link = i }
    rim.end_link = i + 1
    chart.rims[link.to_rim].arrivals.push(i)
  }

  chart.links = links
  for rim in 0..chart.rims.size { chart.find_bends(rim) }
  chart
}

// Finds the links between dancer i and some earlier ones, from `first` on, both there and back.
simd fn Chart.find_links(self, i: Size, first: Size, edit links: List<Link>) {
  (center, radius) = (Vecs.all(@berths.dancers[i]), @berths.bend_radius())
  others = Vecs.by(k => @berths.dancers[min(first + k, i)])
  offsets = others - center
  squares = offsets.length_squared()
  (per_square, bounds) = (squares.inverse_or_zero(), others.bounds_with(center))

  for crosses in 0..2 {
    // A leg can't cross between two circles that overlap.
    left = squares - Wide.all(if crosses == 1 { 4.0 * radius * radius } else { 0.0 })
    lengths = left.max(Wide.zero()).sqrt()
    for side in 0..2 {
      (from, to) = (@rims[2 * i + side].radius, @rims[side ^ crosses].radius)
      headings =
        (offsets.scaled(lengths) - offsets.perpendicular() * (to - from)).scaled(per_square)
      starts = center - headings.perpendicular() * from
      ends = others - headings.perpendicular() * to
      var open = left.above(Wide.zero()) & @berths.open_beside(i, starts)
      for k in 0..width {
        if has_lane(open, k) and not @berths.is_open_beside(first + k, ends.at(k)) {
          open ^= u8(1) << k
        }
      }

      if open == 0 { continue }
      @berths.each_near(bounds, 2.0 * radius, j => {
        open &= ~@berths.blocks(@berths.dancers[j], starts, ends - starts)
      })

      if open == 0 { continue }
      var costs = lengths
      @gate_spots.each_near(bounds, F32(2.0 * radius), j => {
        costs += @gates[j].toll_between(starts, ends)
      })

      (there, back) = (angles_of(headings), angles_of(-headings))
      for k in 0..width {
        if not has_lane(open, k) { continue }

        (from_rim, to_rim) = (2 * i + side, 2 * (first + k) + (side ^ crosses))
        (heading, cost) = (headings.at(k), costs.at[k])
        links.push(Link { from_rim, to_rim, heading, angle: there.at[k], cost, end: ends.at(k) })
        links.push(Link {
          from_rim: to_rim ^ 1,
          to_rim: from_rim ^ 1,
          heading: -heading,
          angle: back.at[k],
          cost,
          end: starts.at(k),
        })
      }
    }
  }
}

simd fn Chart.find_bends(edit self, rim: Size) {
  (first, end, start) = (@rims[rim].first_link, @rims[rim].end_link, @bends.size)
  @bends.grow_by(@rims[rim].arrivals.size * (end - first), 0.0)
  for i in 0..@rims[rim].arrivals.size {
    @links[@rims[rim].arrivals[i]].first_bend = start + i * (end - first)
  }

  for link in first..end by width {
    onward = Legs {
      headings: Vecs.by(k => @links[min(link + k, end - 1)].heading),
      angles: Wide.by(k => @links[min(link + k, end - 1)].angle),
      costs: Wide.zero(),
    }

    for i in 0..@rims[rim].arrivals.size {
      arrival = @links[@rims[rim].arrivals[i]]
      costs = @costs_through(rim, arrival.legs(Wide.zero()), onward, Wide.all(F64.infinity()))
      for k in 0..min(width, end - link) {
        @bends[arrival.first_bend + link - first + k] = costs.at[k]
      }
    }
  }
}

pub inline fn Link.legs(self, costs: Wide) -> Legs {
  Legs { headings: Vecs.all(@heading), angles: Wide.all(@angle), costs }
}

// Returns where a leg with each heading touches the rim.
pub inline fn Rim.touched_by(self, headings: Vecs) -> Vecs {
  Vecs.all(@center) - headings.perpendicular() * @radius
}

// Returns the cost of two legs and of the bend between them, which is infinite if the bend isn't
// open. A cost that isn't below `bounds` may leave out the bend's tolls.
pub inline fn Chart.costs_through(
  self,
  rim: Size,
  arrival: Legs,
  onward: Legs,
  bounds: Wide,
) -> Wide {
  radius = @rims[rim].radius
  sense = if radius > 0.0 { 1.0 } else { -1.0 }
  bends = turned((onward.angles - arrival.angles) * sense)
  var costs = arrival.costs + bends * radius.abs() + onward.costs
  if costs.below(bounds) == 0 { return costs }

  // Seen from the dancer, a bird on the rim is a quarter of a turn behind its heading.
  obstacles = @obstacles[rim / 2]
  starts = turned(arrival.angles * sense + pi / 2.0) - pi
  for stop in obstacles.stops {
    stopped = turned(Wide.all(stop * sense) - starts).below(bends)
    costs = Wide.all(F64.infinity()).only(stopped, costs)
  }

  if obstacles.gates.is_empty() or costs.below(bounds) == 0 { return costs }
  costs + bend_tolls(@rims[rim], arrival.headings, onward.headings, bends, obstacles.gates)
}

// Two chords cross the same gates as a bend does, even if it's more than half a turn.
simd fn bend_tolls(rim: Rim, before: Vecs, after: Vecs, bends: Wide, gates: [Gate]) -> Wide {
  // These both point along the heading at the middle, and one is long wherever the other is short.
  sum = (-(before + after)).only(bends.above(Wide.all(pi)), before + after)
  halfway = sum + (before - after).perpendicular() * (if rim.radius > 0.0 { 1.0 } else { -1.0 })

  (start, end) = (rim.touched_by(before), rim.touched_by(after))
  middle = rim.touched_by(halfway.scaled(halfway.length().inverse_or_zero()))
  var total = Wide.zero()
  for gate in gates {
    total += gate.toll_between(start, middle) + gate.toll_between(middle, end)
  }

  total
}

// Adds a full turn to each negative angle.
inline fn turned(angles: Wide) -> Wide { (angles + tau).only(angles.below(Wide.zero()), angles) }

// Returns the angle of each heading, from -pi to pi, to within 1e-12.
pub inline fn angles_of(headings: Vecs) -> Wide {
  (x, y) = (headings.x.abs(), headings.y.abs())
  (short, long) = (x.min(y), x.max(y))

  // The series is only short enough within a sixteenth of a turn, of an axis or of a diagonal.
  diagonal = short.above(long * 0.414_213_562_373_095)
  slope = (short - long).only(diagonal, short) / (short + long).only(diagonal, long)
  var sum = Wide.all(-0.037_655_010_205_546_83)
  for factor in [
    0.069_741_916_907_849_73,
    -0.089_925_514_195_283_84,
    0.111_034_567_235_433_95,
    -0.142_853_865_415_388_36,
    0.199_999_930_531_463_12,
    -0.333_333_332_769_163_8,
    0.999_999_999_999_244_5,
  ] {
    sum = sum.mul_add(slope * slope, Wide.all(factor))
  }

  var angles = sum.mul_add(slope, Wide.all(pi / 4.0).only(diagonal, Wide.zero()))
  angles = (-angles + pi / 2.0).only(y.above(x), angles)
  angles = (-angles + pi).only(headings.x.below(Wide.zero()), angles)
  (-angles).only(headings.y.below(Wide.zero()), angles)
}
