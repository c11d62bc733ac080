// Finds the shortest ways between points that stay on the backdrop and out of the berths, for half
// a row of birds at once.
//
// The search opens berths one by one, starting with those that are least out of the birds' way. It
// finds every way that only touches open berths, and stops when no other could be on a shorter one.
// Any birds can be searched for together, but it's quickest if they and their goals are close.

import ./berths { Berths, lean }
import ./chart { Chart, Legs, Rim, angles_of }
import ./rows { Points, Row, all_lanes, lanes, mask_where }
import ./spots { Bounds }
import ./steering { Courses }
import ./wides { Vec, Vecs, Which, Wide, joined, joined_mask }

// `ahead` points along the first leg, and is as long as the straight line to the way's end. `found`
// has the lanes that have a way, and `is_bent` those whose way goes around a berth.
pub data Ways { ahead: Vecs, found: Which, is_bent: Which, bent_costs: Wide }

// Returns each way's length and tolls, to within a slack. That's infinite where there's no way.
pub inline fn Ways.costs(self, berths: Berths) -> Wide {
  @bent_costs.only(@is_bent, berths.straight_costs(@ahead)).only(@found, Wide.all(F64.infinity()))
}

// The cheapest ways so far to the end of a link, and the headings that they set out in.
data Trip { link: Size, costs: Wide, first_headings: Vecs, is_fresh: Bool }

// A rim of an open berth. `first` has the legs to it from the starts, if any is worth having.
// `last` has those from it to the goals, once `has_last` says that they've been looked for.
data Visit { rim: Size, first: Legs? = none, last: Legs? = none, has_last: Bool = false }

// The starts or the goals, and a circle around them.
data Ends { points: Vecs, center: Vec, spread: F64 }

// This keeps its lists from one search to the next.
pub type Search {
  starts: Ends,
  goals: Ends,
  best: Wide = Wide.zero(),  // This is minus infinity in lanes that need no search.
  headings: Vecs = Vecs.all(Vec.zero()),

  // For each berth that isn't open, the distance from the starts to the goals by its dancer.
  detours: List<Row> = [],
  visits: List<Visit> = [],
  trips: List<Trip> = [],

  // For each rim and each link, one more than its index in those lists, or else zero.
  visit_of: List<Size> = [],
  trip_of: List<Size> = [],
}
  claim every visit in @visits { visit.rim < @visit_of.size }
  claim every trip in @trips { trip.link < @trip_of.size }
  claim every rim, n in @visit_of { n == 0 or (n <= @visits.size and @visits[n - 1].rim == rim) }
  claim every link, n in @trip_of { n == 0 or (n <= @trips.size and @trips[n - 1].link == link) }

// Whether the search is under way on this chart. Each trip then ends at a rim that's been visited.
spec fn Search.is_on(self, chart: Chart) -> Bool {
  @visit_of.size >= chart.rims.size
    and @trip_of.size >= chart.links.size
    and (every visit in @visits { visit.rim < chart.rims.size })
    and every trip in @trips { @can_take(trip.link, chart) }
}

spec fn Search.can_take(self, link: Int, chart: Chart) -> Bool {
  0 <= link < chart.links.size
    and chart.links[link].to_rim < @visit_of.size
    and @visit_of[chart.links[link].to_rim] != 0
}

pub fn Search.new() -> Search {
  nowhere = Ends { points: Vecs.all(Vec.zero()), center: Vec.zero(), spread: 0.0 }
  Search { starts: nowhere, goals: nowhere }
}

// A bird whose place is in a berth waits beside it. The nearest exit also stands in for a bird
// that's inside the circle that ways bend around. Otherwise one that's wedged between a berth and
// an edge might find no leg to start on.
pub simd fn Search.courses(edit self, positions: Points, places: Points, chart: Chart) -> Courses {
  straight = places - positions
  if not chart.berths.any_near(Bounds.around(positions, places), chart.berths.bend_radius()) {
    return Courses { ahead: straight, has_way: all_lanes, is_bent: 0 }
  }

  first = @half_of_ways(Vecs.half_of(positions, 0), Vecs.half_of(places, 0), chart)
  second = @half_of_ways(Vecs.half_of(positions, 1), Vecs.half_of(places, 1), chart)
  has_way = joined_mask(first.found, second.found)
  Courses {
    ahead: joined(first.ahead, second.ahead).only(has_way, straight),
    has_way,
    is_bent: joined_mask(first.is_bent, second.is_bent),
  }
}

inline fn Search.half_of_ways(edit self, positions: Vecs, places: Vecs, chart: Chart) -> Ways {
  (from, to) = (chart.berths.nearest_exits(positions), chart.berths.nearest_exits(places))
  @ways(from.points, to.points, ~(from.shut_in | to.shut_in), chart)
}

// Returns the ways for the chosen lanes. A clear straight line pays no toll, or a bird that
// fluttered across a gate beside its place would fly all the way round.
pub simd fn Search.ways(edit self, from: Vecs, to: Vecs, chosen: Which, chart: Chart) -> Ways {
  (berths, straight) = (chart.berths, to - from)
  var blocked: Which = 0
  berths.each_near(from.bounds_with(to), berths.open_radius(), i => {
    blocked |= berths.blocks(berths.dancers[i], from, straight)
  })

  blocked &= chosen
  if blocked == 0 {
    return Ways { ahead: straight, found: chosen, is_bent: 0, bent_costs: Wide.zero() }
  }

  (@starts, @goals) = (Ends(from, blocked), Ends(to, blocked))
  @best = Wide.all(F64.infinity()).only(blocked, Wide.all(-F64.infinity()))
  @run(chart)
  is_bent = blocked & @best.below(Wide.all(F64.infinity()))
  Ways {
    ahead: @headings.scaled(straight.length()).only(is_bent, straight),
    found: (chosen ^ blocked) | is_bent,
    is_bent,
    bent_costs: @best,
  }
}

inline fn Ends.new(points: Vecs, chosen: Which) -> Ends {
  require chosen != 0

  kept = points.only(chosen, Vecs.all(points.at(chosen.trailing_zeros())))
  center = Vec { x: kept.x.least() + kept.x.most(), y: kept.y.least() + kept.y.most() } * 0.5
  Ends { points: kept, center, spread: (kept - Vecs.all(center)).length_squared().most().sqrt() }
}

simd fn Search.run(edit self, chart: Chart) {
  @forget()
  @visit_of.grow_to(chart.rims.size, 0)
  @trip_of.grow_to(chart.links.size, 0)
  @detours.clear()
  (start, goal) = (Points.all(@starts.center.to_f32()), Points.all(@goals.center.to_f32()))
  for dancers in chart.berths.spots.rows {
    @detours.push((dancers - start).length() + (dancers - goal).length())
  }

  // A way that touches a berth is shorter than the detour by no more than this, even with rounding.
  saving = 2.001 * chart.berths.radius + @starts.spread + @goals.spread + 8.0 * chart.berths.slack
  for _ in 0..chart.berths.dancers.size {
    invariant @is_on(chart)

    (dancer, detour) = take_least_detour(edit @detours, chart.berths.dancers.size)
    if F64(detour) - saving >= @best.most() { break }
    @open(dancer, chart)
  }
}

inline fn Search.forget(edit self) {
  claim @visits.is_empty() and @trips.is_empty()

  for visit in @visits { @visit_of[visit.rim] = 0 }

  for trip in @trips { @trip_of[trip.link] = 0 }

  @visits.clear()
  @trips.clear()
}

inline fn take_least_detour(edit rows: [Row], dancers: Size) -> (Size, F32) {
  claim result.0 < dancers

  var leasts = Row.all(F32.infinity())
  for detours in rows { leasts = leasts.min(detours) }
  least = leasts.least()
  for row, edit detours in rows {
    found = mask_where(k => detours.at[k] == least)
    if found == 0 { continue }

    (first, dancer) = (found & ~(found - 1), row * lanes + found.trailing_zeros())
    if dancer >= dancers { break }

    detours = Row.all(F32.infinity()).only(first, detours)
    return (dancer, least)
  }

  // Each dancer's detour is finite until it's taken, so only a bug that makes a NaN could get here.
  panic("some berth has the least detour")
}

simd fn Search.open(edit self, dancer: Size, chart: Chart) {
  proved require @is_on(chart) and dancer < chart.berths.dancers.size
  claim @is_on(chart)

  if not @may_touch(chart.berths.dancers[dancer], chart) { return }

  sight = Sight(@starts.points, chart.rims[2 * dancer])
  for rim in 2 * dancer..2 * dancer + 2 {
    invariant @is_on(chart) and every done in 2 * dancer..rim { @visit_of[done] != 0 }

    @visits.push(Visit { rim, first: @legs(sight, rim, true, chart) })
    @visit_of[rim] = @visits.size
  }

  // Each link between this berth and one that's already open can be used now.
  spec visit_of = @visit_of
  for rim in 2 * dancer..2 * dancer + 2 {
    visit = @visit_of[rim] - 1
    if @visits[visit].first is some(first) {
      @finish(visit, first, first.headings, chart)
      for link in chart.rims[rim].first_link..chart.rims[rim].end_link {
        if @visit_of[chart.links[link].to_rim] != 0 { @set_out(first, link, chart) }
      }
    }
  }

  for rim in 2 * dancer..2 * dancer + 2 {
    for link in chart.rims[rim].arrivals {
      from_rim = chart.links[link].from_rim
      if @visit_of[from_rim] == 0 { continue }

      if @visits[@visit_of[from_rim] - 1].first is some(first) { @set_out(first, link, chart) }
      for before in chart.rims[from_rim].arrivals {
        invariant @is_on(chart) and @visit_of == visit_of

        if @trip_of[before] != 0 { _ = @go_on(@trip_of[before] - 1, link, chart) }
      }
    }
  }

  @follow_fresh_trips(chart)
}

// Whether a way that touches the berth could be the best. It's at least as long as the one by its
// dancer, less the berth's width.
inline fn Search.may_touch(self, dancer: Vec, chart: Chart) -> Bool {
  distances =
    (@starts.points - Vecs.all(dancer)).length() + (@goals.points - Vecs.all(dancer)).length()
  (distances - Wide.all(2.0 * (chart.berths.exit_radius() + chart.berths.slack))).below(@best) != 0
}

// Goes on from each trip that has got cheaper, until none does.
inline fn Search.follow_fresh_trips(edit self, chart: Chart) {
  proved require @is_on(chart)
  claim @is_on(chart)

  var next: Size = 0

  // allow(may-not-terminate): it only goes back after a cost has fallen, and none is negative.
  while next < @trips.size {
    invariant @is_on(chart)

    trip = next
    next += 1
    if not @trips[trip].is_fresh { continue }

    @trips[trip].is_fresh = false
    link = chart.links[@trips[trip].link]
    if @promising(@trips[trip].costs, Vecs.all(link.end) - @goals.points) == 0 { continue }

    @finish(
      @visit_of[link.to_rim] - 1,
      link.legs(@trips[trip].costs),
      @trips[trip].first_headings,
      chart,
    )
    for onward in chart.rims[link.to_rim].first_link..chart.rims[link.to_rim].end_link {
      if @visit_of[chart.links[onward].to_rim] != 0 and @go_on(trip, onward, chart) {
        next = min(next, @trip_of[onward] - 1)
      }
    }
  }
}

// Returns the lanes where a way with these costs could be the best, if it has a line still to fly.
inline fn Search.promising(self, costs: Wide, line: Vecs) -> Which {
  room = (@best - costs).max(Wide.zero())
  line.length_squared().below(room * room)
}

// Tries a link right after the first legs.
simd fn Search.set_out(edit self, first: Legs, link: Size, chart: Chart) {
  proved require @is_on(chart) and @can_take(link, chart)
  claim @is_on(chart) and @visit_of == old @visit_of

  onward = chart.links[link]
  rest = (Vecs.all(onward.end) - @goals.points).length()
  costs =
    chart.costs_through(onward.from_rim, first, onward.legs(Wide.all(onward.cost)), @best - rest)
  _ = @offer(link, costs, first.headings, costs.below(@best - rest))
}

// Tries a link after a trip, and returns whether that was any cheaper.
inline fn Search.go_on(edit self, trip: Size, link: Size, chart: Chart) -> Bool {
  proved require @is_on(chart) and @can_take(link, chart) and trip < @trips.size
  proved require chart.links[@trips[trip].link].to_rim == chart.links[link].from_rim
  claim @is_on(chart) and @visit_of == old @visit_of
  claim @trips.size >= old @trips.size and @trips[trip].link == (old @trips)[trip].link
  claim if result { @trip_of[link] != 0 }

  onward = chart.links[link]
  bend = chart.links[@trips[trip].link].first_bend + link - chart.rims[onward.from_rim].first_link
  costs = @trips[trip].costs + Wide.all(chart.bends[bend] + onward.cost)
  promising = @promising(costs, Vecs.all(onward.end) - @goals.points)
  @offer(link, costs, @trips[trip].first_headings, promising)
}

inline fn Search.offer(
  edit self,
  link: Size,
  costs: Wide,
  first_headings: Vecs,
  chosen: Which,
) -> Bool {
  proved require link < @trip_of.size
  claim @visit_of == old @visit_of
    and identical(@visits, old @visits)
    and @trip_of.size == old @trip_of.size
  claim @trips.size >= old @trips.size
  claim every i, trip in @trips {
    trip.link == if i < old @trips.size { (old @trips)[i].link } else { link }
  }

  claim if result { @trip_of[link] != 0 }

  if chosen == 0 { return false }
  if @trip_of[link] == 0 {
    kept = costs.only(chosen, Wide.all(F64.infinity()))
    @trips.push(Trip { link, costs: kept, first_headings, is_fresh: true })
    @trip_of[link] = @trips.size
    return true
  }

  edit trip = @trips[@trip_of[link] - 1]
  better = chosen & costs.below(trip.costs)
  if better == 0 { return false }

  trip.costs = costs.only(better, trip.costs)
  trip.first_headings = first_headings.only(better, trip.first_headings)
  trip.is_fresh = true
  true
}

// Tries the last legs from a rim, after the given ones to it.
simd fn Search.finish(edit self, visit: Size, arrival: Legs, first_headings: Vecs, chart: Chart) {
  proved require @is_on(chart) and visit < @visits.size
  claim @is_on(chart) and @visit_of == old @visit_of and identical(@trips, old @trips)

  rim = @visits[visit].rim
  if not @visits[visit].has_last {
    last = @legs(Sight(@goals.points, chart.rims[rim]), rim, false, chart)
    (@visits[visit].last, @visits[visit].has_last) = (last, true)
  }

  if @visits[visit].last is some(last) {
    costs = chart.costs_through(rim, arrival, last, @best)
    better = costs.below(@best)
    (@best, @headings) = (costs.only(better, @best), first_headings.only(better, @headings))
  }
}

// How a berth looks from some points. A tangent's heading is `along` plus or minus `aside`.
data Sight { lengths: Wide, along: Vecs, aside: Vecs }

// A way may start or end just inside a circle, and then it joins the circle at the nearest point.
inline fn Sight.new(points: Vecs, rim: Rim) -> Sight {
  offsets = Vecs.all(rim.center) - points
  (squares, least) = (offsets.length_squared(), Wide.all(rim.radius * rim.radius))
  lengths = (squares - least).max(Wide.zero()).sqrt()
  var norms = squares
  if squares.below(least) != 0 { norms = (squares * squares.max(least)).sqrt() }
  scaled = offsets.scaled(norms.inverse_or_zero())
  Sight { lengths, along: scaled.scaled(lengths), aside: scaled.perpendicular() }
}

// Returns the legs from the starts to a rim, or from it to the goals. It leaves out those that
// aren't in open sky or can't be on a best way, and returns none if that's all of them.
simd fn Search.legs(self, sight: Sight, rim: Size, is_first: Bool, chart: Chart) -> Legs? {
  proved require rim < chart.rims.size

  (berths, circle) = (chart.berths, chart.rims[rim])
  ends = if is_first { @starts } else { @goals }
  other_ends = if is_first { @goals.points } else { @starts.points }
  headings = sight.along * (if is_first { 1.0 } else { -1.0 }) - sight.aside * circle.radius
  touches = circle.touched_by(headings)
  var open = @promising(sight.lengths - Wide.all(berths.slack), touches - other_ends)
  if open == 0 { return none }

  open &= berths.open_beside(rim / 2, touches)
  if open == 0 { return none }

  // Each leg is within this of the line from the middle of the ends to the dancer.
  (from, to) = (ends.center.to_f32(), circle.center.to_f32())
  aside = max(ends.spread, berths.bend_radius()) + 4.0 * berths.slack
  line = touches - ends.points
  berths.spots.each_near_line(from, to, F32(aside + berths.radius), i => {
    if i != rim / 2 { open &= ~berths.blocks(berths.dancers[i], ends.points, line) }
  })

  if open == 0 { return none }

  var costs = sight.lengths
  chart.gate_spots.each_near_line(from, to, F32(aside + berths.radius / 2.0), i => {
    costs += chart.gates[i].toll_between(ends.points, touches)
  })

  if is_first { costs -= headings.dot(Vecs.all(lean * berths.slack)) }
  Legs { headings, angles: angles_of(headings), costs: costs.only(open, Wide.all(F64.infinity())) }
}
