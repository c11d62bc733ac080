// Finds the shortest way between two points that stays on the backdrop and out of the berths.
//
// Such a way is like a taut string. It's made of straight legs that touch berths, and of bends
// along their rims from one leg to the next. The legs between berths are the same for every bird.

import math { tau }
import ./berths { Berths, Vec, lean }
import ./stage { Point }
import ./tolls { Gate, toll_between }

// `ahead` points along the first leg, and is as long as the straight line to the way's end. `cost`
// is the way's length and its tolls, to within a slack.
pub data Way { ahead: Vec, cost: F64, is_bent: Bool = false }

// Where a bird on cue should head, and how far it is from its place. With no way there, it's the
// straight line. `is_bent` says that the way goes around a berth.
pub data Course { ahead: Point, has_way: Bool, is_bent: Bool = false }

// A circle that a way bends around, from the x axis toward the y axis if its radius is positive,
// and else in the other sense. Each end of a way is one with no radius.
data Pivot { center: Vec, radius: F64 }

// A straight line that touches one pivot at its start and another at its end.
data Leg { start: Vec, end: Vec, heading: Vec, angle: F64, cost: F64 }

// One sense of one berth's rim. A bend can't turn through any of the angles in `stops`, where the
// rim runs into an edge or another berth. `gates` has those that a bend could cross, and
// `departures` the indexes of the links that start here.
data Rim { pivot: Pivot, stops: List<F64>, gates: List<Gate>, departures: List<Size> }

data Link { leg: Leg, to_rim: Size }

pub type Chart { berths: Berths, gates: List<Gate>, rims: List<Rim>, links: List<Link> }

// A way so far, which has just reached a rim. It came by a link, unless that was its first leg.
data Trip { first_heading: Vec, last: Link, link: Size?, cost: F64, estimate: F64 }

fn is_more_promising(a: Trip, b: Trip) -> Bool { a.estimate < b.estimate }

pub fn Chart.new(take berths: Berths, take gates: List<Gate> = []) -> Chart {
  var rims = List<Rim>(), links = List<Link>()
  for center in berths.dancers {
    touching = berths.neighbors(center).filter(neighbor => neighbor.gap <= 0.0)
    for sense in [1.0, -1.0] {
      rims.push(Rim {
        pivot: Pivot { center, radius: sense * berths.bend_radius() },
        stops: touching.map(neighbor => angle_of(neighbor.direction.perpendicular() * sense)),
        gates: gates.filter(gate => gate.distance_to(center) <= berths.bend_radius()),
        departures: [],
      })
    }
  }

  for from_rim in 0..rims.size {
    for to_rim in 0..rims.size {
      leg = leg_between(rims[from_rim].pivot, rims[to_rim].pivot, berths, gates) else continue
      rims[from_rim].departures.push(links.size)
      links.push(Link { leg, to_rim })
    }
  }

  Chart { berths, gates, rims, links }
}

// A bird whose place is in a berth waits beside it.
pub fn Chart.course(self, position: Point, place: Point) -> Course {
  if @stand_in(position.to_f64()) is some(from)
      and @stand_in(place.to_f64()) is some(to)
      and @way(from, to) is some(way) {
    return Course { ahead: way.ahead.to_f32(), has_way: true, is_bent: way.is_bent }
  }

  Course { ahead: place - position, has_way: false }
}

// The nearest exit stands in for a point that's inside the circle that ways bend around. Otherwise
// a bird that's wedged between a berth and an edge might find no leg to start on.
fn Chart.stand_in(self, point: Vec) -> Vec? {
  if not @berths.dancers.any(dancer => @berths.is_inside_bend(dancer, point)) { return point }
  nearest(@berths.exits(point), point, @berths)
}

pub fn nearest(points: [Vec], from: Vec, berths: Berths) -> Vec? {
  points.min_by(point => straight_way(from, point, berths).cost)
}

// Returns the way in a straight line, whatever lies on it.
pub fn straight_way(from: Vec, to: Vec, berths: Berths) -> Way {
  ahead = to - from
  Way { ahead, cost: ahead.length() - berths.slack * lean.dot(ahead.normalize_or_zero()) }
}

// Returns none if there's no way. A clear straight line pays no toll, or a bird that fluttered
// across a gate beside its place would fly all the way round. Otherwise this is an A* search.
pub fn Chart.way(self, from: Vec, to: Vec) -> Way? {
  if @berths.is_clear(from, to) { return straight_way(from, to, @berths) }

  var trips = Heap<Trip>()
  for to_rim, rim in @rims {
    leg = leg_between(Pivot { center: from, radius: 0.0 }, rim.pivot, @berths, @gates) else continue
    cost = leg.cost - @berths.slack * lean.dot(leg.heading)
    (last, estimate) = (Link { leg, to_rim }, cost + (to - leg.end).length())
    trips.push(
      Trip { first_heading: leg.heading, last, link: none, cost, estimate },
      is_more_promising,
    )
  }

  var best: Way? = none
  var least_costs = List.filled(@links.size, F64.infinity())
  while trips.pop(is_more_promising) is some(trip) {
    if best is some(way) and way.cost <= trip.estimate { break }
    if trip.link is some(link) and trip.cost > least_costs[link] { continue }

    rim = @rims[trip.last.to_rim]
    if leg_between(rim.pivot, Pivot { center: to, radius: 0.0 }, @berths, @gates) is some(leg)
        and @cost_after(trip, leg) is some(cost)
        and cost < (best?.cost else F64.infinity()) {
      best = Way { ahead: trip.first_heading * (to - from).length(), cost, is_bent: true }
    }

    for link in rim.departures {
      // The first test saves working out most bends.
      last = @links[link]
      if trip.cost + last.leg.cost >= least_costs[link] { continue }
      cost = @cost_after(trip, last.leg) else continue
      if cost >= least_costs[link] { continue }

      least_costs[link] = cost
      estimate = cost + (to - last.leg.end).length()
      trips.push(Trip { ..trip, last, link, cost, estimate }, is_more_promising)
    }
  }

  best
}

// Returns the trip's cost once it has bent along its rim and flown the leg, if the bend is open.
fn Chart.cost_after(self, trip: Trip, leg: Leg) -> F64? {
  (rim, arrival) = (@rims[trip.last.to_rim], trip.last.leg)
  bend = rim.pivot.turn(arrival.angle, leg.angle)
  if rim.stops.any(stop => rim.pivot.turn(arrival.angle, stop) < bend) { return none }

  cost = trip.cost + bend * rim.pivot.radius.abs() + leg.cost
  if rim.gates.is_empty() { return cost }

  // Two chords cross the same gates as the bend does, even if it's more than half a turn.
  halfway = arrival.angle + bend / 2.0 * rim.pivot.radius.sign()
  middle = rim.pivot.center + Vec { x: halfway.sin(), y: -halfway.cos() } * rim.pivot.radius
  cost + toll_between(arrival.end, middle, rim.gates) + toll_between(middle, leg.start, rim.gates)
}

// Returns how far a bird turns around the pivot between two headings, from 0 to a full turn.
fn Pivot.turn(self, from: F64, to: F64) -> F64 {
  angle = if @radius > 0.0 { to - from } else { from - to }
  if angle < 0.0 { angle + tau } else { angle }
}

// Returns none if there's no such line, or if it isn't in open sky.
fn leg_between(from: Pivot, to: Pivot, berths: Berths, gates: [Gate]) -> Leg? {
  (offset, sideways) = (to.center - from.center, to.radius - from.radius)
  squared = offset.length_squared() - sideways * sideways

  // A leg can't cross between two circles that overlap. But a way may start or end just inside a
  // circle, and then it joins the circle at the nearest point.
  if squared <= 0.0 and from.radius != 0.0 and to.radius != 0.0 { return none }
  length = max(squared, 0.0).sqrt()
  heading = try (offset * length - offset.perpendicular() * sideways).normalize()

  start = from.center - heading.perpendicular() * from.radius
  end = to.center - heading.perpendicular() * to.radius
  if from.radius != 0.0 and not berths.is_open(start) { return none }
  if to.radius != 0.0 and not berths.is_open(end) { return none }
  if not berths.is_clear(start, end) { return none }

  Leg {
    start,
    end,
    heading,
    angle: angle_of(heading),
    cost: length + toll_between(start, end, gates),
  }
}

fn angle_of(heading: Vec) -> F64 { heading.y.atan2(heading.x) }
