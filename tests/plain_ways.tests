// The plain version's ways around the berths. It works by angles, draws every tangent afresh for
// each bird, and tries them until no way gets shorter. It calls none of the package's code.

import math { pi, tau }
import vectors { Vec2, vec2 }

type Vec = Vec2<F64>

// `lead` is the least time, in seconds, that a bird on cue keeps between itself and a rim.
pub data Sky { dancers: List<Vec2<F64>>, berth: F64, size: Vec2<F64>, lead: F64 }

// A tangent from one circle to another, by their indexes.
data Line { from: Int, to: Int, start: Vec, end: Vec, angle: F64, cost: F64 }

// A gap that's narrower than a berth's radius, on the line from a to b.
data Narrow { a: Vec, b: Vec, width: F64 }

// The cost of the best way so far to a line's end, and the direction that it sets out in.
data Best { cost: F64, first: Vec }

// `ahead` is the direction that a way out starts in, times the distance to its exit. `longest` is
// the most that the way's length could be, given its cost.
pub data WayOut { exit: Vec2<F64>, ahead: Vec2<F64>, longest: F64 }

pub fn unit(angle: F64) -> Vec2<F64> { vec2(angle.cos(), angle.sin()) }

fn Sky.slack(self) -> F64 { max(@size.x, @size.y) / 1e6 }

// Ties go to the way that sets out nearest to an angle of 1.
fn Sky.lean(self, direction: Vec) -> F64 { -@slack() * direction.dot(unit(1.0)) }

// Leaves out the dancers whose berths don't reach the backdrop.
fn Sky.on_stage(self) -> List<Vec> {
  @dancers.filter(dancer => {
    vec2(dancer.x - dancer.x.clamp(0.0, @size.x), dancer.y - dancer.y.clamp(0.0, @size.y)).length()
      < @berth
  })
}

// Returns the distance to the second nearest of the edges and the berths.
pub fn Sky.second_nearest(self, point: Vec2<F64>) -> F64 {
  to_berths = @on_stage().map(dancer => (point - dancer).length() - @berth)
  (to_berths + [point.x, @size.x - point.x, point.y, @size.y - point.y]).sorted_by(d => d)[1]
}

// Whether a move ends within half a slack of a berth that it didn't start in.
pub fn Sky.grazes(self, from: Vec2<F64>, to: Vec2<F64>) -> Bool {
  @on_stage().any(dancer => {
    (from - dancer).length() >= @berth and (to - dancer).length() < @berth + @slack() / 2.0
  })
}

fn Sky.is_open(self, point: Vec) -> Bool {
  0.0 <= point.x <= @size.x
    and 0.0 <= point.y <= @size.y
    and @on_stage().all(dancer => (point - dancer).length() >= @berth + @slack())
}

fn Sky.is_clear(self, from: Vec, to: Vec) -> Bool {
  @on_stage().all(dancer => {
    along = (dancer - from).dot(to - from) / (to - from).length_squared()
    not (0.0 < along < 1.0) or (from.mix(to, along) - dancer).length() >= @berth + @slack()
  })
}

// Returns the open points on the rims of the berths that hold the point, where a way out can end.
fn Sky.exits(self, point: Vec) -> List<Vec> {
  rim = @berth + 3.0 * @slack()
  var exits = List<Vec>()
  for dancer in @on_stage().filter(dancer => (point - dancer).length() < @berth + 2.0 * @slack()) {
    exits.push(dancer + ((point - dancer).normalize() else unit(1.0)) * rim)
    for sign in [1.0, -1.0] {
      // Where a circle doesn't reach, these give a NaN, which isn't open.
      for x in [0.0, @size.x] {
        exits.push(vec2(x, dancer.y + sign * (rim.powi(2) - (x - dancer.x).powi(2)).sqrt()))
      }

      for y in [0.0, @size.y] {
        exits.push(vec2(dancer.x + sign * (rim.powi(2) - (y - dancer.y).powi(2)).sqrt(), y))
      }

      for other in @on_stage().filter(other => other != dancer) {
        apart = other - dancer
        spread = (apart.length() / (2.0 * rim)).acos()
        exits.push(dancer + unit(apart.y.atan2(apart.x) + sign * spread) * rim)
      }
    }
  }

  exits.filter(exit => @is_open(exit))
}

// Returns the best way out, for a point that's in a berth.
pub fn Sky.way_out(self, point: Vec2<F64>) -> WayOut? {
  if @dancers.all(dancer => (point - dancer).length() >= @berth) { return none }
  others = Sky { ..self, dancers: @dancers.filter(dancer => (point - dancer).length() >= @berth) }
  ways = @exits(point).filter_map(exit => {
    best = try others.best_way(point, exit, [])
    WayOut { exit, ahead: best.first * (exit - point).length(), longest: best.cost + @slack() }
  })

  ways.min_by(way => way.longest)
}

// Returns the direction of the best way to the place, times the distance to it, and whether a berth
// is on the straight line.
pub fn Sky.way_to_place(self, position: Vec2<F64>, place: Vec2<F64>) -> (Vec2<F64>, Bool)? {
  (from, to) = (try @stand_in(position), try @stand_in(place))
  best = try @best_way(from, to, @narrows())
  (best.first * (to - from).length(), not @is_clear(from, to))
}

// The nearest exit stands in for a point that's in a berth, or within two slacks of one.
fn Sky.stand_in(self, point: Vec) -> Vec? {
  if @on_stage().all(dancer => (point - dancer).length() >= @berth + 2.0 * @slack()) {
    return point
  }

  exits = @exits(point)
  exits.min_by(exit => (exit - point).length() + @lean((exit - point).normalize_or_zero()))
}

fn Sky.narrows(self) -> List<Narrow> {
  radius = @berth + 2.0 * @slack()
  var narrows = List<Narrow>()
  for a in @on_stage() {
    // A dancer's mirror image stands in for each edge.
    mirrors = [
      vec2(-a.x, a.y),
      vec2(a.x, -a.y),
      vec2(2.0 * @size.x - a.x, a.y),
      vec2(a.x, 2.0 * @size.y - a.y),
    ]
    rooms = [a.x, a.y, @size.x - a.x, @size.y - a.y]
    for i, b in mirrors { narrows.push(Narrow { a, b, width: rooms[i] - radius }) }
    for b in @on_stage() {
      narrows.push(Narrow { a, b, width: (b - a).length() - 2.0 * radius })
    }
  }

  narrows.filter(narrow => 0.0 < narrow.width < @berth)
}

fn Sky.toll(self, from: Vec, to: Vec, narrows: [Narrow]) -> F64 {
  crossed = narrows.filter(narrow => {
    (before, after) =
      ((narrow.b - narrow.a).cross(from - narrow.a), (narrow.b - narrow.a).cross(to - narrow.a))
    crossing = from.mix(to, before / (before - after))
    (before > 0.0) != (after > 0.0) and (crossing - narrow.a).dot(crossing - narrow.b) < 0.0
  })

  crossed.sum(narrow => 5.0 * @berth * (@berth - narrow.width) / narrow.width)
}

fn Sky.best_way(self, from: Vec, to: Vec, narrows: [Narrow]) -> Best? {
  if @is_clear(from, to) {
    first = (to - from).normalize_or_zero()
    return Best { cost: (to - from).length() + @lean(first), first }
  }

  // The way starts at circle 0 and ends at circle 1. A radius's sign is the sense of the turn.
  radius = @berth + 2.0 * @slack()
  var circles: List<(Vec, F64)> = [(from, 0.0), (to, 0.0)]
  for dancer in @on_stage() { circles.extend([(dancer, radius), (dancer, -radius)]) }
  lines = @tangents(circles, narrows)

  var bests = lines.map(line => {
    first = unit(line.angle)
    Best { cost: if line.from == 0 { line.cost + @lean(first) } else { F64.infinity() }, first }
  })

  var has_improved = true
  while has_improved {
    has_improved = false
    for i, a in lines {
      for j, b in lines {
        if a.to != b.from or not bests[i].cost.is_finite() { continue }
        cost = bests[i].cost + @bend(circles[a.to], a, b, narrows) + b.cost
        if cost < bests[j].cost {
          bests[j] = Best { cost, first: bests[i].first }
          has_improved = true
        }
      }
    }
  }

  var best: Best? = none
  for i, line in lines {
    if line.to == 1 and bests[i].cost < (best?.cost else F64.infinity()) { best = bests[i] }
  }

  best
}

fn Sky.tangents(self, circles: [(Vec, F64)], narrows: [Narrow]) -> List<Line> {
  var lines = List<Line>()
  for from, (a, a_radius) in circles {
    for to, (b, b_radius) in circles {
      if from == 1 or to == 0 or a == b { continue }
      sine = (b_radius - a_radius) / (b - a).length()
      if sine.abs() >= 1.0 and from > 1 and to > 1 { continue }

      tilt = sine.clamp(-1.0, 1.0).asin()
      angle = (b - a).y.atan2((b - a).x) - tilt
      (start, end) = (a + unit(angle - pi / 2.0) * a_radius, b + unit(angle - pi / 2.0) * b_radius)
      if (from == 0 or @is_open(start)) and (to == 1 or @is_open(end)) and @is_clear(start, end) {
        cost = (b - a).length() * tilt.cos() + @toll(start, end, narrows)
        lines.push(Line { from, to, start, end, angle, cost })
      }
    }
  }

  lines
}

// Returns the cost of the arc from one line to the next. That's infinite if the arc passes the
// point that's nearest to an edge or to another dancer, and there's no room there.
fn Sky.bend(self, circle: (Vec, F64), a: Line, b: Line, narrows: [Narrow]) -> F64 {
  (center, radius, sense) = (circle.0, circle.1.abs(), circle.1.sign())
  var shut = List<F64>()
  for i, room in [@size.x - center.x, @size.y - center.y, center.x, center.y] {
    if room <= radius { shut.push(F64(i) * pi / 2.0) }
  }

  for other in @on_stage().map(dancer => dancer - center) {
    if 0.0 < other.length() <= 2.0 * radius { shut.push(other.y.atan2(other.x)) }
  }

  first = a.angle - sense * pi / 2.0
  sweep = (sense * (b.angle - a.angle)).floor_mod(tau)
  if shut.any(angle => (sense * (angle - first)).floor_mod(tau) < sweep) { return F64.infinity() }

  middle = center + unit(first + sense * sweep / 2.0) * radius
  radius * sweep + @toll(a.end, middle, narrows) + @toll(middle, b.start, narrows)
}

// Returns the nearest velocity that would take at least the lead to reach each berth, and each edge
// if it minds them. It tries the wanted one, the nearest at each limit, and those at two limits.
pub fn Sky.eased(self, position: Vec2<F64>, wanted: Vec2<F64>, minds_edges: Bool) -> Vec2<F64> {
  var limits = @on_stage().map(dancer => {
    clearance = (dancer - position).length() - @berth - 2.0 * @slack()
    ((dancer - position).normalize_or_zero(), max(clearance, 0.0) / @lead)
  })

  if minds_edges {
    limits.extend([
      (vec2(1.0, 0.0), (@size.x - position.x) / @lead),
      (vec2(0.0, 1.0), (@size.y - position.y) / @lead),
      (vec2(-1.0, 0.0), position.x / @lead),
      (vec2(0.0, -1.0), position.y / @lead),
    ])
  }

  var choices: List<Vec> = [wanted]
  for (a, most_a) in limits {
    choices.push(wanted + a * (most_a - wanted.dot(a)))
    for (b, most_b) in limits {
      if a.cross(b) <= 0.0 { continue }
      choices.push((a.perpendicular() * most_b - b.perpendicular() * most_a) / a.cross(b))
    }
  }

  rounding = 1e-12 * wanted.length()
  choices.retain(choice => limits.all(((inward, most)) => choice.dot(inward) <= most + rounding))
  choices.min_by(choice => (choice - wanted).length())
    else panic("some velocity is within the limits")
}
