// The separation, alignment and cohesion sums, with one flockmate in each lane of a vector.
//
// Up to sixteen birds who are near each other form a group, and distance masks sort its flockmates
// once for all of them. Those in sight of the whole group are summed right away. Those on the
// fringe of its sight, and those close enough to push, are packed into lists for each bird to go
// through.
//
// A flockmate's effect fades to nothing at the distance where its mask drops it. So rounding can't
// make much difference by putting one on the other side of that line.

import ./grid { Grid }
import ./rows { Mask, Points, Row, first_lanes, fold_four, lanes, mask_where }
import ./stage { Point, Settings }

// Keeps the push between two birds finite as they near the same spot, where it's zero.
const softening: F32 = 0.05

// The number of rows of birds that one core takes at a time.
const batch = 8

// A list is gone through and emptied once it has this many flockmates, so it stays in the cache.
const full = 512
type Packed = [F32; full + 3 * lanes]

// `offsets` are from the center, and `radius` is the longest. The group is small beside its sight,
// so that sums of offsets from its center lose nothing to rounding.
data Group { size: Size, center: Point, radius: F32, positions: Points, offsets: Points }

// Alignment and cohesion weigh flockmates alike, so they're summed as one. A flockmate's `draw` is
// its velocity and its offset from the center, each times the strength of its urge.
//
// Its weight for a bird is the square of the sight, less that of their distance. With offsets p for
// the bird and q for the flockmate, that's (sight² - q²) + 2 p·q - p², and `near` is the first
// term.
data Mates { offsets: Points, near: Row, draws: Points }

// Sums for each bird of a group, or parts of one bird's sums.
data Weighed { weights: Row, draws: Points }
Weighed is vector

type Fringe { size: Size, x: Packed, y: Packed, near: Packed, draw_x: Packed, draw_y: Packed }
type Close { size: Size, x: Packed, y: Packed }

const blank: Packed = [0.0; full + 3 * lanes]

inline fn Fringe.new() -> Fringe {
  Fringe { size: 0, x: blank, y: blank, near: blank, draw_x: blank, draw_y: blank }
}

inline fn Close.new() -> Close { Close { size: 0, x: blank, y: blank } }

// Finds the urge that each bird gets from its flockmates, in rows, in the grid's order.
pub fn find_urges(grid: Grid, settings: Settings, edit urges: [Points]) {
  require urges.size == grid.count.ceil_div(lanes)

  urges.parallel_chunks(batch, (row, edit part) => sense(grid, row * lanes, settings, edit part))
}

simd fn sense(grid: Grid, first: Size, settings: Settings, edit found: [Points]) {
  require found.size <= batch

  var fringe = Fringe(), close = Close()
  var urge_x = [F32(0); (batch + 1) * lanes], urge_y = [F32(0); (batch + 1) * lanes]

  count = min(found.size * lanes, grid.count - first)
  var done: Size = 0

  // allow(may-not-terminate): a group has at least its first bird.
  while done < count {
    group = Group(grid.positions(first + done), count - done, settings.sight)
    urge = group.urges(grid.velocities(first + done), grid, settings, edit fringe, edit close)
    urge.x.store(edit urge_x, done)
    urge.y.store(edit urge_y, done)
    done += group.size
  }

  for row, edit urge in found {
    urge = Points { x: Row.load(urge_x, row * lanes), y: Row.load(urge_y, row * lanes) }
  }
}

// Takes birds from the front of the row, until one is far from the first. It fills the spare lanes
// with that first one.
inline fn Group.new(row: Points, most: Size, sight: F32) -> Group {
  claim result.size <= min(most, lanes)

  leader = Points.all(row.at(0))
  apart = row - leader
  near = mask_where(k => (apart.x.at[k].abs() <= sight) & (apart.y.at[k].abs() <= sight))
  size = min((~near).trailing_zeros(), most)

  positions = row.only(first_lanes(size), leader)
  center = Point {
    x: (positions.x.least() + positions.x.most()) * 0.5,
    y: (positions.y.least() + positions.y.most()) * 0.5,
  }

  offsets = positions - Points.all(center)
  Group { size, center, radius: offsets.dot(offsets).most().sqrt(), positions, offsets }
}

inline fn Group.urges(
  self,
  velocities: Points,
  grid: Grid,
  settings: Settings,
  edit fringe: Fringe,
  edit close: Close,
) -> Points {
  (spacing, pulls) = (settings.spacing, Pulls(settings))
  (sums, pushes) = @sums(grid, settings, pulls, edit fringe, edit close)

  // Each bird counts itself, so the mean exists even when it's alone. The push levels off, so that
  // a crush of birds opens out and doesn't explode.
  sums.draws.scaled(sums.weights.inverse())
    - pulls.draws(@offsets, velocities)
    + pushes.scaled(Row.all(2.4 * settings.separation) / (pushes.length() + Row.all(4.0 * spacing)))
}

// Returns each bird's sums of its flockmates' draws, and of their pushes.
inline fn Group.sums(
  self,
  grid: Grid,
  settings: Settings,
  pulls: Pulls,
  edit fringe: Fringe,
  edit close: Close,
) -> (Weighed, Points) {
  var sums = Weighed { weights: Row.all(0.0), draws: Points.zero() }, pushes = Points.zero()
  var from: Size = 0

  // allow(may-not-terminate): `sift` starts with empty lists, so it gets through at least one row.
  while from < grid.count {
    (core, next) = @sift(grid, from, settings, pulls, edit fringe, edit close)
    sums += @weigh_core(core) + fringe.weigh(self)
    pushes += close.push(self, settings.spacing)
    from = next
  }

  (sums, pushes)
}

// Sorts the flockmates from the given slot on, until there are no more or a list is full. Returns
// the totals of those that the whole group can see, and the slot to go on from.
simd fn Group.sift(
  self,
  grid: Grid,
  from: Size,
  settings: Settings,
  pulls: Pulls,
  edit fringe: Fringe,
  edit close: Close,
) -> (Row, Size) {
  claim fringe.size < full + lanes and close.size < full + lanes

  sight = settings.sight
  (inner, outer, touch) = (max(sight - @radius, 0.0), sight + @radius, settings.spacing + @radius)
  (first_strip, end_strip) = grid.strips_near(@center, max(outer, touch))

  var core = Core.zero(), on_fringe: Size = 0, in_touch: Size = 0, next = grid.count
  for strip in first_strip..end_strip by lanes {
    invariant 0 <= core.count <= strip << 33

    runs = grid.runs_near(@center, max(outer, touch), strip, end_strip)
    for run in 0..runs.count {
      end = Int(runs.ends[run])
      if end > grid.count { never }

      var slot = max(Int(runs.firsts[run]), from)
      while slot < end {
        invariant 0 <= core.count <= ((strip + run) << 33) + min(slot, end + lanes)

        if on_fringe >= full or in_touch >= full {
          next = min(next, slot)
          break
        }

        positions = grid.positions(slot)
        offsets = positions - Points.all(@center)
        squares = offsets.dot(offsets)
        near = Row.all(sight * sight) - squares
        mates = Mates { offsets, near, draws: pulls.draws(offsets, grid.velocities(slot)) }

        in_run = first_lanes(end - slot)
        in_core = squares.below(inner * inner) & in_run
        in_fringe = (squares.below(outer * outer) & in_run) ^ in_core
        in_close = squares.below(touch * touch) & in_run
        core.add(mates, in_core)
        fringe.put(on_fringe, mates, in_fringe)
        close.put(in_touch, positions, in_close)
        on_fringe += in_fringe.count_ones()
        in_touch += in_close.count_ones()
        slot += lanes
      }
    }
  }

  (fringe.size, close.size) = (on_fringe, in_touch)
  (core.totals(), next)
}

// The urge for each unit of a flockmate's velocity, and of its offset.
data Pulls { alignment: F32, cohesion: F32 }

fn Pulls.new(settings: Settings) -> Pulls {
  Pulls {
    alignment: 3.0 * settings.alignment / settings.speed_limit,
    cohesion: 0.8 * settings.cohesion / settings.sight,
  }
}

inline fn Pulls.draws(self, offsets: Points, velocities: Points) -> Points {
  Points {
    x: velocities.x.mul_add(Row.all(@alignment), offsets.x * @cohesion),
    y: velocities.y.mul_add(Row.all(@alignment), offsets.y * @cohesion),
  }
}

inline fn Weighed.add(edit self, weights: Row, draws: Points) {
  @weights += weights
  @draws.x = weights.mul_add(draws.x, @draws.x)
  @draws.y = weights.mul_add(draws.y, @draws.y)
}

// The flockmates that a whole group can see. No weight is cut off at zero, so each of its terms can
// be summed by itself, before it's known which bird is looking.
data Core { count: Int, draws: Points, by_x: Weighed, by_y: Weighed, by_near: Weighed }

inline fn Core.zero() -> Core {
  none_yet = Weighed { weights: Row.all(0.0), draws: Points.zero() }
  Core { count: 0, draws: Points.zero(), by_x: none_yet, by_y: none_yet, by_near: none_yet }
}

inline fn Core.add(edit self, mates: Mates, mask: Mask) {
  @count += mask.count_ones()
  @draws += mates.draws.only(mask, Points.zero())
  @by_x.add(mates.offsets.x.only(mask), mates.draws)
  @by_y.add(mates.offsets.y.only(mask), mates.draws)
  @by_near.add(mates.near.only(mask), mates.draws)
}

// Returns the totals for the weights and for the two draws, each in the order that `combine` takes.
inline fn Core.totals(self) -> Row {
  fold_four([
    fold_four([@by_near.weights, @by_x.weights, @by_y.weights, Row.all(F32(@count) / F32(lanes))]),
    fold_four([@by_near.draws.x, @by_x.draws.x, @by_y.draws.x, @draws.x]),
    fold_four([@by_near.draws.y, @by_x.draws.y, @by_y.draws.y, @draws.y]),
    Row.all(0.0),
  ])
}

inline fn Group.weigh_core(self, totals: Row) -> Weighed {
  Weighed {
    weights: @combine(totals.at[0], totals.at[1], totals.at[2], totals.at[3]),
    draws: Points {
      x: @combine(totals.at[4], totals.at[5], totals.at[6], totals.at[7]),
      y: @combine(totals.at[8], totals.at[9], totals.at[10], totals.at[11]),
    },
  }
}

inline fn Group.combine(self, by_near: F32, by_x: F32, by_y: F32, plain: F32) -> Row {
  Row.all(by_near) + (@offsets.x * by_x + @offsets.y * by_y) * 2.0 - @offsets.dot(@offsets) * plain
}

inline fn Fringe.put(edit self, at: Size, mates: Mates, mask: Mask) {
  require at < full

  mates.offsets.x.packed(mask).store(edit @x, at)
  mates.offsets.y.packed(mask).store(edit @y, at)
  mates.near.packed(mask).store(edit @near, at)
  mates.draws.x.packed(mask).store(edit @draw_x, at)
  mates.draws.y.packed(mask).store(edit @draw_y, at)
}

// Returns each bird's sums, and empties the list.
simd fn Fringe.weigh(edit self, group: Group) -> Weighed {
  require @size < full + lanes

  // This gives the rest of the last row no weight.
  Row.all(-F32.infinity()).store(edit @near, @size)
  (doubled, squares) = (group.offsets * 2.0, group.offsets.dot(group.offsets))
  var weights = [Row.all(0.0); 4], draws_x = [Row.all(0.0); 4], draws_y = [Row.all(0.0); 4]
  for four in 0..4 {
    if 4 * four >= group.size { break }

    // Four birds share each read.
    var sums = [Weighed { weights: Row.all(0.0), draws: Points.zero() }; 4]
    for at in 0..@size by lanes {
      (x, y, near) = (Row.load(@x, at), Row.load(@y, at), Row.load(@near, at))
      draws = Points { x: Row.load(@draw_x, at), y: Row.load(@draw_y, at) }
      for i in 0..4 {
        bird = Points.all(doubled.at(4 * four + i))
        weight = x.mul_add(bird.x, y.mul_add(bird.y, near - Row.all(squares.at[4 * four + i])))
        sums[i].add(weight.at_least(0.0), draws)
      }
    }

    weights[four] = fold_four([sums[0].weights, sums[1].weights, sums[2].weights, sums[3].weights])
    draws_x[four] = fold_four([sums[0].draws.x, sums[1].draws.x, sums[2].draws.x, sums[3].draws.x])
    draws_y[four] = fold_four([sums[0].draws.y, sums[1].draws.y, sums[2].draws.y, sums[3].draws.y])
  }

  @size = 0
  Weighed {
    weights: fold_four(weights),
    draws: Points { x: fold_four(draws_x), y: fold_four(draws_y) },
  }
}

inline fn Close.put(edit self, at: Size, positions: Points, mask: Mask) {
  require at < full

  positions.x.packed(mask).store(edit @x, at)
  positions.y.packed(mask).store(edit @y, at)
}

// Returns the sum of the pushes on each bird, and empties the list. With `apart` for the square of
// their distance in spacings, a push is the offset times (1 - apart) / (apart + softening).
simd fn Close.push(edit self, group: Group, spacing: F32) -> Points {
  require @size < full + lanes

  // This puts the rest of the last row out of reach.
  Row.all(-2.0 * spacing).store(edit @x, @size)
  (soft, scale) = (softening * spacing * spacing, (1.0 + softening) * spacing * spacing)
  var pushes_x = [Row.all(0.0); 4], pushes_y = [Row.all(0.0); 4]
  for four in 0..4 {
    if 4 * four >= group.size { break }

    var sums = [Points.zero(); 4]
    for at in 0..@size by lanes {
      mates = Points { x: Row.load(@x, at), y: Row.load(@y, at) }
      for pair in 0..2 {
        a = Points.all(group.positions.at(4 * four + 2 * pair)) - mates
        b = Points.all(group.positions.at(4 * four + 2 * pair + 1)) - mates
        a_square = a.x.mul_add(a.x, a.y.mul_add(a.y, Row.all(soft)))
        b_square = b.x.mul_add(b.x, b.y.mul_add(b.y, Row.all(soft)))

        // Dividing is slow, so two birds share one quotient.
        shared = Row.all(scale) / (a_square * b_square)
        add_push(edit sums[2 * pair], a, shared.mul_add(b_square, Row.all(-1.0)))
        add_push(edit sums[2 * pair + 1], b, shared.mul_add(a_square, Row.all(-1.0)))
      }
    }

    pushes_x[four] = fold_four([sums[0].x, sums[1].x, sums[2].x, sums[3].x])
    pushes_y[four] = fold_four([sums[0].y, sums[1].y, sums[2].y, sums[3].y])
  }

  @size = 0
  Points { x: fold_four(pushes_x), y: fold_four(pushes_y) }
}

inline fn add_push(edit sum: Points, away: Points, strength: Row) {
  push = strength.at_least(0.0)
  sum = Points { x: push.mul_add(away.x, sum.x), y: push.mul_add(away.y, sum.y) }
}
