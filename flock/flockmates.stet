// The separation, alignment and cohesion sums, with one flockmate in each lane of a vector.
//
// A flockmate's effect fades to nothing at the distance where its mask drops it. So rounding can't
// make much difference by putting one on the other side of that line.

import ./flight { Bird }
import ./grid { Grid, lanes }
import ./stage { Point, Settings }

// Keeps the push between two birds finite as they near the same spot, where it's zero.
const softening: F32 = 0.05

// What a bird makes of its flockmates. The two means are weighted toward the nearest, and count the
// bird itself, so they exist even when it's alone.
pub data Senses {
  separation: Point,  // The sum of the pushes from birds that are too close.
  alignment: Point,   // The mean velocity.
  cohesion: Point,    // The mean offset from the bird, as a fraction of its sight.
}

type Row = [F32; lanes]
const zeros: Row = [0.0; lanes]

// Returns each bird's Senses, in the birds' order.
pub fn sense(birds: [Bird], settings: Settings) -> List<Senses> {
  grid = Grid(birds, settings, max(settings.sight, settings.spacing))
  zero = Point.zero()
  var senses = List.filled(birds.size, Senses { separation: zero, alignment: zero, cohesion: zero })
  sense_all(grid, birds, settings, edit senses)
  senses
}

simd fn sense_all(grid: Grid, birds: [Bird], settings: Settings, edit senses: [Senses]) {
  // In the grid's order, each bird reads nearly the same memory as the one before.
  for i in grid.order { senses[i] = sense_at(grid, birds[i].position, settings) }
}

inline fn sense_at(grid: Grid, here: Point, settings: Settings) -> Senses {
  per_sight_squared = 1.0 / (settings.sight * settings.sight)
  per_spacing_squared = 1.0 / (settings.spacing * settings.spacing)

  var weights = zeros
  var push_x = zeros, push_y = zeros
  var velocity_x = zeros, velocity_y = zeros
  var offset_x = zeros, offset_y = zeros
  grid.each_run_near(here, (first, end) => {
    // The last read may pass the run's end. What it finds there is out of reach, so it's masked.
    for at in first..end by lanes {
      (x, y) = (load(grid.x, at), load(grid.y, at))
      (vx, vy) = (load(grid.velocity_x, at), load(grid.velocity_y, at))
      for k in 0..lanes {
        (dx, dy) = (x[k] - here.x, y[k] - here.y)
        distance_squared = dx * dx + dy * dy

        far = distance_squared * per_sight_squared
        weight = if far < 1.0 { 1.0 - far } else { 0.0 }
        weights[k] += weight
        velocity_x[k] += weight * vx[k]
        velocity_y[k] += weight * vy[k]
        offset_x[k] += weight * dx
        offset_y[k] += weight * dy

        apart = distance_squared * per_spacing_squared
        push = if apart < 1.0 { (1.0 - apart) / (apart + softening) } else { 0.0 }
        push_x[k] -= push * dx
        push_y[k] -= push * dy
      }
    }
  })

  weight = total(weights)
  Senses {
    separation: Point { x: total(push_x), y: total(push_y) } / settings.spacing,
    alignment: Point { x: total(velocity_x), y: total(velocity_y) } / weight,
    cohesion: Point { x: total(offset_x), y: total(offset_y) } / (weight * settings.sight),
  }
}

inline fn load(values: [F32], at: Size) -> Row {
  require at + lanes <= values.size

  var row = zeros
  for k in 0..lanes { row[k] = values[at + k] }
  row
}

inline fn total(row: Row) -> F32 {
  var half = [F32(0); 4]
  for k in 0..4 { half[k] = row[k] + row[k + 4] }
  (half[0] + half[2]) + (half[1] + half[3])
}
