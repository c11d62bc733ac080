// Sorts the birds into level strips, and from left to right in each. So birds in neighboring slots
// are near each other, and their flockmates lie in a few unbroken runs of memory.

import ./flight { Bird, Birds }
import ./rows { Points, Row, first_lanes, lanes }
import ./stage { Length, Point, Settings }

// About how much of the backdrop a flock covers. Only the speed depends on this.
const usual_cover: F32 = 0.15

// An F32 holds any part's number exactly. Beyond that many parts, they're just longer.
const most_parts = 1 << 15
type Part = u32 where it < most_parts

// Divides one side of the backdrop into equal parts.
type Ruler { last: Part, part_size: F32, parts_per_unit: F32 }

fn Ruler.new(side: F32, part_size: F32, max_parts: Int) -> Ruler {
  require max_parts >= 1

  parts = (side / part_size).to_int_clamped(1, min(max_parts, most_parts))
  Ruler { last: u32(parts - 1), part_size: side / F32(parts), parts_per_unit: F32(parts) / side }
}

// This never goes down as the position goes up, so rounding can't hide a bird from a search.
inline fn Ruler.part_at(self, position: F32) -> Part {
  (part, last) = (position * @parts_per_unit, F32(@last))
  u32((if part < last { part } else { last }).to_int_clamped(0, most_parts - 1))
}

// Returns the distance from a position to a part, less what rounding could add to it.
inline fn Ruler.distance_to(self, part: F32, position: F32) -> F32 {
  middle = (part + 0.5) * @part_size
  distance = (position - middle).abs() - (0.5 * @part_size + 1e-6 * middle)
  if distance > 0.0 { distance } else { 0.0 }
}

// Each bird has a slot in the five lists. They end with at least a row of spare slots, so a row can
// be read from any bird on.
pub type Grid {
  strips: Ruler,
  columns: Ruler,
  starts: List<u32>,  // Each cell's first slot, and then the number of birds.
  pub readonly count: Size,
  pub readonly x: List<F32>,
  pub readonly y: List<F32>,
  pub readonly velocity_x: List<F32>,
  pub readonly velocity_y: List<F32>,
  pub readonly numbers: List<u32>,  // The birds' indexes in the flock.
} where y.size == x.size and velocity_x.size == x.size and velocity_y.size == x.size

pub fn Grid.new(birds: [Bird], settings: Settings) -> Grid {
  // A strip is about as high as a row of birds in it is wide. If the reach is tiny, the cells grow
  // instead, so that their number stays in proportion to the birds.
  reach: Length = max(settings.sight, settings.spacing)
  room = usual_cover * settings.width * settings.height / F32(birds.size + 1)
  height = (room * F32(lanes)).sqrt().clamp(reach / 6.0, reach * 0.7)
  max_strips = birds.size.isqrt() + 1
  strips = Ruler(settings.height, height, max_strips)
  columns = Ruler(settings.width, height / 3.0, 4 * max_strips)

  cells = cells_of(birds, strips, columns)
  var starts = List.filled((strips.last + 1) * (columns.last + 1) + 1, u32(0))
  for cell in cells { starts[cell] += 1 }

  // Each count becomes the slot where its cell ends. Filling it backward leaves that at its start.
  var end: u32 = 0
  for edit start in starts {
    end += start
    start = end
  }

  slots = birds.size.round_up(lanes) + lanes
  var numbers = List.filled(slots, u32(0))
  for i, cell in cells {
    starts[cell] -= 1
    numbers[starts[cell]] = u32(i)
  }

  var x = List.filled(slots, F32(0)), y = List.filled(slots, F32(0))
  var velocity_x = List.filled(slots, F32(0)), velocity_y = List.filled(slots, F32(0))
  for slot in 0..birds.size {
    Bird { position, velocity } = birds[numbers[slot]]
    (x[slot], y[slot]) = (position.x, position.y)
    (velocity_x[slot], velocity_y[slot]) = (velocity.x, velocity.y)
  }

  Grid { strips, columns, starts, count: birds.size, x, y, velocity_x, velocity_y, numbers }
}

fn cells_of(birds: [Bird], strips: Ruler, columns: Ruler) -> List<u32> {
  var cells = List.filled(birds.size, u32(0))
  for i in 0..birds.size {
    (x, y) = (birds[i].position.x, birds[i].position.y)
    cells[i] = strips.part_at(y) * (columns.last + 1) + columns.part_at(x)
  }

  cells
}

pub inline fn Grid.positions(self, slot: Size) -> Points {
  Points { x: Row.load(@x, slot), y: Row.load(@y, slot) }
}

pub inline fn Grid.velocities(self, slot: Size) -> Points {
  Points { x: Row.load(@velocity_x, slot), y: Row.load(@velocity_y, slot) }
}

// The slots from `firsts[k]` up to `ends[k]`, in each of some strips.
pub data Runs { count: Int where 0 <= it <= lanes, firsts: [u32; lanes], ends: [u32; lanes] }

// Returns the first and the end strip that could have a bird within the radius of the point.
pub inline fn Grid.strips_near(self, point: Point, radius: F32) -> (Size, Size) {
  (@strips.part_at(point.y - radius), @strips.part_at(point.y + radius) + 1)
}

// Returns runs that hold every bird within the radius of the point, among others, for as many of
// the given strips as there are lanes.
pub inline fn Grid.runs_near(self, point: Point, radius: F32, strip: Size, end: Size) -> Runs {
  require strip < end

  aside = Row.by(k => @strips.distance_to(F32(strip) + F32(k), point.y))
  half_width = (Row.all(radius * radius) - aside * aside).at_least(0.0).sqrt()
  var runs = Runs { count: min(end - strip, lanes), firsts: [0; lanes], ends: [0; lanes] }
  for k in 0..lanes {
    runs.firsts[k] = @columns.part_at(point.x - half_width.at[k])
  }

  for k in 0..lanes {
    runs.ends[k] = @columns.part_at(point.x + half_width.at[k]) + 1
  }

  for k in 0..runs.count {
    starts = @starts[(strip + k) * (@columns.last + 1)..]
    (runs.firsts[k], runs.ends[k]) = (starts[runs.firsts[k]], starts[runs.ends[k]])
  }

  runs
}

// Returns a row of birds and their numbers. If too few are left, the first one fills it up.
pub inline fn Grid.row(self, slot: Size) -> (Birds, [u32; lanes]) {
  require slot < @count

  birds = Birds { positions: @positions(slot), velocities: @velocities(slot) }
  var numbers = [u32(0); lanes]
  numbers[..].copy_from(@numbers[slot..slot + lanes])
  if slot + lanes <= @count { return (birds, numbers) }

  numbers[@count - slot..].fill(@numbers[slot])
  real = first_lanes(@count - slot)
  (
    Birds {
      positions: birds.positions.only(real, Points.all(birds.positions.at(0))),
      velocities: birds.velocities.only(real, Points.all(birds.velocities.at(0))),
    },
    numbers,
  )
}
