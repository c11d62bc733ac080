// Sorts a team of birds into level strips, and from left to right in each. So birds in neighboring
// slots are near each other, and their flockmates lie in a few unbroken runs of memory.

import parallel
import ./counting
import ./flight { Bird, Birds }
import ./orders { is_distinct }
import ./rows { Points, Row, first_lanes, lanes }
import ./stage { Length, Point, Settings }

// The number of slots that one core fills at a time.
const batch = 512

// About how much of the backdrop a flock covers. Only the speed depends on this.
const usual_cover: F32 = 0.15

// An F32 holds any part's number exactly. Beyond that many parts, they're just longer.
const most_parts = 1 << 15
type Part = u32 where it < most_parts

// Divides one side of the backdrop into equal parts.
type Ruler { last: Part, part_size: F32, parts_per_unit: F32 }

fn Ruler.new(side: F32, part_size: F32, max_parts: Int) -> Ruler {
  require max_parts >= 1

  parts = (side / part_size).to_int_clamped(1, min(max_parts, most_parts))
  Ruler { last: u32(parts - 1), part_size: side / F32(parts), parts_per_unit: F32(parts) / side }
}

// This never goes down as the position goes up, so rounding can't hide a bird from a search.
inline fn Ruler.part_at(self, position: F32) -> Part {
  claim result <= @last

  min(u32((position * @parts_per_unit).to_int_clamped(0, most_parts - 1)), @last)
}

// Returns the distance from a position to a part, less what rounding could add to it.
inline fn Ruler.distance_to(self, part: F32, position: F32) -> F32 {
  middle = (part + 0.5) * @part_size
  distance = (position - middle).abs() - (0.5 * @part_size + 1e-6 * middle)
  if distance > 0.0 { distance } else { 0.0 }
}

// A row of birds, with their indexes in the flock.
pub data Numbered { birds: Birds, numbers: [u32; lanes] }

// Each bird has a slot in the five lists. They end with at least a row of spare slots, so a row can
// be read from any bird on.
pub type Grid {
  strips: Ruler,
  columns: Ruler,
  starts: List<u32>,  // Each cell's first slot, and then the number of birds.
  pub readonly count: Size,
  pub readonly x: List<F32>,
  pub readonly y: List<F32>,
  pub readonly velocity_x: List<F32>,
  pub readonly velocity_y: List<F32>,
  pub readonly numbers: List<u32>,  // The birds' indexes in the flock.
}
  where y.size == x.size
    and velocity_x.size == x.size
    and velocity_y.size == x.size
    and numbers.size == x.size
    and x.size >= count + lanes
  claim @count <= u32.max_value()
  claim @starts.size == (@strips.last + 1) * (@columns.last + 1) + 1
  claim every start in @starts { start <= @count }

pub spec fn Grid.strip_count(self) -> Int { @strips.last + 1 }
pub spec fn Grid.cell_count(self) -> Int { @starts.size - 1 }

pub spec fn Grid.bird(self, slot: Int) -> Bird {
  require 0 <= slot < @x.size

  bird_of(@x[slot], @y[slot], @velocity_x[slot], @velocity_y[slot])
}

spec fn bird_of(x: F32, y: F32, velocity_x: F32, velocity_y: F32) -> Bird {
  Bird { position: Point { x, y }, velocity: Point { x: velocity_x, y: velocity_y } }
}

// Returns the indexes of its birds, slot by slot.
pub spec fn Grid.team(self) -> [u32] { @numbers[..@count] }

// Whether the grid has some of these birds, each once and under its own index.
pub spec fn Grid.holds(self, birds: [Bird]) -> Bool {
  is_distinct(@team()) and every slot in 0..@count {
    @numbers[slot] < birds.size and identical(@bird(slot), birds[@numbers[slot]])
  }
}

// Birds that are waiting to be sorted, and the cell of each. The last row may have spare lanes.
pub data Unsorted { rows: List<Numbered>, cells: List<u32> }

pub spec fn number_in(rows: [Numbered], i: Int) -> u32 {
  require 0 <= i < rows.size * lanes

  rows[i / lanes].numbers[i % lanes]
}

pub spec fn bird_in(rows: [Numbered], i: Int) -> Bird {
  require 0 <= i < rows.size * lanes

  rows[i / lanes].birds.at(i % lanes)
}

// Whether the rows start with the team's birds, each under its own index.
pub spec fn rows_hold(rows: [Numbered], team: [u32], birds: [Bird]) -> Bool {
  team.size <= rows.size * lanes and is_distinct(team) and every i, number in team {
    number_in(rows, i) == number
      and number < birds.size
      and identical(bird_in(rows, i), birds[number])
  }
}

// A grid's cells are cut for this distance. It finds flockmates at any other, but may be very slow.
pub fn reach_of(settings: Settings) -> Length { max(settings.sight, settings.spacing) }

// `team` has the indexes of the birds to sort.
pub fn Grid.new(birds: [Bird], team: [u32], settings: Settings) -> Grid {
  require team.size <= u32.max_value()
  proved require is_distinct(team) and every bird in team { bird < birds.size }
  claim result.holds(birds) and is_permutation(result.team(), team)

  // A strip is about as high as a row of birds in it is wide. If the reach is tiny, the cells grow
  // instead, so that their number stays in proportion to the birds.
  reach = reach_of(settings)
  room = usual_cover * settings.width * settings.height / F32(team.size + 1)
  height = (room * F32(lanes)).sqrt().clamp(reach / 6.0, reach * 0.7)
  max_strips = team.size.isqrt() + 1
  strips = Ruler(settings.height, height, max_strips)
  columns = Ruler(settings.width, height / 3.0, 4 * max_strips)

  slots = team.size.round_up(lanes) + lanes
  var grid = Grid {
    strips,
    columns,
    starts: List.filled((strips.last + 1) * (columns.last + 1) + 1, 0),
    count: team.size,
    x: List.filled(slots, 0.0),
    y: List.filled(slots, 0.0),
    velocity_x: List.filled(slots, 0.0),
    velocity_y: List.filled(slots, 0.0),
    numbers: List.filled(slots, 0),
  }

  rows = List.filled_by(team.size.ceil_div(lanes), row => row_of(birds, team, row))

  prove rows_hold(rows, team, birds)
  grid.sort(Unsorted { rows, cells: team.map(bird => grid.cell_at(birds[bird].position)) })
  grid
}

// The last bird fills up the last row.
fn row_of(birds: [Bird], team: [u32], row: Size) -> Numbered {
  require row * lanes < team.size
  proved require every bird in team { bird < birds.size }
  claim every k in 0..min(lanes, team.size - row * lanes) {
    result.numbers[k] == team[row * lanes + k]
      and identical(result.birds.at(k), birds[team[row * lanes + k]])
  }

  var numbers = [u32(0); lanes]
  for k in 0..lanes { numbers[k] = team[min(row * lanes + k, team.size - 1)] }
  prove every number in numbers { number < birds.size }
  positions = Points.by(k => birds[numbers[k]].position)
  Numbered {
    birds: Birds { positions, velocities: Points.by(k => birds[numbers[k]].velocity) },
    numbers,
  }
}

inline fn Grid.cell_at(self, position: Point) -> u32 {
  claim result < @cell_count()

  @strips.part_at(position.y) * (@columns.last + 1) + @columns.part_at(position.x)
}

pub inline fn Grid.cells_of(self, positions: Points) -> [u32; lanes] {
  claim every cell in result { cell < @cell_count() }

  var cells = [u32(0); lanes]
  for k in 0..lanes { cells[k] = @cell_at(positions.at(k)) }
  cells
}

// Replaces the grid's birds. If they come nearly in order, each core mostly reads what it wrote.
pub fn Grid.sort(edit self, unsorted: Unsorted) {
  proved require unsorted.rows.size * lanes >= @count and unsorted.cells.size >= @count
  proved require every i in 0..@count { unsorted.cells[i] < @cell_count() }
  claim @count == old @count and @cell_count() == (old self).cell_count()

  // Each bird is kept exactly once, under its own index.
  claim every team: List<u32> {
    every birds: List<Bird> {
      if team.size == @count and rows_hold(unsorted.rows, team, birds) {
        @holds(birds) and is_permutation(@team(), team)
      }
    }
  }

  // For now, these say where each slot's bird is among the unsorted ones.
  count = @count
  edit numbers = @numbers[..count]
  counting.sort_by_cell(unsorted.cells[..count], edit @starts, edit numbers)
  spec order = numbers

  edit x = @x[..count]
  edit y = @y[..count]
  edit velocity_x = @velocity_x[..count]
  edit velocity_y = @velocity_y[..count]
  parallel.each_index(count.ceil_div(batch), part => {
    invariant every slot in min(part * batch, count)..count { numbers[slot] == order[slot] }
    invariant every slot in 0..min(part * batch, count) {
      numbers[slot] == number_in(unsorted.rows, order[slot])
    }

    invariant every slot in 0..min(part * batch, count) {
      identical(
        bird_of(x[slot], y[slot], velocity_x[slot], velocity_y[slot]),
        bird_in(unsorted.rows, order[slot]),
      )
    }

    fetch(
      unsorted.rows,
      edit numbers.chunk_up_to(part, batch),
      edit x.chunk_up_to(part, batch),
      edit y.chunk_up_to(part, batch),
      edit velocity_x.chunk_up_to(part, batch),
      edit velocity_y.chunk_up_to(part, batch),
    )
  })

  prove every team: List<u32> {
    if team.size == count and every i, number in team { number_in(unsorted.rows, i) == number } {
      is_permutation(numbers, team)
    }
  } by {
    orders.reordering(numbers, team, order)
  }
}

fn fetch(
  rows: [Numbered],
  edit numbers: [u32],
  edit x: [F32],
  edit y: [F32],
  edit velocity_x: [F32],
  edit velocity_y: [F32],
) {
  require x.size == numbers.size, y.size == numbers.size
  require velocity_x.size == numbers.size, velocity_y.size == numbers.size
  proved require every number in numbers { number < rows.size * lanes }
  claim every slot in 0..numbers.size { numbers[slot] == number_in(rows, (old numbers)[slot]) }
  claim every slot in 0..numbers.size {
    identical(
      bird_of(x[slot], y[slot], velocity_x[slot], velocity_y[slot]),
      bird_in(rows, (old numbers)[slot]),
    )
  }

  for slot in 0..numbers.size {
    (row, k) = (Int(numbers[slot]) / lanes, Int(numbers[slot]) % lanes)
    Bird { position, velocity } = rows[row].birds.at(k)
    (x[slot], y[slot]) = (position.x, position.y)
    (velocity_x[slot], velocity_y[slot]) = (velocity.x, velocity.y)
    numbers[slot] = rows[row].numbers[k]
  }
}

pub inline fn Grid.positions(self, slot: Size) -> Points {
  require slot <= @count

  Points { x: Row.load(@x, slot), y: Row.load(@y, slot) }
}

pub inline fn Grid.velocities(self, slot: Size) -> Points {
  require slot <= @count

  Points { x: Row.load(@velocity_x, slot), y: Row.load(@velocity_y, slot) }
}

// The slots from `firsts[k]` up to `ends[k]`, in each of some strips.
pub data Runs { count: Int where 0 <= it <= lanes, firsts: [u32; lanes], ends: [u32; lanes] }

// Returns the first and the end strip that could have a bird within the radius of the point.
pub inline fn Grid.strips_near(self, point: Point, radius: F32) -> (Size, Size) {
  claim result.1 <= @strip_count() <= 1 << 15

  (@strips.part_at(point.y - radius), @strips.part_at(point.y + radius) + 1)
}

// Returns runs that hold every bird within the radius of the point, among others, for as many of
// the given strips as there are lanes.
pub inline fn Grid.runs_near(self, point: Point, radius: F32, strip: Size, end: Size) -> Runs {
  require strip < end
  proved require end <= @strip_count()
  claim every run in 0..result.count { result.ends[run] <= @count }

  aside = Row.by(k => @strips.distance_to(F32(strip) + F32(k), point.y))
  half_width = (Row.all(radius * radius) - aside * aside).at_least(0.0).sqrt()
  var runs = Runs { count: min(end - strip, lanes), firsts: [0; lanes], ends: [0; lanes] }
  for k in 0..lanes {
    runs.firsts[k] = @columns.part_at(point.x - half_width.at[k])
  }

  for k in 0..lanes {
    runs.ends[k] = @columns.part_at(point.x + half_width.at[k]) + 1
  }

  for k in 0..runs.count {
    starts = @starts[(strip + k) * (@columns.last + 1)..]
    (runs.firsts[k], runs.ends[k]) = (starts[runs.firsts[k]], starts[runs.ends[k]])
  }

  runs
}

// Returns a row of birds. If too few are left, the first one fills it up.
pub inline fn Grid.row(self, slot: Size) -> Numbered {
  require slot < @count
  claim every k in 0..lanes {
    result.numbers[k] == @numbers[if slot + k < @count { slot + k } else { slot }]
  }

  claim every k in 0..lanes {
    identical(result.birds.at(k), @bird(if slot + k < @count { slot + k } else { slot }))
  }

  birds = Birds { positions: @positions(slot), velocities: @velocities(slot) }
  var numbers = [u32(0); lanes]
  numbers[..].copy_from(@numbers[slot..slot + lanes])
  if slot + lanes <= @count { return Numbered { birds, numbers } }

  numbers[@count - slot..].fill(@numbers[slot])
  real = first_lanes(@count - slot)
  Numbered {
    birds: Birds {
      positions: birds.positions.only(real, Points.all(birds.positions.at(0))),
      velocities: birds.velocities.only(real, Points.all(birds.velocities.at(0))),
    },
    numbers,
  }
}
