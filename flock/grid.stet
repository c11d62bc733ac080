// Sorts the birds into cells, so that a bird's flockmates lie in a few unbroken runs of memory.

import ./flight { Bird }
import ./stage { Length, Point, Settings, max_length }

// The number of birds that are read at once. Eight F32s fill an AVX2 register.
pub const lanes = 8

// Further from every bird than any setting can reach.
const nowhere: F32 = -2.0 * max_length

// Divides one side of the backdrop into equal parts.
type Ruler { last: Size, parts_per_unit: F32 }

fn Ruler.new(side: F32, part_size: F32, max_parts: Int) -> Ruler {
  require max_parts >= 1

  parts = (side / part_size).to_int_clamped(1, max_parts)
  Ruler { last: parts - 1, parts_per_unit: F32(parts) / side }
}

// This never goes down as the position goes up, so rounding can't hide a bird from a search.
inline fn Ruler.part_at(self, position: F32) -> Size {
  (position * @parts_per_unit).to_int_clamped(0, @last)
}

// Each bird has a slot in the four lists, row by row and from left to right. Each row ends with
// blank slots that are `nowhere`, so a read of `lanes` slots that starts at a bird stays in its
// row.
pub type Grid {
  reach: Length,
  rows: Ruler,
  columns: Ruler,

  // Each cell's first slot. A row has one more entry, for where its last cell ends.
  starts: List<Size>,
  pub readonly x: List<F32>,
  pub readonly y: List<F32>,
  pub readonly velocity_x: List<F32>,
  pub readonly velocity_y: List<F32>,

  // The birds' indexes in the flock, in the order of their slots.
  pub readonly order: List<Size>,
}

pub fn Grid.new(birds: [Bird], settings: Settings, reach: Length) -> Grid {
  // Narrow columns cost nothing to search, and trim each run closely. If the reach is tiny, the
  // cells grow instead, so that their number stays in proportion to the birds.
  max_rows = birds.size.isqrt() + 1
  rows = Ruler(settings.height, reach, max_rows)
  columns = Ruler(settings.width, reach / 4.0, 4 * max_rows)
  stride = columns.last + 2
  cells = birds.map(bird => {
    rows.part_at(bird.position.y) * stride + columns.part_at(bird.position.x)
  })

  var starts = List.filled((rows.last + 1) * stride, Size(0))
  for cell in cells { starts[cell] += 1 }

  // Each count becomes the slot where its cell ends.
  var slots = 0
  for row in 0..=rows.last {
    for edit start in starts[row * stride..(row + 1) * stride] {
      slots += start
      start = slots
    }

    slots += lanes
  }

  // Each cell is filled from its end, which leaves its entry at its start.
  var x = List.filled(slots, nowhere), y = List.filled(slots, nowhere)
  var velocity_x = List.filled(slots, F32(0)), velocity_y = List.filled(slots, F32(0))
  var order = List.filled(birds.size, Size(0))
  for i, bird in birds {
    starts[cells[i]] -= 1
    slot = starts[cells[i]]
    (x[slot], y[slot]) = (bird.position.x, bird.position.y)
    (velocity_x[slot], velocity_y[slot]) = (bird.velocity.x, bird.velocity.y)
    order[slot - rows.part_at(bird.position.y) * lanes] = i
  }

  Grid { reach, rows, columns, starts, x, y, velocity_x, velocity_y, order }
}

// Gives `visit` the first and the end slot of some runs, which hold every bird within reach of the
// point, among others. Each is in a different row.
pub inline fn Grid.each_run_near(self, point: Point, visit: fn(Size, Size)) {
  left = @columns.part_at(point.x - @reach)
  right = @columns.part_at(point.x + @reach)
  for row in @rows.part_at(point.y - @reach)..@rows.part_at(point.y + @reach) + 1 {
    first_cell = row * (@columns.last + 2)
    visit(@starts[first_cell + left], @starts[first_cell + right + 1])
  }
}
