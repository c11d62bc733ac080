// Why a counting sort gives each item a slot of its own.

part of counting

spec fn count_in(cells: [u32], cell: Int) -> Int {
  claim 0 <= result <= cells.size

  cells.count(each => each == cell)
}

// A cell's slots are filled from its end.
spec fn slot_of(cells: [u32], i: Int) -> Int {
  opaque

  require 0 <= i < cells.size
  claim 0 <= result < cells.size by {
    next_cell(cells, cells[i])
    fewer_before(cells, i, cells.size)
  }

  count_before(cells, cells[i] + 1) - count_in(cells[..i], cells[i]) - 1
}

proof fn next_cell(cells: [u32], cell: Int) {
  claim count_before(cells, cell + 1) == count_before(cells, cell) + count_in(cells, cell)
}

proof fn fewer_before(cells: [u32], i: Int, end: Int) {
  require 0 <= i < end <= cells.size
  claim count_in(cells[..i], cells[i]) < count_in(cells[..end], cells[i])
}

proof fn slot_is_in_its_cell(cells: [u32], i: Int) {
  require 0 <= i < cells.size
  claim count_before(cells, cells[i]) <= slot_of(cells, i) < count_before(cells, cells[i] + 1)
}

proof fn slots_differ(cells: [u32], i: Int, j: Int) {
  require 0 <= i < j < cells.size
  claim slot_of(cells, i) != slot_of(cells, j)

  slot_is_in_its_cell(cells, i)
  fewer_before(cells, i, j)
}

// There are as many items as slots, so none is left with what it held before.
proof fn slots_are_filled(cells: [u32], order: [u32]) {
  require order.size == cells.size, every i in 0..cells.size { order[slot_of(cells, i)] == i }
  claim is_an_order(order)

  slots =
    range_list(0, cells.size).map(i => if 0 <= i < cells.size { slot_of(cells, i) } else { 0 })
  pigeonhole_in_range(slots, slot => slot, 0, cells.size)
}
