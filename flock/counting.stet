// A counting sort, which puts items in the order of their cells.

part proofs/counting

import ./orders { is_an_order }

// Returns the number of items in earlier cells.
pub spec fn count_before(cells: [u32], cell: Int) -> Int {
  claim 0 <= result <= cells.size

  cells.count(each => each < cell)
}

// Given each item's cell, fills `order` with the items' indexes, cell by cell, and `starts` with
// where each cell begins in it.
pub fn sort_by_cell(cells: [u32], edit starts: [u32], edit order: [u32]) {
  require order.size == cells.size
  proved require cells.size <= u32.max_value() and every cell in cells { cell < starts.size }
  claim is_an_order(order)
  claim every cell in 0..starts.size { starts[cell] == count_before(cells, cell) }

  starts.fill(0)
  for i, cell in cells {
    invariant every c in 0..starts.size { starts[c] == count_in(cells[..i], c) }

    starts[cell] += 1
  }

  // Each count becomes the slot where its cell ends. Filling it backward leaves that at its start.
  var end: u32 = 0
  for cell, edit start in starts {
    invariant end == count_before(cells, cell)
    invariant every c in 0..cell { starts[c] == count_before(cells, c + 1) }

    end += start
    start = end
  }

  for i, cell in cells {
    invariant every c in 0..starts.size {
      starts[c] == count_before(cells, c + 1) - count_in(cells[..i], c)
    }

    invariant every j in 0..i { order[slot_of(cells, j)] == j }

    proof slot_is_in_its_cell(cells, i)
    prove every j in 0..i { slot_of(cells, j) != slot_of(cells, i) } by {
      slots_differ(cells, j, i)
    }

    starts[cell] -= 1
    order[starts[cell]] = u32(i)
  }

  prove every c in 0..starts.size { starts[c] == count_before(cells, c) } by { next_cell(cells, c) }
  proof slots_are_filled(cells, order)
}
