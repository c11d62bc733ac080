// From rows of birds to single birds.

part of moving

// Whether `moved` has the birds of one of the grid's rows, each in the same lane after a move that
// keeps the rules.
spec fn Scene.has_moved(self, sorted: Grid, row: Int, moved: Numbered) -> Bool {
  opaque

  row >= 0 and every k in 0..lanes {
    if row * lanes + k < sorted.count {
      moved.numbers[k] == sorted.numbers[row * lanes + k]
        and @allows(sorted.bird(row * lanes + k).position, moved.birds.at(k))
    } else {
      true
    }
  }
}

proof fn every_row_is_moved(scene: Scene, sorted: Grid, moved: [Numbered]) {
  require moved.size == sorted.count.ceil_div(lanes)
  require every row in 0..moved.size { scene.has_moved(sorted, row, moved[row]) }
  claim every slot in 0..sorted.count {
    number_in(moved, slot) == sorted.numbers[slot]
      and scene.allows(sorted.bird(slot).position, bird_in(moved, slot))
  } by {
    prove scene.has_moved(sorted, slot / lanes, moved[slot / lanes])
    prove slot / lanes * lanes + slot % lanes == slot
  }
}
