// From rows of birds to single birds.

part of moving

// Whether `moved` has the birds of one of the grid's rows, each in the same lane after a move that
// keeps the rules.
spec fn Scene.has_moved(self, sorted: Grid, row: Int, moved: Numbered) -> Bool {
  opaque

  row >= 0 and every k in 0..lanes {
    if row * lanes + k < sorted.count {
      moved.numbers[k] == sorted.numbers[row * lanes + k]
        and @allows(sorted.bird(row * lanes + k).position, moved.birds.at(k))
    } else {
      true
    }
  }
}
