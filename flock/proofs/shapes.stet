// Why each row has room for its crossings.

part of shapes

spec fn crossings_at(sides: [Side], row: Int) -> Int {
  claim 0 <= result <= sides.size

  sides.count(side => side.first <= row < side.end)
}

spec fn crossings_before(sides: [Side], row: Int) -> Int {
  decreases row
  claim result >= 0

  if row <= 0 {
    0
  } else {
    crossings_before(sides, row - 1) + crossings_at(sides, row - 1)
  }
}
