// Why each row has room for its crossings.

part of shapes

spec fn crossings_at(sides: [Side], row: Int) -> Int {
  claim 0 <= result <= sides.size

  sides.count(side => side.first <= row < side.end)
}

spec fn crossings_before(sides: [Side], row: Int) -> Int {
  decreases row
  claim result >= 0

  if row <= 0 {
    0
  } else {
    crossings_before(sides, row - 1) + crossings_at(sides, row - 1)
  }
}

proof fn one_more_side(sides: [Side], i: Int) {
  require 0 <= i < sides.size
  claim every row: Int {
    crossings_at(sides[..i + 1], row)
      == crossings_at(sides[..i], row) + Int(sides[i].first <= row < sides[i].end)
  }
}

proof fn fewer_before(sides: [Side], a: Int, b: Int) {
  require 0 <= a <= b
  claim crossings_before(sides, a) <= crossings_before(sides, b)
}
