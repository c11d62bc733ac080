// Why each row has room for its crossings.

part of outlines

spec fn crossings_at(segments: [Segment], row: Int) -> Int {
  claim 0 <= result <= segments.size

  segments.count(segment => segment.first <= row < segment.end)
}

spec fn crossings_before(segments: [Segment], row: Int) -> Int {
  decreases row
  claim result >= 0

  if row <= 0 {
    0
  } else {
    crossings_before(segments, row - 1) + crossings_at(segments, row - 1)
  }
}
