// Cuts a fill's outlines into level rows, and finds where they cross each row.

part proofs/outlines

import vectors { Vec2 }
import ./stage { Point }

// A filled shape is cut into at least this many rows, which is about one for each row of pixels.
pub const min_rows = 1024

// Returns the heights between rows, in order. Each corner is on one, so no thin part is missed.
pub fn row_borders(outlines: [List<Point>]) -> List<F64> {
  corners = outlines.flat_map(outline => outline.map(point => F64(point.y))).sorted_by(y => y)
  low = corners.first() else return []
  high = corners.last() else return []

  var borders = List<F64>(), next = 0
  borders.reserve(corners.size + min_rows)
  for i in 1..min_rows {
    border = low + (high - low) * F64(i) / F64(min_rows)
    while next < corners.size and corners[next] <= border {
      borders.push(corners[next])
      next += 1
    }

    borders.push(border)
  }

  borders.extend(corners[next..])
  borders.dedup()
  borders
}

// The line between two of an outline's corners, which crosses the heights from `first` up to `end`.
data Segment { a: Vec2<F64>, b: Vec2<F64>, first: Size, end: Size }

// Returns where the outlines cross each of the rising heights, all in one list, and the index where
// each height's crossings start. The last index is the list's end.
pub fn crossings(outlines: [List<Point>], heights: [F64]) -> (List<F64>, List<Int>) {
  claim result.1.size == heights.size + 1
  claim every row in 0..heights.size { 0 <= result.1[row] <= result.1[row + 1] <= result.0.size }

  segments = segments_of(outlines, heights)
  var starts = List.filled(heights.size + 1, 0)
  for i, segment in segments {
    invariant every row in 0..starts.size { starts[row] == crossings_at(segments[..i], row) }

    for at in segment.first..segment.end {
      invariant every row in 0..starts.size {
        starts[row] == crossings_at(segments[..i], row) + Int(segment.first <= row < at)
      }

      starts[at] += 1
    }
  }

  // Each count becomes its row's end, and filling the row backward then leaves it at the start.
  for at in 1..starts.size {
    invariant every row in 0..at { starts[row] == crossings_before(segments, row + 1) }
    invariant every row in at..starts.size { starts[row] == crossings_at(segments, row) }

    starts[at] = starts[at].checked_add(starts[at - 1]) else panic("the crossings fit in memory")
  }

  var xs = List.filled(starts[heights.size], 0.0)

  for i, segment in segments {
    invariant every row in 0..starts.size {
      starts[row] == crossings_before(segments, row + 1) - crossings_at(segments[..i], row)
    }

    Segment { a, b, first, end } = segment
    for at in first..end {
      starts[at] -= 1
      xs[starts[at]] = a.x + (b.x - a.x) * (heights[at] - a.y) / (b.y - a.y)
    }
  }

  (xs, starts)
}

fn segments_of(outlines: [List<Point>], heights: [F64]) -> List<Segment> {
  claim every segment in result { segment.first <= segment.end <= heights.size }

  var segments = List<Segment>()
  for outline in outlines {
    for i, corner in outline {
      (a, b) = (corner.to_f64(), outline[(i + 1) % outline.size].to_f64())
      first = heights.partition_point(y => y < min(a.y, b.y))
      end = first + heights[first..].partition_point(y => y < max(a.y, b.y))
      segments.push(Segment { a, b, first, end })
    }
  }

  segments
}
