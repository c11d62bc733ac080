// Shapes for the flock to gather into, as a designer describes them.

import math { tau }
import ./drawings { Drawing }
import ./fills { Fill }
import ./stage { Point }

const circle_sides = 128

// `point_not_finite` holds the index of the path, and of the point within it.
pub type ShapeProblem = point_not_finite(Int, Int) | nothing_to_cover

ShapeProblem is Shown {
  fn text(self) -> Text {
    match self {
      :point_not_finite(path, point) => "point {point} of path {path} isn't finite"
      :nothing_to_cover => "the shape has no length or area for birds to cover"
    }
  }
}

pub type Shape { kind: Kind }
type Kind = drawing(Drawing) | fill(Fill)

pub Shape is Equal

// Returns a drawing in lines. Each path joins its points in order, so to close one, repeat its
// first.
pub fn Shape.lines(paths: [List<Point>]) -> Shape fails ShapeProblem {
  claim if succeeds and paths.size == 1 { not is_in_several_paths(result) }

  check_finite(paths)
  Shape { kind: :drawing(Drawing.of(paths) else fail :nothing_to_cover) }
}

// Returns the area inside some outlines, which are closed for you. An outline inside another makes
// a hole, as with SVG's even-odd rule.
pub fn Shape.filled(outlines: [List<Point>]) -> Shape fails ShapeProblem {
  claim if succeeds { not is_in_several_paths(result) }

  check_finite(outlines)
  Shape { kind: :fill(Fill.of(outlines) else fail :nothing_to_cover) }
}

// Returns a closed path, which makes a ring in `Shape.lines` and a disc in `Shape.filled`.
pub fn Shape.circle_path(center: Point, radius: F32) -> List<Point> {
  List.filled_by(circle_sides + 1, i => {
    angle = F32(tau) * F32(i % circle_sides) / F32(circle_sides)
    center + Point { x: angle.cos(), y: angle.sin() } * radius
  })
}

// Returns the given number of places, each of which has an equal share of the shape.
pub fn Shape.places(self, count: Size) -> List<Point> {
  claim result.size == count

  match @kind {
    :drawing(drawing) => drawing.places(count, drawing.measure)
    :fill(fill) => fill.places(count)
  }
}

// These two aren't methods, since a Shape's public methods are part of the package's interface.
pub fn drawing_of(shape: Shape) -> read Drawing? {
  if shape.kind is :drawing(drawing) { drawing } else { none }
}

pub fn fill_of(shape: Shape) -> read Fill? {
  if shape.kind is :fill(fill) { fill } else { none }
}

pub spec fn is_in_several_paths(shape: Shape) -> Bool {
  shape.kind is :drawing(drawing) and drawing.measure.path_ends.size > 1
}

fn check_finite(paths: [List<Point>]) fails ShapeProblem {
  for i, path in paths {
    if path.find_where(point => not point.is_finite()) is some(j) { fail :point_not_finite(i, j) }
  }
}
