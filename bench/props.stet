// Shapes and poses that several of these programs use.

import random { Rng }
import starlings { Point }

pub const middle = Point { x: 960.0, y: 540.0 }

pub fn at(x: F32, y: F32) -> Point { Point { x, y } }

pub fn cross() -> List<List<Point>> {
  [[at(960.0, 140.0), at(960.0, 940.0)], [at(560.0, 540.0), at(1360.0, 540.0)]]
}

pub fn eight_centers() -> List<Point> {
  List.filled_by(8, i => at(300.0 + 400.0 * F32(i % 4), 300.0 + 400.0 * F32(i / 4)))
}

pub fn square_around(center: Point) -> List<Point> {
  [at(-1.0, -1.0), at(1.0, -1.0), at(1.0, 1.0), at(-1.0, 1.0)].map(way => center + way * 100.0)
}

pub fn trembling(paths: [List<Point>], edit rng: Rng) -> List<List<Point>> {
  paths.map(path => path.map(spot => spot + at(F32(rng.float()) - 0.5, F32(rng.float()) - 0.5)))
}

// Returns two dozen dancers, six across and four down.
pub fn block(apart: F32) -> List<Point> {
  List.filled_by(24, i => middle + at(F32(i % 6) - 2.5, F32(i / 6) - 1.5) * apart)
}
