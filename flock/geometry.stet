// Arithmetic that shapes and the sharing out of their places have in common.

import ./stage { Point }

// Steps of this fraction, wrapped around, spread points evenly however many steps are taken.
pub const golden_fraction = 0.618_033_988_749_895

pub inline fn distance_squared(a: Point, b: Point) -> F64 {
  (a.to_f64() - b.to_f64()).length_squared()
}
