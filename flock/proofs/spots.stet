// Why rounding can't hide a dancer from a search.

part of spots

pub proof fn berth_is_near(bounds: Bounds, point: Point, dancer: Point, settings: Settings) {
  require settings.is_on_backdrop(bounds.low), settings.is_on_backdrop(bounds.high)
  require bounds.holds(point), settings.is_in_berth(point, dancer)
  claim bounds.is_near(dancer, settings.berth)

  prove 0.0 <= point.x <= 1e6 and 0.0 <= point.y <= 1e6
  prove dancer.x.abs() <= 3e6 and dancer.y.abs() <= 3e6

  outside_is_no_further(bounds.low.x, bounds.high.x, point.x, dancer.x)
  outside_is_no_further(bounds.low.y, bounds.high.y, point.y, dancer.y)
  x = outside(bounds.low.x, bounds.high.x, dancer.x)
  y = outside(bounds.low.y, bounds.high.y, dancer.y)
  shorter_is_near(x, y, F64(point.x) - F64(dancer.x), F64(point.y) - F64(dancer.y), settings.berth)
}

proof fn outside_is_no_further(low: F32, high: F32, point: F32, dancer: F32) {
  require 0.0 <= low <= point <= high <= 1e6, dancer.abs() <= 3e6

  spec distance = outside(low, high, dancer)
  claim 0.0 <= distance <= 5e6
  claim F64(distance) <= (F64(point) - F64(dancer)).abs() * 1.000_001 + 1e-30
}

proof fn shorter_is_near(x: F32, y: F32, dx: F64, dy: F64, berth: Length) {
  require 0.0 <= x <= 5e6, 0.0 <= y <= 5e6, dx.abs() <= 5e6, dy.abs() <= 5e6
  require F64(x) <= dx.abs() * 1.000_001 + 1e-30, F64(y) <= dy.abs() * 1.000_001 + 1e-30
  require dx * dx + dy * dy < F64(berth) * F64(berth)
  claim x.mul_add(x, y * y) < berth * berth * 1.001
}
