// Why rounding can't take a bird past the limits that `fly` keeps.

part of flight

proof fn slowing_is_enough(velocity: Point, limit: Length) {
  require is_sane(velocity), not is_within_limit(velocity, limit)
  claim is_within_limit(velocity / velocity.length() * (limit * 0.999_999), limit)

  prove 9e-7 <= velocity.length() <= 2e18

  direction = velocity / velocity.length()
  prove direction.x.abs() <= 1.01 and direction.y.abs() <= 1.01
  prove direction.to_f64().length_squared() <= 1.000_000_5
}

proof fn slowing_is_gentle(velocity: Point, limit: Length) {
  require is_sane(velocity), not is_within_limit(velocity, limit)
  claim is_slowed_to(limit, velocity, velocity / velocity.length() * (limit * 0.999_999))

  (speed, exact_speed) = (velocity.length(), velocity.to_f64().length())
  prove 9e-7 <= speed <= 2e18
  slowing_one_axis(velocity.x, speed, exact_speed, limit)
  slowing_one_axis(velocity.y, speed, exact_speed, limit)
}

proof fn slowing_one_axis(part: F32, speed: F32, exact_speed: F64, limit: Length) {
  require 9e-7 <= speed <= 2e18, 9e-7 <= exact_speed <= 2e18
  require part.abs() <= 1e18, F64(part).abs() <= 1.01 * exact_speed
  require (F64(speed) - exact_speed).abs() <= 2e-7 * exact_speed
  claim (F64(part / speed * (limit * 0.999_999)) - F64(part) / exact_speed * F64(limit)).abs()
    <= 2e-6 * F64(limit)

  (share, exact_share) = (part / speed, F64(part) / exact_speed)
  prove exact_share.abs() <= 1.02
  prove (F64(part) / F64(speed)).abs() <= 1.03
  prove (F64(part) / F64(speed) - exact_share).abs() <= 3e-7
  scaling_a_share(share, exact_share, limit)
}

proof fn scaling_a_share(share: F32, exact: F64, limit: Length) {
  require share.abs() <= 1.1, exact.abs() <= 1.02, (F64(share) - exact).abs() <= 4e-7
  claim (F64(share * (limit * 0.999_999)) - exact * F64(limit)).abs() <= 2e-6 * F64(limit)
}

proof fn hovering_is_short(position: Point, settings: Settings) {
  claim if settings.is_on_backdrop(position) { is_within_a_frame(position, position, settings) }
}

proof fn move_is_short(from: Point, velocity: Point, settings: Settings) {
  require settings.is_on_backdrop(from), is_within_limit(velocity, settings.speed_limit)

  spec ahead = from + velocity / settings.frames_per_second
  spec to = Point { x: within(ahead.x, settings.width), y: within(ahead.y, settings.height) }
  claim is_within_a_frame(from, to, settings)

  (rate, limit) = (F64(settings.frames_per_second), F64(settings.speed_limit))
  side = F64(max(settings.width, settings.height))
  prove 9e-4 <= side <= 1e6 and F64(settings.width) <= side and F64(settings.height) <= side
  prove velocity.x.abs() <= 2e6 and velocity.y.abs() <= 2e6
  (x, y) = (F64(velocity.x), F64(velocity.y))
  (a, b) = (x.abs() / rate * 1.000_000_2, y.abs() / rate * 1.000_000_2)
  along_one_axis(from.x, velocity.x, settings.frames_per_second, settings.width, side)
  along_one_axis(from.y, velocity.y, settings.frames_per_second, settings.height, side)
  in_one_frame(x, y, limit, rate)
  prove settings.is_on_backdrop(to)
  (dx, dy) = (F64(to.x) - F64(from.x), F64(to.y) - F64(from.y))
  on_both_axes(dx, dy, a, b, limit / rate, side)
}

proof fn along_one_axis(from: F32, velocity: F32, rate: FrameRate, side: Side, longer: F64) {
  require 0.0 <= from <= side, velocity.abs() <= 2e6, F64(side) <= longer <= 1e6
  claim (F64(within(from + velocity / rate, side)) - F64(from)).abs()
    <= F64(velocity).abs() / F64(rate) * 1.000_000_2 + longer * 7e-8
}

proof fn in_one_frame(x: F64, y: F64, limit: F64, rate: F64) {
  require x.abs() <= 2e6, y.abs() <= 2e6, 9e-7 <= limit <= 1e6, 20.0 <= rate <= 1e6
  require x * x + y * y <= limit * limit

  spec a = x.abs() / rate * 1.000_000_2
  spec b = y.abs() / rate * 1.000_000_2
  spec flight = limit / rate
  claim a * a + b * b <= flight * flight * 1.000_001
  claim a <= flight * 1.01 and b <= flight * 1.01
}

// This is the triangle inequality, with some room to spare.
proof fn on_both_axes(dx: F64, dy: F64, a: F64, b: F64, flight: F64, side: F64) {
  require dx.abs() <= 1e6, dy.abs() <= 1e6, 1e-13 <= flight <= 1e5, 9e-4 <= side <= 1e6
  require 0.0 <= a <= flight * 1.01, 0.0 <= b <= flight * 1.01
  require a * a + b * b <= flight * flight * 1.000_001
  require dx.abs() <= a + side * 7e-8, dy.abs() <= b + side * 7e-8

  spec most = flight * 1.000_001 + 1.5e-7 * side
  claim dx * dx + dy * dy <= most * most

  error = side * 7e-8
  prove a * error <= flight * error * 1.02
  prove b * error <= flight * error * 1.02
}
