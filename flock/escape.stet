// Gets a bird out of the berths after a dancer has stepped onto it. This comes before every urge,
// or a bird could be drawn on through the berth and over the dancer.

import ./berths { Berths, Vec }
import ./easing
import ./routes { Chart, Way, nearest, straight_way }
import ./stage { Point, Settings }

// Returns the velocity that takes a caught bird out by the shortest way. Any other bird gets the
// one that it wants, and so does one that's shut in by other berths. `has_way` says whether the
// bird is on cue and has a way to its place.
pub fn if_caught(
  position: Point,
  wanted: Point,
  has_way: Bool,
  berths: Berths,
  settings: Settings,
) -> Point {
  here = position.to_f64()
  if not berths.covers(here) { return wanted }

  // The way out stays in the berths that hold the bird, and only dancers this near can overlap
  // those.
  others = Berths {
    ..berths,
    dancers: berths.dancers.filter(dancer => {
      not berths.holds(dancer, here) and (dancer - here).length() < 3.0 * berths.bend_radius()
    }),
  }

  (exit, way) = way_out(here, berths.exits(here), others) else return wanted
  rate = F64(settings.frames_per_second)
  longest = F64(settings.speed_limit) / rate
  if has_way and way.cost + berths.slack <= longest {
    return out_and_on(exit, (exit - here) * rate, wanted.to_f64(), berths, settings).to_f32()
  }

  // It flies no further than the exit, so a dancer's sway only nudges it. Where the way bends
  // through a narrow gap, a whole frame's flight could miss the bend and end in another berth.
  forward = way.ahead / way.ahead.length()
  var stride = min(way.ahead.length(), longest)
  while others.covers(here + forward * stride) { stride /= 2.0 }

  // It keeps as much of its own motion as it has speed and room for, and so slides along a rim.
  own = wanted.to_f64() / rate
  drift = own - forward * min(forward.dot(own), stride)
  spare = min(longest - stride, berths.room_at(here + forward * stride) / 2.0)
  ((forward * stride + drift.normalize_or_zero() * min(drift.length(), spare)) * rate).to_f32()
}

// Takes a bird to the exit, by the velocity `out`, and on from there in the same frame with all the
// speed that's left. A dancer who travels catches the bird again in every frame, so this is all the
// headway that it makes. It's enough to get around one who moves at half the speed limit.
fn out_and_on(exit: Vec, out: Vec, wanted: Vec, berths: Berths, settings: Settings) -> Vec {
  onward = easing.ease_off_with_edges(exit, wanted - out, berths, settings)
  (heading, limit) = (onward.normalize_or_zero(), F64(settings.speed_limit))
  spare = max(limit * limit - out.cross(heading).powi(2), 0.0).sqrt() - out.dot(heading)
  out + heading * min(onward.length(), spare)
}

// Returns the exit with the shortest way that keeps out of the other berths, and that way.
fn way_out(here: Vec, exits: [Vec], others: Berths) -> (Vec, Way)? {
  first = try nearest(exits, here, others)

  // This is the usual case, and it saves making a chart.
  if others.is_clear(here, first) { return (first, straight_way(here, first, others)) }

  chart = Chart(others)
  ways = exits.filter_map(exit => chart.way(here, exit).map(way => (exit, way)))
  ways.min_by(((_, way)) => way.cost)
}
