// Limits how fast a bird on cue closes in on each berth, so that it glides along a rim and doesn't
// hit it. Unlike a push, this lets it come as near as its way or its place needs.

import ./berths { Berths, Vec }
import ./stage { Point, Settings }

// The direction to a berth or an edge, and the most speed that a bird may have in that direction.
data Limit { inward: Vec, allowed: F64 }

pub fn ease_off(position: Point, wanted: Point, berths: Berths, settings: Settings) -> Point {
  nearest_within(berth_limits(position.to_f64(), berths, settings), wanted.to_f64()).to_f32()
}

// Eases off from the edges too. Beside a rim, a bird that stopped at one could end up in the berth.
pub fn ease_off_with_edges(here: Vec, wanted: Vec, berths: Berths, settings: Settings) -> Vec {
  edge_limits = berths.edges(here)
    .map(((inward, reach)) => { Limit { inward, allowed: closing_rate(settings) * reach } })

  nearest_within(berth_limits(here, berths, settings) + edge_limits, wanted)
}

fn berth_limits(here: Vec, berths: Berths, settings: Settings) -> List<Limit> {
  rate = closing_rate(settings)
  berths.dancers.map(dancer => {
    clearance = max((dancer - here).length() - berths.bend_radius(), 0.0)
    Limit { inward: (dancer - here).normalize_or_zero(), allowed: rate * clearance }
  })
}

// In a second, a bird may cover this many times its distance from a berth. It's more if berths are
// small, or a bird couldn't overtake traveling dancers through a gap between them. But it's never
// more than the whole distance in one frame.
fn closing_rate(settings: Settings) -> F64 {
  (F64(settings.speed_limit) / F64(settings.berth)).clamp(10.0, F64(settings.frames_per_second))
}

// Returns the velocity that's nearest to the wanted one, and within every limit. Meeting one limit
// at a time wouldn't do, since in a narrow gap each would turn the bird into the other berth, where
// it would hover for good.
fn nearest_within(limits: [Limit], wanted: Vec) -> Vec {
  var velocity = wanted
  for i, limit in limits {
    if velocity.dot(limit.inward) <= limit.allowed { continue }

    // The answer so far is right at this limit, as far along it as the earlier ones let it slide.
    along = limit.inward.perpendicular()
    var slide = wanted.dot(along)
    for earlier in limits[..i] {
      slope = along.dot(earlier.inward)
      room = earlier.allowed - limit.allowed * limit.inward.dot(earlier.inward)

      // Parallel limits never cross, though rounding can make them seem to.
      if slide * slope > room and slope.abs() > 1e-9 { slide = room / slope }
    }

    velocity = limit.inward * limit.allowed + along * slide
  }

  velocity
}
