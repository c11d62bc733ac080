// Limits how fast a bird on cue closes in on each berth, so that it glides along a rim and doesn't
// hit it. Unlike a push, this lets it come as near as its way or its place needs.

import ./berths { Berths }
import ./stage { Settings }
import ./wides { Vecs, Wide }

// The direction to a berth or an edge, and the most speed that a bird may have in that direction.
pub data Limit { inward: Vecs, allowed: Wide }

// A bird that `minds_edges` eases off from those too. Beside a rim, one that stopped at an edge
// could end up in the berth. `limits` is only room to work in.
pub simd fn ease_off(
  here: Vecs,
  wanted: Vecs,
  minds_edges: Bool,
  berths: Berths,
  settings: Settings,
  edit limits: List<Limit>,
) -> Vecs {
  // Easing never speeds a bird up, so a limit that's over its speed can be left out.
  rate = closing_rate(settings)
  reach = berths.bend_radius() + wanted.length_squared().most().sqrt() / rate
  limits.clear()
  berths.each_near(here.bounds(), reach, i => {
    if here.within(reach, berths.dancers[i]) == 0 { return }

    offsets = Vecs.all(berths.dancers[i]) - here
    distances = offsets.length()
    limits.push(Limit {
      inward: offsets.scaled(distances.inverse_or_zero()),
      allowed: (distances - Wide.all(berths.bend_radius())).max(Wide.zero()) * rate,
    })
  })

  if minds_edges {
    for (direction, edge) in berths.edges() {
      inward = Vecs.all(direction)
      limits.push(Limit { inward, allowed: (Wide.all(edge) - here.dot(inward)) * rate })
    }
  }

  nearest_within(limits, wanted)
}

// In a second, a bird may cover this many times its distance from a berth. It's more if berths are
// small, or a bird couldn't overtake traveling dancers through a gap between them. But it's never
// more than the whole distance in one frame.
pub fn closing_rate(settings: Settings) -> F64 {
  (F64(settings.speed_limit) / F64(settings.berth)).clamp(10.0, F64(settings.frames_per_second))
}

// Returns the velocity that's nearest to the wanted one, and within every limit. Meeting one limit
// at a time wouldn't do, since in a narrow gap each would turn the bird into the other berth, where
// it would hover for good.
inline fn nearest_within(limits: [Limit], wanted: Vecs) -> Vecs {
  var velocities = wanted
  for i, limit in limits {
    too_fast = velocities.dot(limit.inward).above(limit.allowed)
    if too_fast == 0 { continue }

    // The answer so far is right at this limit, as far along it as the earlier ones let it slide.
    along = limit.inward.perpendicular()
    var slide = wanted.dot(along)
    for earlier in limits[..i] {
      slope = along.dot(earlier.inward)
      room = earlier.allowed - limit.allowed * limit.inward.dot(earlier.inward)

      // Parallel limits never cross, though rounding can make them seem to.
      crossing = too_fast & (slide * slope).above(room) & slope.abs().above(Wide.all(1e-9))
      if crossing != 0 { slide = (room / slope).only(crossing, slide) }
    }

    velocities =
      (limit.inward.scaled(limit.allowed) + along.scaled(slide)).only(too_fast, velocities)
  }

  velocities
}
