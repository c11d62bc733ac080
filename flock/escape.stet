// Gets a bird out of the berths after a dancer has stepped onto it. This comes before every urge,
// or a bird could be drawn on through the berth and over the dancer.

import ./berths { Berths, Exits }
import ./easing { Limit }
import ./holds { Holds, hold_at }
import ./routes { Search }
import ./stage { Settings }
import ./wides { Lane, Vec, Vecs, Which, Wide, has_lane, width }

// The shortest way out for each lane. `stride` is how far a bird can fly along it in this frame.
data WaysOut { exits: Vecs, costs: Wide, forward: Vecs, strides: Wide }

// Returns the velocity that takes a caught bird out by the shortest way. Any other bird gets the
// one that it wants, and so does one that's shut in by other berths. `has_way` has the birds that
// are on cue and have ways to their places. `limits` is only room to work in, and `holds` has to be
// from this frame.
pub simd fn if_caught(
  here: Vecs,
  wanted: Vecs,
  has_way: Which,
  berths: Berths,
  settings: Settings,
  edit limits: List<Limit>,
  edit holds: Holds,
) -> Vecs {
  bounds = here.bounds()
  var caught: Which = 0
  berths.each_near(bounds, berths.radius, i => {
    caught |= here.within(berths.radius, berths.dancers[i])
  })

  if caught == 0 { return wanted }

  // It flies no further than the exit, so a dancer's sway only nudges it.
  rate = F64(settings.frames_per_second)
  longest = F64(settings.speed_limit) / rate
  nearest = berths.nearest_exits(here)
  ahead = nearest.points - here
  distances = ahead.length()
  var ways = WaysOut {
    exits: nearest.points,
    costs: nearest.costs,
    forward: ahead.scaled(distances.inverse_or_zero()),
    strides: distances.min(Wide.all(longest)),
  }

  // The way out stays in the berths that hold the bird.
  caught &= ~nearest.shut_in
  var blocked: Which = 0
  berths.each_near(bounds, berths.open_radius() + distances.most(), i => {
    dancer = berths.dancers[i]
    blocked |= berths.blocks(dancer, here, ahead) & ~here.within(berths.radius, dancer)
  })

  if (blocked & caught) != 0 {
    for k in 0..width {
      if has_lane(blocked & caught, k)
          and not ways.bend(k, here.at(k), berths, longest, edit holds) {
        caught ^= u8(1) << k
      }
    }
  }

  var velocities = wanted
  going_on = caught & has_way & ~(ways.costs + Wide.all(berths.slack)).above(Wide.all(longest))
  if going_on != 0 {
    onward =
      out_and_on(ways.exits, (ways.exits - here) * rate, wanted, berths, settings, edit limits)
    velocities = onward.only(going_on, velocities)
  }

  if caught != going_on {
    moves = out_with_drift(here, wanted * (1.0 / rate), ways, longest, berths)
    velocities = (moves * rate).only(caught ^ going_on, velocities)
  }

  velocities
}

// Takes a bird to the exit, by the velocity `out`, and on from there in the same frame with all the
// speed that's left. A dancer who travels catches the bird again in every frame, so this is all the
// headway that it makes. It's enough to get around one who moves at half the speed limit.
inline fn out_and_on(
  exits: Vecs,
  out: Vecs,
  wanted: Vecs,
  berths: Berths,
  settings: Settings,
  edit limits: List<Limit>,
) -> Vecs {
  onward = easing.ease_off(exits, wanted - out, true, berths, settings, edit limits)
  (speeds, limit) = (onward.length(), F64(settings.speed_limit))
  headings = onward.scaled(speeds.inverse_or_zero())
  aside = out.cross(headings)
  spare = (Wide.all(limit * limit) - aside * aside).max(Wide.zero()).sqrt() - out.dot(headings)
  out + headings.scaled(speeds.min(spare))
}

// Returns a move along the way out. The bird keeps as much of its own move as it has speed and room
// for, and so slides along a rim.
inline fn out_with_drift(
  here: Vecs,
  own: Vecs,
  ways: WaysOut,
  longest: F64,
  berths: Berths,
) -> Vecs {
  out = ways.forward.scaled(ways.strides)
  drift = own - ways.forward.scaled(ways.forward.dot(own).min(ways.strides))
  spare = (Wide.all(longest) - ways.strides).min(berths.room_at(here + out, 2.0 * longest) * 0.5)
  lengths = drift.length()
  moves = out + drift.scaled(lengths.min(spare) * lengths.inverse_or_zero())

  // If another rim is nearer to the exit than the bird's own, the room is too generous. A bird
  // whose drift ended in that berth would hover, and try the same again for good.
  (ends, least) = (here + moves, berths.radius + berths.slack / 2.0)
  var grazing: Which = 0
  berths.each_near(ends.bounds(), least, i => {
    dancer = berths.dancers[i]
    grazing |= ends.within(least, dancer) & ~here.within(berths.radius, dancer)
  })

  out.only(grazing, moves)
}

// For a bird whose nearest exit is behind another berth, finds the exit with the shortest way that
// keeps out of the others. Returns false if there's none.
simd fn WaysOut.bend(
  edit self,
  k: Lane,
  here: Vec,
  berths: Berths,
  longest: F64,
  edit holds: Holds,
) -> Bool {
  edit hold = hold_at(edit holds, here, berths)
  if hold.is_known_ringed(here) { return false }

  var exits = List<Vec>()
  _ = berths.each_exit(Vecs.all(here), (points, chosen) => {
    if chosen != 0 { exits.push(points.at(0)) }
  })

  var search = Search(), cost = F64.infinity()
  for some_exits in exits.chunks(width) {
    ends = Vecs.by(i => some_exits[min(i, some_exits.size - 1)])
    ways = search.ways(Vecs.all(here), ends, wides.everyone, hold.chart)
    costs = ways.costs(berths)
    for i, exit in some_exits {
      if costs.at[i] >= cost { continue }
      cost = costs.at[i]
      @exits.put(k, exit)
      @forward.put(k, ways.ahead.at(i).normalize_or_zero())
    }
  }

  if cost == F64.infinity() {
    hold.note_ringed(here)
    return false
  }

  // Where the way bends through a narrow gap, a whole frame's flight could miss the bend and end in
  // another berth.
  var stride = min((@exits.at(k) - here).length(), longest)
  while hold.chart.berths.covers(here + @forward.at(k) * stride) { stride /= 2.0 }
  (@costs.at[k], @strides.at[k]) = (cost, stride)
  true
}
