// Gets a bird out of the berths after a dancer has stepped onto it. This comes before every urge,
// or a bird could be drawn on through the berth and over the dancer.

import ./berths { Berths, Exits }
import ./easing { Limit }
import ./routes { Search }
import ./stage { Settings }
import ./traps { Traps, trap_at }
import ./wides { Lane, Vec, Vecs, Which, Wide, has_lane, width }

// Room to work in, which a core keeps from one row of birds to the next. Its traps are made from
// one frame's berths, so it mustn't be kept for another.
pub data Scratch { limits: List<Limit> = [], traps: Traps = Map() }

// The shortest way out from `here`, for each lane that's `leaving`. `longest` is a frame's flight,
// and `strides` has how far each bird can fly along its way in this frame.
data WaysOut {
  here: Vecs,
  leaving: Which,
  longest: F64,
  exits: Vecs,
  costs: Wide,
  forward: Vecs,
  strides: Wide,
}

// Returns the velocity that takes a caught bird out by the shortest way. Any other bird gets the
// one that it wants, and so does one that's shut in by other berths. `has_way` has the birds that
// are on cue and have ways to their places.
pub simd fn if_caught(
  here: Vecs,
  wanted: Vecs,
  has_way: Which,
  berths: Berths,
  settings: Settings,
  edit scratch: Scratch,
) -> Vecs {
  caught = berths.covered(here)
  if caught == 0 { return wanted }

  var ways = WaysOut.straight(here, caught, berths, settings)
  ways.bend_where_blocked(berths, edit scratch.traps)
  ways.velocities(wanted, has_way, berths, settings, edit scratch.limits)
}

// Returns the straight lines to the nearest exits. A bird flies no further than its exit, so a
// dancer's sway only nudges it.
inline fn WaysOut.straight(
  here: Vecs,
  caught: Which,
  berths: Berths,
  settings: Settings,
) -> WaysOut {
  longest = F64(settings.speed_limit) / F64(settings.frames_per_second)
  nearest = berths.nearest_exits(here)
  ahead = nearest.points - here
  distances = ahead.length()
  WaysOut {
    here,
    leaving: caught & ~nearest.shut_in,
    longest,
    exits: nearest.points,
    costs: nearest.costs,
    forward: ahead.scaled(distances.inverse_or_zero()),
    strides: distances.min(Wide.all(longest)),
  }
}

// A way out only crosses the berths that its bird is already in. A bird with no such way stays.
inline fn WaysOut.bend_where_blocked(edit self, berths: Berths, edit traps: Traps) {
  ahead = @exits - @here
  var blocked: Which = 0
  berths.each_near(@here.bounds(), berths.open_radius() + ahead.length().most(), i => {
    dancer = berths.dancers[i]
    blocked |= berths.blocks(dancer, @here, ahead) & ~@here.within(berths.radius, dancer)
  })

  blocked &= @leaving
  if blocked == 0 { return }

  for k in 0..width {
    if has_lane(blocked, k) and not @bend(k, berths, edit traps) { @leaving ^= u8(1) << k }
  }
}

// For a bird whose nearest exit is behind another berth, finds the exit with the shortest way that
// keeps out of the others. Returns false if there's none.
simd fn WaysOut.bend(edit self, k: Lane, berths: Berths, edit traps: Traps) -> Bool {
  here = @here.at(k)
  edit trap = trap_at(edit traps, here, berths)
  if trap.is_known_ringed(here) { return false }

  var exits = List<Vec>()
  _ = berths.each_exit(Vecs.all(here), (points, chosen) => {
    if chosen != 0 { exits.push(points.at(0)) }
  })

  var search = Search(), cost = F64.infinity()
  for some_exits in exits.chunks(width) {
    ends = Vecs.by(i => some_exits[min(i, some_exits.size - 1)])
    ways = search.ways(Vecs.all(here), ends, wides.everyone, trap.chart)
    costs = ways.costs(berths)
    for i, exit in some_exits {
      if costs.at[i] >= cost { continue }
      cost = costs.at[i]
      @exits.put(k, exit)
      @forward.put(k, ways.ahead.at(i).normalize_or_zero())
    }
  }

  if cost == F64.infinity() {
    trap.note_ringed(here)
    return false
  }

  // Where the way bends through a narrow gap, a whole frame's flight could miss the bend and end in
  // another berth.
  var stride = min((@exits.at(k) - here).length(), @longest)
  while trap.chart.berths.covers(here + @forward.at(k) * stride) { stride /= 2.0 }
  (@costs.at[k], @strides.at[k]) = (cost, stride)
  true
}

// A bird goes on from its exit if it has a way to its place and can get out within this frame. Any
// other that's leaving only drifts.
inline fn WaysOut.velocities(
  self,
  wanted: Vecs,
  has_way: Which,
  berths: Berths,
  settings: Settings,
  edit limits: List<Limit>,
) -> Vecs {
  going_on = @leaving & has_way & ~(@costs + Wide.all(berths.slack)).above(Wide.all(@longest))
  drifting = @leaving ^ going_on

  var velocities = wanted
  if going_on != 0 {
    velocities = @out_and_on(wanted, berths, settings, edit limits).only(going_on, velocities)
  }

  if drifting != 0 {
    velocities = @out_with_drift(wanted, berths, settings).only(drifting, velocities)
  }

  velocities
}

// Takes a bird to the exit, and on from there in the same frame with all the speed that's left. A
// dancer who travels catches the bird again in every frame, so this is all the headway that it
// makes. It's enough to get around one who moves at half the speed limit.
inline fn WaysOut.out_and_on(
  self,
  wanted: Vecs,
  berths: Berths,
  settings: Settings,
  edit limits: List<Limit>,
) -> Vecs {
  out = (@exits - @here) * F64(settings.frames_per_second)
  onward = easing.ease_off(@exits, wanted - out, true, berths, settings, edit limits)
  (speeds, limit) = (onward.length(), F64(settings.speed_limit))
  headings = onward.scaled(speeds.inverse_or_zero())
  aside = out.cross(headings)
  spare = (Wide.all(limit * limit) - aside * aside).max(Wide.zero()).sqrt() - out.dot(headings)
  out + headings.scaled(speeds.min(spare))
}

// Takes a bird a stride along its way out, and lets it drift too, so that it slides along a rim. It
// doesn't drift into another berth, where it would hover, and try the same again for good.
inline fn WaysOut.out_with_drift(self, wanted: Vecs, berths: Berths, settings: Settings) -> Vecs {
  rate = F64(settings.frames_per_second)
  out = @forward.scaled(@strides)
  with_drift = out + @drift(wanted * (1.0 / rate), @here + out, berths)
  out.only(berths.could_enter(@here, @here + with_drift), with_drift) * rate
}

// Returns what a bird keeps of its `own` move, besides the stride that takes it to `ends`. That's
// no longer than the rest of a frame's flight, or than half the way to the next berth or edge. The
// nearest of those is passed over, since it's nearly always the berth that the bird is leaving.
inline fn WaysOut.drift(self, own: Vecs, ends: Vecs, berths: Berths) -> Vecs {
  rest = own - @forward.scaled(@forward.dot(own).min(@strides))
  most = (Wide.all(@longest) - @strides).min(berths.second_nearest(ends, 2.0 * @longest) * 0.5)
  lengths = rest.length()
  rest.scaled(lengths.min(most) * lengths.inverse_or_zero())
}
