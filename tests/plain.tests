// A plain version of one step, in F64. Each bird looks at every other in turn, with no grid and no
// vectors. It calls none of the package's code.

import starlings { Flock, Point, Settings }
import vectors { Vec2, vec2 }
import ./plain_places { Role }
import ./plain_ways { Sky, unit }

type Vec = Vec2<F64>
pub data PlainBird { position: Vec2<F64>, velocity: Vec2<F64> }

// `roles` has each bird's cue and place, or none if it's free.
pub fn plain_step(flock: Flock, dancer_points: [Point], roles: [Role?]) -> List<PlainBird> {
  settings = flock.settings
  (limit, rate) = (F64(settings.speed_limit), F64(settings.frames_per_second))
  size = vec2(F64(settings.width), F64(settings.height))
  seconds = F64(flock.frame) / rate
  berth = F64(settings.berth)
  dancers = dancer_points.map(dancer => dancer.to_f64())
  sky = Sky { dancers, berth, size, lead: max(min(0.1, berth / limit), 1.0 / rate) }
  birds = flock.birds.map(bird => {
    PlainBird { position: bird.position.to_f64(), velocity: bird.velocity.to_f64() }
  })

  var next = List<PlainBird>()
  for i, bird in birds {
    whim = unit(F64(i) * 137.507_764_050_037_85.to_radians() + 4.0 * seconds)
    var mates = List<PlainBird>()
    for j, other in birds {
      if roles[j]?.cue == roles[i]?.cue { mates.push(other) }
    }

    var freedom = 1.0, has_way = false, social = flocking(bird, mates, settings)
    var goal = roaming(bird, size, limit, seconds) + edges(bird.position, size) + whim * 0.5
    if roles[i] is some(role) {
      (place, side) = (role.place.to_f64(), min(size.x, size.y))
      way = sky.way_to_place(bird.position, place)
      has_way = way is not none
      (ahead, is_detour) = way else (place - bird.position, false)
      freedom = min(4.0 * ahead.length() / side, 1.0).powi(2)
      wanted = capped((ahead + whim * (side / 250.0)) * 3.0, limit)
      goal = (wanted - bird.velocity) * (10.0 / limit)

      social = social * freedom
      forward = ahead.normalize_or_zero()
      most_drag = if is_detour { 2.0 } else { 8.0 }
      pull = capped(ahead * 3.0, limit).length() / limit
      excess = -social.dot(forward) - most_drag * pull
      if excess > 0.0 { social += forward * excess }
      social = capped(social, 8.0 * pull)
    }

    var urge = goal + social
    if not has_way {
      urge += swirl(bird, dancers, whim, freedom, size, berth, limit)
    }

    var velocity = bird.velocity + urge * (limit / rate)
    if roles[i] is not none { velocity = sky.eased(bird.position, velocity, false) }
    if sky.way_out(bird.position) is some(out) {
      velocity = if has_way and out.longest * rate <= limit {
        going_on(bird.position, velocity, out.exit, sky, limit, rate)
      } else {
        leaving(bird.position, velocity, out.ahead, sky, limit, rate)
      }
    }

    if bird.position.x == 0.0 { velocity.x = velocity.x.abs() }
    if bird.position.y == 0.0 { velocity.y = velocity.y.abs() }
    if bird.position.x == size.x { velocity.x = -velocity.x.abs() }
    if bird.position.y == size.y { velocity.y = -velocity.y.abs() }
    velocity = capped(velocity, limit)

    // The berth applies to the position that the caller will see, which is rounded.
    ahead = (bird.position + velocity / rate).max(Vec.zero()).min(size).to_f32().to_f64()
    is_blocked = is_entering(bird.position, ahead, sky)
    next.push(PlainBird { position: if is_blocked { bird.position } else { ahead }, velocity })
  }

  next
}

fn is_entering(from: Vec, to: Vec, sky: Sky) -> Bool {
  sky.dancers.any(dancer => (to - dancer).length() < sky.berth <= (from - dancer).length())
}

fn capped(velocity: Vec, limit: F64) -> Vec {
  if velocity.length() > limit { velocity * (limit / velocity.length()) } else { velocity }
}

// A caught bird with a way to its place reaches the exit, and adds as much of the rest of its
// velocity as the berths, the edges and the speed limit allow. That share is found by halving.
fn going_on(position: Vec, velocity: Vec, exit: Vec, sky: Sky, limit: F64, rate: F64) -> Vec {
  to_exit = (exit - position) * rate
  rest = sky.eased(exit, velocity - to_exit, true)
  var share = 0.0
  for halvings in 1..=50 {
    more = share + 0.5.powi(halvings)
    if (to_exit + rest * more).length() <= limit { share = more }
  }

  to_exit + rest * share
}

// Any other caught bird flies out, and drifts with the speed that's left, by up to half the room
// outside, unless that would take it to another berth.
fn leaving(position: Vec, velocity: Vec, out: Vec, sky: Sky, limit: F64, rate: F64) -> Vec {
  var straight = capped(out * rate, limit)
  while is_entering(position, position + straight / rate, sky) { straight = straight / 2.0 }
  lag = max(straight.length() - velocity.dot(out) / out.length(), 0.0)
  drift = velocity + out * (lag / out.length()) - straight
  spare =
    min(limit - straight.length(), sky.second_nearest(position + straight / rate) * rate / 2.0)
  drifting = straight + capped(drift, max(spare, 0.0))
  if sky.grazes(position, position + drifting / rate) { straight } else { drifting }
}

fn flocking(bird: PlainBird, birds: [PlainBird], settings: Settings) -> Vec {
  (sight, spacing) = (F64(settings.sight), F64(settings.spacing))
  var push = Vec.zero(), velocities = Vec.zero(), offsets = Vec.zero(), weights = 0.0
  for other in birds {
    offset = other.position - bird.position
    distance = offset.length()
    if distance < spacing {
      apart = (distance / spacing).powi(2)
      push -= offset / spacing * ((1.0 - apart) / (apart + 0.05))
    }

    if distance < sight {
      weight = 1.0 - (distance / sight).powi(2)
      weights += weight
      velocities += (other.velocity - bird.velocity) * weight
      offsets += offset * weight
    }
  }

  separation = push * (2.4 / (4.0 + push.length()))
  alignment = velocities / weights * (3.0 / F64(settings.speed_limit))
  cohesion = offsets / weights * (0.8 / sight)
  separation * F64(settings.separation)
    + alignment * F64(settings.alignment)
    + cohesion * F64(settings.cohesion)
}

fn roaming(bird: PlainBird, size: Vec, limit: F64, seconds: F64) -> Vec {
  (position, velocity) = (bird.position / size, bird.velocity / limit)
  roost = vec2(0.5 + 0.3 * (0.47 * seconds).sin(), 0.5 + 0.2 * (0.83 * seconds).sin())
  wave = (9.0 * position.dot(unit(0.31 * seconds)) - 1.3 * seconds).sin()
  cruise = velocity * ((1.4 - 2.0 * velocity.length()) / (velocity.length() + 0.1))
  cruise + (roost - position) * 1.5 + vec2(-velocity.y, velocity.x) * (1.2 * wave)
}

fn edges(position: Vec, size: Vec) -> Vec {
  margin = min(size.x, size.y) / 5.0
  var urge = Vec.zero()
  for (distance, inward) in [
    (position.x, vec2(1.0, 0.0)),
    (position.y, vec2(0.0, 1.0)),
    (size.x - position.x, vec2(-1.0, 0.0)),
    (size.y - position.y, vec2(0.0, -1.0)),
  ] {
    if distance < margin { urge += inward * (5.0 * (1.0 - distance / margin).powi(2)) }
  }

  urge
}

fn swirl(
  bird: PlainBird,
  dancers: [Vec],
  whim: Vec,
  freedom: F64,
  size: Vec,
  berth: F64,
  limit: F64,
) -> Vec {
  var urge = Vec.zero(), crowding = 0.0
  for dancer in dancers {
    var outward = (bird.position - dancer) / berth
    distance = outward.length()
    if distance < 1.0 { outward += whim * ((1.0 - distance) / 100.0) }
    outward = outward / (distance + 0.01)

    around = vec2(-outward.y, outward.x)
    closeness = (1.5 - distance / 2.0).clamp(0.0, 1.0)
    var retreat = if distance < 1.6 { outward * (3.2 - 2.0 * distance) } else { Vec.zero() }
    retreat.x *= min(
      if retreat.x > 0.0 { size.x - bird.position.x } else { bird.position.x },
      berth,
    ) / berth
    retreat.y *= min(
      if retreat.y > 0.0 { size.y - bird.position.y } else { bird.position.y },
      berth,
    ) / berth
    urge += around * (4.0 * freedom * closeness * (0.85 - around.dot(bird.velocity) / limit))
    urge += (retreat - outward * (outward.dot(bird.velocity) / limit)) * (12.0 * closeness.powi(2))
    crowding += closeness.powi(2)
  }

  if crowding > 1.0 { urge / crowding } else { urge }
}
