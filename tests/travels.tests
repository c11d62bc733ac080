// On cue, every bird with a way gets to its place while the dancers are still traveling. Each test
// draws a group that can't shut a bird in, and sends it through a shape and on across the stage.

import math { pi, tau }
import random { Rng }
import starlings { Bird, Flock, Point, Settings, Shape }
import ./checks {
  any_direction, anywhere, distance, has_arrived, hd, is_at_place, point, rectangle, slow_frames,
  step_and_check, step_and_compare, unit,
}

// The group travels along the x axis of its `pose`, which lies along `forward` on the stage.
// `spin` is in radians a second.
data Group { pose: List<Point>, start: Point, forward: Point, speed: F32, spin: F32 = 0.0 }

fn Group.at(self, seconds: F32) -> List<Point> {
  @pose.map(dancer => {
    traveled = dancer.rotate(unit(F64(@spin * seconds))) + point(@speed * seconds, 0.0)
    @start + traveled.rotate(@forward)
  })
}

fn reach_of(pose: [Point]) -> F32 {
  pose.map(dancer => dancer.length()).max_by(length => length) else panic("a pose has a dancer")
}

// Small berths and slow birds leave a group room to travel a long way in any direction. The smaller
// berth is about as far as a dancer travels in the longest frame.
fn any_settings(edit rng: Rng) -> Settings {
  strengths = List.filled_by(3, _ => rng.choice([F32(0), 1.0, 1.0, 5.0]) else 1.0)
  Settings {
    ..hd,
    width: 2000.0,
    height: 2000.0,
    berth: rng.choice([F32(20), 20.0, 3.0]) else 20.0,
    speed_limit: 100.0,
    frames_per_second: rng.choice([F32(20), 30.0, 60.0]) else 60.0,
    separation: strengths[0],
    alignment: strengths[1],
    cohesion: strengths[2],
  }
}

fn any_speed(settings: Settings, edit rng: Rng) -> F32 {
  settings.speed_limit * (rng.choice([F32(0.5), F32(0.2 + 0.3 * rng.float())]) else 0.5)
}

// Returns a chain of dancers that starts at zero, with a link for each heading. Each berth overlaps
// the last or leaves a narrow gap, and a long link keeps a bend from closing into a pocket.
fn chain(headings: [F64], berth: F32, edit rng: Rng) -> List<Point> {
  shortest = if headings.all(heading => heading == headings[0]) { 0.3 } else { 1.75 }
  var pose: List<Point> = [Point.zero()]
  for i, heading in headings {
    apart = rng.choice([1.99, 2.01, shortest + (2.5 - shortest) * rng.float()]) else 2.0
    pose.push(pose[i] + unit(heading) * (berth * F32(apart)))
  }

  pose
}

// Birds rest on a line across the group's path. Once the group is past it, they have three seconds,
// and the time to fly three times the group's width. The group doesn't stop.
fn expect_return(group: Group, settings: Settings) {
  reach = reach_of(group.pose) + settings.berth
  middle = group.start + group.forward * reach
  ends = [reach, -reach].map(aside => middle + group.forward.perpendicular() * aside)
  shape = Shape.lines([ends.map(end => end.max(Point.zero()).min(settings.size()))])
  birds = shape.places(16).map(position => Bird { position, velocity: Point.zero() })

  allowed = 2.0 * reach / group.speed + 3.0 + 6.0 * reach / settings.speed_limit
  var flock = Flock.from_birds(birds, settings)
  while F32(flock.frame) < allowed * settings.frames_per_second {
    dancers = group.at(F32(flock.frame) / settings.frames_per_second)
    step_and_check(edit flock, dancers, shape)
    for bird in flock.birds {
      expect dancers.all(dancer => distance(bird.position, dancer) >= 0.95 * F64(settings.berth))
    }
  }

  expect has_arrived(flock)
}

test "a group doesn't carry birds away, whichever way it faces, travels or turns" (seed: Int) {
  set_time_limit(120s)
  var rng = random.new(seed)
  settings = any_settings(edit rng)

  // It's a line, an arc or a cup, and half of the time it's open to the front.
  links = rng.between(1, 5)
  bend = min(pi / 3.0, pi / F64(max(links - 1, 1))) * (rng.choice([0.0, 1.0, rng.float()]) else 0.0)
  facing = if rng.chance(0.5) { -pi / 2.0 } else { rng.float() * tau }
  headings = List.filled_by(links, i => facing + bend * (F64(i) - F64(links - 1) / 2.0))
  dancers = chain(headings, settings.berth, edit rng)
  pose = dancers.map(dancer => dancer - dancers[links] / 2.0)

  // No dancer's speed is over the drawn one, even with the turn.
  (speed, turning) = (any_speed(settings, edit rng), rng.choice([F32(0), 0.0, 0.3]) else 0.0)
  forward = unit(rng.float() * tau)
  expect_return(
    Group {
      pose,
      start: settings.size() / 2.0 - forward * 750.0,
      forward,
      speed: speed * (1.0 - turning),
      spin: speed * turning / reach_of(pose),
    },
    settings,
  )
}

test "a group doesn't carry birds away along an edge" (seed: Int) {
  set_time_limit(120s)
  var rng = random.new(seed)
  settings = any_settings(edit rng)

  // The first berth meets the edge or leaves a gap, and the chain leans no more than leaves a way.
  side = rng.choice([1.0, -1.0]) else 1.0
  headings = List.filled_by(rng.below(3), _ => side * pi * (1.0 + rng.float()) / 3.0)
  height = settings.berth * (rng.choice([F32(0.99), 1.01, F32(0.5 + 1.5 * rng.float())]) else 1.0)
  forward = unit(F64(rng.below(4)) * pi / 2.0)
  start = settings.size() / 2.0 + point(-750.0, F32(side) * (height - 1000.0)).rotate(forward)
  pose = chain(headings, settings.berth, edit rng)
  expect_return(Group { pose, start, forward, speed: any_speed(settings, edit rng) }, settings)
}

// Returns a cup that's open to the front, so that the birds in it have to outfly it. The way out is
// a little over a berth's radius wide, and it travels at half the speed limit.
fn deep_cup(settings: Settings) -> Group {
  arm = List.filled_by(3, i => point(1.8 * F32(i), 1.55))
  pose = arm + [point(-1.0, 0.0)] + arm.map(dancer => dancer * point(1.0, -1.0))
  Group {
    pose: pose.map(dancer => dancer * settings.berth),
    start: point(300.0, 540.0),
    forward: point(1.0, 0.0),
    speed: settings.speed_limit / 2.0,
  }
}

test "birds get out of a cup that travels, even if its berths are small" {
  settings = Settings { ..hd, berth: each(F32(8), 12.0, 30.0) }
  expect_return(deep_cup(settings), settings)
}

// Each bird sees many flockmates who are at rest, and is urged to match them.
test "the strongest alignment doesn't keep birds in a cup that travels" {
  set_time_limit(120s)
  settings = Settings { ..slow_frames, width: 6000.0, sight: 1000.0, alignment: 5.0 }
  shape = Shape.filled([rectangle(800.0, 100.0, 5000.0, 880.0)])
  cup = deep_cup(settings)

  birds = shape.places(150).map(position => Bird { position, velocity: Point.zero() })
  var flock = Flock.from_birds(birds, settings)
  for frame in 0..400 { step_and_check(edit flock, cup.at(F32(frame) / 20.0), shape) }
  step_and_compare(edit flock, cup.at(20.0), shape)

  // The cup left these places more than ten seconds ago.
  for i, place in flock.places {
    if place.x < 2000.0 { expect is_at_place(flock, i) }
  }
}

// The birds start on the rims, and the group is often at an edge or in a corner.
test "steps around traveling dancers agree with the plain version" (seed: Int) {
  var rng = random.new(seed)
  settings = if rng.chance(0.5) { hd } else { slow_frames }
  headings = List.filled_by(rng.below(4), _ => rng.float() * tau)
  group = Group {
    pose: chain(headings, hd.berth, edit rng),
    start: anywhere(edit rng),
    forward: any_direction(edit rng),
    speed: hd.speed_limit * F32(1.5 * rng.float().powi(2)),
  }

  birds = group.at(0.0).map(dancer => {
    spot = dancer + group.forward.rotate(unit(pi * (rng.float() - 0.5))) * hd.berth
    Bird { position: spot.max(Point.zero()).min(hd.size()), velocity: Point.zero() }
  })

  shape = Shape.lines([[group.start, group.start - group.forward * 300.0]])
  var flock = Flock.from_birds(birds, settings)
  for frame in 0..20 {
    step_and_compare(edit flock, group.at(F32(frame) / settings.frames_per_second), shape)
  }
}
