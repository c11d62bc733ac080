// A shape keeps its form while it's unsteady, whatever its parts are.

import random { Rng }
import starlings { Cue, Flock, Point, Shape }
import ./checks {
  birds_in, cue_and_compare, distance, hd, point, rectangle, ring, shape_of, slow_frames,
  step_and_compare, unit,
}

// Parts of many kinds and sizes. Most have level and upright sides, along which places tie.
fn any_parts(edit rng: Rng) -> List<List<Point>> {
  cells = rng.sample(List.filled_by(8, i => i), rng.between(1, 8))
  cells.flat_map(cell => {
    center = point(300.0 + 400.0 * F32(cell % 4), 300.0 + 400.0 * F32(cell / 4))
    size = rng.choice([F32(100), F32(80.0 + 100.0 * rng.float())]) else 1.0
    any_part(edit rng).map(path => path.map(spot => center + spot * size))
  })
}

fn any_part(edit rng: Rng) -> List<List<Point>> {
  match rng.below(4) {
    0 => [rectangle(-1.0, -1.0, 2.0, 2.0)]
    1 => [rectangle(-1.0, -1.0, 2.0, 2.0), rectangle(-0.5, -0.5, 1.0, 1.0)]
    2 => [rectangle(-1.0, -0.25, 2.0, 0.5), rectangle(-0.25, -1.0, 0.5, 2.0)]
    else => [List.filled_by(12, i => unit(F64(30 * i).to_radians()))]
  }
}

fn trembling(parts: [List<Point>], edit rng: Rng) -> List<List<Point>> {
  parts.map(path => path.map(spot => spot + point(F32(rng.float()) - 0.5, F32(rng.float()) - 0.5)))
}

// Adds the index of each point that's over 10 from where it was at first, apart from a slide.
fn note_moved(edit moved: Set<Int>, points: [Point], first: [Point], slide: Point) {
  for i, spot in points {
    if distance(spot, first[i] + slide) > 10.0 { moved.add(i) }
  }
}

test "a tremble disturbs no more birds than it moves places" (seed: Int, is_filled: Bool) {
  set_time_limit(120s)
  var rng = random.new(seed), flock = Flock(rng.between(100, 400), slow_frames, seed)
  (parts, travel) = (any_parts(edit rng), point(rng.choice([F32(0), 4.0]) else 0.0, 0.0))
  still = shape_of(parts, is_filled)
  flock.step([], still)

  (first_places, first_given) = (still.places(flock.birds.size), flock.places)
  var moved_places = Set<Int>(), moved_birds = Set<Int>()
  for frame in 1..=20 {
    slide = travel * F32(frame)
    slid = parts.map(path => path.map(spot => spot + slide))
    shape = shape_of(trembling(slid, edit rng), is_filled)
    flock.step([], shape)
    note_moved(edit moved_places, shape.places(flock.birds.size), first_places, slide)
    note_moved(edit moved_birds, flock.places, first_given, slide)
  }

  expect moved_birds.size <= moved_places.size <= flock.birds.size / 8
}

test "birds keep their places when two parts are drawn in the other order" {
  var parts = List.filled_by(5, i => Shape.circle_path(point(200.0 + 350.0 * F32(i), 500.0), 99.0))
  var flock = Flock(100, slow_frames)
  step_and_compare(edit flock, [], Shape.lines(parts))
  before = flock.places
  parts.swap(1, 4)
  step_and_compare(edit flock, [], Shape.lines(parts))
  for i, place in flock.places { expect distance(place, before[i]) < 0.01 }
}

test "a fill that has stopped turning comes to rest, though it still trembles" {
  set_time_limit(120s)
  parts = List.filled_by(4, i => rectangle(-700.0 + 400.0 * F32(i), -100.0, 200.0, 200.0))
  var rng = random.new(1), flock = Flock(300, slow_frames), given = List<Point>()
  var moved = Set<Int>()
  for frame in 0..200 {
    turn = unit(0.01 * F64(min(frame, 40)))
    turned = parts.map(path => path.map(spot => hd.size() * 0.5 + spot.rotate(turn)))
    flock.step([], Shape.filled(trembling(turned, edit rng)))
    if frame == 130 { given = flock.places }
    if frame > 130 { note_moved(edit moved, flock.places, given, Point.zero()) }
  }

  expect moved.size <= 6
}

test "whenever a wavering count is at its lowest, the birds that stayed have their first places" (
  seed: Int,
  is_filled: Bool,
) {
  set_time_limit(120s)
  var rng = random.new(seed), flock = Flock(200, slow_frames, seed)
  (shape, lowest) = (shape_of(any_parts(edit rng), is_filled), rng.between(1, 150))
  higher =
    List.filled_by(rng.between(1, 4), _ => lowest + rng.between(1, rng.choice([2, 50]) else 1))

  // It takes a few turns to tell a count that wavers from a fade that goes up and comes down.
  for frame in 0..=10 {
    flock.step_with_cues([], [Cue { number: 1, shape, count: lowest + frame % 2 }])
  }

  var stayed = birds_in(flock, 1)
  first = flock.places
  for _ in 0..4 {
    for count in List.filled_by(rng.between(1, 5), _ => rng.choice(higher) else 0) + [lowest] {
      flock.step_with_cues([], [Cue { number: 1, shape, count }])
      stayed.retain(i => flock.cue_of(i) == 1)
    }

    expect stayed.all(i => flock.places[i] == first[i])
  }
}

test "a trembling cross keeps its form as its count rises" {
  cross: List<List<Point>> = [
    [point(960.0, 140.0), point(960.0, 940.0)],
    [point(560.0, 540.0), point(1360.0, 540.0)],
  ]

  var rng = random.new(1), flock = Flock(1100, slow_frames)
  for count in 1000..1060 {
    (staying, before) = (birds_in(flock, 1), flock.places)
    flock.step_with_cues(
      [],
      [Cue { number: 1, shape: Shape.lines(trembling(cross, edit rng)), count }],
    )
    expect staying.count(i => distance(flock.places[i], before[i]) > 40.0) <= 3
  }
}

// By then the newcomers have arrived, so sending one to a seat that's let go would cross the ring.
test "a fall that comes long after a rise only slides the birds along" {
  var flock = Flock(60, slow_frames)
  for frame in 0..70 {
    (staying, before) = (birds_in(flock, 1), flock.places)
    count = if frame <= 20 { 30 + frame % 2 } else { min(50, 100 - frame) }
    cue_and_compare(
      edit flock,
      [],
      [Cue { number: 1, shape: ring(point(960.0, 540.0), 300.0), count }],
    )
    for i in staying.filter(i => frame > 20 and flock.cue_of(i) == 1) {
      expect distance(flock.places[i], before[i]) < 65.0
    }
  }
}

test "a long rise amid a wavering agrees with the plain version as it's undone" {
  (shape, stride) = (ring(point(960.0, 540.0), 300.0), each(1, 3))
  var flock = Flock(60, hd)
  for frame in 0..52 {
    count = if frame < 12 { 30 + frame % 2 } else { min(18 + frame, 50 - stride * (frame - 32)) }
    cue_and_compare(edit flock, [], [Cue { number: 1, shape, count: max(count, 0) }])
  }
}

test "steps agree with the plain version while a cue is unsteady" (seed: Int, is_filled: Bool) {
  set_time_limit(120s)
  var rng = random.new(seed), flock = Flock(60, slow_frames, seed)
  var parts = any_parts(edit rng), count = rng.between(1, 60)
  reach = rng.choice([0, 1, 9]) else 0
  for frame in 0..32 {
    // The count is steady, wavers or runs up and down.
    count = (
      count + if frame < 12 { reach * (1 - frame % 2 * 2) } else { rng.between(-reach, reach) }
    ).clamp(0, 60)
    match rng.below(8) {
      0 => parts.swap(0, parts.size - 1)
      1 => parts[0] = parts[0].map(spot => spot + point(30.0, 30.0))
      2 => parts = parts.map(path => path.map(spot => spot.rotate(unit(0.01))))
      else => parts = trembling(parts, edit rng)
    }

    cue_and_compare(edit flock, [], [Cue { number: 1, shape: shape_of(parts, is_filled), count }])
  }
}
