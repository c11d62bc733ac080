// Shapes that are a little different in every frame.

import random { Rng }
import starlings { Flock, Point, Shape }
import ./checks {
  distance, has_arrived, hd, is_at_place, is_outside_berths, point, rectangle, shape_of,
  slow_frames, step_and_check, step_and_compare, unit,
}

test "the flock settles on an outline that sways by half a pixel" {
  set_time_limit(480s)
  var flock = Flock(2000, hd, 1)
  for _ in 0..400 { flock.step([]) }

  for frame in 1..=900 {
    left = 400.0 + 0.5 * (F32(frame) / 60.0).sin()
    flock.step([], Shape.lines([rectangle(left, 200.0, 1100.0, 600.0)]))
    if frame >= 600 { expect has_arrived(flock) }
  }
}

// Each of these is how far a shape goes each way. `growth` is a share of its size, and `turn` is in
// radians.
data Motion { travel: Point, growth: F32, turn: F32 }

// Without a turn, this rounds nothing, so the shape stays exactly the same in form.
fn Motion.move(self, spot: Point, seconds: F32) -> Point {
  swing = (16.0 * (0.5 * seconds).sin()).round() / 16.0
  turned = spot.rotate(unit(F64(@turn * swing)))
  hd.size() * 0.5 + turned * (1.0 + @growth * swing) + @travel * swing
}

fn any_spot(reach: Int, edit rng: Rng) -> Point {
  point(F32(rng.between(-reach, reach)), F32(rng.between(-reach, reach)))
}

// The paths cross, nest or lie apart, so they leave plenty of empty space between places.
fn any_paths(edit rng: Rng) -> List<List<Point>> {
  List.filled_by(rng.between(1, 4), _ => {
    (center, reach) = (any_spot(180, edit rng), rng.between(40, 150))
    List.filled_by(rng.between(3, 6), _ => center + any_spot(reach, edit rng))
  })
}

// No point of these shapes moves faster than 40 a second, so a bird trails its place by under 14,
// and flutters by under 5. One whose place has been in a berth may have had to wait.
test "birds reach a moving shape, and each stays with its own part of it" (seed: Int) {
  set_time_limit(120s)
  var rng = random.new(seed)
  (paths, is_filled) = (any_paths(edit rng), rng.chance(0.5))
  motion = Motion {
    travel: any_spot(rng.choice([1, 20]) else 1, edit rng),
    growth: rng.choice([F32(0), 1.0 / 32.0]) else 0.0,
    turn: if is_filled { 0.0 } else { rng.choice([F32(0), 0.05]) else 0.0 },
  }

  // A soloist or a duet may stand in the shape. They're too few to shut a bird in.
  dancers = List.filled_by(rng.below(3), _ => hd.size() * 0.5 + any_spot(300, edit rng))
  var flock = Flock(rng.between(1, 200), slow_frames, seed), covered = Set<Int>()
  for frame in 0..200 {
    moved = paths.map(path => path.map(spot => motion.move(spot, F32(frame) / 20.0)))
    shape = shape_of(moved, is_filled)
    before = flock.places
    step_and_check(edit flock, dancers, shape)
    for i, place in flock.places {
      if frame > 0 { expect distance(place, before[i]) < 10.0 }
      if not is_outside_berths(place, dancers, hd) { covered.add(i) }
      if frame >= 140 and not covered.has(i) { expect is_at_place(flock, i, within: 20.0) }
    }
  }
}

// A fill's places run along level rows, so as this one turns, they jump across its hole. Birds that
// went with them would fill the hole.
test "a hollow fill stays hollow as it turns" {
  set_time_limit(120s)
  outlines = [rectangle(-300.0, -300.0, 600.0, 600.0), rectangle(-250.0, -250.0, 500.0, 500.0)]
  middle = hd.size() * 0.5
  var flock = Flock(300, slow_frames)
  for frame in 0..200 {
    turn = unit(0.01 * F64(frame))
    turned = outlines.map(outline => outline.map(corner => middle + corner.rotate(turn)))
    step_and_compare(edit flock, [], Shape.filled(turned))
    if frame >= 100 {
      expect flock.birds.all(bird => distance(bird.position, middle) > 200.0)
    }
  }
}

test "steps agree with the plain version, however far a shape moves in each" (seed: Int) {
  var rng = random.new(seed), flock = Flock(rng.below(40), slow_frames, seed)
  (paths, is_filled) = (any_paths(edit rng), rng.chance(0.5))
  for _ in 0..10 {
    center = hd.size() * 0.5 + any_spot(rng.choice([0, 15, 900]) else 0, edit rng)
    moved = paths.map(path => path.map(spot => center + spot))
    step_and_compare(edit flock, [], shape_of(moved, is_filled))
  }
}
