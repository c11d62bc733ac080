// In a drawing that only slides, every bird keeps its place, however its points are rounded.

import random { Rng }
import starlings { Flock, Point, Shape }
import ./checks { any_direction, distance, point, slow_frames, step_and_compare, unit }

// Takes a step for each of several motions, and expects the places to go along with it.
fn expect_places_kept(paths: [List<Point>], count: Size, move: fn(Point, Int) -> Point) {
  var flock = Flock(count, slow_frames)
  flock.step([], Shape.lines(paths))
  first = flock.places
  for frame in 1..=12 {
    shape = Shape.lines(paths.map(path => path.map(spot => move(spot, frame))))
    step_and_compare(edit flock, [], shape)
    for i, place in flock.places { expect distance(place, move(first[i], frame)) < 0.1 }

    // Only a place at the end of a path can differ from the shape's own.
    own = shape.places(count)
    expect flock.places.count(place => not own.has(place)) < paths.size
  }
}

fn any_path(center: Point, edit rng: Rng) -> List<Point> {
  List.filled_by(rng.between(2, 9), _ => center + any_direction(edit rng) * 90.0)
}

test "equal parts keep their birds as they slide, grow or turn, whatever the count" (seed: Int) {
  set_time_limit(120s)
  var rng = random.new(seed)
  (part, middle) = (any_path(Point.zero(), edit rng), point(960.0, 540.0))
  paths = List.filled_by(rng.between(2, 6), i => {
    part.map(spot => spot + point(400.0 + 220.0 * F32(i), 540.0))
  })

  (slide, growth) = (any_direction(edit rng), rng.choice([F32(0), 0.001]) else 0.0)
  turn = rng.choice([0.0, 0.001]) else 0.0
  expect_places_kept(paths, rng.between(1, 40), (spot, frame) => {
    turned = (spot - middle).rotate(unit(turn * F64(frame)))
    middle + turned * (1.0 + growth * F32(frame)) + slide * F32(frame)
  })
}

fn with_line(paths: [List<Point>], length: F32) -> List<List<Point>> {
  line: List<Point> = [point(100.0, 900.0), point(100.0 + length, 900.0)]
  paths + [line]
}

fn count_on_line(paths: [List<Point>], length: F32, count: Size) -> Int {
  Shape.lines(with_line(paths, length)).places(count).count(place => place.y > 800.0)
}

// Wherever a shape draws the line between two parts' shares, some drawing is right on it.
test "a drawing keeps its birds as it slides, even if one part all but has another" (seed: Int) {
  set_time_limit(120s)
  var rng = random.new(seed), short: F32 = 1.0, long: F32 = 1600.0
  paths =
    List.filled_by(rng.between(1, 4), i => any_path(point(300.0 * F32(i + 1), 400.0), edit rng))
  count = rng.between(5, 40)
  most = count_on_line(paths, long, count)
  for _ in 0..30 {
    between = (short + long) / 2.0
    if count_on_line(paths, between, count) < most { short = between } else { long = between }
  }

  slide = any_direction(edit rng)
  expect_places_kept(
    with_line(paths, rng.choice([short, long]) else long),
    count,
    (spot, frame) => { spot + slide * F32(frame) },
  )
}

test "a part that grows by a hair in each step still gains its places" {
  paths: List<List<Point>> = [[point(100.0, 400.0), point(200.0, 400.0)]]
  var flock = Flock(10, slow_frames)
  for frame in 0..400 {
    flock.step([], Shape.lines(with_line(paths, 122.49 + 0.0002 * F32(frame))))
    if frame == 0 { expect flock.places.count(place => place.y > 800.0) == 5 }
  }

  expect flock.places.count(place => place.y > 800.0) == 6
}

test "a drawing keeps its birds however far it slides in a step" (seed: Int) {
  set_time_limit(120s)
  var rng = random.new(seed)
  cross: List<List<Point>> = [
    [point(960.0, 340.0), point(960.0, 740.0)],
    [point(760.0, 540.0), point(1160.0, 540.0)],
  ]

  paths = cross + List.filled_by(rng.below(3), _ => any_path(point(960.0, 540.0), edit rng))
  slide = any_direction(edit rng) * F32(20.0 + 280.0 * rng.float())
  expect_places_kept(paths, rng.between(1, 40), (spot, frame) => spot + slide * F32(frame % 2))
}
