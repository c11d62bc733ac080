// What a cue remembers of its earlier steps doesn't outlast its shape, or the cue itself.

import starlings { Cue, Flock, Point, Shape }
import ./checks { hd, point, rectangle, step_and_compare }
import ./plain_places { in_order }

fn level_line(y: F32, from: F32, to: F32) -> List<Point> { [point(from, y), point(to, y)] }

fn expect_places(edit flock: Flock, shape: Shape, places: [Point]) {
  step_and_compare(edit flock, [], shape)
  expect in_order(flock.places) == in_order(places)
}

test "a cue that changes its kind of shape gets each one's own places" {
  equal_lines = Shape.lines([level_line(100.0, 100.0, 300.0), level_line(500.0, 100.0, 300.0)])
  two_on_each = [point(150.0, 100.0), point(250.0, 100.0), point(150.0, 500.0), point(250.0, 500.0)]
  var flock = Flock(4, hd)
  expect_places(edit flock, equal_lines, two_on_each)

  one_line = Shape.lines([level_line(300.0, 100.0, 900.0)])
  expect_places(edit flock, one_line, [F32(200), 400.0, 600.0, 800.0].map(x => point(x, 300.0)))
  expect_places(edit flock, equal_lines, two_on_each)

  unequal_lines = Shape.lines([level_line(100.0, 100.0, 400.0), level_line(500.0, 100.0, 200.0)])
  three_and_one = [
    point(150.0, 100.0),
    point(250.0, 100.0),
    point(350.0, 100.0),
    point(150.0, 500.0),
  ]
  expect_places(edit flock, unequal_lines, three_and_one)

  square = Shape.filled([rectangle(500.0, 500.0, 200.0, 200.0)])
  expect_places(edit flock, square, square.places(4))
}

test "an ended cue is forgotten, so its number flies as a new one does" {
  set_time_limit(120s)
  shape = Shape.lines([F32(500), 1400.0].map(x => Shape.circle_path(point(x, 540.0), 200.0)))
  var same = Flock(400, hd)
  for frame in 0..120 {
    same.step_with_cues([], [Cue { number: 1, shape, count: 200 + frame % 2 }])
  }

  same.step_with_cues([], [])
  var renumbered = copy same
  for frame in 0..120 {
    same.step_with_cues([], [Cue { number: 1, shape, count: 200 + frame % 2 }])
    renumbered.step_with_cues([], [Cue { number: 2, shape, count: 200 + frame % 2 }])
    expect same.birds == renumbered.birds
  }
}
