// A shape keeps its form as its cue's count changes.

import random
import starlings { Cue, Flock, Shape }
import ./checks { anywhere, birds_in, cue_and_compare, disc, distance, hd, point, rectangle, ring }

const middle = point(960.0, 540.0)

fn hold(edit flock: Flock, shape: Shape, count: Size) {
  flock.step_with_cues([], [Cue { number: 1, shape, count }])
}

// Takes a step for each count. Of the birds that start in the cue, those still in it must stay
// near.
fn stay_near_ring(edit flock: Flock, counts: [Size]) {
  (shape, watched) = (ring(middle, 300.0), birds_in(flock, 1))
  for count in counts {
    hold(edit flock, shape, count)
    for i in watched {
      if flock.cue_of(i) == 1 {
        expect 270.0 <= distance(flock.birds[i].position, middle) <= 330.0
      }
    }
  }
}

fn ring_of_200() -> Flock {
  var flock = Flock(2000, hd)
  for _ in 0..480 { hold(edit flock, ring(middle, 300.0), 200) }
  flock
}

test "a ring keeps its form as it builds at once, and dissolves bit by bit" {
  set_time_limit(480s)
  var flock = ring_of_200()
  stay_near_ring(edit flock, List.filled(480, 1000))
  stay_near_ring(edit flock, List.filled_by(920, frame => max(999 - frame, 200)))
}

test "a ring keeps its form as it builds bit by bit, and dissolves at once" {
  set_time_limit(480s)
  var flock = ring_of_200()
  stay_near_ring(edit flock, List.filled_by(800 + 480, frame => min(201 + frame, 1000)))
  stay_near_ring(edit flock, List.filled(120, 200))
}

// Returns the furthest that a step with this count moves the place of a bird that stays.
fn longest_move(edit flock: Flock, shape: Shape, count: Size) -> F64 {
  before = flock
  hold(edit flock, shape, count)
  staying = birds_in(before, 1).filter(i => flock.cue_of(i) == 1)
  staying.map(i => distance(flock.places[i], before.places[i])).max() else 0.0
}

test "one bird more or fewer hardly moves the others on a line, however it winds" (seed: Int) {
  var rng = random.new(seed), flock = Flock(60, hd, seed), count = 30, length = 0.0
  path = List.filled_by(rng.between(2, 9), _ => anywhere(edit rng))
  for i in 1..path.size { length += distance(path[i - 1], path[i]) }

  shape = Shape.lines([path])
  hold(edit flock, shape, count)
  for _ in 0..10 {
    count += rng.choice([-1, 1]) else 0
    before = flock
    hold(edit flock, shape, count)

    // Sliding along the line would move each by less than the gap between two places.
    staying = birds_in(before, 1).filter(i => flock.cue_of(i) == 1)
    var squares = 0.0
    for i in staying {
      squares += distance(flock.places[i], before.places[i]).powi(2)
    }

    expect squares <= F64(count) * (length / F64(count)).powi(2)
  }
}

test "newcomers fill in among the others, at once or bit by bit" {
  set_time_limit(120s)
  (shape, stride) = (each(ring(middle, 300.0), disc(middle, 300.0)), each(1, 7, 350))
  var flock = Flock(600, hd)
  hold(edit flock, shape, 100)
  first = birds_in(flock, 1)
  for count in 100 + stride..=450 by stride {
    expect longest_move(edit flock, shape, count) < 150.0
  }

  // Each quarter still has about a quarter of the first birds.
  quarters = first.group_by(i => (flock.places[i].x < middle.x, flock.places[i].y < middle.y))
  expect quarters.size == 4 and quarters.all((_, birds) => 18 <= birds.size <= 32)
}

test "birds keep their parts of a shape that's drawn the other way as its count changes" {
  corners = rectangle(400.0, 200.0, 900.0, 600.0)
  var flock = Flock(300, hd)
  hold(edit flock, Shape.lines([corners]), 200)
  expect longest_move(edit flock, Shape.lines([corners.reversed()]), each(199, 201, 300)) < 30.0
}

test "a cue may grow from one bird to all of them, and shrink to one" {
  shape = each(ring(middle, 300.0), disc(middle, 300.0))
  var flock = Flock(40, hd)
  for count in [1, 40, 1, 0, 2, 39, 40] {
    cue_and_compare(edit flock, [], [Cue { number: 1, shape, count }])
  }
}
