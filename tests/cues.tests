// Several cues at once, each with its own share of the flock.

import random { Rng }
import starlings { Bird, Cue, CueProblem, Flock, Point, Problem, Shape }
import ./checks {
  anywhere, birds_in, cue_and_compare, cues_of, disc, distance, have_same_roles, hd, places_of,
  point, ring, slow_frames,
}
import ./plain_places { in_order }

fn at_rest(x: F32, y: F32) -> Bird { Bird { position: point(x, y), velocity: Point.zero() } }

fn six_in_a_row() -> Flock {
  Flock.from_birds(List.filled_by(6, i => at_rest(100.0 + 200.0 * F32(i), 500.0)), hd)
}

fn seven(count: Size) -> Cue {
  Cue { number: 7, shape: Shape.lines([[point(400.0, 200.0), point(800.0, 200.0)]]), count }
}

fn three(count: Size) -> Cue {
  Cue { number: 3, shape: Shape.lines([[point(300.0, 800.0), point(700.0, 800.0)]]), count }
}

test "who goes where doesn't depend on the order of the cues" {
  var flock = six_in_a_row()
  cue_and_compare(edit flock, [], each([seven(2), three(2)], [three(2), seven(2)]))
  expect cues_of(flock) == [none, 3, 3, 7, 7, none]
  expect places_of(flock) == [
    none,
    point(400.0, 800.0),
    point(600.0, 800.0),
    point(500.0, 200.0),
    point(700.0, 200.0),
    none,
  ]
}

test "one cue hands a bird over to another" {
  var flock = six_in_a_row()
  cue_and_compare(edit flock, [], [seven(2), three(2)])
  cue_and_compare(edit flock, [], [seven(3), three(1)])
  expect cues_of(flock) == [none, 3, 7, 7, 7, none]
  expect flock.place_of(1) == point(500.0, 800.0)
  expect flock.places[2..5].map(place => place.x.to_fixed(1)) == ["600.0", "466.7", "733.3"]

  cue_and_compare(edit flock, [], [seven(0), three(6)])
  expect cues_of(flock) == [3, 3, 3, 3, 3, 3]
}

test "a refused step changes nothing, and a lost dancer is reported first" {
  var flock = six_in_a_row()
  flock.step_with_cues([], [seven(2), three(2)])
  var untried = copy flock

  expect flock.step_with_cues([], [seven(4), three(3)]) fails CueProblem.too_many_birds(7, 6)
  expect flock.step_with_cues([], [seven(0), seven(0)]) fails CueProblem.number_repeated(7)
  for cues in [[seven(4), three(3)], [seven(0), seven(0)]] {
    expect flock.step_with_cues([point(F32.nan(), 0.0)], cues) fails Problem.dancer_not_finite(0)
  }

  flock.step_with_cues([], [seven(3), three(1)])
  untried.step_with_cues([], [seven(3), three(1)])
  expect flock.birds == untried.birds and flock.frame == untried.frame
  expect have_same_roles(flock, untried)
}

test "a free bird's only flockmates are other free birds" {
  flier = Bird { position: point(900.0, 500.0), velocity: point(200.0, 0.0) }
  var flock = Flock.from_birds([flier, at_rest(920.0, 500.0), at_rest(920.0, 520.0)], hd)
  var all_free = copy flock, alone = Flock.from_birds([flier], hd)

  line = Shape.lines([[point(1400.0, 400.0), point(1400.0, 600.0)]])
  cue_and_compare(edit flock, [], [Cue { number: 1, shape: line, count: 2 }])
  alone.step([])
  cue_and_compare(edit all_free, [], [])

  expect cues_of(flock) == [none, 1, 1] and flock.birds[0] == alone.birds[0]
  expect distance(flock.birds[0].velocity, point(206.74, -3.12)) < 0.01
  expect distance(all_free.birds[0].velocity, point(198.52, -2.91)) < 0.01
}

test "one shape is cue 0 with every bird" {
  var by_shape = Flock(100, slow_frames), by_cue = copy by_shape
  dancers = [point(900.0, 500.0)]
  shapes: List<Shape?> = [
    none,
    ring(point(700.0, 400.0), 300.0),
    disc(point(900.0, 600.0), 99.0),
    none,
  ]
  for shape in shapes {
    var cues = List<Cue>()
    if shape is some(cued) { cues.push(Cue { number: 0, shape: cued, count: 100 }) }
    for _ in 0..5 {
      by_shape.step(dancers, shape)
      by_cue.step_with_cues(dancers, cues)
      expect by_shape.birds == by_cue.birds and cues_of(by_shape) == cues_of(by_cue)
    }
  }
}

// Cues start, end, drift, jump and change their counts. They often ask for every bird.
fn next_cues(last: [Cue], flock_size: Size, edit rng: Rng) -> List<Cue> {
  var cues = List<Cue>(), left = flock_size
  for number in rng.sample([Int.min_value(), -1, 0, 1, 7, Int.max_value()], rng.between(3, 6)) {
    center = anywhere(edit rng) * 1.2
    shape = if rng.chance(0.8) { ring(center, 150.0) } else { disc(center, 80.0) }
    var cue = Cue { number, shape, count: rng.below(flock_size / 2 + 2) }
    if last.first_where(each => each.number == number) is some(before) {
      if rng.chance(0.7) { cue.shape = before.shape }
      if rng.chance(0.6) { cue.count = before.count }
    }

    cue.count = min(cue.count, left)
    left -= cue.count
    cues.push(cue)
  }

  cues
}

test "any mix of cues keeps the rules, and agrees with the plain version" (seed: Int) {
  set_time_limit(120s)
  var rng = random.new(seed), flock = Flock(rng.below(60), slow_frames, seed), cues = List<Cue>()
  dancers = List.filled_by(rng.below(4), _ => anywhere(edit rng))
  for _ in 0..8 {
    cues = next_cues(cues, flock.birds.size, edit rng)
    var reversed = copy flock
    before = flock
    cue_and_compare(edit flock, dancers, cues)
    reversed.step_with_cues(dancers, cues.reversed())
    expect reversed.birds == flock.birds and places_of(reversed) == places_of(flock)

    expect birds_in(flock, none).size == flock.birds.size - cues.sum(cue => cue.count)
    for cue in cues {
      (team, last_team) = (birds_in(flock, cue.number), birds_in(before, cue.number))
      expect team.size == cue.count and last_team.first_items(cue.count).all(i => team.has(i))
      expect in_order(team.map(i => flock.places[i])) == in_order(
        cue.shape.places(cue.count).map(place => place.max(Point.zero()).min(hd.size()))
      )
    }
  }
}
