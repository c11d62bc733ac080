// The plain version's choice of birds and sharing out of places. It sorts both lists afresh for
// every cut. Of the package's code it only calls `Shape.places`, which tests/shapes.tests checks.

import starlings { Cue, Flock, Point }

pub data Role { cue: Int, place: Point }
type Seeker { number: Size, position: Point }

// Returns each bird's cue and place after a step with these cues, or none if it's free.
pub fn plain_roles(flock: Flock, cues: [Cue]) -> List<Role?> {
  cast = plain_cast(flock, cues)
  var roles = List<Role?>.filled(cast.size, none)
  for cue in cues {
    team = birds_in(cast, cue.number)
    for i, place in plain_places(flock, cue, team) {
      roles[team[i]] = Role { cue: cue.number, place }
    }
  }

  roles
}

fn cast_of(flock: Flock) -> List<Int?> { List.filled_by(flock.birds.size, i => flock.cue_of(i)) }

fn birds_in(cast: [Int?], cue: Int?) -> List<Size> {
  List<Size>.filled_by(cast.size, i => i).filter(i => cast[i] == cue)
}

fn plain_cast(flock: Flock, cues: [Cue]) -> List<Int?> {
  var cast = cast_of(flock)
  for i in reverse 0..cast.size {
    number = cast[i] else continue
    count = cues.first_where(cue => cue.number == number)?.count else 0
    if cast.count(each => each == number) > count { cast[i] = none }
  }

  for cue in cues.sorted_by(cue => cue.number) {
    places = places_on_backdrop(flock, cue)
    var low = places.first() else continue
    var high = low
    for place in places { (low, high) = (low.min(place), high.max(place)) }

    middle = (low.to_f64() + high.to_f64()) / 2.0
    free = birds_in(cast, none)
      .sorted_by(i => (flock.birds[i].position.to_f64() - middle).length_squared())
    for i in free[..cue.count - birds_in(cast, cue.number).size] { cast[i] = cue.number }
  }

  cast
}

fn places_on_backdrop(flock: Flock, cue: Cue) -> List<Point> {
  cue.shape.places(cue.count).map(place => Point {
    x: place.x.clamp(0.0, flock.settings.width),
    y: place.y.clamp(0.0, flock.settings.height),
  })
}

// Returns the place of each of a cue's birds. They go along with the places that they have, unless
// one of those jumps.
fn plain_places(flock: Flock, cue: Cue, team: [Size]) -> List<Point> {
  places = places_on_backdrop(flock, cue)
  if birds_in(cast_of(flock), cue.number) != team {
    return places_for_new_count(flock, cue.number, team, places)
  }

  (last, kept) = (team.map(i => flock.places[i]), team.map(i => places[flock.place_numbers[i]]))
  side = F64(min(flock.settings.width, flock.settings.height))
  for i, place in kept {
    if (place.to_f64() - last[i].to_f64()).length() > side / 50.0 {
      return plain_share_out(places, last)
    }
  }

  kept
}

// A bird counts as being at its host's last place. One that stays in its cue is its own host.
type Guest { bird: Size, host: Size, from: Point }

fn places_for_new_count(flock: Flock, cue: Int, team: [Size], places: [Point]) -> List<Point> {
  staying = team.filter(i => flock.cue_of(i) == cue).sorted_by(i => flock.place_numbers[i])
  joining = team.filter(i => flock.cue_of(i) != cue)
  positions = joining.map(i => flock.birds[i].position)
  if staying.is_empty() { return plain_share_out(places, positions) }

  phase = F64(staying.size) * (5.0.sqrt() - 1.0) / 2.0 % 1.0
  var all = List<Guest>()
  for i, bird in staying + joining {
    along = (F64(i - staying.size) + phase) * F64(staying.size) / F64(joining.size)
    host = if i < staying.size { i } else { along.to_int() else panic("it's finite") }
    all.push(Guest { bird, host, from: flock.places[staying[host]] })
  }

  in_turn = all.sorted_by(each => each.host).map(each => each.bird)
  by_order = all.map(each => places[in_turn.find(each.bird) else panic("it has every bird")])
  by_halves = plain_share_out(places, all.map(each => each.from))
  var given = if effort(all, by_halves) < effort(all, by_order) { by_halves } else { by_order }
  for i, each in all {
    if square(each.from, given[i]) < square(each.from, given[each.host]) {
      given.swap(i, each.host)
    }
  }

  given = given[..staying.size] + plain_share_out(given[staying.size..], positions)
  team.map(bird => given[all.find_where(each => each.bird == bird) else panic("it has every bird")])
}

fn effort(all: [Guest], places: [Point]) -> F64 {
  var total = 0.0
  for i, each in all { total += square(each.from, places[i]) }
  total
}

fn square(a: Point, b: Point) -> F64 { (a.to_f64() - b.to_f64()).length_squared() }

pub fn in_order(points: [Point]) -> List<Point> { points.sorted_by(each => (each.x, each.y)) }

pub fn plain_share_out(take places: List<Point>, positions: [Point]) -> List<Point> {
  var seekers = List.filled_by(positions.size, i => Seeker { number: i, position: positions[i] })
  line_up(edit seekers, edit places)
  var shared = List.filled(positions.size, Point.zero())
  for i, seeker in seekers { shared[seeker.number] = places[i] }
  shared
}

fn line_up(edit seekers: [Seeker], edit places: [Point]) {
  if places.size < 2 { return }

  var low = places[0], high = places[0]
  for place in places { (low, high) = (low.min(place), high.max(place)) }
  axis = (high - low).dominant_axis()
  seekers.sort_by(seeker => seeker.position.component(axis))
  places.sort_by(place => place.component(axis))

  half = places.size / 2
  line_up(edit seekers[..half], edit places[..half])
  line_up(edit seekers[half..], edit places[half..])
}
