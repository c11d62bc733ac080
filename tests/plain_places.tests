// The plain version's choice of birds and measures, and its sharing out of places. It sorts both
// lists afresh for every cut. Of the package's code it only calls what describes a shape, which has
// its own tests.

import /flock/drawings { Measure }
import /flock/forms { Form, Reshaping }
import /flock/memories { Memory }
import /flock/shapes { drawing_of, fill_of }
import /flock/wavering { Rise, Seat, Wavering }
import /starlings { Cue, Flock, Point }

pub data Role { cue: Int, place: Point }
type Numbered { number: Size, point: Point }

// Returns each bird's cue and place after a step with these cues, or none if it's free. It also
// returns what each cue then remembers.
pub fn plain_roles(flock: Flock, cues: [Cue]) -> (List<Role?>, Map<Int, Memory>) {
  cast = plain_cast(flock, cues)
  var roles = List<Role?>.filled(cast.size, none), memories = Map<Int, Memory>()
  for cue in cues {
    team = birds_in(cast, cue.number)
    edit memory = memories.get_or_insert(cue.number, Memory {})
    if not team.is_empty() {
      memory = flock.memories.by_cue.get(cue.number) else Memory {}
    }

    memory.measure = plain_measure(flock, cue)
    if team.is_empty() { continue }

    for i, place in plain_places(flock, cue, team, edit memory) {
      roles[team[i]] = Role { cue: cue.number, place }
    }
  }

  (roles, memories)
}

pub fn remembers(flock: Flock, memories: Map<Int, Memory>) -> Bool {
  flock.memories.by_cue == memories
}

fn cast_of(flock: Flock) -> List<Int?> { List.filled_by(flock.birds.size, i => flock.cue_of(i)) }

fn birds_in(cast: [Int?], cue: Int?) -> List<Size> {
  indexes(cast.size).filter(i => cast[i] == cue)
}

fn plain_cast(flock: Flock, cues: [Cue]) -> List<Int?> {
  var cast = cast_of(flock)
  for i in reverse 0..cast.size {
    number = cast[i] else continue
    count = cues.first_where(cue => cue.number == number)?.count else 0
    if cast.count(each => each == number) > count { cast[i] = none }
  }

  for cue in cues.sorted_by(cue => cue.number) {
    places = places_on_backdrop(flock, cue)
    var low = places.first() else continue
    var high = low
    for place in places { (low, high) = (low.min(place), high.max(place)) }

    middle = (low.to_f64() + high.to_f64()) / 2.0
    free = birds_in(cast, none)
      .sorted_by(i => (flock.birds[i].position.to_f64() - middle).length_squared())
    for i in free[..cue.count - birds_in(cast, cue.number).size] { cast[i] = cue.number }
  }

  cast
}

// A drawing in several paths keeps its cue's last measure, if no path's end differs by more than
// the rounding of either.
fn plain_measure(flock: Flock, cue: Cue) -> Measure? {
  own = (try drawing_of(cue.shape)).measure
  if own.path_ends.size < 2 { return none }

  last = (flock.memories.by_cue.get(cue.number) else Memory {}).measure else return own
  is_steady = last.path_ends.size == own.path_ends.size and indexes(own.path_ends.size).all(i => {
    change = (own.path_ends[i] - last.path_ends[i]).abs()
    change <= own.error or change <= last.error
  })

  if is_steady { last } else { own }
}

fn places_on_backdrop(flock: Flock, cue: Cue) -> List<Point> {
  var places = cue.shape.places(cue.count)
  if drawing_of(cue.shape) is some(drawing) and plain_measure(flock, cue) is some(measure) {
    places = drawing.places(cue.count, measure)
  }

  places.map(place => Point {
    x: place.x.clamp(0.0, flock.settings.width),
    y: place.y.clamp(0.0, flock.settings.height),
  })
}

// Returns the place of each of a cue's birds.
fn plain_places(flock: Flock, cue: Cue, team: [Size], edit memory: Memory) -> List<Point> {
  places = places_on_backdrop(flock, cue)
  last_team = birds_in(cast_of(flock), cue.number)
  last_cue = Cue { ..cue, count: last_team.size }
  numbers = followed(flock, last_cue, last_team, edit memory)
  if last_team == team { return numbers.map(number => places[number]) }

  // The count changes after the shape has.
  last_places = places_on_backdrop(flock, last_cue)
  var seats = indexes(last_team.size).sorted_by(i => numbers[i]).map(i => {
    Seat { bird: u32(last_team[i]), number: u32(numbers[i]), place: last_places[numbers[i]] }
  })

  if team.size < last_team.size {
    seats = seats_before_rise(flock, cue, team, edit memory) else seats
  } else if not last_team.is_empty() {
    memory.wavering.rises =
      memory.wavering.rises.last_items(15) + [Rise { seconds: seconds_of(flock), seats }]
  }

  places_for_new_count(flock, seats.filter(seat => team.has(seat.bird)), team, places)
}

// Goes back to before the last rise from this count or less, if that was in the last second and
// the same has happened five times in the last five.
fn seats_before_rise(flock: Flock, cue: Cue, team: [Size], edit memory: Memory) -> List<Seat>? {
  now = seconds_of(flock)
  memory.wavering.rises.retain(rise => rise.seats.size <= team.size and now - rise.seconds <= 1.0)
  before = (try memory.wavering.rises.last()).seats
  turns = memory.wavering.turns.filter(turn => now - turn <= 5.0)
  memory.wavering.turns = turns.last_items(4) + [now]
  if turns.size < 5 {
    memory.wavering.rises = []
    return none
  }

  gone = before.filter(seat => not team.has(seat.bird))
  heirs = team.filter(bird => before.all(seat => seat.bird != bird))[..gone.size]
  given = plain_numbers(gone.map(seat => seat.place), heirs.map(i => flock.birds[i].position))
  for edit rise in memory.wavering.rises {
    for edit seat in rise.seats {
      if given.find_where(k => gone[k].bird == seat.bird) is some(i) { seat.bird = u32(heirs[i]) }
    }
  }

  seats = (try memory.wavering.rises.last()).seats
  memory.wavering.rises.retain(rise => rise.seats.size < team.size)
  if now < memory.reshaping.until { return seats }

  places = places_on_backdrop(flock, Cue { ..cue, count: seats.size })
  seats.map(seat => Seat { ..seat, place: places[seat.number] })
}

// Returns each bird's place number, when only the shape may have changed.
fn followed(flock: Flock, cue: Cue, team: [Size], edit memory: Memory) -> List<Size> {
  (places, side) = (places_on_backdrop(flock, cue), shorter_side(flock))
  last = team.map(i => flock.places[i])
  var numbers: List<Size> = team.map(i => flock.place_numbers[i])
  leapers = indexes(team.size).filter(i => square(last[i], places[numbers[i]]).sqrt() > side / 50.0)
  if leapers.is_empty() { return numbers }

  is_new = 2 * leapers.size > team.size
  if is_new {
    (memory.reshaping, memory.wavering) = (Reshaping {}, Wavering {})
  }

  if fill_of(cue.shape) is some(fill) {
    (low, high) = fill.box()
    form = Form { samples: cue.shape.places(256), low, high }
    has_changed =
      memory.reshaping.form is some(earlier) and count_moved(earlier, form, side / 100.0) > 32
    if has_changed { memory.reshaping.until = seconds_of(flock) + 4.0 }
    if has_changed or memory.reshaping.form is none { memory.reshaping.form = form }
  }

  shared = plain_numbers(places, last)
  if is_new {
    return if cost(last, shared, places) < cost(last, numbers, places) { shared } else { numbers }
  }

  if seconds_of(flock) < memory.reshaping.until { return shared }

  (from, own) = (leapers.map(i => last[i]), leapers.map(i => numbers[i]))
  traded = plain_numbers(own.map(number => places[number]), from).map(k => own[k])
  if cost(from, traded, places) < cost(from, own, places) / 4.0 {
    for k, i in leapers { numbers[i] = traded[k] }
  }

  numbers
}

fn cost(from: [Point], numbers: [Size], places: [Point]) -> F64 {
  indexes(from.size).sum(i => square(from[i], places[numbers[i]]))
}

// Counts the samples that have moved by more than the distance, within their box.
fn count_moved(before: Form, after: Form, distance: F64) -> Int {
  indexes(256).count(i => {
    share = (before.samples[i].to_f64() - before.low) / (before.high - before.low)
    (after.samples[i].to_f64() - after.low - share * (after.high - after.low)).length() > distance
  })
}

fn indexes(count: Size) -> List<Size> { List.filled_by(count, i => i) }
fn shorter_side(flock: Flock) -> F64 { F64(min(flock.settings.width, flock.settings.height)) }
fn seconds_of(flock: Flock) -> F64 { F64(flock.frame) / F64(flock.settings.frames_per_second) }

// A bird counts as being at its host's last place. One that stays in its cue is its own host.
type Guest { bird: Size, host: Size, from: Point }

fn places_for_new_count(flock: Flock, seats: [Seat], team: [Size], places: [Point]) -> List<Point> {
  staying = seats.map(seat => Size(seat.bird))
  joining = team.filter(i => not staying.has(i))
  positions = joining.map(i => flock.birds[i].position)
  if staying.is_empty() { return plain_share_out(places, positions) }

  phase = F64(staying.size) * (5.0.sqrt() - 1.0) / 2.0 % 1.0
  var all = List<Guest>()
  for i, bird in staying + joining {
    along = (F64(i - staying.size) + phase) * F64(staying.size) / F64(joining.size)
    host = if i < staying.size { i } else { along.to_int() else panic("it's finite") }
    all.push(Guest { bird, host, from: seats[host].place })
  }

  in_turn = all.sorted_by(each => each.host).map(each => each.bird)
  by_order = all.map(each => places[in_turn.find(each.bird) else panic("it has every bird")])
  by_halves = plain_share_out(places, all.map(each => each.from))
  var given = if effort(all, by_halves) < effort(all, by_order) { by_halves } else { by_order }
  for i, each in all {
    if square(each.from, given[i]) < square(each.from, given[each.host]) {
      given.swap(i, each.host)
    }
  }

  given = given[..staying.size] + plain_share_out(given[staying.size..], positions)
  team.map(bird => given[all.find_where(each => each.bird == bird) else panic("it has every bird")])
}

fn effort(all: [Guest], places: [Point]) -> F64 {
  var total = 0.0
  for i, each in all { total += square(each.from, places[i]) }
  total
}

fn square(a: Point, b: Point) -> F64 { (a.to_f64() - b.to_f64()).length_squared() }

pub fn in_order(points: [Point]) -> List<Point> { points.sorted_by(each => (each.x, each.y)) }

pub fn plain_share_out(places: [Point], positions: [Point]) -> List<Point> {
  plain_numbers(places, positions).map(number => places[number])
}

// Returns the index of each position's place.
fn plain_numbers(places: [Point], positions: [Point]) -> List<Size> {
  var seekers = numbered(positions), spots = numbered(places)
  line_up(edit seekers, edit spots)
  var shared = List<Size>.filled(positions.size, 0)
  for i, seeker in seekers { shared[seeker.number] = spots[i].number }
  shared
}

fn numbered(points: [Point]) -> List<Numbered> {
  List.filled_by(points.size, number => Numbered { number, point: points[number] })
}

fn line_up(edit seekers: [Numbered], edit places: [Numbered]) {
  if places.size < 2 { return }

  var low = places[0].point, high = places[0].point
  for place in places { (low, high) = (low.min(place.point), high.max(place.point)) }
  axis = (high - low).dominant_axis()
  seekers.sort_by(seeker => seeker.point.component(axis))
  places.sort_by(place => place.point.component(axis))

  half = places.size / 2
  line_up(edit seekers[..half], edit places[..half])
  line_up(edit seekers[half..], edit places[half..])
}
