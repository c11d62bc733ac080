// Keeps each bird with its own part of its cue's shape, as that moves or gives way to another.
//
// `places` has the place of each bird in the flock, and `numbers` its index among its cue's places.
// Both are zero for a free bird, and are empty if every bird is free.

part proofs/following

import ./casting { Cast, meets }
import ./cues { Cue }
import ./flight { Bird }
import ./leaps { Leaps, is_leap }
import ./memories { Memories, Memory }
import ./orders { is_an_order, is_distinct, only_differ_for }
import ./resharing { share_again }
import ./stage { Point, Settings }
import ./wavering { Rise, Seat, Seats }

// Whether no two of the team have the same place number, and none is past their count. That leaves
// exactly one bird for each place.
pub spec fn is_numbered(team: [u32], numbers: [u32]) -> Bool {
  (every bird in team { bird < numbers.size and numbers[bird] < team.size }) and every a in team {
    every b in team { a == b or numbers[a] != numbers[b] }
  }
}

// Whether that holds for every cue, and the list is empty exactly when every bird is free.
pub spec fn are_numbered(cast: Cast, numbers: [u32]) -> Bool {
  numbers.size == (if cast.cue_of.all(cue => cue is none) { 0 } else { cast.cue_of.size })
    and every number: Int { is_numbered(cast.team(number), numbers) }
}

// Whether each of the team has the `cued` place that its number gives.
pub spec fn is_placed(team: [u32], cued: [Point], places: [Point], numbers: [u32]) -> Bool {
  numbers.size == places.size and every bird in team {
    bird < places.size
      and numbers[bird] < cued.size
      and identical(places[bird], cued[numbers[bird]])
  }
}

// Follows the shape of each cue that will have birds, but another number of them, with those that
// it has so far. The new count then meets a still shape, so a tremble isn't taken for part of that
// change.
pub fn catch_up(
  cues: [Cue],
  last: Cast,
  seconds: F64,
  settings: Settings,
  edit memories: Memories,
  edit places: [Point],
  edit numbers: [u32],
) {
  proved require places.size == numbers.size and are_numbered(last, numbers)
  claim are_numbered(last, numbers)

  for cue in cues {
    invariant every number: Int { is_numbered(last.team(number), numbers) }

    team = last.team(cue.number)
    if cue.count > 0 and team.size != cue.count {
      cued = Cue { ..cue, count: team.size }.places(settings)
      follow_shape(cue, cued, team, seconds, settings, edit memories, edit places, edit numbers)
    }
  }
}

// Shares out the places of each cue whose birds have changed since the last cast.
pub fn change_cast(
  cues: [Cue],
  last: Cast,
  cast: Cast,
  birds: [Bird],
  seconds: F64,
  settings: Settings,
  edit memories: Memories,
  edit places: List<Point>,
  edit numbers: List<u32>,
) {
  proved require cast.cue_of.size == birds.size and last.cue_of.size == birds.size
  proved require meets(cast.cue_of, cues) and cues.all_distinct(cue => cue.number)
  proved require places.size == numbers.size and are_numbered(last, numbers)
  claim places.size == numbers.size and are_numbered(cast, numbers)

  if cast.cue_of.all(cue => cue is none) {
    (places, numbers) = ([], [])
    return
  }

  places.grow_to(birds.size, Point.zero())
  numbers.grow_to(birds.size, 0)
  spec before = numbers
  prove every number: Int { is_numbered(last.team(number), before) }
  for bird in cast.team(none) {
    invariant places.size == birds.size and numbers.size == birds.size
    invariant every i in 0..birds.size { cast.cue_of[i] is none or numbers[i] == before[i] }

    (places[bird], numbers[bird]) = (Point.zero(), 0)
  }

  for at, cue in cues {
    invariant places.size == birds.size and numbers.size == birds.size
    invariant every k in 0..at { is_numbered(cast.team(cues[k].number), numbers) }
    invariant every k in at..cues.size {
      every bird in cast.team(cues[k].number) { numbers[bird] == before[bird] }
    }

    team = cast.team(cue.number)
    if not team.is_empty() and team != last.team(cue.number) {
      edit memory = memories.of(cue.number)
      regather(cue, team, last, birds, seconds, settings, edit memory, edit places, edit numbers)
    }
  }
}

// Shares out one cue's places again, among the birds that stay and any newcomers.
fn regather(
  cue: Cue,
  team: [u32],
  last: Cast,
  birds: [Bird],
  seconds: F64,
  settings: Settings,
  edit memory: Memory,
  edit places: [Point],
  edit numbers: [u32],
) {
  proved require places.size == birds.size and numbers.size == birds.size
  proved require last.cue_of.size == birds.size and team.size == cue.count <= u32.max_value()
  proved require is_distinct(team) and every bird in team { bird < birds.size }
  claim is_numbered(team, numbers) and only_differ_for(team, numbers, old numbers)

  has_risen = team.size > last.team(cue.number).size
  earlier = if has_risen { none } else { memory.wavering.undo_rises(team, birds, seconds) }
  if earlier is some(seats) { put_in_seats(team, seats, edit places, edit numbers) }

  var staying = List<u32>(), joining = List<u32>()
  for i, bird in team {
    invariant is_permutation(staying + joining, team[..i])

    is_seated = earlier?.has(bird) else (last.cue_of[bird] == cue.number)
    if is_seated { staying.push(bird) } else { joining.push(bird) }
  }

  staying.sort_by_int(bird => numbers[bird])
  prove is_permutation(staying + joining, team)

  // Earlier seats have gone along with the shape, unless it's a fill that has been changing.
  from = if earlier is not none and not memory.reshaping.is_under_way(seconds) {
    Cue { ..cue, count: staying.size }.places(settings)
  } else {
    staying.map(bird => places[bird])
  }

  if has_risen and not staying.is_empty() {
    seats = staying.map(bird => Seat { bird, number: numbers[bird], place: places[bird] })
    memory.wavering.note_rise(Rise { seconds, seats })
  }

  cued = cue.places(settings)
  shared = share_again(cued, from, joining.map(bird => birds[bird].position))
  renumber(staying + joining, shared, edit numbers)
  put_in_places(team, cued, numbers, edit places)
}

fn put_in_seats(team: [u32], seats: Seats, edit places: [Point], edit numbers: [u32]) {
  proved require places.size == numbers.size and every bird in team { bird < numbers.size }
  claim only_differ_for(team, numbers, old numbers)

  for bird in team {
    if seats.get(bird) is some(seat) { (numbers[bird], places[bird]) = (seat.number, seat.place) }
  }
}

// Moves each place along with its shape.
//
// Where the birds are only matters as they join a cue. After that, a flutter or a detour would
// reorder them in every frame, and some would be sent back and forth across the shape for good.
pub fn follow(
  cues: [Cue],
  cast: Cast,
  seconds: F64,
  settings: Settings,
  edit memories: Memories,
  edit places: [Point],
  edit numbers: [u32],
) {
  proved require meets(cast.cue_of, cues) and cues.all_distinct(cue => cue.number)
  proved require places.size == numbers.size and are_numbered(cast, numbers)
  claim are_numbered(cast, numbers)
  claim every cue in cues {
    is_placed(cast.team(cue.number), cue.places(settings), places, numbers)
  }

  for at, cue in cues {
    invariant every number: Int { is_numbered(cast.team(number), numbers) }
    invariant every k in 0..at {
      is_placed(cast.team(cues[k].number), cues[k].places(settings), places, numbers)
    }

    (cued, team) = (cue.places(settings), cast.team(cue.number))
    follow_shape(cue, cued, team, seconds, settings, edit memories, edit places, edit numbers)
  }
}

fn follow_shape(
  cue: Cue,
  cued: [Point],
  team: [u32],
  seconds: F64,
  settings: Settings,
  edit memories: Memories,
  edit places: [Point],
  edit numbers: [u32],
) {
  proved require places.size == numbers.size and cued.size == team.size <= u32.max_value()
  proved require is_distinct(team) and is_numbered(team, numbers)
  claim is_numbered(team, numbers) and is_placed(team, cued, places, numbers)
  claim only_differ_for(team, numbers, old numbers) and only_differ_for(team, places, old places)

  if team.any(bird => is_leap(places[bird], cued[numbers[bird]], settings)) {
    (last, own) = (team.map(bird => places[bird]), team.map(bird => numbers[bird]))
    leaps = Leaps(cued, last, own, settings)
    shared = memories.of(cue.number).after_leaps(cue.shape, leaps, seconds, settings)
    renumber(team, shared, edit numbers)
  }

  put_in_places(team, cued, numbers, edit places)
}

fn renumber(team: [u32], shared: [u32], edit numbers: [u32]) {
  proved require shared.size == team.size and is_an_order(shared)
  proved require is_distinct(team) and every bird in team { bird < numbers.size }
  claim is_numbered(team, numbers) and only_differ_for(team, numbers, old numbers)

  for i, bird in team { numbers[bird] = shared[i] }
}

fn put_in_places(team: [u32], cued: [Point], numbers: [u32], edit places: [Point]) {
  proved require places.size == numbers.size and cued.size == team.size
  proved require is_numbered(team, numbers)
  claim is_placed(team, cued, places, numbers) and only_differ_for(team, places, old places)

  for bird in team { places[bird] = cued[numbers[bird]] }
}
