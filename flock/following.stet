// Keeps each bird with its own part of its cue's shape, as that moves or gives way to another.

part proofs/following

import ./casting { Cast, meets }
import ./cues { Cue }
import ./flight { Bird }
import ./leaps { Leaps, is_leap }
import ./memories { Memories }
import ./orders { is_an_order, is_distinct, only_differ_for }
import ./resharing { share_again }
import ./stage { Point, Settings }
import ./wavering { Rise, Seat, Seats }

// The part of a flock that decides its places, lent out for the step at this second of the show.
//
// `places` has the place of each bird in the flock, and `numbers` its index among its cue's places.
// Both are zero for a free bird, and are empty if every bird is free.
pub data Seating {
  places: List<Point>,
  numbers: List<u32>,
  memories: Memories,
  seconds: F64,
  settings: Settings,
}

// A cue's birds as its count changes. Those that are `staying` are in the order of their place
// numbers, and `from` has the place that each of them leaves.
data Lineup { staying: List<u32>, from: List<Point>, joining: List<u32> }
  where from.size == staying.size

// Whether no two of the team have the same place number, and none is past their count. That leaves
// exactly one bird for each place.
pub spec fn is_numbered(team: [u32], numbers: [u32]) -> Bool {
  (every bird in team { bird < numbers.size and numbers[bird] < team.size }) and every a in team {
    every b in team { a == b or numbers[a] != numbers[b] }
  }
}

// Whether that holds for every cue, and the list is empty exactly when every bird is free.
pub spec fn are_numbered(cast: Cast, numbers: [u32]) -> Bool {
  numbers.size == (if cast.cue_of.all(cue => cue is none) { 0 } else { cast.cue_of.size })
    and every number: Int { is_numbered(cast.team(number), numbers) }
}

// Whether each of the team has the `cued` place that its number gives.
pub spec fn is_placed(team: [u32], cued: [Point], places: [Point], numbers: [u32]) -> Bool {
  numbers.size == places.size and every bird in team {
    bird < places.size
      and numbers[bird] < cued.size
      and identical(places[bird], cued[numbers[bird]])
  }
}

fn Seating.places_of(self, cue: Cue) -> List<Point> {
  claim result.size == cue.count

  @memories.places(cue, @settings)
}

// Follows the shape of each cue that will have birds, but another number of them, with those that
// it has so far. The new count then meets a still shape, so a tremble isn't taken for part of that
// change.
pub fn Seating.catch_up(edit self, cues: [Cue], last: Cast) {
  proved require @places.size == @numbers.size and are_numbered(last, @numbers)
  claim @places.size == @numbers.size and are_numbered(last, @numbers)
  claim @memories.have_measures_of(old @memories)

  for cue in cues {
    invariant @places.size == @numbers.size == (old @numbers).size
    invariant @memories.have_measures_of(old @memories)
    invariant every number: Int { is_numbered(last.team(number), @numbers) }

    team = last.team(cue.number)
    if cue.count > 0 and team.size != cue.count {
      @follow_shape(Cue { ..cue, count: team.size }, team)
    }
  }
}

// Shares out the places of each cue whose birds have changed since the last cast.
pub fn Seating.change_cast(edit self, cues: [Cue], last: Cast, cast: Cast, birds: [Bird]) {
  proved require cast.cue_of.size == birds.size and last.cue_of.size == birds.size
  proved require meets(cast.cue_of, cues) and cues.all_distinct(cue => cue.number)
  proved require @places.size == @numbers.size and are_numbered(last, @numbers)
  claim @places.size == @numbers.size and are_numbered(cast, @numbers)
  claim @memories.have_measures_of(old @memories)

  if cast.cue_of.all(cue => cue is none) {
    (@places, @numbers) = ([], [])
    return
  }

  @places.grow_to(birds.size, Point.zero())
  @numbers.grow_to(birds.size, 0)
  spec before = @numbers
  prove every number: Int { is_numbered(last.team(number), before) }
  for bird in cast.team(none) {
    invariant @places.size == birds.size and @numbers.size == birds.size
    invariant every i in 0..birds.size { cast.cue_of[i] is none or @numbers[i] == before[i] }

    (@places[bird], @numbers[bird]) = (Point.zero(), 0)
  }

  for at, cue in cues {
    invariant @places.size == birds.size and @numbers.size == birds.size
    invariant @memories.have_measures_of(old @memories)
    invariant every k in 0..at { is_numbered(cast.team(cues[k].number), @numbers) }
    invariant every k in at..cues.size {
      every bird in cast.team(cues[k].number) { @numbers[bird] == before[bird] }
    }

    team = cast.team(cue.number)
    if not team.is_empty() and team != last.team(cue.number) { @regather(cue, team, last, birds) }
  }
}

// Shares out one cue's places again, among the birds that stay and any newcomers.
fn Seating.regather(edit self, cue: Cue, team: [u32], last: Cast, birds: [Bird]) {
  proved require @has_room_for(team) and @numbers.size == birds.size == last.cue_of.size
  proved require is_distinct(team) and team.size == cue.count
  claim is_numbered(team, @numbers) and only_differ_for(team, @numbers, old @numbers)
  claim @places.size == @numbers.size and @memories.have_measures_of(old @memories)

  lineup = if team.size > last.team(cue.number).size {
    @line_up_for_rise(cue, team, last)
  } else {
    @line_up_for_fall(cue, team, birds)
  }

  cued = @places_of(cue)
  shared = share_again(cued, lineup.from, lineup.joining.map(bird => birds[bird].position))
  @renumber(lineup.staying + lineup.joining, shared)
  @put_in_places(team, cued)
}

spec fn Seating.has_room_for(self, team: [u32]) -> Bool {
  @places.size == @numbers.size
    and team.size <= u32.max_value()
    and every bird in team { bird < @numbers.size }
}

// The cue's birds all stay, and their seats are noted in case a fall undoes this rise.
fn Seating.line_up_for_rise(edit self, cue: Cue, team: [u32], last: Cast) -> Lineup {
  proved require @has_room_for(team) and @numbers.size == last.cue_of.size
  claim is_permutation(result.staying + result.joining, team)

  lineup = @line_up(team, bird => last.cue_of[bird] == cue.number)
  seats = lineup.staying.map(bird => Seat { bird, number: @numbers[bird], place: @places[bird] })
  if not seats.is_empty() {
    @memories.of(cue.number).wavering.note_rise(Rise { seconds: @seconds, seats })
  }

  lineup
}

// The birds that are left stay where they are, unless the count wavers. Then they go back to their
// seats from before a rise, and any that had none join afresh.
fn Seating.line_up_for_fall(edit self, cue: Cue, team: [u32], birds: [Bird]) -> Lineup {
  proved require @has_room_for(team) and @numbers.size == birds.size
  claim is_permutation(result.staying + result.joining, team)
  claim @places.size == @numbers.size and only_differ_for(team, @numbers, old @numbers)

  edit memory = @memories.of(cue.number)
  is_reshaping = memory.reshaping.is_under_way(@seconds)
  seats = memory.wavering.undo_rises(team, birds, @seconds) else return @line_up(team, _ => true)
  @put_in_seats(team, seats)
  lineup = @line_up(team, bird => seats.has(bird))

  // Those seats have gone along with the shape, unless it's a fill that has been changing.
  if is_reshaping { return lineup }
  Lineup { ..lineup, from: @places_of(Cue { ..cue, count: lineup.staying.size }) }
}

inline fn Seating.line_up(self, team: [u32], is_staying: fn(u32) -> Bool) -> Lineup {
  proved require @has_room_for(team)
  claim is_permutation(result.staying + result.joining, team)

  var staying = List<u32>(), joining = List<u32>()
  for i, bird in team {
    invariant is_permutation(staying + joining, team[..i])

    if is_staying(bird) { staying.push(bird) } else { joining.push(bird) }
  }

  staying.sort_by_int(bird => @numbers[bird])
  Lineup { from: staying.map(bird => @places[bird]), staying, joining }
}

fn Seating.put_in_seats(edit self, team: [u32], seats: Seats) {
  proved require @has_room_for(team)
  claim @places.size == @numbers.size and only_differ_for(team, @numbers, old @numbers)

  for bird in team {
    if seats.get(bird) is some(seat) { (@numbers[bird], @places[bird]) = (seat.number, seat.place) }
  }
}

// Moves each place along with its shape.
//
// Where the birds are only matters as they join a cue. After that, a flutter or a detour would
// reorder them in every frame, and some would be sent back and forth across the shape for good.
pub fn Seating.follow(edit self, cues: [Cue], cast: Cast) {
  proved require meets(cast.cue_of, cues) and cues.all_distinct(cue => cue.number)
  proved require @places.size == @numbers.size and are_numbered(cast, @numbers)
  claim @places.size == @numbers.size and are_numbered(cast, @numbers)
  claim every cue in cues {
    is_placed(cast.team(cue.number), (old self).places_of(cue), @places, @numbers)
  }

  for at, cue in cues {
    invariant @places.size == @numbers.size == (old @numbers).size
    invariant @memories.have_measures_of(old @memories)
    invariant every number: Int { is_numbered(cast.team(number), @numbers) }
    invariant every k in 0..at {
      is_placed(cast.team(cues[k].number), (old self).places_of(cues[k]), @places, @numbers)
    }

    @follow_shape(cue, cast.team(cue.number))
  }
}

fn Seating.follow_shape(edit self, cue: Cue, team: [u32]) {
  proved require @places.size == @numbers.size and cue.count == team.size <= u32.max_value()
  proved require is_distinct(team) and is_numbered(team, @numbers)
  claim is_numbered(team, @numbers)
    and is_placed(team, (old self).places_of(cue), @places, @numbers)
  claim only_differ_for(team, @numbers, old @numbers)
  claim only_differ_for(team, @places, old @places) and @memories.have_measures_of(old @memories)

  cued = @places_of(cue)
  if team.any(bird => is_leap(@places[bird], cued[@numbers[bird]], @settings)) {
    (last, own) = (team.map(bird => @places[bird]), team.map(bird => @numbers[bird]))
    leaps = Leaps(cued, last, own, @settings)
    @renumber(team, @memories.of(cue.number).after_leaps(cue.shape, leaps, @seconds, @settings))
  }

  @put_in_places(team, cued)
}

fn Seating.renumber(edit self, team: [u32], shared: [u32]) {
  proved require shared.size == team.size and is_an_order(shared)
  proved require is_distinct(team) and every bird in team { bird < @numbers.size }
  claim is_numbered(team, @numbers) and only_differ_for(team, @numbers, old @numbers)

  for i, bird in team { @numbers[bird] = shared[i] }
}

fn Seating.put_in_places(edit self, team: [u32], cued: [Point]) {
  proved require @places.size == @numbers.size and cued.size == team.size
  proved require is_numbered(team, @numbers)
  claim is_placed(team, cued, @places, @numbers) and only_differ_for(team, @places, old @places)

  for bird in team { @places[bird] = cued[@numbers[bird]] }
}
