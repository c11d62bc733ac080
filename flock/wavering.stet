// Tells a count that wavers from one that fades, and lets its falls undo its rises.

import ./flight { Bird }
import ./sharing { share_out }
import ./stage { Point }

// A fall of the count can undo a rise for this long, while the newcomers are still on their way.
const seconds_to_undo = 1.0
const most_rises = 16

// A count wavers if it has already turned back this many times lately. Until then it may be a fade
// that goes up and comes down, which is cleaner if the birds just slide along.
const turns_to_waver = 5
const seconds_to_forget_turn = 5.0

// A bird's index, with its place and that place's number.
pub data Seat { bird: u32, number: u32, place: Point }

// Has each seat under its bird's index.
pub type Seats = Map<u32, Seat>

// A rise of the count, and the seats just before it.
pub data Rise { seconds: F64, seats: List<Seat> }

// `rises` has the latest that could be undone, in order, and `turns` the latest times that a fall
// came soon after one. Times are in seconds of the show.
pub data Wavering { rises: List<Rise> = [], turns: List<F64> = [] }

pub fn Wavering.note_rise(edit self, take rise: Rise) {
  if @rises.size >= most_rises { @rises.remove(0) }
  @rises.push(rise)
}

// Takes the birds that are left after a fall. If the count wavers, it returns their seats from
// before the last rise from this count or a lower one.
pub fn Wavering.undo_rises(edit self, team: [u32], birds: [Bird], seconds: F64) -> Seats? {
  proved require team.size <= u32.max_value() and every bird in team { bird < birds.size }

  @rises.retain(rise => rise.seats.size <= team.size and seconds - rise.seconds <= seconds_to_undo)
  var rise = try @rises.pop()
  if not @note_turn(seconds) {
    @rises.clear()
    return none
  }

  // The birds that are let go needn't be the ones that came, so newcomers inherit their seats.
  heirs = heirs_to(rise.by_bird(), team, birds)
  rise.hand_down(heirs)
  for edit earlier in @rises { earlier.hand_down(heirs) }

  // A rise that's only partly undone is kept for the next fall.
  seats = rise.by_bird()
  if rise.seats.size < team.size { @rises.push(rise) }
  seats
}

// Returns whether the count wavers.
fn Wavering.note_turn(edit self, seconds: F64) -> Bool {
  @turns.retain(turn => seconds - turn <= seconds_to_forget_turn)
  wavers = @turns.size >= turns_to_waver
  if wavers { @turns.remove(0) }
  @turns.push(seconds)
  wavers
}

fn Rise.by_bird(self) -> Seats {
  claim result.size <= @seats.size

  Map.of(@seats, seat => (seat.bird, seat))
}

fn Rise.hand_down(edit self, heirs: Map<u32, u32>) {
  for edit seat in @seats { seat.bird = heirs.get(seat.bird) else seat.bird }
}

// Gives each seated bird that has left the team an heir, from among those that have no seats.
fn heirs_to(take seats: Seats, team: [u32], birds: [Bird]) -> Map<u32, u32> {
  proved require seats.size <= team.size <= u32.max_value()
  proved require every bird in team { bird < birds.size }

  var unseated = List<u32>()
  for i, bird in team {
    invariant seats.size - unseated.size == (old seats).size - i

    if seats.swap_remove(bird) is none { unseated.push(bird) }
  }

  vacant = seats.values().sorted_by(seat => seat.number)
  heirs = unseated[..vacant.size]
  shared = share_out(vacant.map(seat => seat.place), heirs.map(bird => birds[bird].position))
  Map.of_pairs(List.filled_by(heirs.size, i => (vacant[shared[i]].bird, heirs[i])))
}
