// What a cue remembers of its earlier steps, so that its shape keeps its form while it's unsteady.
//
// Sharing out all of the places again can't be undone: if the shape or the count goes back to what
// it was, many birds don't. Doing that in every step stirs the shape, so it's kept for real
// changes.

import ./flight { Bird }
import ./forms { Form }
import ./orders { is_an_order, is_distinct }
import ./resharing { effort }
import ./shapes { Shape, is_filled }
import ./sharing { share_out }
import ./stage { Point, Settings }

// A place that moves further than this share of the backdrop's shorter side in a step has leapt.
const longest_glide = 0.02

// A fill counts as changing for this long after it last did, which covers a very slow turn.
const seconds_to_rest = 4.0

// A fall of the count can undo a rise for this long, while the newcomers are still on their way.
const seconds_to_undo = 1.0
const most_rises = 16

// A count wavers if it has already turned back this many times in as many seconds. Until then it
// may be a fade that goes up and comes down, which is cleaner if the birds just slide along.
const turns_to_waver = 5

// A bird's index, with its place and that place's number.
pub data Seat { bird: u32, number: u32, place: Point }

// Has each seat under its bird's index.
pub type Seats = Map<u32, Seat>

// A rise of the count, and the seats just before it.
pub data Rise { seconds: F64, seats: List<Seat> }

// `form` is the one that a fill last changed to, as of a step in which some place leapt. `rises`
// has the latest that could be undone, in order, and `turns` the latest times that a fall came soon
// after one. Times are in seconds of the show.
pub data Past {
  form: Form? = none,
  changing_until: F64 = 0.0,
  rises: List<Rise> = [],
  turns: List<F64> = [],
}

pub inline fn is_leap(from: Point, to: Point, settings: Settings) -> Bool {
  most = longest_glide * F64(settings.shorter_side())
  (to.to_f64() - from.to_f64()).length_squared() > most * most
}

// Takes each bird's last place and its number, in a step in which some have leapt. Returns their
// new numbers.
pub fn Past.after_leaps(
  edit self,
  shape: Shape,
  places: [Point],
  last: [Point],
  take numbers: List<u32>,
  seconds: F64,
  settings: Settings,
) -> List<u32> {
  proved require places.size == last.size == numbers.size and is_an_order(numbers)
  proved require places.size <= u32.max_value()
  claim result.size == places.size and is_an_order(result)

  var leapers = List<Size>()
  for i, number in numbers {
    invariant every each in leapers { each < i }

    if is_leap(last[i], places[number], settings) { leapers.push(i) }
  }

  is_new_shape = leapers.size > places.size / 2
  if is_new_shape { self = Past {} }
  if is_filled(shape) { @watch(Form.of(shape), seconds, settings) }

  if is_new_shape {
    // If it has only slid, however far, nothing beats the places that the birds have.
    shared = share_out(places, last)
    is_better = effort(last, shared, places) < effort(last, numbers, places)
    return if is_better { shared } else { numbers }
  }

  // A fill's places run along level rows, so as it turns, they keep leaping across its hollows.
  // Birds that went with them would fill those in.
  if @is_changing(seconds) { return share_out(places, last) }
  trade(leapers, places, last, numbers)
}

fn Past.watch(edit self, take form: Form, seconds: F64, settings: Settings) {
  if @form is some(earlier) {
    if not form.differs_from(earlier, settings) { return }
    @changing_until = seconds + seconds_to_rest
  }

  @form = form
}

pub fn Past.is_changing(self, seconds: F64) -> Bool { seconds < @changing_until }

// Shares out the places that leapt among their own birds, if that saves most of the effort, as when
// two parts are drawn in the other order. Otherwise each bird goes with its place, which may well
// leap back.
fn trade(leapers: [Size], places: [Point], last: [Point], take numbers: List<u32>) -> List<u32> {
  proved require places.size == last.size == numbers.size and is_an_order(numbers)
  proved require leapers.size <= u32.max_value() and leapers.all_distinct(i => i)
  proved require every i in leapers { i < last.size }
  claim result.size == places.size and is_an_order(result)

  (from, own) = (leapers.map(i => last[i]), leapers.map(i => numbers[i]))
  traded = share_out(own.map(number => places[number]), from).map(k => own[k])
  if 4.0 * effort(from, traded, places) < effort(from, own, places) {
    prove is_distinct(traded)
    prove every number in traded {
      any i in leapers { number == (old numbers)[i] }
    }

    for k, i in leapers {
      invariant every done in 0..k { numbers[leapers[done]] == traded[done] }
      invariant every j in 0..numbers.size {
        numbers[j] == (old numbers)[j] and not leapers[..k].has(j)
          or any done in 0..k { leapers[done] == j }
      }

      numbers[i] = traded[k]
    }
  }

  numbers
}

pub fn Past.note_rise(edit self, take rise: Rise) {
  if @rises.size >= most_rises { @rises.remove(0) }
  @rises.push(rise)
}

// Takes the birds that are left after a fall. If the count wavers, it returns their seats from
// before the last rise from this count or a lower one.
pub fn Past.undo_rises(edit self, team: [u32], birds: [Bird], seconds: F64) -> Seats? {
  proved require team.size <= u32.max_value() and every bird in team { bird < birds.size }

  @rises.retain(rise => rise.seats.size <= team.size and seconds - rise.seconds <= seconds_to_undo)
  var rise = try @rises.pop()
  if not @note_turn(seconds) {
    @rises.clear()
    return none
  }

  // The birds that are let go needn't be the ones that came, so newcomers inherit their seats.
  heirs = heirs_to(rise.by_bird(), team, birds)
  rise.hand_down(heirs)
  for edit earlier in @rises { earlier.hand_down(heirs) }

  // A rise that's only partly undone is kept for the next fall.
  seats = rise.by_bird()
  if rise.seats.size < team.size { @rises.push(rise) }
  seats
}

// Returns whether the count wavers.
fn Past.note_turn(edit self, seconds: F64) -> Bool {
  @turns.retain(turn => seconds - turn <= F64(turns_to_waver))
  wavers = @turns.size >= turns_to_waver
  if wavers { @turns.remove(0) }
  @turns.push(seconds)
  wavers
}

fn Rise.by_bird(self) -> Seats {
  claim result.size <= @seats.size

  Map.of(@seats, seat => (seat.bird, seat))
}

fn Rise.hand_down(edit self, heirs: Map<u32, u32>) {
  for edit seat in @seats { seat.bird = heirs.get(seat.bird) else seat.bird }
}

// Gives each seated bird that has left the team an heir, from among those that have no seats.
fn heirs_to(take seats: Seats, team: [u32], birds: [Bird]) -> Map<u32, u32> {
  proved require seats.size <= team.size <= u32.max_value()
  proved require every bird in team { bird < birds.size }

  var unseated = List<u32>()
  for i, bird in team {
    invariant seats.size - unseated.size == (old seats).size - i

    if seats.swap_remove(bird) is none { unseated.push(bird) }
  }

  vacant = seats.values().sorted_by(seat => seat.number)
  heirs = unseated[..vacant.size]
  shared = share_out(vacant.map(seat => seat.place), heirs.map(bird => birds[bird].position))
  Map.of_pairs(List.filled_by(heirs.size, i => (vacant[shared[i]].bird, heirs[i])))
}
