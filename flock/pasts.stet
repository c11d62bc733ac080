// What a cue remembers of its earlier steps, so that its shape keeps its form while it's unsteady.
//
// Sharing out all of the places again can't be undone: if the shape goes back to what it was, many
// birds don't. Doing that in every step stirs the shape, so it's kept for real changes.

import ./forms { Form }
import ./orders { is_an_order }
import ./resharing { effort }
import ./shapes { Shape, is_filled }
import ./sharing { share_out }
import ./stage { Point, Settings }

// A place that moves further than this share of the backdrop's shorter side in a step has leapt.
const longest_glide = 0.02

// A fill counts as changing for this long after it last did, which covers a very slow turn.
const seconds_to_rest = 4.0

// `form` is the one that a fill last changed to, as of a step in which some place leapt. Times are
// in seconds of the show.
pub data Past { form: Form? = none, changing_until: F64 = 0.0 }

pub inline fn is_leap(from: Point, to: Point, settings: Settings) -> Bool {
  most = longest_glide * F64(settings.shorter_side())
  (to.to_f64() - from.to_f64()).length_squared() > most * most
}

// Takes each bird's last place and its number, in a step in which some have leapt. Returns their
// new numbers.
pub fn Past.after_leaps(
  edit self,
  shape: Shape,
  places: [Point],
  last: [Point],
  take numbers: List<u32>,
  seconds: F64,
  settings: Settings,
) -> List<u32> {
  proved require places.size == last.size == numbers.size and is_an_order(numbers)
  proved require places.size <= u32.max_value()
  claim result.size == places.size and is_an_order(result)

  var leapers = List<Size>()
  for i, number in numbers {
    if is_leap(last[i], places[number], settings) { leapers.push(i) }
  }

  is_new_shape = leapers.size > places.size / 2
  if is_new_shape { self = Past {} }
  if is_filled(shape) { @watch(Form.of(shape), seconds, settings) }

  // A fill's places run along level rows, so as it turns, they keep leaping across its hollows.
  // Birds that went with them would fill those in.
  if is_new_shape or @is_changing(seconds) { return share_out(places, last) }
  trade(leapers, places, last, numbers)
}

fn Past.watch(edit self, take form: Form, seconds: F64, settings: Settings) {
  if @form is some(earlier) {
    if not form.differs_from(earlier, settings) { return }
    @changing_until = seconds + seconds_to_rest
  }

  @form = form
}

fn Past.is_changing(self, seconds: F64) -> Bool { seconds < @changing_until }

// Shares out the places that leapt among their own birds, if that saves most of the effort, as when
// two parts are drawn in the other order. Otherwise each bird goes with its place, which may well
// leap back.
fn trade(leapers: [Size], places: [Point], last: [Point], take numbers: List<u32>) -> List<u32> {
  proved require places.size == last.size == numbers.size and is_an_order(numbers)
  proved require leapers.size <= u32.max_value() and leapers.all_distinct(i => i)
  proved require every i in leapers { i < last.size }
  claim result.size == places.size and is_an_order(result)

  (from, own) = (leapers.map(i => last[i]), leapers.map(i => numbers[i]))
  traded = share_out(own.map(number => places[number]), from).map(k => own[k])
  if 4.0 * effort(from, traded, places) < effort(from, own, places) {
    for k, i in leapers { numbers[i] = traded[k] }
  }

  numbers
}
