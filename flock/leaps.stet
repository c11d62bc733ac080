// The ways to share out a cue's places in a step in which some of them leap. Each returns the
// birds' new place numbers, and flock/memories.stet chooses among them.

import ./geometry { distance_squared }
import ./orders { is_an_order, is_distinct }
import ./resharing { effort }
import ./sharing { share_out }
import ./stage { Point, Settings }

// A place that moves further than this share of the backdrop's shorter side in a step has leapt.
const longest_glide = 0.02

pub inline fn is_leap(from: Point, to: Point, settings: Settings) -> Bool {
  most = longest_glide * F64(settings.shorter_side())
  distance_squared(to, from) > most * most
}

// `places` are the new ones. `last` and `numbers` have each bird's last place and its number, and
// `leapers` has the indexes in those of the birds whose places have leapt.
pub type Leaps {
  pub readonly places: [Point],
  last: List<Point>,
  numbers: List<u32>,
  leapers: List<Size>,
}
  claim @places.size == @last.size == @numbers.size and is_an_order(@numbers)
  claim @leapers.size <= @last.size <= u32.max_value() and @leapers.all_distinct(i => i)
  claim every i in @leapers { i < @last.size }

pub fn Leaps.new(
  places: [Point],
  take last: List<Point>,
  take numbers: List<u32>,
  settings: Settings,
) -> Leaps {
  proved require places.size == last.size == numbers.size and is_an_order(numbers)
  proved require places.size <= u32.max_value()
  claim result.places.size == places.size

  var leapers = List<Size>()
  for i, number in numbers {
    invariant every each in leapers { each < i }

    if is_leap(last[i], places[number], settings) { leapers.push(i) }
  }

  Leaps { places, last, numbers, leapers }
}

pub fn Leaps.make_a_new_shape(self) -> Bool { @leapers.size > @places.size / 2 }

pub fn Leaps.shared_out(self) -> List<u32> {
  claim result.size == @places.size and is_an_order(result)

  share_out(@places, @last)
}

// If the shape has only slid, however far, nothing beats the places that the birds have.
pub fn Leaps.shared_out_if_shorter(take self) -> List<u32> {
  claim result.size == old @places.size and is_an_order(result)

  shared = @shared_out()
  is_shorter = effort(@last, shared, @places) < effort(@last, @numbers, @places)
  if is_shorter { shared } else { @numbers }
}

// Shares out the places that leapt among their own birds, if that saves most of the effort, as when
// two parts are drawn in the other order. Otherwise each bird goes with its place, which may well
// leap back.
pub fn Leaps.traded(take self) -> List<u32> {
  claim result.size == old @places.size and is_an_order(result)

  var Leaps { places, last, numbers, leapers } = take self
  spec before = numbers
  (from, own) = (leapers.map(i => last[i]), leapers.map(i => numbers[i]))
  traded = share_out(own.map(number => places[number]), from).map(k => own[k])
  if 4.0 * effort(from, traded, places) < effort(from, own, places) {
    prove is_distinct(traded)
    prove every number in traded {
      any i in leapers { number == before[i] }
    }

    for k, i in leapers {
      invariant every done in 0..k { numbers[leapers[done]] == traded[done] }
      invariant every j in 0..numbers.size {
        numbers[j] == before[j] and not leapers[..k].has(j)
          or any done in 0..k { leapers[done] == j }
      }

      numbers[i] = traded[k]
    }
  }

  numbers
}
