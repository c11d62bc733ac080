// Shares out a cue's places when its count has changed, so that the shape keeps its form.
//
// Each newcomer has a host among the birds that stay, and counts as being at the host's last place.
// The hosts are evenly spread, so that opens gaps all over the shape, and no bird has far to move.

import ./geometry { distance_squared, golden_fraction }
import ./orders { is_an_order }
import ./sharing { share_out }
import ./stage { Point }

// Takes the last places of the birds that stay, in the order that the shape gave them, and the
// positions of the newcomers. Returns the index of each one's place, with the newcomers last.
pub fn share_again(places: [Point], last: [Point], newcomers: [Point]) -> List<u32> {
  require places.size == last.size + newcomers.size <= u32.max_value()
  claim result.size == places.size and is_an_order(result)

  if last.is_empty() { return share_out(places, newcomers) }

  hosts = hosts_for(last.size, newcomers.size)
  from = hosts.map(host => last[host])

  // Keeping the order slides birds along a line, where halving would send some across to another
  // stretch of it. But in a fill, or in a shape that has changed too, the order means little.
  (by_order, by_halves) = (ranks_of(hosts), share_out(places, from))
  is_order_better = effort(from, by_order, places) <= effort(from, by_halves, places)
  var numbers = if is_order_better { by_order } else { by_halves }

  // A host keeps the nearest of its own place and its guests'.
  for guest in last.size..places.size {
    invariant numbers.size == places.size and is_an_order(numbers)

    host = hosts[guest]
    (own, other) = (places[numbers[host]], places[numbers[guest]])
    if distance_squared(last[host], other) < distance_squared(last[host], own) {
      numbers.swap(host, guest)
    }
  }

  gaps = numbers.split_off(last.size)
  numbers + share_out(gaps.map(number => places[number]), newcomers).map(i => gaps[i])
}

// Returns each bird's host. One that stays is its own.
fn hosts_for(staying: Size, joining: Size) -> List<Size> {
  require staying > 0, staying + joining <= u32.max_value()
  claim result.size == staying + joining and every host in result { host < staying }

  // This phase spreads the hosts evenly, even if newcomers come one at a time.
  phase = (F64(staying) * golden_fraction).floor_mod(1.0)
  List.filled_by(staying + joining, i => {
    if i < staying { return i }
    ((F64(i - staying) + phase) * F64(staying) / F64(joining)).to_int_clamped(0, staying - 1)
  })
}

// Returns the index that a stable sort would give each host.
fn ranks_of(hosts: [Size]) -> List<u32> {
  require hosts.size <= u32.max_value()
  claim result.size == hosts.size and is_an_order(result)

  var order = List.filled_by(hosts.size, i => u32(i))
  order.sort_by_int(i => hosts[i])

  var ranks = List.filled(hosts.size, u32(0))
  for rank, i in order {
    invariant every done in 0..rank { ranks[order[done]] == done }

    ranks[i] = u32(rank)
  }

  ranks
}

// Squaring makes one long move count for more than several short ones.
pub fn effort(from: [Point], numbers: [u32], places: [Point]) -> F64 {
  proved require numbers.size == from.size and every number in numbers { number < places.size }

  var total = 0.0
  for i, number in numbers { total += distance_squared(from[i], places[number]) }
  total
}
