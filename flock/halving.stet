// Cuts birds and places in half until they're matched one to one, given their orders along both
// axes. A cut keeps both orders, so nothing has to be sorted again.

part proofs/halving, proofs/leaves

import masks
import ./orders { are_inverses, is_an_order, is_distinct }
import ./stage { Point }

// A part this small is a leaf. It's held as a bit for each item, so cutting it moves nothing.
const leaf_size = 64

pub type Axis = Int where 0 <= it < 2

// Birds or places. An item's rank along an axis is its index in the order along that axis, and
// `across[axis][rank]` is its rank along the other one. `parts[axis]` starts as a copy of that, and
// each cut gathers the items of each half, still in order along the axis.
type Ranks { across: [List<u32>; 2], parts: [List<u32>; 2] }
  claim are_inverses(@across[0], @across[1])
  claim @parts[0].size == @across[0].size and @parts[1].size == @across[0].size

// Within a leaf, items are ranked from 0 again. `before[axis][rank]` has the items that come before
// that rank along the axis, as bits at their ranks along the other one. `to_x` gives an item's rank
// along x from its rank along y, and `to_y` is the reverse.
type Orders {
  before: [[u64; leaf_size + 1]; 2] = [[0; leaf_size + 1]; 2],
  to_x: ProofOnly<List<u32>> = proof_only([]),
  to_y: ProofOnly<List<u32>> = proof_only([]),
}

// Some of a leaf's items, as bits at their ranks along each axis.
type Group = [u64; 2]

type Leaf {
  birds: Orders = Orders {},
  places: Orders = Orders {},
  spots: [[F32; leaf_size]; 2] = [[0.0; leaf_size]; 2],  // The places' coordinates, by rank.
}

// For each of a leaf's birds, its place. Both are ranks along x.
type Pairing = [u8; leaf_size]

type Halving { birds: Ranks, places: Ranks, spare: List<u32>, leaf: Leaf, matches: List<u32> }
  claim @places.size() == @birds.size() and @matches.size == @birds.size()
  claim @spare.size > @birds.size()

// The birds and the places are each numbered in order along one axis, and the two lists have those
// numbers in order along the other, which is `axis`. Returns the number of each bird's place.
pub fn match_up(
  take birds: List<u32>,
  take places: List<u32>,
  axis: Axis,
  spots: [Point],
) -> List<u32> {
  require birds.size == spots.size, places.size == spots.size, 0 < spots.size <= u32.max_value()
  proved require is_an_order(birds) and is_an_order(places)

  // Each place goes to exactly one bird.
  claim result.size == spots.size and is_an_order(result)

  var halving = Halving {
    birds: Ranks(birds, axis),
    places: Ranks(places, axis),
    spare: List.filled(spots.size + 1, 0),
    leaf: Leaf {},
    matches: List.filled(spots.size, 0),
  }

  spec bird_numbers = halving.birds.numbers(0, spots.size, 1 - axis)
  proof halving.places.numbers_differ(0, spots.size, 1 - axis)
  proof orders.has_every_index(bird_numbers)
  halving.cut(0, spots.size, 1 - axis, spots)
  halving.matches
}

fn Ranks.new(take order: List<u32>, axis: Axis) -> Ranks {
  require order.size <= u32.max_value()
  proved require is_an_order(order)
  claim result.size() == old order.size and result.has_part(0, old order.size)

  var inverse = List.filled(order.size, u32(0))
  for rank, number in order {
    invariant every done in 0..rank { inverse[order[done]] == done }

    inverse[number] = u32(rank)
  }

  proof orders.has_every_index(order)
  across = if axis == 0 { [order, inverse] } else { [inverse, order] }
  Ranks { across, parts: across }
}

// Returns the number of the item that's at this index of the parts along the axis.
inline fn Ranks.number(self, axis: Axis, index: Int, numbered: Axis) -> u32 {
  proved require 0 <= index < @size() and @parts[axis][index] < @size()
  claim result < @size()

  other_rank = @parts[axis][index]
  if axis == numbered { @across[1 - axis][other_rank] } else { other_rank }
}

fn Halving.cut(edit self, start: Size, end: Size, numbered: Axis, spots: [Point]) {
  require start < end
  proved require @birds.has_part(start, end) and @places.has_part(start, end)
  proved require spots.size == @places.size()
  claim @birds.only_differs_in(old @birds, start, end)
  claim @places.only_differs_in(old @places, start, end)
  claim are_matched(
    @matches,
    old @matches,
    (old @birds).numbers(start, end, numbered),
    (old @places).numbers(start, end, numbered),
  )
  decreases end - start

  if end - start <= leaf_size {
    @match_leaf(start, end, numbered, spots)
    return
  }

  (axis, middle) = (@places.longer_side(start, end, numbered, spots), start + (end - start) / 2)
  @birds.cut(axis, start, middle, end, edit @spare)
  @places.cut(axis, start, middle, end, edit @spare)
  spec halved = self
  proof @birds.splitting(old @birds, start, middle, end, numbered)
  proof @places.splitting(old @places, start, middle, end, numbered)
  @cut(start, middle, numbered, spots)
  spec second = @matches
  proof @birds.keeping(halved.birds, start, middle, end, numbered)
  proof @places.keeping(halved.places, start, middle, end, numbered)
  @cut(middle, end, numbered, spots)
  proof matching_halves(
    old @matches,
    second,
    @matches,
    (old @birds).numbers(start, end, numbered),
    halved.birds.numbers(start, middle, numbered),
    halved.birds.numbers(middle, end, numbered),
    (old @places).numbers(start, end, numbered),
    halved.places.numbers(start, middle, numbered),
    halved.places.numbers(middle, end, numbered),
  )
}

inline fn Ranks.longer_side(self, start: Size, end: Size, numbered: Axis, spots: [Point]) -> Axis {
  proved require start < end and @has_part(start, end) and spots.size == @size()

  Point {
    x: spots[@number(0, end - 1, numbered)].x - spots[@number(0, start, numbered)].x,
    y: spots[@number(1, end - 1, numbered)].y - spots[@number(1, start, numbered)].y,
  }.dominant_axis()
}

fn Ranks.cut(edit self, axis: Axis, start: Size, middle: Size, end: Size, edit spare: [u32]) {
  proved require start <= middle < end and @has_part(start, end) and spare.size > @size()
  claim @has_part(start, middle) and @has_part(middle, end)
  claim @only_differs_in(old self, start, end)
  claim is_permutation(@parts[0][start..end], (old @parts)[0][start..end])

  spec own = @parts[axis][start..end]
  spec other = @parts[1 - axis][start..end]
  proof either_way(@parts[0][start..end], @parts[1][start..end], @across[1], @across[0])
  proof cutting(own, other, @across[1 - axis], @across[axis], middle - start)
  pivot = @across[1 - axis][@parts[axis][middle]]
  split(edit @parts[1 - axis][start..end], pivot, edit spare)
  prove @parts[1 - axis][start..middle] == below(other, pivot)
    and @parts[1 - axis][middle..end] == not_below(other, pivot)
}

// Moves the ranks that are below the pivot to the front, and keeps the order otherwise.
inline fn split(edit ranks: [u32], pivot: u32, edit spare: [u32]) {
  require spare.size >= ranks.size
  claim ranks == below(old ranks, pivot) + not_below(old ranks, pivot)

  var low = 0
  for i in 0..ranks.size {
    invariant 0 <= low <= i and ranks[i..] == (old ranks)[i..]
    invariant ranks[..low] == below((old ranks)[..i], pivot)
    invariant spare[..i - low] == not_below((old ranks)[..i], pivot)

    rank = ranks[i]
    ranks[low] = rank
    spare[i - low] = rank
    low += Int(rank < pivot)
  }

  ranks[low..].copy_from(spare[..ranks.size - low])
}

fn Halving.match_leaf(edit self, start: Size, end: Size, numbered: Axis, spots: [Point]) {
  require start < end <= start + leaf_size
  proved require @birds.has_part(start, end) and @places.has_part(start, end)
  proved require spots.size == @places.size()
  claim identical(@birds, old @birds) and identical(@places, old @places)
  claim are_matched(
    @matches,
    old @matches,
    @birds.numbers(start, end, numbered),
    @places.numbers(start, end, numbered),
  )

  size = end - start
  proof @birds.ranks_fit(start, end)
  proof @places.ranks_fit(start, end)
  @birds.fill(start, end, edit @leaf.birds, edit @spare)
  @places.fill(start, end, edit @leaf.places, edit @spare)
  for axis in 0..2 {
    for i in 0..size {
      @leaf.spots[axis][i] = spots[@places.number(axis, start + i, numbered)].component(axis)
    }
  }

  pairing = @leaf.pair_off(size)
  spec birds = @birds.numbers(start, end, numbered)
  spec places = @places.numbers(start, end, numbered)
  proof @birds.numbers_differ(start, end, numbered)
  proof @places.numbers_differ(start, end, numbered)
  for i in 0..size {
    (bird, place) =
      (@birds.number(0, start + i, numbered), @places.number(0, start + pairing[i], numbered))
    prove bird == birds[i] and place == places[pairing[i]]
    @matches[bird] = place
  }

  proof matching_pairs(@matches, old @matches, birds, places, pairing)
}

fn Ranks.fill(self, start: Size, end: Size, edit leaf: Orders, edit leaf_ranks: [u32]) {
  require start <= end <= start + leaf_size
  proved require @has_part(start, end) and leaf_ranks.size > @size()
  claim leaf.is_filled(end - start)

  (y_ranks, x_ranks) = (@parts[0][start..end], @parts[1][start..end])
  prove is_rising(x_ranks, @across[0]) and is_rising(y_ranks, @across[1])
  for i, x_rank in x_ranks {
    invariant every done in 0..i { leaf_ranks[@across[0][x_ranks[done]]] == done }

    leaf_ranks[@across[0][x_rank]] = u32(i)
  }

  spec to_y = y_ranks.map(rank => leaf_ranks.get(rank) else 0)
  spec to_x = inverse_of(to_y)
  proof ranking_again(y_ranks, x_ranks, @across[1], @across[0], leaf_ranks, to_y)
  proof inverting(to_y)
  (leaf.to_x, leaf.to_y) = (proof_only(to_x), proof_only(to_y))

  var bits: u64 = 0
  (leaf.before[0][0], leaf.before[1][0]) = (0, 0)
  for i, y_rank in y_ranks {
    invariant is_front(bits, i, to_x) and leaf.before[1][0] == 0
    invariant every rank in 0..i + 1 { is_front(leaf.before[0][rank], rank, to_x) }
    invariant every done in 0..i { leaf.before[1][to_y[done] + 1] == u64(1) << done }

    proof growing_front(bits, i, to_x, to_y)
    bits |= u64(1) << leaf_ranks[y_rank]
    leaf.before[0][i + 1] = bits
    leaf.before[1][leaf_ranks[y_rank] + 1] = u64(1) << i
  }

  prove every rank in 0..end - start {
    to_y[to_x[rank]] == rank and leaf.before[1][rank + 1] == u64(1) << to_x[rank]
  }

  for i in 0..end - start {
    invariant is_before(leaf.before[0], to_x)
    invariant every rank in 0..i + 1 { is_front(leaf.before[1][rank], rank, to_y) }
    invariant every rank in i..end - start { leaf.before[1][rank + 1] == u64(1) << to_x[rank] }

    proof growing_front(leaf.before[1][i], i, to_y, to_x)
    leaf.before[1][i + 1] |= leaf.before[1][i]
  }
}

inline fn Leaf.pair_off(self, size: Int) -> Pairing {
  require 1 <= size <= leaf_size
  proved require @birds.is_filled(size) and @places.is_filled(size)
  claim every i in 0..size { result[i] < size }
  claim every b in 0..size {
    every a in 0..b { result[a] != result[b] }
  }

  all = @birds.before[0][size]

  proof @birds.has_everything(all, size)
  var pairing: Pairing = [0; leaf_size]
  @cut([all, all], [all, all], size, edit pairing)
  pairing
}

fn Leaf.cut(self, birds: Group, places: Group, size: Int, edit pairing: Pairing) {
  require 1 <= size <= leaf_size
  proved require @birds.is_filled(@birds.to_x.size) and @places.is_filled(@places.to_x.size)
  proved require @birds.has_group(birds, size) and @places.has_group(places, size)
  claim are_paired(pairing, old pairing, birds[0], places[0])
  decreases size

  if size == 1 {
    proof only_one(birds[0])
    proof only_one(places[0])
    pairing[birds[0].trailing_zeros()] = u8(places[0].trailing_zeros())
    return
  }

  axis = Point { x: @extent(places, 0), y: @extent(places, 1) }.dominant_axis()
  low_birds = @birds.first_of(birds, size / 2, axis)
  low_places = @places.first_of(places, size / 2, axis)
  (high_birds, high_places) = (without(birds, low_birds), without(places, low_places))
  prove ones(birds[0]) == size and ones(places[0]) == size
  @cut(low_birds, low_places, size / 2, edit pairing)
  spec second = pairing
  @cut(high_birds, high_places, size - size / 2, edit pairing)
  proof pairing_halves(
    old pairing,
    second,
    pairing,
    birds[0],
    low_birds[0],
    high_birds[0],
    places[0],
    low_places[0],
    high_places[0],
  )
}

inline fn Leaf.extent(self, places: Group, axis: Axis) -> F32 {
  proved require places[axis] != 0

  @spots[axis][places[axis].bit_width() - 1] - @spots[axis][places[axis].trailing_zeros()]
}

// Returns the group's first few items along the axis.
inline fn Orders.first_of(self, group: Group, count: Size, axis: Axis) -> Group {
  proved require @is_filled(@to_x.size)
    and @has_group(group, ones(group[0]))
    and count < ones(group[0])
  claim @has_group(result, count) and @has_group(without(group, result), ones(group[0]) - count)
  claim are_halves(group[0], result[0], without(group, result)[0])

  rest = without_first(if axis == 0 { group[0] } else { group[1] }, count)
  pivot = rest.trailing_zeros()
  across = @before[axis][pivot]
  proof if axis == 0 {
    cutting_bits(group[0], group[1], rest, across, pivot, @to_x, @to_y)
  } else {
    cutting_bits(group[1], group[0], rest, across, pivot, @to_y, @to_x)
  }

  (x, y) = if axis == 0 { (~rest, across) } else { (across, ~rest) }
  [group[0] & x, group[1] & y]
}

inline fn without_first(mask: u64, count: Size) -> u64 {
  proved require count < ones(mask)
  claim ones(result) == ones(mask) - count and has_bit(mask, result.trailing_zeros())
  claim every k in 0..64 {
    has_bit(result, k) == (has_bit(mask, k) and k >= result.trailing_zeros())
  }

  var rest = mask
  spec var from = 0
  for done in 0..count {
    invariant ones(rest) == ones(mask) - done
    invariant every k in 0..64 { has_bit(rest, k) == (has_bit(mask, k) and k >= from) }

    proof no_ones(rest)
    proof one_fewer(rest)
    spec from = masks.first_set_bit(rest) + 1
    rest = masks.clear_first_set_bit(rest)
  }

  rest
}

inline fn without(group: Group, part: Group) -> Group { [group[0] ^ part[0], group[1] ^ part[1]] }
