// Cuts birds and places in half until they're matched one to one, given their orders along both
// axes. A cut keeps both orders, so nothing has to be sorted again.

import masks
import ./stage { Point }

// A part this small is a leaf. It's held as a bit for each item, so cutting it moves nothing.
const leaf_size = 64

type Axis = Int where 0 <= it < 2

// Birds or places. An item's rank along an axis is its index in the order along that axis, and
// `across[axis][rank]` is its rank along the other one. `parts[axis]` starts as a copy of that, and
// each cut gathers the items of each half, still in order along the axis.
type Ranks { across: [List<u32>; 2], parts: [List<u32>; 2] }

// Within a leaf, items are ranked from 0 again. `before[axis][rank]` has the items that come before
// that rank along the axis, as bits at their ranks along the other one.
type Before = [[u64; leaf_size + 1]; 2]

// Some of a leaf's items, as bits at their ranks along each axis.
type Group = [u64; 2]

type Leaf {
  birds: Before = [[0; leaf_size + 1]; 2],
  places: Before = [[0; leaf_size + 1]; 2],
  spots: [[F32; leaf_size]; 2] = [[0.0; leaf_size]; 2],  // The places' coordinates, by rank.
  matches: [u8; leaf_size] = [0; leaf_size],             // Each bird's place, by ranks along x.
}

type Halving { birds: Ranks, places: Ranks, spare: List<u32>, leaf: Leaf, matches: List<u32> }

// The birds and the places are each numbered in order along one axis, and the two lists have those
// numbers in order along the other, which is `axis`. Returns the number of each bird's place.
pub fn match_up(
  take birds: List<u32>,
  take places: List<u32>,
  axis: Axis,
  spots: [Point],
) -> List<u32> {
  require birds.size == spots.size, places.size == spots.size

  var halving = Halving {
    birds: Ranks(birds, axis),
    places: Ranks(places, axis),
    spare: List.filled(spots.size + 1, 0),
    leaf: Leaf {},
    matches: List.filled(spots.size, 0),
  }

  halving.cut(0, spots.size, 1 - axis, spots)
  halving.matches
}

fn Ranks.new(take order: List<u32>, axis: Axis) -> Ranks {
  var inverse = List.filled(order.size, u32(0))
  for rank, number in order { inverse[number] = u32(rank) }
  across = if axis == 0 { [order, inverse] } else { [inverse, order] }
  Ranks { across, parts: across }
}

// Returns the number of the item that's at this index of the parts along the axis.
inline fn Ranks.number(self, axis: Axis, index: Int, numbered: Axis) -> u32 {
  other_rank = @parts[axis][index]
  if axis == numbered { @across[1 - axis][other_rank] } else { other_rank }
}

fn Halving.cut(edit self, start: Int, end: Int, numbered: Axis, spots: [Point]) {
  decreases end - start

  if end - start <= leaf_size {
    @match_leaf(start, end, numbered, spots)
    return
  }

  extent = Point {
    x: spots[@places.number(0, end - 1, numbered)].x - spots[@places.number(0, start, numbered)].x,
    y: spots[@places.number(1, end - 1, numbered)].y - spots[@places.number(1, start, numbered)].y,
  }

  (axis, middle) = (extent.dominant_axis(), start + (end - start) / 2)
  @birds.cut(axis, start, middle, end, edit @spare)
  @places.cut(axis, start, middle, end, edit @spare)
  @cut(start, middle, numbered, spots)
  @cut(middle, end, numbered, spots)
}

fn Ranks.cut(edit self, axis: Axis, start: Int, middle: Int, end: Int, edit spare: [u32]) {
  pivot = @across[1 - axis][@parts[axis][middle]]
  edit ranks = @parts[1 - axis][start..end]
  var low = 0
  for i in 0..ranks.size {
    rank = ranks[i]
    ranks[low] = rank
    spare[i - low] = rank
    low += Int(rank < pivot)
  }

  ranks[low..].copy_from(spare[..end - start - low])
}

fn Halving.match_leaf(edit self, start: Int, end: Int, numbered: Axis, spots: [Point]) {
  size = end - start
  @birds.fill(start, end, edit @leaf.birds, edit @spare)
  @places.fill(start, end, edit @leaf.places, edit @spare)
  for axis in 0..2 {
    for i in 0..size {
      @leaf.spots[axis][i] = spots[@places.number(axis, start + i, numbered)].component(axis)
    }
  }

  all = @leaf.birds[0][size]
  @leaf.cut([all, all], [all, all], size)
  for i in 0..size {
    place = @places.number(0, start + @leaf.matches[i], numbered)
    @matches[@birds.number(0, start + i, numbered)] = place
  }
}

fn Ranks.fill(self, start: Int, end: Int, edit before: Before, edit leaf_ranks: [u32]) {
  for i, x_rank in @parts[1][start..end] { leaf_ranks[@across[0][x_rank]] = u32(i) }

  var bits: u64 = 0
  for i, y_rank in @parts[0][start..end] {
    bits |= u64(1) << leaf_ranks[y_rank]
    before[0][i + 1] = bits
    before[1][leaf_ranks[y_rank] + 1] = u64(1) << i
  }

  for i in 0..end - start { before[1][i + 1] |= before[1][i] }
}

fn Leaf.cut(edit self, birds: Group, places: Group, size: Int) {
  require size >= 1
  decreases size

  if size == 1 {
    @matches[birds[0].trailing_zeros()] = u8(places[0].trailing_zeros())
    return
  }

  axis = Point { x: @extent(places, 0), y: @extent(places, 1) }.dominant_axis()
  low_birds = first_of(birds, size / 2, axis, @birds)
  low_places = first_of(places, size / 2, axis, @places)
  @cut(low_birds, low_places, size / 2)
  @cut(without(birds, low_birds), without(places, low_places), size - size / 2)
}

inline fn Leaf.extent(self, places: Group, axis: Axis) -> F32 {
  @spots[axis][places[axis].bit_width() - 1] - @spots[axis][places[axis].trailing_zeros()]
}

// Returns the group's first few items along the axis.
inline fn first_of(group: Group, count: Int, axis: Axis, before: Before) -> Group {
  var rest = if axis == 0 { group[0] } else { group[1] }
  for _ in 0..count { rest = masks.clear_first_set_bit(rest) }
  across = before[axis][rest.trailing_zeros()]
  (x, y) = if axis == 0 { (~rest, across) } else { (across, ~rest) }
  [group[0] & x, group[1] & y]
}

inline fn without(group: Group, part: Group) -> Group { [group[0] ^ part[0], group[1] ^ part[1]] }
