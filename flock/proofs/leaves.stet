// Why each cut of a leaf splits the same items along both axes.

part of halving

spec fn bits_of(mask: u64) -> [Int] { range_list(0, 64).filter(k => has_bit(mask, k)) }

spec fn ones(mask: u64) -> Int {
  opaque

  claim 0 <= result <= 64

  range_list(0, 64).count(k => has_bit(mask, k))
}

proof fn listing_bits(mask: u64) {
  claim bits_of(mask).size == ones(mask) and bits_of(mask).all_distinct(k => k)
  claim every k in bits_of(mask) { has_bit(mask, k) }
  claim every k in 0..64 { not has_bit(mask, k) or bits_of(mask).has(k) }

  filter_is(range_list(0, 64), k => has_bit(mask, k))
}

proof fn no_ones(mask: u64) { claim (ones(mask) == 0) == (mask == 0) }

proof fn one_fewer(mask: u64) {
  require mask != 0
  claim ones(masks.clear_first_set_bit(mask)) == ones(mask) - 1

  rest = masks.clear_first_set_bit(mask)
  count_differs_at(
    range_list(0, 64),
    masks.first_set_bit(mask),
    k => has_bit(mask, k),
    k => has_bit(rest, k),
  )
}

proof fn only_one(mask: u64) {
  require ones(mask) == 1
  claim 0 <= mask.trailing_zeros() < 64
  claim every k in 0..64 { has_bit(mask, k) == (k == mask.trailing_zeros()) }

  no_ones(mask)
  one_fewer(mask)
  no_ones(masks.clear_first_set_bit(mask))
}

proof fn first_ones(mask: u64, size: Int) {
  require 0 <= size <= 64, every k in 0..64 { has_bit(mask, k) == (k < size) }
  claim ones(mask) == size

  prove every n in 0..65 {
    range_list(0, n).count(k => has_bit(mask, k)) == min(n, size)
  }
}

// Whether `other` has the same items as `own`, at their ranks along the other axis.
spec fn is_image(own: u64, other: u64, to_own: [u32]) -> Bool {
  every k in 0..64 {
    has_bit(other, k) == (k < to_own.size and has_bit(own, to_own[k]))
  }
}

spec fn are_images(own: u64, other: u64, to_own: [u32], to_other: [u32]) -> Bool {
  is_image(own, other, to_own) and is_image(other, own, to_other)
}

proof fn no_more_ones(own: u64, other: u64, to_own: [u32], to_other: [u32]) {
  require are_inverses(to_own, to_other), is_image(own, other, to_own)
  claim ones(other) <= ones(own)

  listing_bits(own)
  listing_bits(other)
  ranks = bits_of(other).map(k => Int(to_own.get(k) else 0))

  pigeonhole(ranks, rank => rank, bits_of(own))
}

// Whether `before[rank]` has the items that come before each rank along one axis.
spec fn is_before(before: [u64], to_own: [u32]) -> Bool {
  to_own.size < before.size
    and every rank in 0..to_own.size + 1 { is_front(before[rank], rank, to_own) }
}

spec fn is_front(mask: u64, rank: Int, to_own: [u32]) -> Bool {
  every k in 0..64 { has_bit(mask, k) == (k < to_own.size and to_own[k] < rank) }
}

spec fn Orders.is_filled(self, size: Int) -> Bool {
  opaque

  @to_x.size == size
    and size <= leaf_size
    and are_inverses(@to_x, @to_y)
    and is_before(@before[0], @to_x)
    and is_before(@before[1], @to_y)
}

// Whether the group has this many items, which are the same along both axes.
spec fn Orders.has_group(self, group: Group, size: Int) -> Bool {
  opaque

  are_images(group[0], group[1], @to_x, @to_y) and ones(group[0]) == size and ones(group[1]) == size
}

spec fn are_halves(whole: u64, low: u64, high: u64) -> Bool {
  every k in 0..64 {
    Int(has_bit(whole, k)) == Int(has_bit(low, k)) + Int(has_bit(high, k))
  }
}

// `rest` has all but the first few of `own`, and `front` has the items before those.
proof fn cutting_bits(
  own: u64,
  other: u64,
  rest: u64,
  front: u64,
  pivot: Int,
  to_own: [u32],
  to_other: [u32],
) {
  require are_inverses(to_own, to_other),
    to_own.size <= 64,
    are_images(own, other, to_own, to_other)
  require every k in 0..64 { has_bit(rest, k) == (has_bit(own, k) and k >= pivot) }
  require is_front(front, pivot, to_own)

  spec low = own & ~rest
  spec other_low = other & front
  claim are_images(low, other_low, to_own, to_other)
  claim are_images(own ^ low, other ^ other_low, to_own, to_other)
  claim are_halves(own, low, own ^ low) and are_halves(other, other_low, other ^ other_low)
  claim ones(low) == ones(own) - ones(rest) and ones(other_low) == ones(low)
  claim ones(own ^ low) == ones(rest) and ones(other ^ other_low) == ones(rest)

  prove own ^ low == rest

  no_more_ones(other_low, low, to_other, to_own)
}

// This is `are_matched` for a leaf.
spec fn are_paired(after: [u8], before: [u8], birds: u64, places: u64) -> Bool {
  opaque

  after.size == 64
    and before.size == 64
    and (every k in 0..64 {
      if has_bit(birds, k) { has_bit(places, after[k]) } else { after[k] == before[k] }
    })
    and every b in 0..64 {
      every a in 0..b {
        not has_bit(birds, a) or not has_bit(birds, b) or after[a] != after[b]
      }
    }
}

proof fn pairing_halves(
  first: [u8],
  second: [u8],
  third: [u8],
  birds: u64,
  low_birds: u64,
  high_birds: u64,
  places: u64,
  low_places: u64,
  high_places: u64,
) {
  require are_halves(birds, low_birds, high_birds), are_halves(places, low_places, high_places)
  require are_paired(second, first, low_birds, low_places)
  require are_paired(third, second, high_birds, high_places)
  claim are_paired(third, first, birds, places)
}

proof fn ranking_again(
  own: [u32],
  other: [u32],
  to_own: [u32],
  to_other: [u32],
  leaf_ranks: [u32],
  order: [u32],
) {
  require are_inverses(to_own, to_other), are_lined_up(own, other, to_own, to_other)
  require leaf_ranks.size >= to_own.size, order == own.map(rank => leaf_ranks.get(rank) else 0)
  require every i, rank in other { rank < to_other.size and leaf_ranks[to_other[rank]] == i }
  claim is_an_order(order)
}

spec fn inverse_of(order: [u32]) -> [u32] {
  range_list(0, order.size).map(i => u32.of(order.find_where(number => number == i) else 0) else 0)
}

proof fn inverting(order: [u32]) {
  require is_an_order(order), order.size <= leaf_size
  claim are_inverses(inverse_of(order), order)

  orders.has_every_index(order)
}

proof fn growing_front(mask: u64, rank: Int, to_own: [u32], to_other: [u32]) {
  require are_inverses(to_own, to_other),
    0 <= rank < to_own.size <= 64,
    is_front(mask, rank, to_own)
  claim to_other[rank] < 64 and is_front(mask | (u64(1) << to_other[rank]), rank + 1, to_own)
}

proof fn Orders.has_everything(self, all: u64, size: Int) {
  require @is_filled(size), every k in 0..64 { has_bit(all, k) == (k < size) }
  claim @has_group([all, all], size) and @is_filled(@to_x.size)

  first_ones(all, size)
}
