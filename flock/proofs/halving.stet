// Why each cut splits the same items along both axes, so that birds and places pair off.

part of halving

// Whether the items that `own` lists are in order along its axis, and are all listed by `other`.
// `to_own` gives their ranks along that axis.
spec fn is_lined_up(own: [u32], other: [u32], to_own: [u32]) -> Bool {
  is_rising(own, to_own) and every rank in own { other.has(to_own[rank]) }
}

spec fn is_rising(own: [u32], to_own: [u32]) -> Bool {
  (every rank in own { rank < to_own.size }) and every b in 0..own.size {
    every a in 0..b { to_own[own[a]] < to_own[own[b]] }
  }
}

spec fn are_lined_up(own: [u32], other: [u32], to_own: [u32], to_other: [u32]) -> Bool {
  opaque

  own.size == other.size and is_lined_up(own, other, to_own) and is_lined_up(other, own, to_other)
}

spec fn below(ranks: [u32], pivot: u32) -> [u32] { ranks.filter(rank => rank < pivot) }
spec fn not_below(ranks: [u32], pivot: u32) -> [u32] { ranks.filter(rank => rank >= pivot) }

proof fn splitting_keeps_order(own: [u32], to_own: [u32], pivot: u32) {
  require is_rising(own, to_own)
  claim is_rising(below(own, pivot), to_own) and is_rising(not_below(own, pivot), to_own)
  decreases own.size

  if own.size > 0 {
    (earlier, last) = (own[..own.size - 1], own[own.size - 1])
    splitting_keeps_order(earlier, to_own, pivot)
  }
}

proof fn no_more_items(own: [u32], other: [u32], to_own: [u32]) {
  require is_lined_up(own, other, to_own)
  claim own.size <= other.size

  pigeonhole(own.map(rank => to_own.get(rank) else 0), rank => rank, other)
}

proof fn cutting(own: [u32], other: [u32], to_own: [u32], to_other: [u32], middle: Int) {
  require are_inverses(to_own, to_other), are_lined_up(own, other, to_own, to_other)
  require 0 <= middle < own.size, own[middle] < to_own.size

  spec pivot = to_own[own[middle]]
  claim are_lined_up(own[..middle], below(other, pivot), to_own, to_other)
  claim are_lined_up(own[middle..], not_below(other, pivot), to_own, to_other)
  claim below(other, pivot).size == middle
  claim is_permutation(below(other, pivot) + not_below(other, pivot), other)

  (low, high) = (below(other, pivot), not_below(other, pivot))
  splitting_keeps_order(other, to_other, pivot)
  prove is_lined_up(own[..middle], low, to_own) and is_lined_up(own[middle..], high, to_own)

  prove every rank in low { own[..middle].has(to_other[rank]) }
  prove every rank in high { own[middle..].has(to_other[rank]) }
  no_more_items(own[..middle], low, to_own)
  no_more_items(low, own[..middle], to_other)
  no_more_items(own[middle..], high, to_own)
  no_more_items(high, own[middle..], to_other)
}

// Whether a range of the parts has the same items along both axes, each in order.
spec fn Ranks.has_part(self, start: Int, end: Int) -> Bool {
  0 <= start <= end <= @size()
    and are_lined_up(@parts[0][start..end], @parts[1][start..end], @across[1], @across[0])
}

spec fn Ranks.size(self) -> Int { @across[0].size }

// Whether nothing differs from `before`, except within a range of the parts.
spec fn Ranks.only_differs_in(self, before: Ranks, start: Int, end: Int) -> Bool {
  @across[0] == before.across[0]
    and @across[1] == before.across[1]
    and 0 <= start <= end <= @size()
    and @parts[0][..start] == before.parts[0][..start]
    and @parts[0][end..] == before.parts[0][end..]
    and @parts[1][..start] == before.parts[1][..start]
    and @parts[1][end..] == before.parts[1][end..]
}

// Returns the numbers of a range's items, in order along x.
spec fn Ranks.numbers(self, start: Int, end: Int, numbered: Axis) -> [u32] {
  require 0 <= start <= end <= @size()

  numbers_of(@parts[0][start..end], @across[1], numbered)
}

spec fn numbers_of(y_ranks: [u32], to_x: [u32], numbered: Axis) -> [u32] {
  claim result.size == y_ranks.size

  y_ranks.map(rank => if numbered == 0 { to_x.get(rank) else 0 } else { rank })
}

proof fn Ranks.numbers_differ(self, start: Int, end: Int, numbered: Axis) {
  require @has_part(start, end)
  claim is_distinct(@numbers(start, end, numbered))
  claim every number in @numbers(start, end, numbered) { number < @size() }
}

// Whether `after` gives each of these birds one of these places to itself, and is otherwise the
// same as `before`.
spec fn are_matched(after: [u32], before: [u32], birds: [u32], places: [u32]) -> Bool {
  opaque

  after.size == before.size
    and (every bird in birds { bird < after.size and places.has(after[bird]) })
    and (every a in birds {
      every b in birds { a == b or after[a] != after[b] }
    })
    and every bird in 0..after.size {
      after[bird] == before[bird] or any each in birds { each == bird }
    }
}

spec fn splits(whole: [u32], low: [u32], high: [u32]) -> Bool {
  opaque

  (every number in whole { low.has(number) or high.has(number) })
    and (every number in low { whole.has(number) and not high.has(number) })
    and every number in high { whole.has(number) }
}

proof fn Ranks.splitting(self, before: Ranks, start: Int, middle: Int, end: Int, numbered: Axis) {
  require before.has_part(start, end), start <= middle <= end, @only_differs_in(before, start, end)
  require is_permutation(@parts[0][start..end], before.parts[0][start..end])
  claim splits(
    before.numbers(start, end, numbered),
    @numbers(start, middle, numbered),
    @numbers(middle, end, numbered),
  )

  (whole, now) = (before.numbers(start, end, numbered), @numbers(start, end, numbered))
  before.numbers_differ(start, end, numbered)

  orders.same_numbers(now, whole)
  prove @numbers(middle, end, numbered) == now[middle - start..]
}

proof fn matching_halves(
  first: [u32],
  second: [u32],
  third: [u32],
  birds: [u32],
  low_birds: [u32],
  high_birds: [u32],
  places: [u32],
  low_places: [u32],
  high_places: [u32],
) {
  require splits(birds, low_birds, high_birds), splits(places, low_places, high_places)
  require are_matched(second, first, low_birds, low_places)
  require are_matched(third, second, high_birds, high_places)
  claim are_matched(third, first, birds, places)
}

proof fn either_way(own: [u32], other: [u32], to_own: [u32], to_other: [u32]) {
  claim are_lined_up(own, other, to_own, to_other) == are_lined_up(other, own, to_other, to_own)
}

proof fn Ranks.ranks_fit(self, start: Int, end: Int) {
  require @has_part(start, end)
  claim every i in start..end { @parts[0][i] < @size() and @parts[1][i] < @size() }
}

// Work on the first half leaves the second alone.
proof fn Ranks.keeping(self, before: Ranks, start: Int, middle: Int, end: Int, numbered: Axis) {
  require @only_differs_in(before, start, middle), before.has_part(middle, end)
  claim @has_part(middle, end)
    and @numbers(middle, end, numbered) == before.numbers(middle, end, numbered)
}

proof fn matching_pairs(after: [u32], before: [u32], birds: [u32], places: [u32], pairing: [u8]) {
  require after.size == before.size, places.size == birds.size, birds.size <= pairing.size
  require is_distinct(places), every bird in birds { bird < after.size }
  require every i, bird in birds {
    pairing[i] < birds.size and after[bird] == places[pairing[i]]
  }

  require every b in 0..birds.size {
    every a in 0..b { pairing[a] != pairing[b] }
  }

  require every bird in 0..after.size {
    after[bird] == before[bird] or any each in birds { each == bird }
  }

  claim are_matched(after, before, birds, places)
}
