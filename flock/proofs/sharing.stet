// Why sorting and halving the pairs loses no bird and no place.

part of sharing

spec fn birds_of(pairs: [Pair]) -> [u32] { pairs.map(pair => pair.bird) }
spec fn places_of(pairs: [Pair]) -> [u32] { pairs.map(pair => pair.place) }

// Whether both lists have the same birds and the same places, however they're paired.
spec fn is_reshuffled(after: [Pair], before: [Pair]) -> Bool {
  after.size == before.size
    and is_permutation(birds_of(after), birds_of(before))
    and is_permutation(places_of(after), places_of(before))
}

proof fn reshuffling_halves(after: [Pair], sorted: [Pair], before: [Pair], half: Int) {
  require 0 <= half <= sorted.size == after.size, is_reshuffled(sorted, before)
  require is_reshuffled(after[..half], sorted[..half]), is_reshuffled(after[half..], sorted[half..])
  claim is_reshuffled(after, before)

  prove birds_of(after) == birds_of(after[..half]) + birds_of(after[half..])
  prove birds_of(sorted) == birds_of(sorted[..half]) + birds_of(sorted[half..])
  prove places_of(sorted) == places_of(sorted[..half]) + places_of(sorted[half..])
}
