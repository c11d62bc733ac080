// Why every cue can get its count of birds.

part of casting

spec fn are_counts_of(counts: Map<Int, Size>, cues: [Cue]) -> Bool {
  (every cue in cues { counts.get(cue.number) == cue.count }) and every number: Int {
    not counts.has(number) or any cue in cues { cue.number == number }
  }
}

spec fn cue_if_kept(cue_of: [Int?], bird: Int, counts: Map<Int, Size>) -> Int? {
  require 0 <= bird < cue_of.size

  number = try cue_of[bird]
  if cue_of[..bird].count_of(number) < count_in(counts, number) { number } else { none }
}

proof fn filtering_finds_team(indexes: [u32], cue_of: [Int?], cue: Int?) {
  require indexes.size <= cue_of.size, every i, index in indexes { index == i }
  claim is_team(indexes.filter(bird => cue_of[bird] == cue), cue_of[..indexes.size], cue)
  decreases indexes.size

  if indexes.size > 0 {
    filtering_finds_team(indexes[..indexes.size - 1], cue_of, cue)
  }
}

pub proof fn reordering_team(after: [u32], before: [u32], cue_of: [Int?], cue: Int?) {
  require is_permutation(after, before), is_team(before, cue_of, cue)
  claim is_team(after, cue_of, cue)
}

pub proof fn same_team(a: [u32], b: [u32], cue_of: [Int?], cue: Int?) {
  require is_team(a, cue_of, cue), is_team(b, cue_of, cue)
  claim is_permutation(a, b)

  prove every bird in a + b { a.count_of(bird) == b.count_of(bird) }
}

pub proof fn each_bird_counts(cue_of: [Int?], number: Int) {
  claim every i, cue in cue_of {
    cue != number or cue_of[..i].count_of(number) < cue_of.count_of(number)
  }

  decreases cue_of.size

  if cue_of.size > 0 { each_bird_counts(cue_of[..cue_of.size - 1], number) }
}

proof fn only_listed_cues(cue_of: [Int?], cues: [Cue], counts: Map<Int, Size>) {
  require are_counts_of(counts, cues)
  require every number: Int { cue_of.count_of(number) <= count_in(counts, number) }
  claim are_listed(cue_of, cues)

  prove every cue in cue_of { cue_of.count_of(cue) > 0 }
}

proof fn meeting_counts(cue_of: [Int?], cues: [Cue], counts: Map<Int, Size>) {
  require are_counts_of(counts, cues)
  claim if has_counts(cue_of, counts) { meets(cue_of, cues) }

  if has_counts(cue_of, counts) { only_listed_cues(cue_of, cues, counts) }
}

spec fn birds_on_cue(cue_of: [Int?], cues: [Cue]) -> Int {
  cues.sum(cue => cue_of.count_of(cue.number))
}

proof fn every_bird_is_counted(cue_of: [Int?], cues: [Cue]) {
  require are_listed(cue_of, cues)
  claim cue_of.count_of(none) + birds_on_cue(cue_of, cues) >= cue_of.size
  decreases cue_of.size

  if cue_of.size > 0 { every_bird_is_counted(cue_of[..cue_of.size - 1], cues) }
}

// The counts add up to no more than the flock, and no cue is over its own. So the free birds cover
// any one cue's shortfall.
proof fn enough_are_free(cue_of: [Int?], cues: [Cue], counts: Map<Int, Size>, number: Int) {
  require are_counts_of(counts, cues), can_be_met(cues, cue_of.size)
  require every each: Int { cue_of.count_of(each) <= count_in(counts, each) }
  claim count_in(counts, number) - cue_of.count_of(number) <= cue_of.count_of(none)

  only_listed_cues(cue_of, cues, counts)
  every_bird_is_counted(cue_of, cues)
}
