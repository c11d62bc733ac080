// Decides which birds are in which cue.

part proofs/casting

import sorted
import vectors { Vec2 }
import ./cues { Cue, can_be_met }
import ./flight { Bird }
import ./memories { Memories }
import ./orders { is_distinct }
import ./stage { Point, Settings }

// A team is the birds of one cue, or the free birds, whose cue is none. No team is empty.
pub type Cast {
  pub readonly cue_of: List<Int?>,  // The number of each bird's cue.
  pub readonly teams: Map<Int?, List<u32>>,
  counts: Map<Int, Size>,
}
  claim @cue_of.size <= u32.max_value()
  claim every cue, team in @teams { is_team(team, @cue_of, cue) }
  claim every cue in @cue_of { @teams.has(cue) }
  claim has_counts(@cue_of, @counts)

spec fn count_in(counts: Map<Int, Size>, number: Int) -> Int { counts.get(number) else 0 }

spec fn has_counts(cue_of: [Int?], counts: Map<Int, Size>) -> Bool {
  every number: Int { cue_of.count_of(number) == count_in(counts, number) }
}

// Whether the list has the index of each of the cue's birds once, and nothing else.
pub spec fn is_team(team: [u32], cue_of: [Int?], cue: Int?) -> Bool {
  team.size == cue_of.count_of(cue)
    and is_distinct(team)
    and (every bird in team { bird < cue_of.size and cue_of[bird] == cue })
    and every i in 0..cue_of.size {
      cue_of[i] != cue or any bird in team { bird == i }
    }
}

// Whether each cue has exactly its count of birds, and every other bird is free.
pub spec fn meets(cue_of: [Int?], cues: [Cue]) -> Bool {
  (every cue in cues { cue_of.count_of(cue.number) == cue.count }) and are_listed(cue_of, cues)
}

// Whether every bird is free or is in one of these cues.
spec fn are_listed(cue_of: [Int?], cues: [Cue]) -> Bool {
  every number in cue_of {
    number is none or any cue in cues { number == cue.number }
  }
}

// Whether each cue still has the birds that it had, from the lowest index up to its count.
pub spec fn keeps_birds(after: [Int?], before: [Int?], cues: [Cue]) -> Bool {
  after.size == before.size and every cue in cues {
    every i in 0..before.size {
      if before[i] == cue.number and before[..i].count_of(cue.number) < cue.count {
        after[i] == cue.number
      } else {
        true
      }
    }
  }
}

// Every bird starts out free.
pub fn Cast.new(flock_size: Size) -> Cast {
  require flock_size <= u32.max_value()
  claim result.cue_of.size == flock_size and every cue in result.cue_of { cue is none }

  Cast.of(List.filled(flock_size, none), Map())
}

fn Cast.of(take cue_of: List<Int?>, take counts: Map<Int, Size>) -> Cast {
  proved require cue_of.size <= u32.max_value() and has_counts(cue_of, counts)
  claim result.cue_of == old cue_of

  indexes = List.filled_by(cue_of.size, i => u32(i))
  teams = indexes.group_by(bird => cue_of[bird])
  prove every cue, team in teams { is_team(team, cue_of, cue) } by {
    filtering_finds_team(indexes, cue_of, cue)
  }

  Cast { cue_of, teams, counts }
}

// Returns the birds' indexes, in order.
pub fn Cast.team(self, cue: Int?) -> [u32] {
  claim is_team(result, @cue_of, cue)

  if @teams.get(cue) is some(team) { team } else { [] }
}

// Whether these are the cues that it was made for, apart from their shapes.
pub fn Cast.suits(self, cues: [Cue]) -> Bool {
  proved require cues.all_distinct(cue => cue.number)
  claim if result { meets(@cue_of, cues) }

  counts = counts_of(cues)
  proof meeting_counts(@cue_of, cues, counts)
  @counts == counts
}

fn counts_of(cues: [Cue]) -> Map<Int, Size> {
  proved require cues.all_distinct(cue => cue.number)
  claim are_counts_of(result, cues)

  Map.of(cues, cue => (cue.number, cue.count))
}

// Returns the cast for a step with these cues.
pub fn Cast.next(self, cues: [Cue], memories: Memories, birds: [Bird], settings: Settings) -> Cast {
  proved require birds.size == @cue_of.size and can_be_met(cues, birds.size)
  claim meets(result.cue_of, cues) and keeps_birds(result.cue_of, @cue_of, cues)

  var cue_of = copy @cue_of
  counts = counts_of(cues)
  wanted = let_go(edit cue_of, counts)
  spec kept = cue_of

  in_turn = cues.sorted_by(cue => cue.number)
  proof permutation_distinct(in_turn, cues, cue => cue.number)
  prove are_counts_of(counts, in_turn)
  for turn, cue in in_turn {
    invariant cue_of.size == birds.size
    invariant every i, number in kept { number is none or cue_of[i] == number }
    invariant every number: Int { cue_of.count_of(number) <= count_in(counts, number) }
    invariant every i in 0..turn { cue_of.count_of(in_turn[i].number) == in_turn[i].count }
    invariant every i in turn..in_turn.size {
      cue_of.count_of(in_turn[i].number) == kept.count_of(in_turn[i].number)
    }

    if wanted[cue.number] > 0 {
      proof enough_are_free(cue_of, cues, counts, cue.number)
      middle = middle_of(memories.places(cue, settings))
      take_nearest(edit cue_of, cue.number, wanted[cue.number], middle, birds)
    }
  }

  prove has_counts(cue_of, counts)
  proof meeting_counts(cue_of, cues, counts)
  Cast.of(cue_of, counts)
}

// Each cue keeps its lowest indexes, up to its count. Returns how many more birds each one wants.
fn let_go(edit cue_of: [Int?], counts: Map<Int, Size>) -> Map<Int, Size> {
  claim every number: Int {
    result.has(number) == counts.has(number)
      and cue_of.count_of(number) + count_in(result, number) == count_in(counts, number)
  }

  claim every i in 0..cue_of.size { cue_of[i] == cue_if_kept(old cue_of, i, counts) }

  var wanted = copy counts
  for bird in 0..cue_of.size {
    invariant every number: Int { wanted.has(number) == counts.has(number) }
    invariant every number: Int {
      cue_of[..bird].count_of(number) + count_in(wanted, number) == count_in(counts, number)
    }

    invariant every number: Int {
      count_in(wanted, number)
        == max(count_in(counts, number) - (old cue_of)[..bird].count_of(number), 0)
    }

    invariant every i in 0..bird { cue_of[i] == cue_if_kept(old cue_of, i, counts) }
    invariant every i in bird..cue_of.size { cue_of[i] == (old cue_of)[i] }

    number = cue_of[bird] else continue
    if wanted.get(number) is some(left) and left > 0 {
      wanted[number] = left - 1
    } else {
      cue_of[bird] = none
    }
  }

  wanted
}

// Gives a cue that many of the free birds. A tie goes to the lower index.
fn take_nearest(edit cue_of: [Int?], number: Int, count: Size, middle: Vec2<F64>, birds: [Bird]) {
  proved require 0 < count <= cue_of.count_of(none) and birds.size == cue_of.size
  claim every i, cue in old cue_of { cue is none or cue_of[i] == cue }
  claim every each: Int {
    cue_of.count_of(each) == (old cue_of).count_of(each) + if each == number { count } else { 0 }
  }

  var free = List<(F64, Size)>()
  for i, cue in cue_of {
    invariant free.size == cue_of[..i].count_of(none) and free.all_distinct(item => item.1)
    invariant every item in free { item.1 < i and cue_of[item.1] is none }

    if cue is none {
      free.push(((birds[i].position.to_f64() - middle).length_squared(), i))
    }
  }

  sorted.select_nth(edit free, count - 1, (a, b) => a < b)
  for done in 0..count {
    invariant every k in done..free.size { free[k].1 < cue_of.size and cue_of[free[k].1] is none }

    cue_of[free[done].1] = number
  }
}

// Returns the middle of the box around the places. It's an F64, so rounding doesn't break a tie.
fn middle_of(places: [Point]) -> Vec2<F64> {
  require not places.is_empty()

  var low = places[0], high = places[0]
  for place in places { (low, high) = (low.min(place), high.max(place)) }
  (low.to_f64() + high.to_f64()) * 0.5
}
