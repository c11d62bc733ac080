// From numbered birds to one bird for each place.

part of following

pub proof fn each_place_has_one(team: [u32], cued: [Point], places: [Point], numbers: [u32]) {
  require is_distinct(team), team.size == cued.size
  require is_numbered(team, numbers), is_placed(team, cued, places, numbers)
  claim is_permutation(team.map(bird => places[bird]), cued)

  orders.reordering(team.map(bird => places[bird]), cued, team.map(bird => numbers[bird]))
}

pub proof fn one_cue_has_all(cast: Cast, cued: [Point], places: [Point], numbers: [u32]) {
  require cast.cue_of.count_of(0) == cast.cue_of.size == cued.size
  require are_numbered(cast, numbers), is_placed(cast.team(0), cued, places, numbers)
  claim places.size == cued.size and is_permutation(places, cued)
  claim every i, number in numbers { identical(places[i], cued[number]) }

  team = cast.team(0)
  orders.has_every_index(team)
  prove is_numbered(team, numbers)
  prove is_an_order(numbers)
  orders.reordering(places, cued, numbers)
}
