// Keeps each bird with its own part of its cue's shape, as that moves or gives way to another.
//
// `places` has the place of each bird in the flock, and `numbers` its index among its cue's places.
// Both are zero for a free bird, and are empty if every bird is free.

import ./casting { Cast }
import ./cues { Cue }
import ./flight { Bird }
import ./resharing { share_again }
import ./sharing { share_out }
import ./stage { Point, Settings }

// A place that moves further than this share of the backdrop's shorter side in a step has jumped.
const longest_glide = 0.02

// Shares out the places of each cue whose count has changed since the last cast.
pub fn change_cast(
  cues: [Cue],
  last: Cast,
  cast: Cast,
  birds: [Bird],
  settings: Settings,
  edit places: List<Point>,
  edit numbers: List<u32>,
) {
  if cues.all(cue => cue.count == 0) {
    (places, numbers) = ([], [])
    return
  }

  places.grow_to(birds.size, Point.zero())
  numbers.grow_to(birds.size, 0)
  for bird in cast.team(none) { (places[bird], numbers[bird]) = (Point.zero(), 0) }

  for cue in cues {
    if cue.count == last.team(cue.number).size { continue }

    (cued, team) = (cue.places(settings), cast.team(cue.number))
    staying = team.filter(bird => last.cue_of[bird] == cue.number).sorted_by(bird => numbers[bird])
    joining = team.filter(bird => last.cue_of[bird] != cue.number)
    shared = share_again(
      cued,
      staying.map(bird => places[bird]),
      joining.map(bird => birds[bird].position),
    )
    for i, bird in staying + joining {
      (places[bird], numbers[bird]) = (cued[shared[i]], shared[i])
    }
  }
}

// Moves each place along with its shape.
//
// Where the birds are only matters as they join a cue. After that, a flutter or a detour would
// reorder them in every frame, and some would be sent back and forth across the shape for good.
pub fn follow(
  cues: [Cue],
  cast: Cast,
  settings: Settings,
  edit places: [Point],
  edit numbers: [u32],
) {
  for cue in cues {
    (cued, team) = (cue.places(settings), cast.team(cue.number))
    if any_jumps(cued, team, places, numbers, settings) {
      shared = share_out(cued, team.map(bird => places[bird]))
      for i, bird in team { numbers[bird] = shared[i] }
    }

    for bird in team { places[bird] = cued[numbers[bird]] }
  }
}

fn any_jumps(
  cued: [Point],
  team: [u32],
  places: [Point],
  numbers: [u32],
  settings: Settings,
) -> Bool {
  most = longest_glide * F64(settings.shorter_side())
  team.any(bird => {
    (cued[numbers[bird]].to_f64() - places[bird].to_f64()).length_squared() > most * most
  })
}
