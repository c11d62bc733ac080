// Flies each team in a sky of its own, so that a bird's flockmates are only those in its team.

import ./casting { Cast }
import ./flight { Bird }
import ./moving { Scene, Sky }
import ./stage { Point, Settings }

pub type Skies { all: List<Sky> }

pub fn Skies.new(cast: Cast, birds: [Bird], settings: Settings) -> Skies {
  Skies { all: cast.teams.map((cue, team) => Sky(cue, birds, team, settings)) }
}

// Birds that stay together keep their sky, even under another cue. A new one would have them in
// another order, so their sums would round differently, and a long flight would take another path.
pub fn Skies.regroup(edit self, last: Cast, cast: Cast, birds: [Bird], settings: Settings) {
  var by_team = Map<List<u32>, Sky>()
  for sky in replace(edit @all, []) { by_team[copy last.team(sky.cue)] = sky }

  for cue, team in cast.teams {
    var sky = by_team.swap_remove(team) else Sky(cue, birds, team, settings)
    sky.cue = cue
    @all.push(sky)
  }
}

// This is the first half of a step.
pub fn Skies.sense(edit self, settings: Settings) {
  @all.parallel_each((_, edit sky) => sky.sense(settings))
}

// This is the second half, which also updates `birds`.
pub fn Skies.move(edit self, scene: Scene, places: [Point], edit birds: [Bird]) {
  @all.parallel_each((_, edit sky) => sky.move(scene, places))
  for edit sky in @all { sky.finish(edit birds) }
}
