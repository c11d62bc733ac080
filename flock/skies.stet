// Flies each team in a sky of its own, so that a bird's flockmates are only those in its team.

import ./casting { Cast, is_team }
import ./flight { Bird }
import ./moving { Scene, Sky }
import ./stage { Point, Settings }

pub type Skies { all: List<Sky> }

// Whether each bird is in exactly one sky, which is its cue's, and is under its own index there.
pub spec fn Skies.hold(self, cast: Cast, birds: [Bird]) -> Bool {
  cast.cue_of.size == birds.size
    and @all.all_distinct(sky => sky.cue)
    and (every cue in cast.cue_of {
      any sky in @all { sky.cue == cue }
    })
    and every sky in @all { has_team(sky, cast.cue_of, birds) }
}

spec fn has_team(sky: Sky, cue_of: [Int?], birds: [Bird]) -> Bool {
  sky.sorted.holds(birds) and is_team(sky.sorted.team(), cue_of, sky.cue)
}

pub fn Skies.new(cast: Cast, birds: [Bird], settings: Settings) -> Skies {
  proved require cast.cue_of.size == birds.size
  claim result.hold(cast, birds)

  Skies.of(Map(), cast, birds, settings)
}

// Birds that stay together keep their sky, even under another cue. A new one would have them in
// another order, so their sums would round differently, and a long flight would take another path.
pub fn Skies.regroup(edit self, last: Cast, cast: Cast, birds: [Bird], settings: Settings) {
  proved require @hold(last, birds) and cast.cue_of.size == birds.size
  claim @hold(cast, birds)

  var by_team = Map<List<u32>, Sky>()
  for sky in replace(edit @all, []) {
    invariant are_spare(by_team, birds)

    proof casting.same_team(sky.sorted.team(), last.team(sky.cue), last.cue_of, sky.cue)
    by_team[copy last.team(sky.cue)] = sky
  }

  self = Skies.of(by_team, cast, birds, settings)
}

spec fn are_spare(by_team: Map<List<u32>, Sky>, birds: [Bird]) -> Bool {
  every team, sky in by_team {
    sky.sorted.holds(birds) and is_permutation(sky.sorted.team(), team)
  }
}

fn Skies.of(
  take spare: Map<List<u32>, Sky>,
  cast: Cast,
  birds: [Bird],
  settings: Settings,
) -> Skies {
  proved require cast.cue_of.size == birds.size and are_spare(spare, birds)
  claim result.hold(cast, birds)

  var all = List<Sky>()
  cues = cast.teams.keys()
  for at, cue in cues {
    invariant are_spare(spare, birds) and all.size == at
    invariant every i, sky in all { sky.cue == cues[i] and has_team(sky, cast.cue_of, birds) }

    team = cast.team(cue)
    var sky = spare.swap_remove(team) else Sky(cue, birds, team, settings)
    sky.cue = cue
    proof casting.reordering_team(sky.sorted.team(), team, cast.cue_of, cue)
    all.push(sky)
  }

  Skies { all }
}

// Whether only the work of a step differs, and not the birds.
pub spec fn Skies.are_same_as(self, other: Skies) -> Bool {
  @all.size == other.all.size and every i, sky in @all {
    sky.cue == other.all[i].cue and identical(sky.sorted, other.all[i].sorted)
  }
}

// This is the first half of a step.
pub fn Skies.sense(edit self, settings: Settings) {
  claim @are_same_as(old self)

  @all.parallel_each((_, edit sky) => sky.sense(settings))
}

// This is the second half, which also updates `birds`. Only the claims need the cast.
pub fn Skies.move(edit self, scene: Scene, cast: Cast, places: [Point], edit birds: [Bird]) {
  proved require @hold(cast, birds) and (places.is_empty() or places.size == birds.size)
  claim @hold(cast, birds)
  claim every i, bird in birds { scene.allows((old birds)[i].position, bird) }

  @all.parallel_each((_, edit sky) => sky.move(scene, places))
  prove @are_same_as(old self) and every sky in @all { sky.has_moved(scene) }

  for at in 0..@all.size {
    invariant every k, sky in @all {
      sky.cue == (old @all)[k].cue and has_team(sky, cast.cue_of, birds)
    }

    invariant every k in 0..@all.size {
      every i in 0..birds.size {
        if cast.cue_of[i] == (old @all)[k].cue {
          if k < at {
            scene.allows((old birds)[i].position, birds[i])
          } else {
            identical(birds[i], (old birds)[i])
          }
        }
      }
    }

    finish(edit @all[at], scene, cast, edit birds)
  }
}

// This is `Sky.finish`, with claims about each bird of the flock and not each slot of the sky.
inline fn finish(edit sky: Sky, scene: Scene, cast: Cast, edit birds: [Bird]) {
  proved require cast.cue_of.size == birds.size
  proved require has_team(sky, cast.cue_of, birds) and sky.has_moved(scene)
  claim sky.cue == old sky.cue and has_team(sky, cast.cue_of, birds)
  claim every i, bird in birds {
    if cast.cue_of[i] == sky.cue {
      scene.allows((old birds)[i].position, bird)
    } else {
      identical(bird, (old birds)[i])
    }
  }

  sky.finish(edit birds)
  proof casting.reordering_team(sky.sorted.team(), (old sky).sorted.team(), cast.cue_of, sky.cue)
}
