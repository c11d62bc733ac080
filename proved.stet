// Rules about several steps, proved of the package as a designer calls it.

import ./starlings { Cue, Flock, Point, Shape }

// While the dancers hold a pose, a bird that's outside the berths stays outside, however long it
// waits and whatever cues come.
pub fn hold_pose(edit flock: Flock, dancers: [Point], cues: [Shape?]) {
  require dancers.all(dancer => dancer.is_finite())
  claim succeeds and flock.birds.size == old flock.birds.size
  claim stays_outside(flock, old flock, dancers)

  for cue in cues {
    invariant stays_outside(flock, old flock, dancers)

    flock.step(dancers, cue)
  }
}

// The same holds for any mix of cues and free birds, even if a step is refused.
pub fn hold_pose_with_cues(edit flock: Flock, dancers: [Point], steps: [List<Cue>]) {
  claim flock.birds.size == old flock.birds.size and stays_outside(flock, old flock, dancers)

  for cues in steps {
    invariant stays_outside(flock, old flock, dancers)

    flock.step_with_cues(dancers, cues)
  }
}

spec fn stays_outside(after: Flock, before: Flock, dancers: [Point]) -> Bool {
  every i in 0..min(after.birds.size, before.birds.size) {
    every dancer in dancers {
      if before.settings.is_in_berth(after.birds[i].position, dancer) {
        before.settings.is_in_berth(before.birds[i].position, dancer)
      }
    }
  }
}
