import starlings { Cue, Flock, Shape }
import ./checks { cue_and_compare, disc, hd, pile, point, ring, slow_frames, step_and_compare }

test "two thousand birds agree with the plain version, flying freely and on cue" {
  set_time_limit(120s)
  dancers = [point(500.0, 700.0), point(900.0, 500.0), point(1000.0, 560.0)]
  var flock = Flock(2000, slow_frames)
  for _ in 0..20 { flock.step(dancers) }

  step_and_compare(edit flock, dancers)
  step_and_compare(edit flock, dancers, Shape.filled([
    Shape.circle_path(point(960.0, 400.0), 300.0),
  ]))
}

test "two thousand birds agree with the plain version, as cues take and trade some of them" {
  set_time_limit(240s)
  dancers = [point(500.0, 700.0), point(900.0, 500.0), point(1000.0, 560.0)]
  var flock = Flock(2000, slow_frames)
  for (in_ring, in_disc) in [(300, 1100), (700, 1050)] {
    cue_and_compare(edit flock, dancers, [
      Cue { number: 1, shape: ring(dancers[0], 200.0), count: in_ring },
      Cue { number: 2, shape: disc(point(960.0, 400.0), 300.0), count: in_disc },
    ])
  }
}

// These are the longest sums, so they round the most.
test "two thousand birds from one spot agree with the plain version" {
  set_time_limit(120s)
  var flock = Flock.from_birds(pile(2000, point(960.0, 540.0), point(300.0, -200.0)), hd)
  for _ in 0..3 { step_and_compare(edit flock) }
}
