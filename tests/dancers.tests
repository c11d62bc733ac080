import starlings { Flock, Settings }
import ./checks { hd, is_clear, pile, point, slow_frames, step_and_check, step_and_compare }

test "steps among dancers agree with the plain version" (settings: Settings, count: u8, seed: Int) {
  var flock = Flock(3 + count % 20, settings, seed)
  for _ in 0..8 {
    // One dancer is right on a bird, and the others are just within and outside a berth of one.
    reach = point(0.6, 0.8) * settings.berth
    birds = flock.birds
    dancers = [birds[0].position, birds[1].position + reach * 0.9, birds[2].position - reach * 1.1]
    step_and_compare(edit flock, dancers)
  }
}

test "birds leave the berths of dancers who appear among them" {
  dancers = each(
    copy [point(960.0, 540.0)][..],
    copy [point(900.0, 540.0), point(1020.0, 540.0)][..],
    List.filled(20, point(960.0, 540.0)),
  )

  var flock = Flock.from_birds(pile(30, point(960.0, 540.0)), slow_frames)
  for _ in 0..40 { step_and_compare(edit flock, dancers) }
  expect is_clear(flock, dancers)
}

test "birds get out from behind a dancer at an edge or in a corner" {
  spot = each(point(0.0, 0.0), point(1920.0, 1080.0), point(960.0, 1080.0))
  inward = (point(960.0, 540.0) - spot).map(length => length.sign())
  dancer =
    spot + inward * point(each(F32(0), 25.0, 50.0, 65.0, 90.0), each(F32(0), 30.0, 50.0, 65.0))

  var flock = Flock.from_birds(pile(10, spot), slow_frames)
  for _ in 0..60 { step_and_compare(edit flock, [dancer]) }
  expect is_clear(flock, [dancer])
}

test "birds get out of the way of a dancer who walks through them" {
  var flock = Flock(150, slow_frames)
  for frame in 0..240 {
    dancers = [point(-200.0 + 10.0 * F32(frame), 540.0)]
    step_and_check(edit flock, dancers)
    expect is_clear(flock, dancers)
  }
}

test "birds swirl around a dancer" {
  dancer = point(960.0, 540.0)
  var flock = Flock(100, slow_frames), near = 0, circling = 0
  for _ in 0..300 {
    step_and_check(edit flock, [dancer])
    for bird in flock.birds {
      outward = bird.position - dancer
      if outward.length() > 2.0 * hd.berth { continue }
      near += 1
      if outward.cross(bird.velocity) > 0.7 * outward.length() * bird.velocity.length() {
        circling += 1
      }
    }
  }

  expect near > 1000 and circling * 10 > near * 7
}

test "a dancer who's far off stage makes no difference" {
  var alone = Flock(20, hd), watched = Flock(20, hd)
  alone.step([])
  watched.step([point(each(-5000.0, F32.max_value()), each(0.0, F32.min_value()))])
  expect watched.birds == alone.birds
}

test "a dancer whom the tracker has lost is refused, and nothing changes" {
  var flock = Flock(20, hd)
  bad = each(F32.nan(), F32.infinity(), -F32.infinity())
  lost = each(point(bad, 1.0), point(1.0, bad))
  expect flock.step([point(1.0, 1.0), lost]) fails :dancer_not_finite(1)
  expect flock.birds == Flock(20, hd).birds and flock.frame == 0
}
