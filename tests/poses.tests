// Cues that come while the dancers hold a pose, with the default settings and a full flock.

import starlings { Flock, Point, Shape }
import ./checks { distance, hd, point, rectangle, swaying }

fn row(y: F32, xs: [F32]) -> List<Point> { xs.map(x => point(x, y)) }
fn banner() -> Shape { Shape.filled([rectangle(760.0, 150.0, 400.0, 250.0)]) }

test "birds don't cut through the berths of dancers who sway" {
  set_time_limit(120s)
  pose = each(row(750.0, [880.0, 1040.0]), row(800.0, [720.0, 840.0, 960.0, 1080.0, 1200.0]))
  var flock = Flock(2000, hd, 1)
  for frame in 0..400 { flock.step(swaying(pose, frame)) }

  (shape, at_cue) = (banner(), swaying(pose, 400))
  were_outside = flock.birds.map(bird => {
    at_cue.all(dancer => distance(bird.position, dancer) >= F64(hd.berth))
  })

  for frame in 400..1300 {
    dancers = swaying(pose, frame)
    flock.step(dancers, shape)
    for i, bird in flock.birds {
      if were_outside[i] {
        expect dancers.all(dancer => distance(bird.position, dancer) >= 92.0)
      }
    }
  }
}
