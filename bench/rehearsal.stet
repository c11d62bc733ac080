// Runs the spec's rehearsal at full size, and fails if a bird breaks a rule. It also fails if a
// rehearsal takes over the limit, which test/rehearsal.sh and test/speed.sh pass in seconds.
//
//     stet build bench/rehearsal.stet -o tmp/rehearsal && tmp/rehearsal [LIMIT]

import starlings { Bird, Flock, Point, Settings, Shape }
import ./timing { check_time_limit }

const settings = Settings(1920.0, 1080.0)
const bird_count = 2000
const frame_count = 600

fn main() {
  rehearse("a cloud", Flock(bird_count, settings), crossing)

  // The slowest start, since every bird sees every other.
  middle = Bird { position: Point { x: 960.0, y: 540.0 }, velocity: Point { x: 0.0, y: 0.0 } }
  rehearse("one spot", Flock.from_birds(List.filled(bird_count, middle), settings), crossing)

  // A slow cue, since many birds search for a way in every frame and find none.
  rehearse("behind a wall", Flock(bird_count, settings), wall)
}

fn crossing(time: F32) -> List<Point> {
  List.filled_by(4, i => {
    Point { x: 960.0 + 700.0 * (0.4 * time + 1.5 * F32(i)).sin(), y: 600.0 + 100.0 * F32(i) }
  })
}

// A swaying line across the whole stage, with two more dancers in front of it.
fn wall(time: F32) -> List<Point> {
  line = List.filled_by(12, i => Point {
    x: 80.0 + 160.0 * F32(i) + (2.0 * time + F32(i)).sin(),
    y: 620.0,
  })

  line + [Point { x: 600.0, y: 900.0 }, Point { x: 1300.0, y: 900.0 }]
}

fn rehearse(name: Str, take flock: Flock, dancers_at: fn(F32) -> List<Point>) {
  start = Clock.monotonic()
  for frame in 0..frame_count {
    time = F32(frame) / settings.frames_per_second
    dancers = dancers_at(time)

    // The shape moves, so it's built anew in each frame, and each bird follows its own place.
    path = Shape.circle_path(Point { x: 700.0 + 50.0 * time, y: 300.0 }, 200.0)
    flock.step(dancers, if 200 <= frame < 450 { Shape.filled([path]) } else { none })
    if flock.birds.size != bird_count or not flock.birds.all(keeps_the_rules) {
      panic("from {name}, a bird broke a rule in frame {frame}")
    }
  }

  spent = Clock.monotonic() - start
  Console.print("from {name}: {bird_count} birds, {frame_count} frames, {spent.ms()} ms")
  check_time_limit(spent)
}

fn keeps_the_rules(bird: Bird) -> Bool {
  0.0 <= bird.position.x <= settings.width
    and 0.0 <= bird.position.y <= settings.height
    and bird.velocity.to_f64().length() <= F64(settings.speed_limit)
}
