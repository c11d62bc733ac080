import random
import vectors { Vec2, vec2 }
import ./flight { Bird }

const hd = Settings { ..Settings(1920.0, 1080.0), sight: 50.0, spacing: 10.0 }

fn bird(x: F32, y: F32, velocity_x: F32 = 0.0) -> Bird {
  Bird { position: vec2(x, y), velocity: vec2(velocity_x, 0.0) }
}

// Each urge by itself, for a strength of 1.
data Senses { separation: Point, alignment: Point, cohesion: Point }

fn urges_by_bird(birds: [Bird], settings: Settings) -> List<Point> {
  sorted = Grid(birds, List.filled_by(birds.size, i => u32(i)), settings)
  var found = List.filled(birds.size.ceil_div(lanes), Points.zero())
  find_urges(sorted, settings, edit found)
  var by_bird = List.filled(birds.size, Point.zero())
  for slot in 0..birds.size {
    by_bird[sorted.numbers[slot]] = found[slot / lanes].at(slot % lanes)
  }

  by_bird
}

// Returns each bird's sum of pushes, in spacings, before it levels off.
fn pushes_by_bird(birds: [Bird], settings: Settings) -> List<Vec2<F64>> {
  sorted = Grid(birds, List.filled_by(birds.size, i => u32(i)), settings)
  var fringe = Fringe(), close = Close(), by_bird = List.filled(birds.size, Vec2<F64>.zero())
  var slot: Size = 0
  while slot < birds.size {
    group = Group(sorted.positions(slot), birds.size - slot, settings.sight)
    (_, pushes) = group.sums(sorted, settings, Pulls(settings), edit fringe, edit close)
    for k in 0..group.size {
      by_bird[sorted.numbers[slot + k]] = pushes.at(k).to_f64() / F64(settings.spacing)
    }

    slot += group.size
  }

  by_bird
}

fn senses_of(birds: [Bird], settings: Settings) -> List<Senses> {
  calm = Settings { ..settings, separation: 0.0, alignment: 0.0, cohesion: 0.0 }
  separation = urges_by_bird(birds, Settings { ..calm, separation: 1.0 })
  alignment = urges_by_bird(birds, Settings { ..calm, alignment: 1.0 })
  cohesion = urges_by_bird(birds, Settings { ..calm, cohesion: 1.0 })
  List.filled_by(birds.size, i => Senses {
    separation: separation[i] / 0.6,
    alignment: birds[i].velocity + alignment[i] / 3.0 * settings.speed_limit,
    cohesion: cohesion[i] / 0.8,
  })
}

fn leveled(push: Vec2<F64>) -> Vec2<F64> { push / (1.0 + push.length() / 4.0) }

test "a bird that's alone senses only its own velocity" {
  senses = senses_of([bird(100.0, 100.0, 7.0), bird(151.0, 100.0, 99.0)], hd)[0]
  expect senses.separation == Point.zero() and senses.cohesion == Point.zero()
  expect senses.alignment == vec2(7.0, 0.0)
}

test "a flockmate at half the sight has three quarters of the weight" {
  senses = senses_of([bird(100.0, 100.0), bird(100.0, 125.0, 70.0)], hd)[0]
  expect senses.separation == Point.zero()
  expect (senses.alignment - Point { x: 30.0, y: 0.0 }).length() < 1e-4
  expect (senses.cohesion - Point { x: 0.0, y: 1.5 / 7.0 }).length() < 1e-6
}

test "birds that are too close push each other apart" {
  senses = senses_of([bird(100.0, 100.0), bird(105.0, 100.0)], hd)
  expect (senses[0].separation - leveled(vec2(-1.25, 0.0)).to_f32()).length() < 1e-6
  expect senses[1].separation == -senses[0].separation
}

// Compares each bird's sums with those of a loop over every other bird, in F64.
fn expect_plain_sums(birds: [Bird], settings: Settings) {
  (sight, spacing) = (F64(settings.sight), F64(settings.spacing))
  pushes = pushes_by_bird(birds, settings)
  for i, senses in senses_of(birds, settings) {
    var push = Vec2<F64>.zero(), velocity = push, offset = push, weights = 0.0, close = 0.0
    for other in birds {
      to_other = other.position.to_f64() - birds[i].position.to_f64()
      distance = to_other.length()
      if distance < sight {
        weight = 1.0 - (distance / sight).powi(2)
        weights += weight
        velocity += other.velocity.to_f64() * weight
        offset += to_other * weight
      }

      if distance < spacing {
        apart = (distance / spacing).powi(2)
        push -= to_other / spacing * ((1.0 - apart) / (apart + 0.05))
        close += 1.0
      }
    }

    limit = F64(settings.speed_limit)

    // Leveling off shrinks an error in a crowd, so the sum is compared before that too.
    expect (pushes[i] - push).length() <= 2e-6 * close
    expect (senses.separation.to_f64() - leveled(push)).length() <= 2e-6 * close
    expect (senses.alignment.to_f64() - velocity / weights).length() <= 2e-6 * limit
    expect (senses.cohesion.to_f64() - offset / weights / sight).length() <= 2e-6
  }
}

// Scatters birds over a square at one corner of the backdrop. Some are on its edges, and some share
// a spot.
fn scatter(count: Size, settings: Settings, spread: F32, seed: Int) -> List<Bird> {
  var rng = random.new(seed), birds = List<Bird>()
  corner = vec2(settings.width, settings.height) * F32(rng.below(2))
  for _ in 0..count {
    (x, y) = rng.float32_pair()
    spot = corner + (vec2(x, y) - 0.5) * (2.0 * spread)
    inside = spot.max(Point.zero()).min(vec2(settings.width, settings.height))
    position = if rng.chance(0.1) { rng.choice(birds)?.position else inside } else { inside }
    (u, v) = rng.float32_pair()
    birds.push(Bird { position, velocity: (vec2(u, v) - 0.5) * settings.speed_limit })
  }

  birds
}

test "the sums match a plain loop, however full the last vector is" {
  expect_plain_sums(scatter(each(0..2 * lanes + 2), hd, 8.0, 1), hd)
}

test "the sums match a plain loop across many cells" (count: u8, seed: Int) {
  small = Settings { ..hd, width: 300.0, height: 200.0 }
  expect_plain_sums(scatter(count, small, 300.0, seed), small)
}

test "the sums match a plain loop with any settings" (settings: Settings, count: u8, seed: Int) {
  spread = each(settings.spacing, 3.0 * settings.sight, settings.width)
  expect_plain_sums(scatter(count % 50, settings, spread, seed), settings)
}

test "the sums match a plain loop when the lists of flockmates fill up" {
  set_time_limit(120s)
  expect_plain_sums(scatter(1500, hd, each(F32(12), 60.0), 2), Settings { ..hd, spacing: 30.0 })
}

test "a grid of some birds has them under their own indexes, and leaves the others out" {
  birds = [bird(100.0, 100.0, 70.0), bird(105.0, 100.0), bird(101.0, 101.0), bird(100.0, 100.0)]
  sorted = Grid(birds, [1, 3], hd)
  var found = [Points.zero()]
  find_urges(sorted, hd, edit found)

  expect sorted.numbers[..sorted.count].sorted() == [1, 3]
  alone = urges_by_bird([birds[1], birds[3]], hd)
  for slot in 0..2 { expect found[0].at(slot) == alone[sorted.numbers[slot] / 2] }
}
