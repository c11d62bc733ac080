// Moves the whole flock on by one frame, a row of birds at a time and on all cores.

import ./berths { Berths }
import ./easing
import ./escape
import ./flight { Bird, Birds }
import ./flockmates
import ./grid { Grid }
import ./routes { Chart }
import ./rows { Points, first_lanes, lanes, mask_where }
import ./spots { Spots }
import ./stage { Point, Settings }
import ./steering { Courses, Weather }
import ./tolls

// The number of rows that one core takes at a time.
const batch = 8

// What every bird reacts to in one frame. There's only a chart while the flock has places.
data Scene { settings: Settings, weather: Weather, dancers: Spots, berths: Berths, chart: Chart? }

// `places` has each bird's place in the shape, and is empty if there's no shape.
pub fn advance(
  edit birds: [Bird],
  places: [Point],
  dancers: [Point],
  seconds: F64,
  settings: Settings,
) {
  berths = Berths(dancers, settings)
  scene = Scene {
    settings,
    weather: Weather(seconds, settings),
    dancers: Spots(dancers),
    berths,
    chart: if places.is_empty() { none } else { Chart(berths, tolls.gates_among(berths)) },
  }

  // Every bird reacts to where the others were as the frame began.
  sorted = Grid(birds, settings)
  urges = flockmates.urges(sorted, settings)
  var moved = List.filled(urges.size, Birds { positions: Points.zero(), velocities: Points.zero() })
  moved.parallel_chunks(batch, (first, edit part) => {
    scene.move_rows(sorted, first, urges, places, edit part)
  })

  for slot in 0..birds.size {
    birds[sorted.numbers[slot]] = moved[slot / lanes].at(slot % lanes)
  }
}

simd fn Scene.move_rows(
  self,
  sorted: Grid,
  first: Size,
  urges: [Points],
  places: [Point],
  edit moved: [Birds],
) {
  for i in 0..moved.size {
    (birds, numbers) = sorted.row((first + i) * lanes)
    real = first_lanes(sorted.count - (first + i) * lanes)
    flocking = urges[first + i].only(real, Points.all(urges[first + i].at(0)))
    var courses: Courses? = none
    if @chart is some(chart) {
      found = List.filled_by(lanes, k => chart.course(birds.positions.at(k), places[numbers[k]]))
      courses = Courses {
        ahead: Points.by(k => found[k].ahead),
        has_way: mask_where(k => found[k].has_way),
        is_bent: mask_where(k => found[k].is_bent),
      }
    }

    steered = steering.steer(birds, numbers, flocking, courses, @dancers, @weather, @settings)
    wanted = Points.by(k => {
      position = birds.positions.at(k)
      var velocity = steered.at(k)
      if courses is not none {
        velocity = easing.ease_off(position, velocity, @berths, @settings)
      }

      has_way = ((courses?.has_way else 0) >> k) & 1 != 0
      escape.if_caught(position, velocity, has_way, @berths, @settings)
    })

    moved[i] = flight.fly(birds.positions, wanted, @dancers, @settings)
  }
}
