// Moves the whole flock on by one frame, a row of birds at a time and on all cores.

import ./berths { Berths }
import ./chart { Chart }
import ./easing { Limit }
import ./escape
import ./flight { Bird, Birds }
import ./flockmates
import ./grid { Grid }
import ./routes { Search }
import ./rows { Points, first_lanes, lanes, mask_where }
import ./spots { Bounds, Spots }
import ./stage { Point, Settings }
import ./steering { Courses, Weather }
import ./tolls
import ./wides { Vecs }

// The number of rows that one core takes at a time.
const batch = 8

// What every bird reacts to in one frame. There's only a chart while the flock has places.
data Scene { settings: Settings, weather: Weather, dancers: Spots, berths: Berths, chart: Chart? }

// `places` has each bird's place in the shape, and is empty if there's no shape.
pub fn advance(
  edit birds: [Bird],
  places: [Point],
  dancers: [Point],
  seconds: F64,
  settings: Settings,
) {
  berths = Berths(dancers, settings)
  scene = Scene {
    settings,
    weather: Weather(seconds, settings),
    dancers: Spots(dancers),
    berths,
    chart: if places.is_empty() { none } else { Chart(berths, tolls.gates_among(berths)) },
  }

  // Every bird reacts to where the others were as the frame began.
  sorted = Grid(birds, settings)
  urges = flockmates.urges(sorted, settings)
  var moved = List.filled(urges.size, Birds { positions: Points.zero(), velocities: Points.zero() })
  moved.parallel_chunks(batch, (first, edit part) => {
    scene.move_rows(sorted, first, urges, places, edit part)
  })

  for slot in 0..birds.size {
    birds[sorted.numbers[slot]] = moved[slot / lanes].at(slot % lanes)
  }
}

simd fn Scene.move_rows(
  self,
  sorted: Grid,
  first: Size,
  urges: [Points],
  places: [Point],
  edit moved: [Birds],
) {
  var search = Search(), limits = List<Limit>()
  for i in 0..moved.size {
    (birds, numbers) = sorted.row((first + i) * lanes)
    real = first_lanes(sorted.count - (first + i) * lanes)
    flocking = urges[first + i].only(real, Points.all(urges[first + i].at(0)))
    var courses: Courses? = none
    if @chart is some(chart) {
      courses = search.courses(birds.positions, Points.by(k => places[numbers[k]]), chart)
    }

    steered = steering.steer(birds, numbers, flocking, courses, @dancers, @weather, @settings)
    wanted = @minding_berths(birds.positions, steered, courses, edit limits)
    moved[i] = flight.fly(birds.positions, wanted, @dancers, @settings)
  }
}

// Eases birds on cue off the berths, and gets caught birds out.
inline fn Scene.minding_berths(
  self,
  positions: Points,
  steered: Points,
  courses: Courses?,
  edit limits: List<Limit>,
) -> Points {
  var reach = @berths.bend_radius()
  if courses is not none {
    reach += F64(steered.dot(steered).most().sqrt()) / easing.closing_rate(@settings)
  }

  if not @berths.any_near(Bounds.of(positions), reach) { return steered }

  var halves = [Vecs.half_of(steered, 0), Vecs.half_of(steered, 1)]
  for half in 0..2 {
    here = Vecs.half_of(positions, half)
    if courses is not none {
      halves[half] = easing.ease_off(here, halves[half], false, @berths, @settings, edit limits)
    }

    has_way = wides.half_of(courses?.has_way else 0, half)
    halves[half] = escape.if_caught(here, halves[half], has_way, @berths, @settings, edit limits)
  }

  wides.joined(halves[0], halves[1])
}
