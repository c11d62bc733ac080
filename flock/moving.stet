// Moves the whole flock on by one frame, a row of birds at a time and on all cores.

import parallel
import ./berths { Berths }
import ./chart { Chart }
import ./easing { Limit }
import ./escape
import ./flight { Bird, Birds }
import ./flockmates
import ./grid { Grid, Numbered, Unsorted }
import ./routes { Search }
import ./rows { Points, first_lanes, lanes }
import ./spots { Bounds, Spots }
import ./stage { Point, Settings }
import ./steering { Courses, Weather }
import ./tolls
import ./wides { Vecs }

// The number of rows that one core takes at a time.
const batch = 8

// What every bird reacts to in one frame. There's only a chart while the flock has places.
pub type Scene {
  settings: Settings,
  weather: Weather,
  dancers: Spots,
  berths: Berths,
  chart: Chart?,
}

pub fn Scene.new(dancers: [Point], is_cued: Bool, seconds: F64, settings: Settings) -> Scene {
  berths = Berths(dancers, settings)
  Scene {
    settings,
    weather: Weather(seconds, settings),
    dancers: Spots(dancers),
    chart: if is_cued { Chart(berths, tolls.gates_among(berths)) } else { none },
    berths,
  }
}

// The flock's birds, as they're kept between steps. `urges` and `moved` only matter within one, but
// making them anew would pull their memory away from the cores that use it.
pub type Sky { sorted: Grid, urges: List<Points>, moved: Unsorted }

pub fn Sky.new(birds: [Bird], settings: Settings) -> Sky {
  (sorted, rows) = (Grid(birds, settings), birds.size.ceil_div(lanes))
  Sky {
    urges: List.filled(rows, Points.zero()),
    moved: Unsorted {
      rows: List.filled_by(rows, row => sorted.row(row * lanes)),
      cells: List.filled(rows, [0; lanes]),
    },
    sorted,
  }
}

// This is the first half of a step. Every bird reacts to where the others are as it begins.
pub fn Sky.sense(edit self, settings: Settings) {
  flockmates.find_urges(@sorted, settings, edit @urges)
}

// This is the second half, which also puts each bird in its place in `birds`.
pub fn Sky.move(edit self, scene: Scene, places: [Point], edit birds: [Bird]) {
  move_all(scene, @sorted, @urges, places, edit @moved.rows, edit @moved.cells)
  edit sorted = @sorted
  moved = @moved
  _ = parallel.both_complete(() => hand_over(moved.rows, edit birds), () => sorted.sort(moved))
}

fn move_all(
  scene: Scene,
  sorted: Grid,
  urges: [Points],
  places: [Point],
  edit moved: [Numbered],
  edit cells: [[u32; lanes]],
) {
  parallel.each_index(urges.size.ceil_div(batch), part => {
    scene.move_rows(
      sorted,
      part * batch,
      urges,
      places,
      edit moved.chunk_up_to(part, batch),
      edit cells.chunk_up_to(part, batch),
    )
  })
}

simd fn hand_over(rows: [Numbered], edit birds: [Bird]) {
  for row in rows {
    // A spare lane repeats the row's first bird, so that one is written last.
    for k in reverse 0..lanes { birds[row.numbers[k]] = row.birds.at(k) }
  }
}

simd fn Scene.move_rows(
  self,
  sorted: Grid,
  first: Size,
  urges: [Points],
  places: [Point],
  edit moved: [Numbered],
  edit cells: [[u32; lanes]],
) {
  var search = Search(), limits = List<Limit>()
  for i in 0..moved.size {
    Numbered { birds, numbers } = sorted.row((first + i) * lanes)
    real = first_lanes(sorted.count - (first + i) * lanes)
    flocking = urges[first + i].only(real, Points.all(urges[first + i].at(0)))
    var courses: Courses? = none
    if @chart is some(chart) {
      courses = search.courses(birds.positions, Points.by(k => places[numbers[k]]), chart)
    }

    steered = steering.steer(birds, numbers, flocking, courses, @dancers, @weather, @settings)
    wanted = @minding_berths(birds.positions, steered, courses, edit limits)
    flown = flight.fly(birds.positions, wanted, @dancers, @settings)
    (moved[i], cells[i]) = (Numbered { birds: flown, numbers }, sorted.cells_of(flown.positions))
  }
}

// Eases birds on cue off the berths, and gets caught birds out.
inline fn Scene.minding_berths(
  self,
  positions: Points,
  steered: Points,
  courses: Courses?,
  edit limits: List<Limit>,
) -> Points {
  var reach = @berths.bend_radius()
  if courses is not none {
    reach += F64(steered.dot(steered).most().sqrt()) / easing.closing_rate(@settings)
  }

  if not @berths.any_near(Bounds.of(positions), reach) { return steered }

  var halves = [Vecs.half_of(steered, 0), Vecs.half_of(steered, 1)]
  for half in 0..2 {
    here = Vecs.half_of(positions, half)
    if courses is not none {
      halves[half] = easing.ease_off(here, halves[half], false, @berths, @settings, edit limits)
    }

    has_way = wides.half_of(courses?.has_way else 0, half)
    halves[half] = escape.if_caught(here, halves[half], has_way, @berths, @settings, edit limits)
  }

  wides.joined(halves[0], halves[1])
}
