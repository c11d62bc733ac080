// Moves a team of birds on by one frame, a row of birds at a time and on all cores.

part proofs/moving

import parallel
import ./berths { Berths }
import ./chart { Chart }
import ./easing
import ./escape { Scratch }
import ./flight { Bird, Birds }
import ./flockmates
import ./grid { Grid, Numbered, Unsorted, bird_in, number_in, rows_hold }
import ./orders { is_distinct, only_differ_for }
import ./routes { Search }
import ./rows { Points, first_lanes, lanes }
import ./spots { Bounds, Spots }
import ./stage { Point, Settings }
import ./steering { Courses, Weather }
import ./tolls
import ./wides { Vecs }

// The number of rows that one core takes at a time.
const batch = 8

// What every bird reacts to in one frame. There's only a chart while some bird is on cue.
pub type Scene {
  pub readonly settings: Settings,
  weather: Weather,
  pub readonly dancers: Spots,
  berths: Berths,
  chart: Chart?,
}

// Whether a bird's move keeps the rules of flight.
pub spec fn Scene.allows(self, from: Point, bird: Bird) -> Bool {
  opaque

  if @settings.is_on_backdrop(from) {
    bird.is_valid(@settings)
      and flight.is_within_a_frame(from, bird.position, @settings)
      and every i in 0..@dancers.count {
        not flight.enters_berth(from, bird.position, @dancers.at(i), @settings)
      }
  } else {
    true
  }
}

// Whether there's a place for each of the grid's birds, if there are any places.
pub spec fn can_look_up(places: [Point], sorted: Grid) -> Bool {
  places.is_empty() or every slot in 0..sorted.count { sorted.numbers[slot] < places.size }
}

pub fn Scene.new(dancers: [Point], is_cued: Bool, seconds: F64, settings: Settings) -> Scene {
  claim identical(result.settings, settings) and result.dancers.count == dancers.size
  claim every i, dancer in dancers { identical(result.dancers.at(i), dancer) }
  claim (result.chart is not none) == is_cued

  berths = Berths(dancers, settings)
  Scene {
    settings,
    weather: Weather(seconds, settings),
    dancers: Spots(dancers),
    chart: if is_cued { Chart(berths, tolls.gates_among(berths)) } else { none },
    berths,
  }
}

// The birds of one cue, or the free birds, as they're kept between steps. `urges` and `moved` only
// matter within one, but making them anew would pull their memory away from the cores that use it.
pub type Sky { pub cue: Int?, pub readonly sorted: Grid, urges: List<Points>, moved: Unsorted }
  claim @urges.size == @sorted.count.ceil_div(lanes) and @moved.rows.size == @urges.size
  claim @moved.cells.size == @urges.size * lanes

pub fn Sky.new(cue: Int?, birds: [Bird], team: [u32], settings: Settings) -> Sky {
  require team.size <= u32.max_value()
  proved require is_distinct(team) and every bird in team { bird < birds.size }
  claim result.cue == cue and result.sorted.holds(birds)
  claim is_permutation(result.sorted.team(), team)

  (sorted, rows) = (Grid(birds, team, settings), team.size.ceil_div(lanes))
  Sky {
    cue,
    urges: List.filled(rows, Points.zero()),
    moved: Unsorted {
      rows: List.filled_by(rows, row => sorted.row(row * lanes)),
      cells: List.filled(rows * lanes, 0),
    },
    sorted,
  }
}

// Returns where the bird in a slot has moved to, between `move` and `finish`.
pub spec fn Sky.moved_bird(self, slot: Int) -> Bird {
  require 0 <= slot < @sorted.count

  bird_in(@moved.rows, slot)
}

pub spec fn Sky.can_finish(self) -> Bool {
  (every cell in @moved.cells { cell < @sorted.cell_count() })
    and every slot in 0..@sorted.count { number_in(@moved.rows, slot) == @sorted.numbers[slot] }
}

pub spec fn Sky.has_moved(self, scene: Scene) -> Bool {
  @can_finish() and every slot in 0..@sorted.count {
    scene.allows(@sorted.bird(slot).position, @moved_bird(slot))
  }
}

// This is the first part of a step. Every bird reacts to where its flockmates are as it begins.
pub fn Sky.sense(edit self, settings: Settings) {
  claim identical(@sorted, old @sorted) and @cue == old @cue

  flockmates.find_urges(@sorted, settings, edit @urges)
}

// This is the second. `places` has an item for every bird in the flock, if any is on cue.
pub fn Sky.move(edit self, scene: Scene, places: [Point]) {
  proved require can_look_up(places, @sorted)
  claim identical(@sorted, old @sorted) and @cue == old @cue and @has_moved(scene)

  own_places = if @cue is none { places[..0] } else { places }
  move_all(scene, @sorted, @urges, own_places, edit @moved.rows, edit @moved.cells)
}

// This is the last, which puts each moved bird at its index in `birds`, and sorts them again.
pub fn Sky.finish(edit self, edit birds: [Bird]) {
  spec team = (old @sorted).team()

  proved require @can_finish() and @sorted.holds(birds)
  claim @sorted.holds(birds) and is_permutation(@sorted.team(), team) and @cue == old @cue
  claim every slot, bird in team { identical(birds[bird], (old self).moved_bird(slot)) }
  claim only_differ_for(team, birds, old birds)

  edit sorted = @sorted
  (moved, count) = (@moved, sorted.count)
  _ = parallel.both_complete(
    () => hand_over(moved.rows, count, edit birds),
    () => sorted.sort(moved),
  )

  // Both jobs read the same rows, which is why the two copies of the birds agree.
  prove rows_hold(moved.rows, team, birds)
}

// `places` is empty for free birds.
fn move_all(
  scene: Scene,
  sorted: Grid,
  urges: [Points],
  places: [Point],
  edit moved: [Numbered],
  edit cells: [u32],
) {
  proved require urges.size == sorted.count.ceil_div(lanes) and moved.size == urges.size
  proved require cells.size == urges.size * lanes and can_look_up(places, sorted)
  claim every row in 0..moved.size { scene.has_moved(sorted, row, moved[row]) }
  claim every cell in cells { cell < sorted.cell_count() }

  parallel.each_index(urges.size.ceil_div(batch), part => {
    scene.move_rows(
      sorted,
      part * batch,
      urges,
      places,
      edit moved.chunk_up_to(part, batch),
      edit cells.chunk_up_to(part, batch * lanes),
    )
  })
}

simd fn hand_over(rows: [Numbered], count: Size, edit birds: [Bird]) {
  proved require rows.size == count.ceil_div(lanes)
  proved require every i in 0..count { number_in(rows, i) < birds.size }
  proved require every b in 0..count {
    every a in 0..b { number_in(rows, a) != number_in(rows, b) }
  }

  claim every i in 0..count { identical(birds[number_in(rows, i)], bird_in(rows, i)) }
  claim every bird in 0..birds.size {
    identical(birds[bird], (old birds)[bird]) or any i in 0..count { number_in(rows, i) == bird }
  }

  for at, row in rows {
    for k in 0..lanes {
      invariant every i in 0..min(at * lanes + k, count) {
        identical(birds[number_in(rows, i)], bird_in(rows, i))
      }

      prove row.numbers[k] == number_in(rows, at * lanes + k)
        and identical(row.birds.at(k), bird_in(rows, at * lanes + k))
      if at * lanes + k < count { birds[row.numbers[k]] = row.birds.at(k) }
    }
  }
}

simd fn Scene.move_rows(
  self,
  sorted: Grid,
  first: Size,
  urges: [Points],
  places: [Point],
  edit moved: [Numbered],
  edit cells: [u32],
) {
  proved require urges.size == sorted.count.ceil_div(lanes) and first + moved.size <= urges.size
  proved require cells.size == moved.size * lanes and can_look_up(places, sorted)
  claim every i in 0..moved.size { @has_moved(sorted, first + i, moved[i]) }
  claim every cell in cells { cell < sorted.cell_count() }

  var search = Search(), scratch = Scratch {}
  for i in 0..moved.size {
    Numbered { birds, numbers } = sorted.row((first + i) * lanes)
    real = first_lanes(sorted.count - (first + i) * lanes)
    flocking = urges[first + i].only(real, Points.all(urges[first + i].at(0)))
    var courses: Courses? = none
    if @chart is some(chart) and not places.is_empty() {
      courses = search.courses(birds.positions, gathered(places, numbers), chart)
    }

    steered = steering.steer(birds, numbers, flocking, courses, @dancers, @weather, @settings)
    wanted = @minding_berths(birds.positions, steered, courses, edit scratch)
    flown = @fly(birds.positions, wanted)
    moved[i] = Numbered { birds: flown, numbers }
    prove @has_moved(sorted, first + i, moved[i])
    cells[i * lanes..i * lanes + lanes].copy_from(sorted.cells_of(flown.positions))
  }
}

inline fn gathered(places: [Point], numbers: [u32; lanes]) -> Points {
  proved require every number in numbers { number < places.size }

  Points.by(k => places[numbers[k]])
}

inline fn Scene.fly(self, positions: Points, wanted: Points) -> Birds {
  claim every k in 0..lanes { @allows(positions.at(k), result.at(k)) }

  flight.fly(positions, wanted, @dancers, @settings)
}

// Eases birds on cue off the berths, and gets caught birds out.
inline fn Scene.minding_berths(
  self,
  positions: Points,
  steered: Points,
  courses: Courses?,
  edit scratch: Scratch,
) -> Points {
  var reach = @berths.bend_radius()
  if courses is not none {
    reach += F64(steered.dot(steered).most().sqrt()) / easing.closing_rate(@settings)
  }

  if not @berths.any_near(Bounds.of(positions), reach) { return steered }

  var halves = [Vecs.half_of(steered, 0), Vecs.half_of(steered, 1)]
  for half in 0..2 {
    here = Vecs.half_of(positions, half)
    if courses is not none {
      halves[half] =
        easing.ease_off(here, halves[half], false, @berths, @settings, edit scratch.limits)
    }

    has_way = wides.half_of(courses?.has_way else 0, half)
    halves[half] = escape.if_caught(here, halves[half], has_way, @berths, @settings, edit scratch)
  }

  wides.joined(halves[0], halves[1])
}
