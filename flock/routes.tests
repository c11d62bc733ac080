import math { pi }
import vectors { vec2 }
import ./stage { Point, Settings }
import ./tolls { gates_among }

const settings = Settings { ..Settings(1000.0, 600.0), berth: 50.0 }

// A way keeps two slacks outside a berth, and the lean adds up to one. Each is 0.001 here.
const slacks = 0.003

fn chart_of(dancers: [(F32, F32)]) -> Chart {
  berths = Berths(dancers.map(((x, y)) => Point { x, y }), settings)
  Chart(berths, gates_among(berths))
}

data Way { ahead: Vec, cost: F64 }

fn way_on(chart: Chart, from: Vec, to: Vec) -> Way? {
  var search = Search()
  ways = search.ways(Vecs.all(from), Vecs.all(to), 1, chart)
  if ways.found == 0 { return none }
  Way { ahead: ways.ahead.at(0), cost: ways.costs(chart.berths).at[0] }
}

fn way_across(dancers: [(F32, F32)], y: F64) -> Way? {
  way_on(chart_of(dancers), vec2(400.0, y), vec2(600.0, y))
}

test "a way that no berth is on is straight" {
  way = way_across([(500.0, 351.0), (700.0, 300.0)], 300.0) else panic("there's a way")
  expect way.ahead == vec2(200.0, 0.0) and way.cost.is_near(200.0, slacks)
}

test "a way around a berth is two tangents and an arc, however many dancers share it" {
  way = way_across(List.filled(each(1, 3), (500.0, 300.0)), 300.0) else panic("there's a way")
  expect way.cost.is_near(100.0 * 3.0.sqrt() + 50.0 * pi / 3.0, slacks)
  expect (way.ahead - vec2(100.0 * 3.0.sqrt(), 100.0)).length() < 0.01
}

test "a way passes on the shorter side, unless an edge or another berth closes that" {
  expect (way_across([(500.0, 310.0)], 300.0)?.ahead.y else 0.0) < 0.0
  expect (way_across([(500.0, 290.0)], 300.0)?.ahead.y else 0.0) > 0.0
  expect (way_across([(500.0, 40.0)], 30.0)?.ahead.y else 0.0) > 0.0
  expect (way_across([(500.0, 310.0), (500.0, 220.0)], 300.0)?.ahead.y else 0.0) > 0.0
}

test "a way along a row of berths runs straight past them" {
  chart = chart_of([(300.0, 300.0), (360.0, 300.0), (420.0, 300.0)])
  way = way_on(chart, vec2(200.0, 300.0), vec2(520.0, 300.0)) else panic("there's a way")
  expect way.cost.is_near(120.0 + 100.0 * 3.0.sqrt() + 50.0 * pi / 3.0, slacks)
}

test "there's no way through a wall, even one that a dancer off the backdrop completes" {
  wall = List.filled_by(8, i => (F32(500), F32(i * 90 - 20)))
  expect way_across(wall, each(0.0, 25.0, 300.0, 600.0)) is none
  expect way_across(wall[1..], 300.0) is not none
}

test "a way takes a gap of a berth's radius, but goes around a much narrower one" {
  expect (way_across([(500.0, 290.0), (500.0, 440.0)], 300.0)?.ahead.y else 0.0) > 0.0
  expect (way_across([(500.0, 290.0), (500.0, 410.0)], 300.0)?.ahead.y else 0.0) < 0.0
  expect (way_across([(500.0, 100.0)], 90.0)?.ahead.y else 0.0) < 0.0
  expect (way_across([(500.0, 70.0)], 60.0)?.ahead.y else 0.0) > 0.0
}

test "a narrow gap is still a way if there's no other" {
  wall = List.filled_by(7, i => (F32(500), F32(i * 90 + if i > 3 { 11 } else { 0 })))
  expect way_across(wall + [(F32(500), F32(600))], 100.0) is not none
}
