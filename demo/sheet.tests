import starlings { Cue, Shape }

test "a still shows each bird as a V that points along its heading" {
  settings = Settings(200.0, 100.0)
  bird = Bird { position: Point { x: 50.0, y: 20.0 }, velocity: Point { x: 0.0, y: 1.0 } }
  var sheet = Sheet()
  for _ in 0..4 {
    sheet.add_still(Flock.from_birds([bird], settings), [Point { x: 9.0, y: 8.0 }])
  }

  svg = sheet.svg(settings).text()
  expect svg.count(`d="M46.0,13.0 50.0,20.0 54.0,13.0"`) == 4
  expect svg.count(`<circle cx="9" cy="8"`) == 4
  expect svg.contains(`viewBox="0 0 640 220"`) and svg.contains("translate(0 120)")
}

test "a still has a color for each cue, and one for the free birds" {
  shape = Shape.lines([Shape.circle_path(Point { x: 100.0, y: 50.0 }, 20.0)])
  var flock = Flock(6, Settings(200.0, 100.0)), sheet = Sheet()
  flock.step_with_cues(
    [],
    [Cue { number: 1, shape, count: 3 }, Cue { number: -1, shape, count: 2 }],
  )
  sheet.add_still(flock, [])

  paths = sheet.svg(flock.settings).text().split_text("<path").list()
  for (color, count) in [("#1c1a2e", 1), ("#0b7a5a", 3), ("#1d55c4", 2)] {
    expect paths.filter(path => path.contains(color)).map(path => path.count("M")) == [count]
  }
}
