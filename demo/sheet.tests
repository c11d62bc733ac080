test "a still shows each bird as a V that points along its heading" {
  settings = Settings(200.0, 100.0)
  bird = Bird { position: Point { x: 50.0, y: 20.0 }, velocity: Point { x: 0.0, y: 1.0 } }
  var sheet = Sheet()
  for _ in 0..4 {
    sheet.add_still(Flock.from_birds([bird], settings), [Point { x: 9.0, y: 8.0 }])
  }

  svg = sheet.svg(settings).text()
  expect svg.count(`d="M46.0,13.0 50.0,20.0 54.0,13.0"`) == 4
  expect svg.count(`<circle cx="9" cy="8"`) == 4
  expect svg.contains(`viewBox="0 0 640 220"`) and svg.contains("translate(0 120)")
}
