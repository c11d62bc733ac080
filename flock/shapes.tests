test "a shape is either a drawing or a fill" {
  corners = [Point { x: 10.0, y: 90.0 }, Point { x: 40.0, y: -10.0 }, Point { x: 70.0, y: 50.0 }]
  (lines, filled) = (Shape.lines([corners]), Shape.filled([corners]))
  expect drawing_of(lines) == Drawing.of([corners]) and fill_of(lines) is none
  expect fill_of(filled) == Fill.of([corners]) and drawing_of(filled) is none
}
