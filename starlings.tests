test "a problem says which item is wrong" {
  expect "{Problem.bird_off_backdrop(3)}" == "bird 3 isn't on the backdrop"
  expect "{Problem.bird_too_fast(4)}" == "bird 4 isn't within the speed limit"
  expect "{Problem.dancer_not_finite(1)}" == "the position of dancer 1 isn't finite"
  expect "{ShapeProblem.point_not_finite(2, 7)}" == "point 7 of path 2 isn't finite"
  expect "{ShapeProblem.nothing_to_cover}" == "the shape has no length or area for birds to cover"
}

test "a refused change says which setting differs" {
  expect "{SettingsProblem.width_differs}" == "a flock's width can't change"
  expect "{SettingsProblem.height_differs}" == "a flock's height can't change"
  expect "{SettingsProblem.frames_per_second_differs}" == "a flock's frames per second can't change"
}
