fn cue(number: Int, count: Size) -> Cue {
  Cue { number, shape: Shape.lines([[Point.zero(), Point { x: 1.0, y: 0.0 }]]), count }
}

test "cues may ask for the whole flock, but no more" {
  check_cues([], 0)
  check_cues([cue(7, 4), cue(-3, 2), cue(0, 0)], 6)
  expect check_cues([cue(7, 4), cue(3, 3)], 6) fails :too_many_birds(7, 6)
}

test "a total that's too large for an Int is reported exactly" {
  cues = List.filled_by(256, i => cue(i, 1 << 56))
  expect check_cues(cues, 6) fails :too_many_birds(18_446_744_073_709_551_616, 6)
}

test "the lowest repeated number is refused, in any order and whatever the counts" {
  count = each(0, 9)
  cues = [9, 7, 3, 9, 7].map(number => cue(number, count))
  expect check_cues(each(cues, cues.reversed()), 6) fails :number_repeated(7)
}

test "a problem says which number, or how many birds" {
  expect "{CueProblem.number_repeated(7)}" == "more than one cue is numbered 7"
  expect "{CueProblem.too_many_birds(7, 6)}" == "the cues ask for 7 birds of 6"
}
