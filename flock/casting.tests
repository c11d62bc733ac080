import ./shapes { Shape }

const hd = Settings(1920.0, 1080.0)

fn birds_at(xs: [F32]) -> List<Bird> {
  xs.map(x => Bird { position: Point { x, y: 500.0 }, velocity: Point.zero() })
}

fn line(number: Int, count: Size, from: F32, to: F32) -> Cue {
  shape = Shape.lines([[Point { x: from, y: 200.0 }, Point { x: to, y: 200.0 }]])
  Cue { number, shape, count }
}

test "the lowest number chooses first, and a tie goes to the lower index" {
  birds = birds_at([700.0, 500.0, 300.0, 100.0])
  cues: List<Cue> = [line(4, 1, 400.0, 600.0), line(-1, 2, 400.0, 600.0)]
  cast = Cast(4).next(each(cues, cues.reversed()), Memories(), birds, hd)
  expect cast.cue_of == [-1, -1, 4, none]
  expect cast.team(-1) == [0, 1] and cast.team(none) == [3] and cast.team(5).is_empty()
}

test "a cue lets its highest indexes go, and a lower number can take them in the same step" {
  birds = birds_at([100.0, 200.0, 300.0, 1900.0])
  cast = Cast(4).next([line(9, 3, 0.0, 10.0)], Memories(), birds, hd)
  expect cast.next([line(9, 1, 290.0, 310.0), line(2, 2, 0.0, 10.0)], Memories(), birds, hd).cue_of
    == [9, 2, 2, none]
  expect cast.next([line(2, 1, 0.0, 10.0)], Memories(), birds, hd).cue_of == [2, none, none, none]
}

test "a cue doesn't take another's birds, however near they are" {
  birds = birds_at([100.0, 1900.0])
  cast = Cast(2).next([line(9, 1, 0.0, 200.0)], Memories(), birds, hd)
  expect cast.next([line(9, 1, 0.0, 200.0), line(2, 1, 0.0, 200.0)], Memories(), birds, hd).cue_of
    == [9, 2]
}

// The places are at -1200, -400, 400 and 1200, so their box on the backdrop is from 0 to 1200.
test "birds are chosen by the box around the places, once those are on the backdrop" {
  birds = birds_at([0.0, 100.0, 200.0, 300.0, 400.0, 500.0, 600.0, 700.0, 800.0, 900.0])
  expect Cast(10).next([line(1, 4, -1600.0, 1600.0)], Memories(), birds, hd).team(1) == [4, 5, 6, 7]
}

test "a cast suits other shapes and orders, but not other numbers or counts" {
  cast =
    Cast(2).next([line(1, 1, 0.0, 9.0), line(2, 1, 0.0, 9.0)], Memories(), birds_at([1.0, 2.0]), hd)
  expect cast.suits([line(2, 1, 50.0, 90.0), line(1, 1, 0.0, 9.0)])
  expect not cast.suits([line(1, 1, 0.0, 9.0)])
  expect not cast.suits([line(1, 2, 0.0, 9.0), line(2, 0, 0.0, 9.0)])
}
