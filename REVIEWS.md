# Reviews

## 2027-01-07, of eca87e8
Two bugs, and neither is at the default settings. Both were seen in an optimized program that imports the package. Below, `hd` is `Settings(1920.0, 1080.0)`.

### What I tried
- README.md's three examples, the ticket's cases 1 and 2, flocks of 0, 1 and 17, and 100 birds that tie for two cues.
- 600,000 drawn changes across the whole of each setting's range, among cues and dancers. None panicked, moved or turned a bird, or changed a place.
- 2,000 changes with refused and repeated ones mixed in and the cues reversed, which gave the same flight bit for bit. Faders that jump in every frame while a shape travels.
- 8,000 drawn stages after changes of settings, to see whether birds arrive when a flood fill says that they have a way. One stage had birds that never did (bug 1), and one had a bird that came late.
- 8,000 drawn stages on which a berth widens, to see whether birds leave when there's a straight way out. One didn't (bug 2).
- Times for 10,000 birds, with settings at the ends of their ranges, and with 24 dancers whose berths widen. The slowest was a spacing of 1e6, at 15 ms a frame.

### Bugs
**1. With a high speed limit and a strong separation, many birds never reach a shape at the backdrop's edge.**

```stet
var flock = Flock(1000, hd)
flock.change_settings(Settings { ..hd, speed_limit: 4320.0, spacing: 200.0, separation: 5.0 })
moon = Shape.filled([Shape.circle_path(Point { x: 1800.0, y: 100.0 }, 200.0)])
for _ in 0..36_000 { flock.step([], moon) }
```

- The right answer: every bird gets to its place, since there are no dancers. NOTES.md's rule 5 holds "however the settings change", and it says that flockmates can't stop a bird on cue, "however strong their urges are". README.md gives no limit that covers this.
- What it did: 171 of the 1,000 birds were over 100 from their places after a minute, and 162 after ten minutes, the furthest by 428. With the same disc at (960, 540), every bird was within 4 after a minute. A flock that's made with these settings fails in the same way.
- A shape that's wholly on the backdrop fails too. With those settings at 30 frames a second, a filled square from (0, 880) to (200, 1080) still lacked 135 birds after 40 seconds. A drawn stage with seven dancers, at a limit of 4,900, kept two birds away for five minutes.
- The lowest limit that failed was 3,000, with a spacing of 200 at 30 frames a second. None of 2,000 or less did.
- At the top of the range it needs no edge and no wider spacing. With `speed_limit: 1e6` and `separation: 5.0`, 1,948 of 2,000 birds were over 100 from their places in a disc of radius 300 at (960, 540), after a minute.

**2. Rarely, a caught bird freezes just inside a berth, with open sky beside it.**

```stet
settings = Settings { ..hd, speed_limit: 69.49445, frames_per_second: 20.0, berth: 573.00616 }
dancers = [
  Point { x: 1783.7882, y: 371.51993 },
  Point { x: 727.9057, y: 261.70767 },
  Point { x: 1193.2445, y: 907.83307 },
]
bird = Bird { position: Point { x: 1276.7169, y: 102.31777 }, velocity: Point.zero() }
var flock = Flock.from_birds([bird], settings)
for _ in 0..12_000 { flock.step(dancers) }
```

- The right answer: it flies out, as NOTES.md's rule 4 says. It's only 1.5 inside the second dancer's berth and is in no other, and a straight flight to open sky enters none. So it isn't ringed, and a frame's flight is 3.5.
- What it did: after ten minutes its position hadn't changed at all, though its velocity read (29.28, -8.44).
- One of a flock of 300 flew to this spot by itself after the berth was widened, and stayed. I couldn't make it happen with two dancers or at the default settings.

### For the owner to decide
README.md or NOTES.md names each of these gaps, but faders make them easy to meet.
- **Should a fader be able to go down to 0?** A speed limit that fades to 0 panics on its last frame, which ends the show. The berth, the sight and the spacing have the same floor of 1e-6, while the urges may be 0.
- **Should birds get out when a berth widens over a line of dancers?** Five stand 200 apart, from (560, 950) to (1360, 950), and 2,000 birds have had a disc of radius 470 at (960, 600) for 8 seconds. The berth is changed to 200 and the cue ends. A minute later, 22 birds are still in the berths. README.md only warns of a bird that's "ringed by dancers", and "Changing the mood" says without exception that birds fly out.
- **Is it all right that a calm scene lets a dancer run birds over?** A dancer crosses 2,000 birds in a disc of radius 300, at 200 a second. At the default limit no bird ends a frame in the berth. At a limit of 100, up to 161 do at once, and one comes within 8 of the dancer.

## 2027-01-07, of 444479c
Four bugs, all at the default settings. The review above looked at changes of settings, so this one looked at shapes, counts and crowds of dancers. Each bug was seen in an optimized program that imports the package. Below, `hd` is as above, and `at(x, y)` is `Point { x, y }`. A bird is "astray" if it's over 40 from its place.

### What I tried
- Shapes of one part and of many, in lines and filled, that slide, turn, pulse or tremble for up to two minutes, with odd and even counts (bugs 1 and 3). One closed path that trembled by 2 held its form.
- Counts that rise, fall or waver in every step (bug 2).
- 24 dancers in a line, on one spot, in a closing ring and in a closing block, with 2,000 and 10,000 birds (bug 4).
- 3,000 drawn stages with three cues, on six other backdrops from 0.002 to 7,680 wide, at 23.976 to 240 frames a second. Birds, places and dancers stood on a lattice, and some dancers were listed twice or were 3e38 away. No bird stayed in a berth or missed a place that was outside them.
- Fills of 2 to 55 equal bars, which each got their share to within 2 birds. Going back to a copy of a flock, which gave the same flight. 200,000 birds, at 48 ms a frame.

### Bugs
**1. A drawing in several lines falls apart if its points tremble by half a pixel, as a tracker's would.**

```stet
var flock = Flock(2000, hd), rng = random.new(1)
for _ in 0..3600 {
  var cross: List<List<Point>> = [
    [at(960.0, 140.0), at(960.0, 940.0)],
    [at(560.0, 540.0), at(1360.0, 540.0)],
  ]

  for edit line in cross {
    for edit end in line { end += at(F32(rng.float()) - 0.5, F32(rng.float()) - 0.5) }
  }

  flock.step([], Shape.lines(cross))
}
```

- The right answer: a steady cross, with no bird astray. README.md says that a shape "may move or change in every frame". NOTES.md's rule 5 has every bird get to its place, and it says that each "keeps its place as the shape moves or changes".
- What it did: after the minute, 1,838 of the 2,000 birds were astray, and 895 were over 20 from both lines. From the tenth second on, there were never fewer than 795 astray. Drawn, such a flock is a smear around the middle, and not a cross. Without the tremble, none was astray.
- It's worse with more birds: 9,745 of 10,000 were astray, and none of 300.
- It needn't be a cross. With the same tremble, a stick figure of three paths lost its head and shoulders, with 334 of 2,000 astray on average. Eight squares had about 400 astray in lines, and 125 when filled.
- It needn't be noise. When each end of the cross drifted smoothly by 2 each way, up to 1,462 of 2,001 birds were astray at once.

**2. A count that wavers by one bird pulls a third of a cue out of its shape.**

```stet
centers = List.filled_by(8, i => at(300.0 + 400.0 * F32(i % 4), 300.0 + 400.0 * F32(i / 4)))
rings = Shape.lines(centers.map(center => Shape.circle_path(center, 100.0)))
var flock = Flock(2000, hd)
for frame in 0..3600 {
  flock.step_with_cues([], [Cue { number: 1, shape: rings, count: 1000 + frame % 2 }])
}
```

- The right answer: eight rings, with a bird or two coming and going. This is a count on a fader that rests between two values. README.md says that a count "may change in any step", that "a shape keeps its form as its count changes", and that only "a few birds may cross between a shape's parts".
- What it did: 376 birds were astray after a minute, and 378 after ten. They fly in loops that aren't in the shape: one large ring among the four on the left, and a dumbbell that joins two others. 98 were over 20 from every ring. With a steady count of 1,000 or 1,001, none was astray.
- With the count picked at random from those two in each frame, 56 were astray.
- It needs no separate parts. With the alternating count, a filled disc of radius 300 had about 110 astray, in a loop that shows inside it.

**3. Two rings that only sway keep a bird hanging between them, if the count is odd.**

```stet
var flock = Flock(301, hd)
for frame in 0..3600 {
  sway = 0.5 * (F32(frame) / 60.0).sin()
  left = Shape.circle_path(at(500.0 + sway, 540.0), 200.0)
  right = Shape.circle_path(at(1400.0 + sway, 540.0), 200.0)
  flock.step([], Shape.lines([left, right]))
}
```

- The right answer: every bird settles and keeps its place, by the same rules as in bug 1. The shape moves as a whole, by half a pixel each way, and NOTES.md only lets birds cross when a fill turns or changes its form.
- What it did: in every one of the last 3,000 frames, a bird was in the empty space between the rings, and 2 to 11 were astray. In 1,394 of those frames, some bird's place leapt by over 400. With 300 birds, none did.
- An even count can fail too. A grid of 32 rings that swayed by 10 along both axes had 36 of 2,000 birds astray on average, and up to 94.

**4. Two dozen dancers don't run live when they huddle over a small shape.**

```stet
disc = Shape.filled([Shape.circle_path(at(960.0, 540.0), 60.0)])
var flock = Flock(10_000, hd)
for _ in 0..400 { flock.step([], disc) }
for frame in 0..900 {
  apart = max(220.0 - 0.3 * F32(frame), 60.0)
  spots = List.filled_by(24, i => at(F32(i % 6) - 2.5, F32(i / 6) - 1.5))
  flock.step(spots.map(spot => at(960.0, 540.0) + spot * apart), disc)
}
```

- The right answer: a step fits in a frame, which is 17 ms. NOTES.md's rule 7 and README.md's limits both say that two dozen dancers run live, and README.md times them with 10,000 birds at 3 ms at most.
- What it did: the last 300 steps, in which the dancers stand still, took about 70 ms each on four cores. Ending the cue didn't help. With 2,000 birds they took 14 ms, and with the dancers 100 apart, 9 ms.

### For the owner to decide
- **How many birds is "a few"?** README.md and NOTES.md let a few cross between a shape's parts as its count changes or a fill turns. When the count for eight outlined squares rose by one in each frame, from 900 to 3,900, 165 birds on average were over 20 from every line. Four filled squares that turned together by under 2° a second had up to 164 of 2,000 astray.
- **Should a line that's drawn twice get two birds on each spot?** A path from (400, 540) to (1400, 540) and back puts 100 birds on 50 points. That comes from closing a path of two points, or from two outlines that share a side. Rule 5 gives each bird "a place of its own", and NOTES.md only excepts places off the backdrop.
- **Is a fill's cost all right for a picture in dots?** README.md warns of a jagged outline. But 4,000 scattered `circle_path` dots of radius 10 take 2 seconds and 1.3 GB to build, and the time grows with the square of their number.
