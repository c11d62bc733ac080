# Reviews

## 2027-01-07, of eca87e8
Two bugs, and neither is at the default settings. Both were seen in an optimized program that imports the package. Below, `hd` is `Settings(1920.0, 1080.0)`.

### What I tried
- README.md's three examples, the ticket's cases 1 and 2, flocks of 0, 1 and 17, and 100 birds that tie for two cues.
- 600,000 drawn changes across the whole of each setting's range, among cues and dancers. None panicked, moved or turned a bird, or changed a place.
- 2,000 changes with refused and repeated ones mixed in and the cues reversed, which gave the same flight bit for bit. Faders that jump in every frame while a shape travels.
- 8,000 drawn stages after changes of settings, to see whether birds arrive when a flood fill says that they have a way. One stage had birds that never did (bug 1), and one had a bird that came late.
- 8,000 drawn stages on which a berth widens, to see whether birds leave when there's a straight way out. One didn't (bug 2).
- Times for 10,000 birds, with settings at the ends of their ranges, and with 24 dancers whose berths widen. The slowest was a spacing of 1e6, at 15 ms a frame.

### Bugs
**1. With a high speed limit and a strong separation, many birds never reach a shape at the backdrop's edge.**

```stet
var flock = Flock(1000, hd)
flock.change_settings(Settings { ..hd, speed_limit: 4320.0, spacing: 200.0, separation: 5.0 })
moon = Shape.filled([Shape.circle_path(Point { x: 1800.0, y: 100.0 }, 200.0)])
for _ in 0..36_000 { flock.step([], moon) }
```

- The right answer: every bird gets to its place, since there are no dancers. NOTES.md's rule 5 holds "however the settings change", and it says that flockmates can't stop a bird on cue, "however strong their urges are". README.md gives no limit that covers this.
- What it did: 171 of the 1,000 birds were over 100 from their places after a minute, and 162 after ten minutes, the furthest by 428. With the same disc at (960, 540), every bird was within 4 after a minute. A flock that's made with these settings fails in the same way.
- A shape that's wholly on the backdrop fails too. With those settings at 30 frames a second, a filled square from (0, 880) to (200, 1080) still lacked 135 birds after 40 seconds. A drawn stage with seven dancers, at a limit of 4,900, kept two birds away for five minutes.
- The lowest limit that failed was 3,000, with a spacing of 200 at 30 frames a second. None of 2,000 or less did.
- At the top of the range it needs no edge and no wider spacing. With `speed_limit: 1e6` and `separation: 5.0`, 1,948 of 2,000 birds were over 100 from their places in a disc of radius 300 at (960, 540), after a minute.

**2. Rarely, a caught bird freezes just inside a berth, with open sky beside it.**

```stet
settings = Settings { ..hd, speed_limit: 69.49445, frames_per_second: 20.0, berth: 573.00616 }
dancers = [
  Point { x: 1783.7882, y: 371.51993 },
  Point { x: 727.9057, y: 261.70767 },
  Point { x: 1193.2445, y: 907.83307 },
]
bird = Bird { position: Point { x: 1276.7169, y: 102.31777 }, velocity: Point.zero() }
var flock = Flock.from_birds([bird], settings)
for _ in 0..12_000 { flock.step(dancers) }
```

- The right answer: it flies out, as NOTES.md's rule 4 says. It's only 1.5 inside the second dancer's berth and is in no other, and a straight flight to open sky enters none. So it isn't ringed, and a frame's flight is 3.5.
- What it did: after ten minutes its position hadn't changed at all, though its velocity read (29.28, -8.44).
- One of a flock of 300 flew to this spot by itself after the berth was widened, and stayed. I couldn't make it happen with two dancers or at the default settings.

### For the owner to decide
README.md or NOTES.md names each of these gaps, but faders make them easy to meet.
- **Should a fader be able to go down to 0?** A speed limit that fades to 0 panics on its last frame, which ends the show. The berth, the sight and the spacing have the same floor of 1e-6, while the urges may be 0.
- **Should birds get out when a berth widens over a line of dancers?** Five stand 200 apart, from (560, 950) to (1360, 950), and 2,000 birds have had a disc of radius 470 at (960, 600) for 8 seconds. The berth is changed to 200 and the cue ends. A minute later, 22 birds are still in the berths. README.md only warns of a bird that's "ringed by dancers", and "Changing the mood" says without exception that birds fly out.
- **Is it all right that a calm scene lets a dancer run birds over?** A dancer crosses 2,000 birds in a disc of radius 300, at 200 a second. At the default limit no bird ends a frame in the berth. At a limit of 100, up to 161 do at once, and one comes within 8 of the dancer.
