# starlings
This is a Stet package for projection designers. It steers a flock of starlings across a stage backdrop, so that they swirl around dancers and gather into shapes on cue. For each frame, your program gives it the dancers' positions and any shapes that you like, and gets back every bird's position and heading. Drawing the birds is up to you.

## Getting started
In the folder that has this one, which is called starlings here, make a program and add the package to it:

    stet new show tool empty
    cd show
    stet add ../starlings stage/starlings

Put this in src/main.stet. A dancer crosses the stage for ten seconds, and halfway through, the flock is cued to form a halo.

```stet
import stage/starlings { Flock, Point, Settings, Shape }

fn main() {
  var flock = Flock(2000, Settings(1920.0, 1080.0))
  center = Point { x: 960.0, y: 300.0 }
  halo = Shape.lines([Shape.circle_path(center, 200.0)])

  for frame in 1..=600 {
    dancer = Point { x: 300.0 + 2.0 * F32(frame), y: 800.0 }
    flock.step([dancer], if frame > 300 { halo } else { none })

    // A show would draw each of flock.birds here, by its position and its heading().
  }

  gathered = flock.birds.count(bird => (bird.position - center).length().is_near(200.0, 10.0))
  Console.print("{gathered} of {flock.birds.size} birds are on the halo")
}
```

`stet build && tmp/main` then prints `2000 of 2000 birds are on the halo`. Use that for a show, since `stet run` doesn't optimize.

To see a flock, run this in the package's own folder, and open tmp/rehearsal.svg in a browser. It draws twelve stills of a longer rehearsal, with three dancers and three cues, each in its own color.

    stet build demo/main.stet -o tmp/demo && tmp/demo > tmp/rehearsal.svg

## The calls
| Call | What it does |
|-|-|
| `Flock(count, settings, seed)` | Makes a cloud of birds. The seed is optional, and the same seed and steps give the same flight. |
| `Flock.from_birds(birds, settings)` | Starts from your own birds. It fails if one is off the backdrop or too fast. |
| `flock.step(dancers, shape)` | Moves on by one frame. The shape is optional, and the whole flock holds it for as long as you pass it, as cue 0. It fails, and changes nothing, if a dancer's position is a NaN or infinite. |
| `flock.step_with_cues(dancers, cues)` | Does the same with any number of cues, each a `Cue { number, shape, count }`. See "Several cues". |
| `flock.change_settings(settings)` | Gives the flock new settings between steps, and `flock.settings` reads them back. See "Changing the mood". |
| `flock.birds` | Has each bird's `position`, its `velocity` in a second, and its `heading()` in radians from the x axis toward the y axis. A bird keeps its index. |
| `flock.cue_of(i)`, `flock.place_of(i)` | Give the number of bird i's cue, and its place. Both are none if it's free. |
| `flock.places` | Has every bird's place. `flock.place_numbers` has that place's index in `shape.places(count)` for its cue. Both are zero for a free bird, and are empty if every bird is free. |
| `Shape.lines(paths)` | Describes a drawing in lines. Each path is a list of points. |
| `Shape.filled(outlines)` | Describes an area. An outline inside another makes a hole. |
| `Shape.circle_path(center, radius)` | Makes a path for either of those. |
| `shape.places(count)` | Shows where that many birds would go. |

A shape may move or change in every frame. Building one fails if a point isn't finite, or if it has no length or area. To go back to a cue in rehearsal, keep a copy of the Flock.

A cue's birds get the places that `shape.places` shows, with two exceptions:
- A place that's off the backdrop moves to the nearest point on it, so several birds may share a corner.
- As a drawing in several paths slides, rounding can move a place from the very end of one path to the start of the next, or back. The flock leaves that place on the path where it was.

## Settings
The backdrop runs from (0, 0) to (width, height), in any unit. `Settings(width, height)` chooses the rest in proportion to the shorter side. To change some, write `Settings { ..Settings(12.0, 7.0), berth: 0.9, frames_per_second: 30.0 }`.

| Setting | Meaning | Default | Range |
|-|-|-|-|
| `width`, `height` | The backdrop's size | | 0.001 to 1e6 |
| `frames_per_second` | How many steps make a second | 60 | 20 to 1e6 |
| `speed_limit` | The most that a bird flies in a second | 40% of the side | 1e-6 to 1e6 |
| `berth` | The radius that birds keep clear around a dancer | 9% of the side | 1e-6 to 1e6 |
| `sight` | How far a bird looks for flockmates to follow | 6% of the side | 1e-6 to 1e6 |
| `spacing` | How near a flockmate is before a bird pushes away | 2.8% of the side | 1e-6 to 1e6 |
| `separation`, `alignment`, `cohesion` | The strength of each urge | 1 | 0 to 5 |

A setting outside its range panics, so test one from a file first, as in `Length.of(x)`. For fewer than 20 frames a second, take several steps for each frame that you draw.

## Several cues
A cue has a whole number of your choosing, a shape and a count of birds, which may be zero. Birds in no cue are free.

```stet
import stage/starlings { Cue, Flock, Point, Settings, Shape }

fn main() {
  var flock = Flock(2000, Settings(1920.0, 1080.0))
  moon = Shape.filled([Shape.circle_path(Point { x: 1500.0, y: 250.0 }, 150.0)])

  for frame in 0..600 {
    dancer = Point { x: 300.0 + 2.0 * F32(frame), y: 800.0 }
    halo = Shape.lines([Shape.circle_path(dancer, 200.0)])
    flock.step_with_cues([dancer], [
      Cue { number: 1, shape: halo, count: 300 },
      Cue { number: 2, shape: moon, count: frame },
    ])

    // Color each bird by its cue here.
    Console.print(if flock.cue_of(0) is some(number) { "cue {number}" } else { "free" })
  }
}
```

- A cue is known by its number from step to step, and ends when you leave it out. It's then forgotten, so you can use its number again. Its shape and count may change in any step. The order of the list never matters.
- From its first step, a cue has exactly its count of birds, on the places that its shape gives for that count.
- In each step, birds are let go first: all of an ended cue's, and those with the highest indexes if its count has fallen.
- Then each cue that's short takes free birds, lowest number first. It takes those nearest to the middle of the box around its places, once those are moved onto the backdrop. A tie goes to the lower index.
- When a count changes, the birds that stay get places near their last ones, and newcomers fill in among them. A new count moves every place, so a few birds may cross between a shape's parts. Give separate figures their own cues, since one cue never takes another's birds or changes their places.
- A bird's flockmates are only the birds in its own cue, and a free bird's are only the other free birds. So they fly through each other.
- A step fails with a `CueProblem`, and changes nothing, if two cues have the same number (`number_repeated`) or the counts add up to more than the flock (`too_many_birds`). A lost dancer is reported before either, as a `Problem`.

## Dancers and cues
On cue, every bird that has a way to its place flies around the dancers and gets there, whether they're still, swaying or traveling, and on whichever side the way lies. That holds at an edge too, however strong the urges are and however high the speed limit is.
- Dancers may travel in any direction at up to half of `speed_limit`, which is 216 a second by default on a 1920 by 1080 backdrop. Faster ones may overrun birds or carry them along.
- A shape closes behind a group while it's still moving. That takes longer behind a wide or hollow group, since birds have further to go around it.
- A gap counts as a way if it's at least a berth's radius wide, between two berths or between a berth and an edge. So leave 3 × `berth` between two dancers, or 2 × `berth` between a dancer and an edge.
- A bird may use a narrower gap or go around, so don't count on one to let birds through or to hold them back. A traveling group may carry a bird that it has shut in behind one.
- A bird with no way waits outside the berths, and comes when a way opens. So does one whose place is in a berth.
- A bird that a dancer steps onto flies out by the shortest way, within the speed limit, with or without a cue. Birds don't foresee a move, so berths that close on each other or on an edge can overrun one for a moment.

## Unsteady shapes
You can pass a tracker's points and a fader's count as they come.
- A shape whose points tremble looks like the still one, however long it's held. The odd bird crosses between its parts as their sizes change, or hangs between them, and the others stay at their places. With a tremble of half a pixel, that's about 2 of 2,000 birds in a cross, and 15 in eight squares.
- A shape whose count wavers looks as it does with a steady one, apart from the birds that come and go. Each fall undoes the rise before it, and a newcomer takes over the place of any older bird that's let go. That starts once the count has turned back five times in five seconds.
- When a drawing in lines only slides, every bird keeps its place, whatever the count.

## Changing the mood
You may change the speed limit, the berth, the sight, the spacing and the three urges between any two steps, as often as every frame.

```stet
import stage/starlings { Flock, Settings }

fn main() {
  var flock = Flock(2000, Settings(1920.0, 1080.0))
  for frame in 0..600 {
    fader = F32(frame) / 600.0
    flock.change_settings(
      Settings { ..flock.settings, cohesion: 5.0 * fader, speed_limit: 432.0 - 300.0 * fader }
    )

    flock.step([])
  }
}
```

- The new settings are in force at once, for every bird, on cue or free.
- A change isn't a step. Birds keep their indexes, positions, headings, cues and places, and `flock.frame` stays as it is.
- A bird that's over a lower speed limit slows to it at once, which may round its heading. Dancers should still keep to half of the new limit.
- A bird that a berth widens over flies out in the next steps, as if the dancer had stepped onto it, unless it's ringed in.
- A change fails with a `SettingsProblem`, and changes nothing, if the projector's settings differ from the flock's at all. It names the first of `width_differs`, `height_differs` and `frames_per_second_differs`.
- Giving a flock the settings that it already has changes nothing, so you can pass your faders in every frame.

## Limits
- A tiny berth may carry a bird along, in rare poses where a dancer covers most of its radius in a frame (by default, one at half the speed limit covers a 27th), so take several steps for each frame that you draw.
- A bird that's ringed by dancers stays until they part, since it won't enter one berth to leave another.
- Berths that widen may ring birds in, also against an edge. Those stay in the berths until the dancers part or the berths narrow.
- A low speed limit lets dancers overrun birds, since a dancer should keep to half of it.
- Only the end of a frame counts for a berth, so a bird may hop over one that's narrower than a frame's flight.
- Two dozen dancers run live, however close they stand. A larger cast may be slow but loses no way: on cue, a close line of 50 takes 26 ms a frame, and 100 take half a second.
- Settings with too short a flight to move a bird aren't refused, so birds stand still if a frame's flight is under about a ten-millionth of the backdrop.
- The speed limit, the berth, the sight and the spacing can't fade all the way to 0. Stop a fader at 1e-6 or more, since a setting below that panics.
- The "few" birds that cross between a shape's parts, as its count runs up or down or as a fill turns, can be several in a hundred. That goes for a fill that trembles as it turns or changes its form too.
- A hollow fill that trembles may have a few birds hanging in its hole, about 5 of 2,000.
- A line that's drawn twice, such as a side that two outlines share, gets two birds on each spot.
- A fill of thousands of dots is slow to build: 4,000 take 2 seconds and 1.3 GB, and the time grows with the square of their number.

## Speed
A step uses every core, and gives the same answer on any number of them. Set `STET_CORES` to leave some free for drawing. bench/show.stet times a show of 10,000 birds and 1,800 frames, with every position and heading read. These are its times for a frame, on four cores of an x86-64 server with AVX-512:

| Dancers | Free flight | A still star | A star that travels and turns |
|-|-|-|-|
| 6 | 0.5 ms | 0.8 ms | 1.3 ms |
| 24 | 0.8 ms | 1.1 ms | 3.0 ms |

One core takes about three times as long.

Twelve dancers, each with a cue of 400 of the 10,000 birds, take 0.7 ms a frame (bench/company.stet), and a thousand cues of ten take 4 ms. A step in which counts change takes about 3 ms, since each cue that's short looks through all the free birds. That's 0.1 s if a thousand cues start at once.

A change of settings takes about 0.03 ms for 10,000 birds. One that slows a bird, or changes the longer of `sight` and `spacing`, sorts the flock again, which takes about as long as a step (bench/faders.stet).

Birds are sorted into a grid, and each one sums its flockmates sixteen at a time, with distance masks. The work grows with the number of birds that each can see, so for a larger flock, shrink `sight` and `spacing`.

On cue, each bird that has a berth between it and its place searches for a way in every frame. That grows quickly with the cast, and most when only narrow gaps lead to the shape.

Two dozen dancers who huddle over a small disc of 10,000 birds take under 10 ms a frame (bench/huddles.stet). If they appear there all at once, the first few frames can take twice that.

A shape's detail costs little in a step, but building a fill takes time and memory for each corner, times the number of sides that are level with it. A jagged outline of 8,000 points takes half a second and 700 MB. So build a detailed shape once, and pass it in every frame.

## What's proved and what's tested
The proofs show that a flock keeps its rules, for any settings, dancers and cues, whenever a call returns. They don't show where birds fly, since a flock that never moved would keep all of those rules. That's only tested.

**These are proved.**
- A flock always has the number of birds that you asked for. Every bird is on the backdrop, so its position is never a NaN or infinite.
- No bird's velocity is over the speed limit, even just after that's lowered. No bird moves further in a step than the limit allows, apart from rounding, which adds at most a millionth of that distance and 1.5e-7 of the backdrop's longer side.
- A bird that starts a step outside a dancer's berth ends it outside. That goes by where the dancer is in that step, so a dancer can still move onto a bird, or a berth widen over one. While the dancers and the settings stay as they are, a bird that's outside the berths stays outside.
- A step fails exactly when a dancer's position isn't finite, two cues have the same number or the counts add up to more than the flock. Then it changes nothing.
- Every cue has exactly its count of birds, no bird is in two, and the rest are free. A bird leaves a cue only when that ends or its count falls, and then those with the lowest indexes stay.
- Each of a cue's places is given to exactly one of its birds. For a fill, or a drawing in one path, those are exactly the shape's own places, moved onto the backdrop, whatever the cue had before. A drawing in several paths gets its own too, except that it may be divided among its paths by the lengths that the cue last used, if those only differ by rounding.
- Each bird is listed exactly once as a flockmate, for its own cue or for the free birds.
- A change of settings fails exactly when the width, the height or the frames per second differ, and names the first that does. Otherwise the flock has the new settings. A refused change leaves the flock as it was, and so does a change to the settings that it already has.
- A change never moves a bird, or alters its index, its cue, its place or the count of frames. A bird within the new speed limit keeps its exact velocity. A faster one slows to the limit and keeps its direction, to within two millionths of the limit along each axis.
- The function that moves a bird only holds it back for the speed limit, an edge or a berth. That a step uses that function's answer is only tested.
- No index is out of range, no sum overflows and no conversion fails in the package's own code, apart from the checks below.

**These are checked as it runs,** and panic if they fail.
- Steering gives each bird a finite velocity, of at most 1e18 along each axis, and the search for ways gets a finite distance for each dancer. Only a bug in the arithmetic could fail either. Tests try to, with extreme settings, 2,000 birds on one spot, and birds, dancers and places that coincide.
- A new flock's own cloud is valid, and it has at most 2^32 - 1 birds. `cue_of` and `place_of` are given the index of a bird. Counts, such as of frames, don't overflow.

The proofs don't cover Stet's own libraries, running out of memory or stack, or that a step ends.

**Everything else on this page is only tested.**
- One step agrees with a plain bird-by-bird version in F64, also after changes of settings. Each velocity is within 1/100,000 of the speed limit, and each position matches apart from its rounding. Where a bird's choice ties within rounding, the two versions may choose differently.
- The separation, alignment and cohesion sums match a plain loop over every bird, so no flockmate in sight is missed. Birds steer by the sight, the spacing and the urges, old or new. They part if they're on the same spot, and they swirl around dancers. A heading is within 4e-7 of its velocity's exact angle.
- Places lie on their shape and are spread evenly. Dividing a drawing by its last lengths only moves a place at the end of a path.
- Birds reach their places, whatever the urges and the speed limit are, keep them as the shape moves, and fly on afterward. A shape keeps its form as its count changes, and as "Unsteady shapes" says, for a minute at full size.
- Birds find their ways and leave berths as "Dancers and cues" says. The tests draw stages of up to 29 still or swaying dancers, and groups of up to six who travel.
- Cues take the free birds and share out their places as "Several cues" says, in any order, and one doesn't disturb another. A refused step reports the right problem.
- An optimized build gives the same bits as a development build, with and without AVX-512, and on 1, 2, 3, 4 or 8 cores. That only tries the instructions that the testing machine has.
- The rehearsal, the twelve dancers' cues and 10,000 birds on faders take seconds at most, and holding a detailed shape doesn't slow a step much. Two dozen dancers in a close pose make a step of 10,000 birds at most seven times as slow as it is without them.

## Working on the package
Run `stet prove --thorough` and then `stet test --thorough --scripts` before you hand in a change. While you work, `stet test --optimized` is much quicker. NOTES.md has the rules that must always hold, and the finer points of how birds behave.

| Where | What belongs there |
|-|-|
| starlings.stet | It has the package's calls and their claims. proved.stet has the claims about several steps. |
| flock/ | It has the private modules. A test of one module's insides goes beside it, in a .tests file of the same name. |
| tests/ | It has the tests of what a designer sees, which `stet test` runs. Their helpers are in checks.tests. The plain version is in the files named plain, and must not share code with what it checks. |
| bench/ | It has the programs that have to be built, because they time a show, run one at full size or compare builds. |
| test/ | It has only the shell scripts that `--scripts` runs. They build and run the programs in bench/, and run some of tests/ optimized. |

A change that shouldn't alter any answer should leave what bench/fingerprint.stet prints as it was. test/speed.sh allows excerpts of the benchmark 15% more instructions than they took when last tuned. That count needs valgrind and AVX2, and it doesn't see time that's lost to memory, to waiting cores or in the AVX-512 code.
