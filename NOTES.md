# Notes

## Open questions about the spec
None.

## Rules that must always hold
These hold for any mix of cues and free birds, and however the settings change, within the limits that README.md gives.
1. No bird ever flies faster than the speed limit, even just after that's lowered.
2. Every bird is always somewhere on the backdrop, even after two land on the same spot. None is lost or added.
3. From the same starting state, one step agrees with a plain bird-by-bird version, within rounding.
4. No bird flies into a dancer's berth. One that a dancer steps onto, or that a berth widens over, flies out within the speed limit, and never jumps or takes the berth as a shortcut.
5. A cue's birds gather into its shape, and they fly on when they're let go. Every bird with a way to its place gets there, at an edge too and however strong the urges are, whether the dancers are still, swaying or traveling at up to half the speed limit. One with no way waits outside the berths, and comes when a way opens.
6. Bad input, such as a dancer whom the tracker has lost, cues that ask for too many birds or settings for another projector, is refused and leaves the flock as it was.
7. A rehearsal of two thousand birds, a few dancers and several hundred frames takes seconds at most. Two dozen dancers run live, however close they stand.
8. Every cue has exactly its count of birds, each at a place of its own, and no bird is in two cues. A bird leaves a cue only when that cue ends or its count falls.
9. A change of settings is in force at once, but it isn't a step. It never moves a bird, or changes its cue or its place, and it does nothing if the flock already has those settings.
10. A shape keeps its form while its points tremble or its count wavers, however long it's held. The odd bird may cross between its parts, and the others stay at their places. In a drawing in lines that only slides, every bird keeps its place, whatever the count.

## Other rules that a user would notice

### Dancers and edges
- Free birds feel a dancer from three berths away. They all circle the same way, from the x axis toward the y axis, which is clockwise if y points down. Birds on cue only swirl like this while they have no way to their places.
- On cue, a bird takes the shortest way, except that it goes out of its way to avoid a gap that's narrower than a berth's radius, and further the narrower that is. It uses any gap that it can see its place through, or if there's no other way.
- On cue, a bird may skim a berth, but it slows any approach so that the rim is always a tenth of a second away. If it can fly a berth's radius in less time than that, it keeps that time instead, but at least a frame.
- A bird whose place is in a berth waits at the nearest point outside it, if it can get there, and one whose place is just outside goes right to it.
- A caught bird is hurried no more than gets it out in that frame, so a sway only nudges it. Its way out only leads nearer to the dancer if edges or other berths close the shorter ones.
- A caught bird with a way to its place flies on along that way in the same frame that gets it out, with the speed that's left. So it slides around a traveling group, and rides with it a little as it does.
- A bird whose move would enter a berth hovers for that frame, and keeps its velocity. So a few free birds may linger in a pocket between still dancers and an edge.
- Birds turn away from an edge before they reach it. One that does reach it stops there, and bounces off in the next frame.

### Flight
- Free birds cruise at about 70% of the speed limit, around a point that wanders over the backdrop. That point's path is the same for every seed.
- On cue, flockmates can slow a bird on its way or push it aside, but never by more than four fifths of its place's pull, however strong their urges are. While a berth is between it and its place, they slow it by a fifth at most.
- A bird at its place flutters in a circle, whose radius is under 0.4% of the backdrop's shorter side. It ignores `spacing` there, so a small shape is as dense as it needs to be.
- Birds trail a moving shape by about a third of a second.
- Only a lower speed limit changes a velocity between steps. So birds take a moment to use a higher limit, and putting a limit back doesn't undo the slowing.
- A bird that isn't moving has no meaningful heading, but its heading is still a finite number.

### Shapes and places
- Where two outlines of a fill overlap, the overlap is a hole. A path of one point has no length, and gets no birds.
- As a cue's birds first gather, birds on the left get places on the left, and likewise from top to bottom. Each then keeps its place as the shape moves or changes.
- A place leaps if it moves by over 2% of the backdrop's shorter side in one step. If most of a cue's places leap, as with a new shape, they're all shared out again in the same way, unless the ones that the birds have are as near. That goes by the birds' last places, and not by where the birds are.
- If only some leap, their birds go with them, or trade them if that's much shorter. A bird whose place keeps leaping back and forth hangs between the two spots.
- As a fill turns or changes its form, and for four seconds afterward, any leap has all of its places shared out again, which keeps its hollows empty. That begins once an eighth of its places have moved within its box by 1% of the backdrop's shorter side. Until then it's taken to tremble, so as it starts to turn, a few birds may cross a hollow.

### Counts
- If a count falls at once, the birds that stay spread out over the shape by straight lines, so they may cut its corners or cross its hollows for a moment. They go further the more bunched their last places were. With any change of a fill's count, a few birds may move by several places at once, or cut across a hollow.
- A count turns back when it falls within a second of a rise. Once it wavers, a fall undoes any of the last 16 rises that came within a second, and the birds from before a rise get their places back.
- If several cue numbers are repeated, a refusal names the lowest. It reports that before too many birds.
