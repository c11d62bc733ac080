# Notes

## Open questions about the spec
- Does rule 5 have to hold for dancers who cover most of a berth's radius in one frame? That takes a far smaller berth or a far higher speed limit than the default. In rare poses such a group still carries a bird along, and README.md says to take more steps.
- May a bird that's ringed by dancers leave through another berth? Today it stays. When six dancers closed around a seventh, 5 of 2,000 birds stayed inside the berths for as long as the pose was held.
- Should a berth also stop a bird that would cross it within one frame? Today only the end of a frame counts. At 20 frames a second, 2,000 birds hopped a berth of 3 pixels 136 times in a minute, and one of the default size never.
- How large a cast has to run live? On cue, with 2,000 birds, a close line of 30 dancers takes 5 ms a frame, 50 take 26 ms, and 100 take half a second. Limiting the search would be quicker, but some birds would then miss a way.
- Should settings be refused if a frame's flight is too short to change an F32 position? Today such birds stand still. That takes a flight of under a ten-millionth of the backdrop, such as 40 pixels a second at a million frames a second.

## Rules that must always hold
1. No bird ever flies faster than the speed limit.
2. Every bird is always somewhere on the backdrop, even after two land on the same spot. None is lost or added.
3. From the same starting state, one step agrees with a plain bird-by-bird version, within rounding.
4. No bird flies into a dancer's berth. One that a dancer steps onto flies out within the speed limit, and never jumps or takes the berth as a shortcut.
5. On cue the birds gather into the shape, each at a place of its own, and they fly on when it's taken away. Every bird with a way to its place gets there, whether the dancers are still, swaying or traveling at up to half the speed limit. One with no way waits outside the berths, and comes when a way opens.
6. Bad input, such as a dancer whom the tracker has lost, is refused and leaves the flock as it was.
7. A rehearsal of two thousand birds, a few dancers and several hundred frames takes seconds at most.

## Other rules that a user would notice
- Without a shape, birds feel a dancer from three berths away. They all circle the same way, from the x axis toward the y axis, which is clockwise if y points down. Birds on cue only swirl like this while they have no way to their places.
- On cue, a bird takes the shortest way, except that it goes out of its way to avoid a gap that's narrower than a berth's radius, and further the narrower that is. It uses any gap that it can see its place through, or if there's no other way.
- On cue, a bird may skim a berth, but it slows any approach so that the rim is always a tenth of a second away. If it can fly a berth's radius in less time than that, it keeps that time instead, but at least a frame.
- A caught bird is hurried no more than gets it out in that frame, so a sway only nudges it. Its way out only leads nearer to the dancer if edges or other berths close the shorter ones.
- A caught bird with a way to its place flies on along that way in the same frame that gets it out, with the speed that's left. So it slides around a traveling group, and rides with it a little as it does. Birds don't foresee where a dancer is going.
- A bird whose move would enter a berth hovers for that frame, and keeps its velocity. Only the position at the end of a frame counts, so in free flight a bird may hop over a berth that's narrower than one frame's flight.
- Birds turn away from an edge before they reach it. One that does reach it stops there, and bounces off in the next frame.
- Without a shape, the flock cruises at about 70% of the speed limit, around a point that wanders over the backdrop. That point's path is the same for every seed.
- As a flock gathers, birds on the left get places on the left, and likewise from top to bottom. Each then keeps its place as the shape moves or changes.
- If any place moves by over 2% of the backdrop's shorter side in one step, as with a new cue, they're all shared out again in the same way. That goes by the birds' last places, and not by where the birds are.
- As a filled shape turns or changes its form, the number of places in each of its parts varies, so a few birds cross the space between them.
- On cue, flockmates can slow a bird on its way, but not stop it, however strong their urges are. While a berth is between it and its place, they slow it by a fifth at most.
- A bird at its place flutters in a circle, whose radius is under 0.4% of the backdrop's shorter side. It ignores `spacing` there, so a small shape is as dense as it needs to be.
- Birds trail a moving shape by about a third of a second.
- Where two outlines of a fill overlap, the overlap is a hole too. A path of one point has no length, and gets no birds.
- A place that's off the backdrop moves to the nearest point on it, so several birds may share a corner.
- A dancer's berth comes before a shape. A bird whose place is in a berth waits at the nearest point outside it, if it can get there, and one whose place is just outside goes right to it.
- A bird that isn't moving has no meaningful heading, but its heading is still a finite number.
- In free flight, a few birds may linger in a pocket between still dancers and an edge, since they won't cross a berth to leave it.
