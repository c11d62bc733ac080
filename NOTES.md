# Notes

## Open questions about the spec
- The spec doesn't say what happens at the backdrop's edges. Here a position off the backdrop counts as invalid, so birds turn back and never fly into the wings.
- A dancer may move faster than the speed limit, or appear in the middle of the flock. The speed limit wins: the birds that are caught fly out, and never jump.

## Rules that must always hold
1. No bird ever flies faster than the speed limit.
2. Every bird is always somewhere on the backdrop, even after two land on the same spot. None is lost or added.
3. From the same starting state, one step agrees with a plain bird-by-bird version, within rounding.
4. No bird flies into a dancer's berth.
5. On cue the birds gather into the shape, each at a place of its own, and they fly on when it's taken away.
6. Bad input, such as a dancer whom the tracker has lost, is refused and leaves the flock as it was.
7. A rehearsal of two thousand birds, a few dancers and several hundred frames takes seconds at most.
