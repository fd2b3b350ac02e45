# Notes

## Open questions
- **Should a blurred sighting be held back?** The brief describes a feed, so sightings go out at once. But volunteers mostly publish soon after they see something, so the time of arrival hints at the day. And an exact sighting of a common bird, sent just before a blurred one, hints at the place. Until the charity decides on a delay, volunteers should publish a sensitive sighting later, and by itself.
- **Should sightings be kept?** The brief doesn't ask for history, so nothing is saved, and there are no exact places on disk to steal. A subscriber misses whatever is published while it's away.
- **Are rangers always trusted with the exact place?** The brief blurs "for each audience", so the policy decides: each protection gives a level for rangers too.

## Rules that must always hold
1. Nobody is shown a place or a date more precisely than a protection allows. When several apply, the strictest wins.
2. Two sightings with the same blurred version reach the same public subscribers, however small their areas.
3. A blurred sighting gives away nothing but its taxon, its cell and its period. Even the amount of blur doesn't say where in the cell, or when in the period, it was.
4. A sighting that's identified only to a group is protected at least as well as any member of that group would be.
5. The public never sees a note for rangers, or who made a sighting. Nobody sees a note on a sighting that's blurred for them.
6. Only volunteers and rangers can publish, and only rangers get the rangers' version.
7. A subscriber gets every sighting of its group that was in its area, once and in order, or else is disconnected.
