# Notes

## Open questions about the spec
- **What is a neighbor link?** The spec doesn't say, and the caller gives no radius. Here a link
  joins a point to its nearest points, unless the gap is wide for the spacing at either end.
- **Does "within tolerance" cover the angle too?** Here it's the distance alone. The direction that's
  estimated at an edge is a blend of two faces, so holding every member to the angle would leave a
  band of leftovers along each crease. The angle decides where a patch spreads and which ones merge.

## Rules that must always hold
1. No point is lost or counted twice: each is in exactly one patch, or in the leftovers.
2. Every member is within the distance tolerance of the plane that's returned for its patch.
3. No patch has fewer members than the minimum.
4. A patch is all one piece, so coplanar surfaces with no neighbor link between them stay separate.
5. A well-sampled flat face comes back as one patch, and not as scraps or leftovers.
6. An outline is convex, lies in its patch's plane and encloses all of its members.
7. A crease lies in both of its patches' planes, and only where the two meet.
