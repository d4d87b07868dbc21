# Notes

## Open questions about the spec
None.

## Rules that must always hold
1. No point is lost or counted twice: each is in exactly one patch, or in the leftovers.
2. Every member is within the distance tolerance of the plane that's returned for its patch. The angle
   tolerance doesn't apply to members.
3. No patch has fewer members than the minimum.
4. A patch is all one piece, so coplanar surfaces with no neighbor link between them stay separate.
   README.md has to define a link exactly, and surfaces with a plain gap between them stay separate, even if
   a cable or two runs along the gap.
5. A well-sampled flat face comes back as one patch, and not as scraps or leftovers. Measuring it
   more densely, all over or in one spot, doesn't break it up or add patches that aren't there.
   README.md's limits have to account for every known case where the program falls short of this.
6. An outline is convex, lies in its patch's plane and encloses all of its members.
7. A crease lies in both of its patches' planes, and only where the two meet. It never crosses an
   opening that the points beside it plainly show, however the rest of its line is measured, and even if a few
   stray points or a bar or two are in it.
8. An unbroken edge between two patches isn't cut up or cut short because its points thin out.
9. A flat face doesn't break up, or lose its creases, because its scan lines spread out, while they're
   up to twenty times as far apart as the points along them. Nor does it when a second scan's lines fall
   between the first's, and it keeps its area. A lone line or cable is left over, or goes to a face that it fits.
   It gives no patch or corner of its own, even beside a face.
10. A sharp edge doesn't gain a patch that isn't there. A bevel whose points stand off both faces by more
    than the tolerance stays a patch.
11. A boundary is a valid shape. It lies in its patch's plane, no ring crosses or touches itself or
    another, and each hole is inside the outer ring and outside the other holes.
12. No member is cut off. Seen square to the plane, each is inside the outer ring and in no hole, or
    else within three tolerances of the boundary.

Rules 11 and 12 come ahead of these, which hold within README.md's limits:

13. An empty place that the members beside it plainly show is a hole or a notch, whatever the rest
    of the patch is like, and even if a few stray points or a bar or two are in it. The bars may be members
    or leftovers, so it may be one hole or one for each pane. The ordinary space between
    points or scan lines is neither, however close the points along the lines are.
14. A boundary runs along a crease where its patch ends at one, and elsewhere follows the outermost
    members. A straight edge takes a few vertices, and a curved one keeps its shape.
15. A corner is within the tolerance of all its patches' planes, and is a vertex of each one's boundary.
    There's none where the points plainly show that the place is empty, or where the planes cross far
    from the patches or in no one point.
16. Measuring the same places again, with noise that's well within the tolerance, gives the faces, creases,
    corners and holes that one reading does, and about the same areas.

These are for the snap angle. Rules 1 to 5 come ahead of snapping a patch:

17. With the snap angle left out or 0, no plane is snapped, and the option changes nothing in the answer.
18. No plane is turned by more than the snap angle from the least-squares plane of its members, apart from
    rounding. Its origin is still their mean.

## Other rules that a user would notice
- Copies of a point always go together, and each counts as a member, in the size and in the fit. Each repeated
  reading counts too, so a face that's too small in one frame may be a patch in ten.
- The order of the points doesn't change which go together, unless rounding decides a borderline case.
- A patch has to be more than three times as wide as it's thick, in standard deviations. So a line or
  a cable is left over, as is anything too small for floats to square (under about 1e-145 across). It's
  enough if that holds of its members in the thinned cloud, and those are over two tolerances wide.
- A patch spreads from members whose direction is within the angle. It also takes near points that
  are linked to those, or that it surrounds, alone or with other patches, whatever their direction.
- A point that two patches could take goes to the nearer plane. But one that faces the same way as
  its own patch only moves if the other plane fits its neighbors better too.
- Near a border between patches that are within 45 degrees, noise may leave it in doubt which plane a
  point's neighbors fit. Then the point goes to the patch that's fewer links away, and not to the nearer
  plane. So a ramp gets none of the floor from along the line where their planes go on crossing.
- Linked patches merge if their normals are within the angle and one plane holds nearly all of each.
  So a step that's less than twice the distance tolerance may come back as one tilted patch.
- Two faces that are plain without wide links aren't merged across a gap that only those would cross.
- A region is dissolved if three quarters of its points each fit a larger patch that they're linked to.
- A strip is at least twice as long as it's wide. To go to the two faces beside it, those have to be
  larger and beyond the angle from each other, and each the nearer for a quarter of it. So a riser stays.
- A region of up to 64 anchors that's over a tolerance wide, as a standard deviation, goes to two such faces
  whatever its shape and their shares. It's a line that bends round their edge.
- A strip that stands on one face is taken for a cable if the rest of its points are on one line. Faces that
  only touch its ends, by under a fifth of its points, don't count.
- A region is one line, and no patch, if three quarters of its points are in a row with the members that they're
  linked to.
- Dense, noisy lines are still joined by wide links if under a quarter of their points have line links.
- A patch follows its scan lines beyond the ones beside them, for as long as they stay near its plane.
- A normal's largest component is positive. It doesn't say which side is outside.
- Patches are found and merged by their fitted planes, and snapped afterward. So snapping never joins two,
  and no leftover becomes a member by it.
- Patches of equal size are in order of their lowest member.
- Patches have no crease if they only touch at a corner, or if their planes cross away from where
  they touch, as at a step. So a crease is longer than the longest link across its line, or else than
  the stride beside an opening at one of its ends. A line link counts for its length along that line,
  or the stride at either end if that's more.
- A link is across a line if its middle is within its own length of it, plus the blur. That's the
  distance tolerance over the sine of the patches' angle, up to ten tolerances. The ends of a line link
  get the blur too, on top of their 1.25 reaches.
- A member isn't on a rim if it's within both the blur and a quarter of its reach of the line. It fits
  both planes, and may be a piece of a doorway's floor that went to the wall.
- A boundary may cut inside the outermost members by 0.15 of an oval's radius, up to three tolerances. Two
  sides that turn by about 60 degrees or more are drawn out to meet, so a vertex needn't be at a member.
- A floor's boundary takes no notice of a wall that stands in the middle of it, if it goes on behind.
- A boundary leaves a crease where that runs across an opening that the boundary's own rule finds.
- Two patches that share two corners but have no crease are joined along the line between those, if both
  come within one reach of it all the way.
- Two creases are enough for a corner. One that could end at several takes the nearest.
- A ring may start at any vertex, and holes of equal area may be in either order.
