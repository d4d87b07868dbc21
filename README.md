# flatpatches

Separates three-dimensional points, such as a scan of a room or a part, into connected flat patches.
Each patch gets a plane, a convex outline, its true boundary with any holes, and the creases and corners
where it meets its neighbors. The points that fit no patch are returned as leftovers.

Add it to a Stet program with `stet add PATH/TO/THIS/FOLDER local/flatpatches`, and then:

```stet
import local/flatpatches { Options, Point }
import vectors { vec3 }

fn main() {
  // A floor, a plain wall, a wall with a window and a speck of dust.
  var points: List<Point> = [vec3(5.0, 5.0, 5.0)]
  for a in 1..=20 {
    for b in 1..=20 {
      points.push(vec3(F64(a), F64(b), 0.0))
      points.push(vec3(0.0, F64(a), F64(b)))
      if not (6 < a < 15 and 6 < b < 15) { points.push(vec3(F64(a), 0.0, F64(b))) }
    }
  }

  options = Options { distance_tolerance: 0.05, angle_tolerance_degrees: 15.0, min_patch_size: 20 }
  found = flatpatches.segment(points, options)

  for index, patch in found.patches {
    // The net areas are 400, 400 and 319, and all three patches have a corner at (0, 0, 0).
    Console.print("{patch.members.size} points, net area {patch.net_area().to_fixed(0)}")
    Console.print("  boundary {patch.boundary.outer}")
    for hole in patch.boundary.holes { Console.print("  hole {hole}") }
    for crease in found.creases_of(index) { Console.print("  {crease.start} to {crease.end}") }
    for corner in found.corners_of(index) { Console.print("  corner at {corner.position}") }
  }

  Console.print("left over: {found.leftovers}")  // [0]
}
```

demo/main.stet does the same for a noisy room. Build it with `stet build demo/main.stet -o tmp/demo`.

## What goes in and comes out
| Option | Meaning |
|-|-|
| `distance_tolerance` | How far a member may be from its plane. About three standard deviations of the noise works well. |
| `angle_tolerance_degrees` | How far the surface may turn before a patch stops spreading or merging, from 0 to 90. Try 10 to 20. |
| `min_patch_size` | The fewest members that a patch may have. |
| `neighbor_count` | How many neighbors give a point its direction and its links. The default is 16. |
| `snap_angle_degrees` | How far a patch may be turned to make it exactly level or upright, from 0 to 10. The default is 0, which snaps nothing. See [Snapping](#snapping). |

| Result | Meaning |
|-|-|
| `patches` | Largest first. Each has `members` (indexes into your points), their least-squares `plane` (unless it's snapped), a convex `outline` and its `area()`, and a `boundary` and its `net_area()`. |
| A `boundary` | An `outer` ring, which turns the same way as the outline, and any `holes`, which turn the other way, largest first. A ring is a list of points on the plane. |
| `creases` | Segments from `start` to `end`, each with the indexes of its two `patches`. `creases_of(index)` returns one patch's. |
| `corners` | Each has a `position` and the indexes of its `patches`, in ascending order. They're in order of those. `corners_of(index)` returns one patch's. |
| `leftovers` | The indexes of the other points. |
| `labels()` | Each point's patch, or none. |

`segment` fails with an `InvalidInput` if an option is out of range, there are 2³² points or more, or
a coordinate is NaN or beyond ±1e100. So filter out a scanner's missing returns first.

## Snapping
If your scan is leveled, with z pointing up, set `snap_angle_degrees` to get level floors and plumb walls, as
in `Options { ..options, snap_angle_degrees: 0.5 }`.

- A patch whose least-squares plane is within that angle of level gets the normal (0, 0, 1).
- One that's within it of upright gets a normal whose z is 0, and seen from above it runs the way that it did.
  Walls aren't squared to each other or to the axes.
- Any other keeps its plane. Rounding may decide one that's just at the angle.

A snapped plane's origin is still its members' mean, and its normal's largest component is still positive.
Outlines, boundaries, areas, creases and corners all go by the planes that are returned. So a level floor's
vertices have one height, and the crease between two upright walls is vertical.

Every member is still within the distance tolerance of its plane. So a few noisy points that snapping puts
beyond it are left over, with any that only those linked to the patch, and the plane is fitted to the rest
and snapped again. **A patch keeps its fitted plane and all its members if snapping would cost it more than
that,** which is if it would:

- lose a member at a place where the fitted plane is itself over the tolerance from the snapped one,
- lose over 2% of its members, and more than three, or
- fall apart, or no longer be a patch, as when it drops under `min_patch_size`.

So a face is snapped if that moves its ends by under about half the tolerance, or by nearly all of it if there's
little noise. At a tolerance of 1 cm, that's a slope of 0.15 to 0.28 degrees for a floor of 4 m. To snap a longer
or steeper one, raise the tolerance. To tell whether a patch is level or upright, look at its normal.

## Links
A patch is held together by links between its members, so surfaces with no link between them stay
separate. Here "the tolerance" is `distance_tolerance`, and copies of a point count as one. So do
[repeated readings](#repeated-readings) of a place, at their mean. A point's
**neighbors** are its `neighbor_count` nearest points. Its **spacing** is the distance to the fourth of
those, or to the one at a quarter of `neighbor_count`, rounded up, if that's farther. If it has fewer
neighbors than that, it's the last. Two points are **linked** if they have any of these links:

- **A close link.** One is the other's neighbor, and they're no more than three times the spacing at
  either of them apart.
- **A surface link,** which joins a sparse part of a face to a dense one. Take a point that has at
  least six close links, and the least-squares plane of it and those points. If their root mean square
  distance from the plane is within the tolerance, the point is linked to each of its neighbors that's
  within the tolerance of the plane, and no more than three times its own spacing away.
- **A line link,** which joins scan lines that are far apart. It's defined below.
- **A wide link,** which joins dense, noisy points and clumps. The points whose spacing is at most three
  tolerances are taken in order of spacing, least first, with ties in order of x, y and z. Each that's
  still unclaimed becomes an *anchor*, and claims itself and all unclaimed points within 1.5
  tolerances. The anchors and the points that nobody claimed make up a *thinned cloud*. Each claimed
  point is linked to its anchor, and to each of the anchor's neighbors in the thinned cloud that's no
  farther from the anchor than three times that neighbor's own spacing there.
  It also has a line link to each flank that the anchor is linked to there, by the rules below.

Links through the thinned cloud are a fallback. They're only followed where the other links find no
plain face, so a clean scan keeps its small faces and narrow gaps, however wide the tolerance is.

### Repeated readings
Roughly, points are readings of one place if they're within the tolerance or so of each other, the next
point is twice as far, and most points nearby come that way too. Each still counts as a member, and is left over
by itself if it's beyond the tolerance. Exactly, going by the distinct points:

1. A point's **mates** are its neighbors up to one that's within two tolerances, and is under half
   as far as the next neighbor. Of several, it's the one with the greatest jump, as a ratio. If
   there's no such one, they're all of its neighbors if those are all within two tolerances, and
   otherwise it has none.
2. Points that are joined by being mates are a **clump** if there are at most 64, and each has mates and is within
   1.5 tolerances of their mean. They're a small thing instead if one has eight mates or more, and with
   those is over three times as wide as it's thick, in standard deviations.
3. A clump is **one place** if, counting every neighbor of every neighbor of its points, three quarters are in
   clumps. But none is if those that would be have under 1% of the points, or if points have under eight neighbors.

### Line links
Roughly, parallel lines are linked if they're within 45 times the distance between their points, and
the gap between them is no more than 2.25 times the space between the lines on one side of it. So are
groups of lines, such as several scans give, if there are three side by side.

**One or two lines beside a dense face are bars, and get no line links.** A line here may be up to five rows wide.
A face is dense if it has six rows or more that are over 2.25 times as close as the lines are. It takes three
lines to carry such a face on, or to join it to another. Exactly:

1. A point's **run** is itself and all the neighbors that it has close links to, if those are at least
   six and the run is in a row. Otherwise it's itself and the nearest six of them, if that's in a row.
   Points are *in a row* if their root mean square distance from their least-squares line is at most an
   eighth of their standard deviation along it, or at most both a third of that and the tolerance. The
   run's **step** is its extent along that line, over the number of those neighbors.
2. A point has no flanks if two of its other closely linked neighbors are each over a step from it and
   over a right angle apart, seen along the line. It's already linked on both sides.
3. The points *level* with a point are those outside its run that are within 45 steps of it, and within
   two steps along its line. Seen along the line, those that are less than a right angle from the nearest
   one are on one side, and the rest are on the other. On each side, the nearest is the **first flank.**
   The **second flank** is the nearest that's more than a step from the first, seen along the line.
4. The *way* from a point to another goes from the mean of its run to the mean of the other's run, or
   to the other itself if it has no run. It's seen along the first point's line.
5. The **space** at one end of a link is the length of the way from that end to its first flank, if
   that's more than a right angle from the way to the other end. The flank has to have a run whose line
   is within 30 degrees of the end's own. If both first flanks qualify, it's the longer way.
6. A point is linked to a first flank if the way there is at most 2.25 times the wider of the spaces at
   the two ends, or 1.8 times if that's under six of the point's steps. It's linked to a second flank if
   the way is at most 1.5 times the narrower. Either way, at least one end has to have a space.

These link a gap between groups. They apply to an edge point, and to one that has a first flank that rule 6
doesn't link it to.

7. A point with no run, and close links to *n* of its neighbors, is an **edge point** if *n* is at
   least six and the following hold. Its step is the distance to the farthest of those, over √*n*.
   With them, its variance is over 1.3 times as great along their least-squares line as across that
   in their plane, and its standard deviation across is at most 1.5 steps. Its own line is the
   parallel through it, and on one side none of them is over a step from that, in their plane. Those
   within half a step stand in for its run below. It links no gap itself if five hops lead inward
   from it, which is toward their mean, seen along its line. A hop needs three closely linked
   neighbors that are over one step farther inward and at most two, and goes to the nearest.
8. Take the points that are within 45 steps of it, within two along its line and over one from that line,
   and part them into sides as in rule 3. Going outward by distance from the point, a side's **rows** are those
   that are over a step from each earlier row, seen along the line. The point itself is a row too. Ways are
   as in rule 4.
9. The **gap** is the way to a side's first row. Go outward from each of its ends, passing over any
   row that's within half a step of the last, until the way from one row to the next turns 60
   degrees or more from the gap's. Part the rows wherever the gap, measured along that way, is at
   most 1.7 times as long. A part is a **group** if it has up to three rows, or up to five if those
   are uneven (one space is over 1.3 times another) and their spaces add up to at least 0.6 of the
   gap. One of its rows also has to be an edge point or have a run, with its line within 30 degrees
   of the point's own.
10. The point is linked to that first row if the parts at both ends of the gap are groups, and so is
    the next part beyond either, unless the row is one of its closely linked neighbors. The gap also
    has to be clear: of the points within four steps along the line, none is under a quarter of the
    gap from its middle, seen along the line.

These drop the links to one or two bars in an opening. They go by the line and the step of the point that has
the link. Hops, ways and distances from a part's first point are seen along that line, and so is the link's **width.**

11. A **walk** goes outward from each end of the link, and is made of parts. The first part starts at that end, and
    its way is the link's. A hop that's longer than the part's **limit** starts the next part, and is that one's way.
    The limit is the length of the way, or the width if that's less, over 2.25. A part of six points is a
    **dense face,** and ends the walk. It also ends where no point is onward, and has at most eight parts.
12. A point is *onward* if it's farther from the part's first point than the walk is, by over both half a step
    and half the spacing where the walk is, and its direction from the first is under 120 degrees from the way. A hop
    goes to the nearest onward point of the first of these kinds that has one:
    - The closely linked neighbors that are no farther along the line from the part's first point than two steps,
      or 1.5 spacings if that's more. These don't count from a **bare** point, whose run has them all, unless the
      full distance to one of its first flanks is within the limit.
    - The first flanks, or for an edge point the rows that rule 10 links it to.
    - The points that aren't closely linked neighbors, and are within two steps along the line. They have to be
      within 45 steps, or 2.25 widths if that's more.
13. Any other part is a **bar** if its first point has close links to six of its neighbors. A dense face counts as
    one too if its first point is bare, and its first hop is over half as long as the way from there to its last
    point. The link **crosses a pane** if its two walks have at most two bars between them, and at least one dense
    face whose last point has no run, or is under 30 degrees from straight on, going from its first.
14. A link is **in doubt** if its point, or a closely linked neighbor of that, has one that crosses a pane and is at
    most 1.25 times as long. The points with links in doubt that close links join are a **stretch.** Such a link is
    dropped, unless it's at most 2.25 times as long as a link that's not in doubt, from a point of its stretch or a
    closely linked neighbor of one.

## Creases
A crease runs along the line where two patches' planes cross, as far as both patches are linked across
that line. It stops at each side of an opening in either patch, such as a doorway.

A member's **reach** is its longest close, surface or wide link within its own patch. Along the edge
of an even grid, that's about three times the distance between points. If `neighbor_count` is under
16, the reach is multiplied by √(16 / `neighbor_count`). Its **stride** is the same, except that a
wide link then counts for three tolerances less. If it's linked to a flank of its own, its reach is
at least 1.8 times its **line space.** That's its shortest line link within the patch, or the
shortest that's over a right angle from that one, if this is over 2.1 times as long. Its reach is
also at least 0.8 times the sum of its line space and the shortest line link that leads onward from
there. If it has no line link within the patch, it takes the most that this gives any member that it
has a close or surface link to. A patch's **rim** is its members that are within 1.25 reaches of the
line or are linked across it, apart from those right on the line. The members that those have line
links to are on it instead. A line link only counts as across if both of its ends are within 1.25
reaches.

A few members that are far from the rest, such as specks on a window's glass, are **strays.** Take a
member, and the one with the least spacing of it and the members that it's linked to. The limit is
2.25 times the median spacing of the points which that one has close or surface links to. If the
first member's spacing is over the limit, it and the members that are joined to it through others
over the limit are a group of strays, provided that there are at most twelve. No group starts from a
point that has wide links and a spacing of up to three tolerances. A stray is on no rim, and a
close, surface or wide link to it adds to no reach. Its own reach and stride are the longest of the
other members that its group is linked to.

**A gap in a rim is an opening if it's over 2.5 times the stride of the member on each side of it,** and
no line link from the rim to another member spans it. Nor may it all be within both three tolerances and the
stride of one member of the rim. Any other gap is taken for the space between
points or lines, and the crease runs across it.

## Boundaries
A boundary is always a valid shape, and every member is inside it or within three tolerances of it. Where
the patch ends at a crease, it runs along that crease and on to any corner. Elsewhere it follows the
outermost members, and spans the dents between them with straight sides.

A member's **oval** is the ordinary space around it. That's a circle whose radius is its stride, or
2.5 times its shortest link if that's more and it isn't a stray. Among even points, that's about
three times the distance between them. The stride is scaled up where leftovers or another layer are
mixed in with the members. Among wide links, the radius is at least 1.25 times the gap that the
points of three quarters of the anchors nearby are beside, up to the member's reach. That takes in
the space between fine lines or clumps. If the member is linked to a flank, the oval is drawn out to
2.25 times its line space across its line, and half that space along it. One with wide links and no
flank goes by the nearest anchor of its patch that it's linked to and that has one. A member takes
the largest oval that reaches it from a member next to it, if that's larger than its own.

The members are joined up into triangles on their plane (a Delaunay triangulation). A gap between two
is **open** if it goes beyond the ovals of both, and an **empty place** is some triangles that open gaps
join. **An empty place is a hole if its area is over 3.5 times the product of the two radii of the largest
oval around it.** So is one with creases all round it, such as a column's foot. One that's open to the outside,
or comes up to a crease from the patch's side, is a notch. It's kept if it's over 1.25 radii deep, or if it's
wide enough to be plainly more than a dent.

So these openings can be missed, going by their sparser side:

| Among | A hole that's under about | A slot that's narrower than about |
|-|-|-|
| Points on a grid | 6 points across | 4 times their distance apart |
| Points at random | 12 times their distance apart. Nine in ten are found at 8 | 5 times that |
| Scan lines | 4 squares of the space between them in area, or in only one line | 2.25 spaces if it runs along the lines. If it crosses them, half a space or 6 steps, whichever is more |
| Points as close as the noise is large | 8 tolerances across | |

## Corners
Two creases of one patch run together if they're over 5 degrees from parallel, each ends within four
reaches of where the three planes cross, and their patches come up to that place and to the way there. **A
patch comes up to a place if it has a member within 1.9 reaches of it,** going by the longest reach nearby. A
leftover that's linked to such a member counts too. At a tip that's sharper than a right angle, the limit
grows in proportion. Corners that share a crease's end are one corner, if the least-squares point of all
their planes is within the tolerance of each.

A corner is a vertex of each of its patches' boundaries, once it's moved square onto that patch's plane. So
there's none where a patch goes on past it all round, as a floor does if it was measured under a box.

## Getting good results
There's no need to thin a dense scan first, or to average its frames. These limits remain:

- The points can't tell repeated readings from small things. So a thing that's under three tolerances across is
  taken for one place if it has up to eight points, or up to 64 that are nowhere flat.
- Readings aren't told apart if their noise is over about a twentieth of the distance between places, or if a place
  has over 64. They're then a dense scan, with the limits below. Places at random may get a few false holes from
  three to five such readings, and any scan may now and then have a crease cut.
- A face is only found if some point's whole neighborhood is on it. By default it has to be about
  seven points wide, so lower `neighbor_count` for narrower faces. Both sides of a sheet are lost if
  they're two spacings apart or less, and too far apart to pass for one noisy face.
- Scan lines need no tuning if they're up to twenty steps apart, a step being the distance between a
  line's points. Line links reach 45 steps. A step of under 1.5 tolerances counts for at least that,
  since the line is thinned, so the finest lines are joined up to about 60 tolerances apart. Lines
  that are farther apart are left over, though a face's first and last few points along them may
  make false patches. Just at the limit, a face may be joined only here and there, and lose area.
- **Three or more lines that are side by side in a plane, and within that reach, are a face.** So a
  railing or a grating comes back as one patch, if each bar is measured by one line. One line is
  left over. But it can still be a patch if it bends sharply, curves on a radius of up to about
  twenty tolerances, or is very dense and about a tolerance from a face. A long, dense strip that's
  under two tolerances wide may be taken for a line.
- **So are three or more groups of up to three lines.** The points can't tell those from the lines of several
  scans, so slats that are up to three lines or points wide may come back as one solid patch. Even slats that are four wide stay separate, and so do
  those that are six points wide at random. With noise of about half the distance between points, two slats
  of up to eight are now and then joined.
- **One or two bars or cables leave an opening or a gap open, but these can still close all or part of it:**
  - Three or more that are side by side. The opening's own side counts as one if it's under six rows of points
    wide, or under about fifteen tolerances where the points are under three apart. So does such a narrow post
    between two windows.
  - Bars in a face of scan lines, if a pane is no more than 2.25 times as wide as the space between those.
    The next pane may then close too, if it's up to 2.25 times as wide again.
  - A bar beside a small pane, which may then count as wall. Small is under about eight times the distance between
    the bar's points wide, or under 140 squares of that in area. Where the points are under two tolerances apart,
    it's under about fifteen tolerances wide, or 1,500 square tolerances. So a pane of 20 cm by 1 m needs
    points 2.5 cm apart or closer.
  - A densely measured cable that's within about 25 tolerances of the sides, where wide links may reach it.
- Two bars that cross may come back as a small patch of their own, if they're one or two points wide and measured
  about once a tolerance or closer. That happened to about 1 in 8 such windows, which stayed open.
- **Two scan lines look just like two bars.** So they're left over, with the space beside them, if they're all that
  lies beyond a dense face or between two, unless they run on into a face of lines. A third only counts if it's about
  six steps or more from the dense face. A dense spot on a face of lines may be the cause, as may scans whose
  lines cross. Floors from four places had up to twice as many small false holes for it, and about 1 in 100 faces
  of two crossing sets lost another percent of their area.
- Two scans' lines make one face wherever they fall, but more may still break it up where four or
  more lines bunch together. In a simulated room, 4 layouts of 15 from three places had a wall cut,
  or a crease cut or lost, and so did 3 of 6 from four. Their net areas were still right within 2%.
- Where a gap between two scans' lines is just as wide as a point's neighbors reach, which is about
  five steps, it may be a false hole. That happened to about 1 in 2,000 drawn faces.
- Where two sets of scan lines cross at about 48 to 55 degrees, the spaces between them may be false
  holes. Exact lines that were ten steps apart lost up to 7% of the area that way, and noisy ones
  had a hole at most.
- If lines are over twenty steps apart and about as noisy as their step, and a second scan's lie one
  to two tolerances beside them, each pair is a narrow strip and no line. Such a face may be left
  over, or lose much of its area.
- A face of scan lines needs three of them, each about a dozen points long. Two are nearly always enough
  between other faces of lines, as on a bevel, if they're over six steps apart.
- A gap of 2.5 spaces parts a face. One missing line doesn't, unless the lines are under six steps apart.
  But two lines' ends may be linked across twelve steps. Wide links may reach a dense lone line from up
  to about 25 tolerances, if it's about as noisy as its step, or the face's lines are under four apart.
- A cable within about two steps of a scan line may make a narrow patch with it, or cut its face in two.
- A strip goes to the two faces beside it if three quarters of its points fit those. So a real bevel
  that's only measured where it meets them is lost. One whose points stand off both by more than the
  tolerance stays a patch.
- Where the noise is about as large as the spacing or larger, a face has to be about four tolerances
  wide, and a gap of less than about seven may be bridged. So may a wider gap beside a face that's
  under six wide. Where such faces meet, a few points that fit may be left over.
- A densely measured strip that's under two tolerances wide may be taken for noise, and go to the face
  beside it.
- Raise `neighbor_count` if points come in clumps that are more than about three tolerances across, so
  that a neighborhood spans several of those. A clump that's cleanly flat and has `min_patch_size`
  points is a patch of its own.
- If heights are rounded to steps of more than about three spacings, with no noise to blur them, a
  tilted face comes back as one patch for each step. A depth camera's points can be like that.
- Even exact points need a tolerance that covers rounding. At 0, a tilted face is left over.
- A small dense spot on a sparse face may not join it, if there's another dense area nearby. Small is
  under two of the face's spacings across, and nearby is within three and a half. The spot may be left
  over, or come back as one or more patches, which can face any way if it's noisy. That happened to
  about 1 in 160 faces that were drawn with three spots, and to 1 in 500 with two.
- Up to about a dozen points may be left over within two spacings of a much denser spot, or in a spot
  that's under a tenth of a tolerance across.
- Where a dense, noisy scan line crosses a sparse face, a stretch of it about three tolerances long
  may be left over. That happened on 2 of 300,000 drawn lines.
- Every member counts in a patch's plane. So a face can be lost if one place on it has so many points
  that their noise outweighs the spread of all the others.
- A chain of stray points in the plane of two surfaces links them, as any other points would. A stray
  point in a face's plane may also be a member, stretch its outline, and give it a crease with a face
  beyond. In the demo's room at 100 points per square meter, dust joins the tables in 1 draw of 800.
- A stray in an opening is a member if it's linked to the face, so the boundary has a dent that goes out to it. More
  than twelve that are linked together are taken for a thinly measured part of the face, and may close the opening.
- Faces that only touch at a tip, as a pyramid's opposite ones do, may get a false crease there.
  It's a few spacings long.
- A few points in a corner may be left over, and its creases then stop a little short of it.
- A crease may cross an opening that's under about eight spacings wide, going by its sparser side, or
  under about four high. So a doorway of 90 cm needs points about 11 cm apart or closer on both sides.
- A crease ends at the last scan line, so it may stop short of a corner by the space between lines. It
  may cross an opening that's under about 2.5 of those spaces wide or high, if the lines are what show it.
  Where the noise is about as large as the step, a crease beside the lines stops up to ten tolerances
  short, or has a break of a few, about 1 time in 50.
- Where the noise is about as large as the spacing or larger, a crease may cross an opening that's under
  about fifteen tolerances wide or ten high, and may run up to about six into a larger one. It seldom
  crosses one that's over twelve wide.
- A stretch between an opening and a corner, or between two openings, may have no crease if it's under
  about three spacings long.
- Anywhere that the scanner missed is an opening too, such as the floor under a tripod by a wall.
- A corner that's broken off may be put back if the break goes less than about seven times the distance
  between points from it, or 3.5 times the space between scan lines, or twelve tolerances where the noise
  is as large as the spacing. At a sharper tip it can be up to twice that.
- A member that's over three tolerances beyond a crease gives the boundary two or three more vertices, which
  go round it. That's common at a fold of about 20 degrees, and happens at about 1 in 300 corners that
  jut into a room.
- Points that are left over beside a dense spot can leave a false hole, as on 1 in 500 faces
  with three spots. Chance leaves one for about every 50 million points at random, and far more often if
  `neighbor_count` is under 6.
- Where a patch is only one point or one line wide, its boundary goes round it in a thin strip.
- If a patch is only a few times as wide as the rounding of its coordinates, its boundary is its convex
  outline or a rectangle around that, and it has no corners.
- A face that slopes less than about four tolerances away from its neighbor's plane may be merged with
  it, or meet it in the wrong place. Its far end may then be left over.
- Snapping a face moves a crease sideways by as much as the face moves there, over the sine of their angle. So at
  a shallow fold, the crease may move far enough to be lost. Two faces that are snapped parallel have none.
- A curved surface comes back as facets, and a few percent of it may be left over. Most of it is, if it
  bends by more than the tolerance from one scan line to the next.

On four cores, a million points take about 2 s. Rough or curved surfaces take up to three times as
long, and a cloud that's all far-apart scan lines takes over half as much memory again. The demo's room
with twenty million points took about a minute and 8 GB. Memory grows with
`neighbor_count`, and time with up to its square. Boundaries and corners add under a fifth to a room's time, about
a third to that of one large face, and over half if that's all teeth. Snapping adds a few percent.
A patch's triangles are numbered in 32 bits, so one of over 700 million points would panic.

## What's proved and what's tested
Proved of every call of `segment` that returns or fails:
- Each point is in exactly one patch, or in the leftovers.
- Every member is within the distance tolerance of its patch's plane, as measured in floats along the
  returned normal.
- No patch has fewer members than the minimum.
- Each patch is held together by links between its own members, so surfaces with no link between
  them stay separate. Finding the links, and telling which points are copies or repeated readings, is only tested.
- Each plane is fitted to exactly its patch's members, and then either kept or snapped. With a snap
  angle of 0 it's never snapped, and snapping never moves its origin. The fit itself, which planes are
  snapped, and which way and how far they turn, are only tested.
- It fails exactly when its input is invalid.

Checked on every call:
- Each normal has a length of 1 (its square is within 1e-12 of that), so distances along it are true.
  It's proved that a call would panic rather than return any other.
- Each boundary is a valid shape, and has every member inside it or within three tolerances, apart from
  rounding. One that fails the check is redrawn until it passes. It's proved that the redrawing only gives
  rings that pass. The check itself, that it's given all the members and the right distance, and that
  those rings are the ones returned, are only tested.
- An index that's out of range, or an integer that overflows, is a panic and never a wrong answer.

None of those says that any patch is found, or that a boundary has its face's true shape and area. Those
and the rest are only tested, on known scenes and generated ones. REVIEWS.md has cases that the tests miss.
- Every link is one of those that are defined above, and no close link is missing. A brute-force
  search checks that on clouds of a few hundred points. It finds just the same line links too, where there
  are no ties, and the same repeated readings.
- Flat faces are found whole, however densely they're measured, within the limits above. Those that
  agree are merged, and a gentle slope is told from the floor around it.
- So are faces of scan lines, with their gaps and creases. A cable is left over, a sharp edge gets no
  bevel, and a real bevel stays. A lone line gives no patch.
- A second scan, more readings or finer lines leave a face whole, with its creases and its area,
  within the limits above. A few strays close no window or doorway.
- Within the limits above, one or two bars or cables close no window or doorway, and join no plates. Three
  lines beside a dense part are still a face.
- The fit is the least-squares plane, and each outline is the convex hull of its members.
- A plane that's within the snap angle comes back exactly level or upright, within the limits above, and
  none is turned by more than that angle. Snapping loses no patch, and cuts no end off a face.
- Each crease lies in both of its planes and ends at an opening or where its patches stop touching, and
  none is missing where they touch along more than a link. Within the limits above, it crosses no
  opening, however the rest of its line is measured, and isn't cut up where its points thin out.
- Holes, notches and corners are found within the limits above, and the space between points is none.
  Straight edges take a few vertices, curves keep their shape, and the faces of a room close up.
- Each corner is on its patches' planes and boundaries, and each net area is that of its rings.
- The order of the patches, members, holes, creases, corners and leftovers.
- A call ends, and doesn't panic. No large test cloud takes over twelve times as long as a room.

## How it works
The stages run in this order, and geometry/ has the mathematics that they use.

| In stages/ | What it does |
|-|-|
| readings | Finds the places that were measured more than once. |
| clouds, scan_lines, line_groups, bars | Link neighbors and scan lines but not bars, estimate the surface direction at each point, and pick the anchors. |
| growing | Grows regions from the flattest seeds, and then from pairs of scan lines. |
| plain_faces, crowds | Grow again, by wide links, where crowded points gave no plain face. |
| merging, borders, folds, strips | Merge regions that agree, move their borders to where the planes meet, and clear up blurred borders, false bevels and cables. |
| settling | Trims and splits regions until they keep the rules, and snaps their planes. The proofs rest on this stage, whatever the earlier ones propose. |
| creases, openings, strays | Find where the finished patches meet, and where either has an opening, whatever stray points are in it. |
| corners | Finds where the creases run together, and draws them out to there. |
| layouts, seams, empty_places | Triangulate each patch with its creases, and trace the rings around its empty places. |
| straightening, boundaries | Give the rings a few long sides, and check the result. |
