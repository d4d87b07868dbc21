# flatpatches

Separates three-dimensional points, such as a scan of a room or a part, into connected flat patches.
Each patch gets a plane, a convex outline and the creases where it meets its neighbors. The points
that fit no patch are returned as leftovers.

Add it to a Stet program with `stet add PATH/TO/THIS/FOLDER local/flatpatches`, and then:

```stet
import local/flatpatches { Options, Point }
import vectors { vec3 }

fn main() {
  // A floor, a wall and a speck of dust.
  var points: List<Point> = [vec3(5.0, 5.0, 5.0)]
  for a in 0..10 {
    for b in 1..=10 {
      points.push(vec3(F64(b), F64(a), 0.0))
      points.push(vec3(0.0, F64(a), F64(b)))
    }
  }

  options = Options { distance_tolerance: 0.05, angle_tolerance_degrees: 15.0, min_patch_size: 20 }
  found = flatpatches.segment(points, options)

  for index, patch in found.patches {
    Console.print("{patch.members.size} points, {patch.outline.size} corners, area {patch.area()}")
    for crease in found.creases_of(index) { Console.print("  {crease.start} to {crease.end}") }
  }

  Console.print("left over: {found.leftovers}")  // [0]
}
```

demo/main.stet does the same for a noisy room. Build it with `stet build demo/main.stet -o tmp/demo`.

## What goes in and comes out
| Option | Meaning |
|-|-|
| `distance_tolerance` | How far a member may be from its plane. About three standard deviations of the noise works well. |
| `angle_tolerance_degrees` | How far the surface may turn before a patch stops spreading or merging, from 0 to 90. Try 10 to 20. |
| `min_patch_size` | The fewest members that a patch may have. |
| `neighbor_count` | How many neighbors give a point its direction and its links. The default is 16. |

| Result | Meaning |
|-|-|
| `patches` | Largest first. Each has `members` (indexes into your points), their least-squares `plane`, an `outline` and its `area()`. |
| `creases` | Segments from `start` to `end`, each with the indexes of its two `patches`. `creases_of(index)` returns one patch's. |
| `leftovers` | The indexes of the other points. |
| `labels()` | Each point's patch, or none. |

`segment` fails with an `InvalidInput` if an option is out of range, there are 2³² points or more, or
a coordinate is NaN or beyond ±1e100. So filter out a scanner's missing returns first.

## Getting good results
Two points are **linked** if one is among the other's `neighbor_count` nearest, and they're no more
than three times the spacing at either of them apart. A point's spacing is the distance to its fourth
nearest neighbor, or to the one at a quarter of `neighbor_count` if that's farther. Copies of a point
count as one here. A patch is held together by links between its members.

- A face is only found if some point's whole neighborhood is on it. By default it has to be about
  seven points wide, so lower `neighbor_count` for narrower faces.
- Raise `neighbor_count` if the noise is about as large as the spacing, or if points come in scan
  lines or tight clumps, so that a neighborhood spans several of those.
- A chain of stray points in the plane of two surfaces links them, as any other points would.
- A curved surface comes back as facets.

On four cores, a million points take about 1.5 s. Twenty million took 52 s and 5.5 GB. Time and
memory grow with `neighbor_count`.

## What's proved and what's tested
Proved of every call of `segment` that returns or fails:
- Each point is in exactly one patch, or in the leftovers.
- Every member is within the distance tolerance of its patch's plane, as measured in floats along the
  returned normal. That the normal's length is 1 is only tested.
- No patch has fewer members than the minimum.
- It fails exactly when its input is invalid.

Those don't say that any patch is found. The rest is only tested, on known scenes and generated ones:
- Flat faces are found whole, and those that agree are merged.
- Each patch is connected by links, so unlinked coplanar surfaces stay separate.
- Each plane is the least-squares fit, and each outline is the convex hull of its members.
- Each crease lies in both of its planes, along the stretch where the patches touch.
- A call ends, and doesn't panic. Indexes and integer sums that aren't proved are checked at run time.

## How it works
The stages run in this order, and geometry/ has the mathematics that they use.

| In stages/ | What it does |
|-|-|
| clouds | Links neighbors, and estimates the surface direction at each point. |
| growing | Grows regions from the flattest seeds. |
| merging, borders | Merge regions that agree, and move their borders to where the planes meet. |
| settling | Trims and splits regions until they keep the rules. The proofs rest on this stage alone. |
| creases | Finds where the finished patches meet. |
