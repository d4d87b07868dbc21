// Finds the corners, where the creases of three or more patches run together.

import graph { UnionFind }
import math { pi }
import parallel
import ../geometry/kd_tree { Tree }
import ../geometry/planes { Point }
import ./clouds { Cloud }
import ./creases { Crease }
import ./openings { Rims }
import ./regions { Label, Regions }

// A patch comes up to a place if it's within this many reaches of it. Among points at random,
// that's about six times the space between them. If it were 1.5, one corner in 2,000 would be lost
// by chance.
const max_shortfall_in_reaches = 1.9

// How far a crease's end may be from its corner. Both patches have to come up to the way there,
// which is tried at every reach, or at `max_steps` places if one patch is far denser than the
// other.
const max_gap_in_reaches = 4.0
const max_steps = 16

// With no crease to go by, two patches have to come nearer than that, or a recess could be closed
// off.
const max_closing_in_reaches = 1.0

// Two creases are taken to be parallel within 5 degrees, since noise would decide where they met.
const least_sine = 0.087

pub data Corner {
  // Where three patches' planes cross. For more, it's within the distance tolerance of them all.
  position: Point,

  // Indexes into the patches, in ascending order.
  patches: List<Int>,
}

// One end of a crease. Crease i has the ends 2i and 2i + 1, and `outward` leads away from the
// other. The reaches are those of its two patches there.
data End {
  patches: (Int, Int),
  point: Point,
  outward: Point,
  length: F64,
  least_reach: F64,
  most_reach: F64,
}

// Two ends that run together, and how far they are from their corner in all.
data Pair { ends: (Int, Int), corner: Corner, gap: F64 }

// The corners are in order of their patches. The seams are the creases, with their ends at those.
pub data Joints { corners: List<Corner>, seams: List<Crease> }

pub fn find_corners(
  cloud: Cloud,
  regions: Regions,
  rims: Rims,
  creases: [Crease],
  distance_tolerance: F64,
) -> Joints {
  ends = parallel.filled_by(2 * creases.size, at => end_of(cloud, rims, creases[at / 2], at % 2))

  // The nearest go first, or two creases could run on past a narrow bevel to the edge that it
  // replaced.
  var sets = UnionFind.new(), corner_of = List<Corner?>.filled(ends.size, none)
  var end_with = Map<List<Int>, Int>()
  for pair in pairs_of(cloud, regions, rims, ends).sorted_by(pair => pair.gap) {
    twin = end_with.get(pair.corner.patches) else pair.ends.0
    roots = [pair.ends.0, pair.ends.1, twin].map(end => sets.find(end))
    earlier = roots.filter_map(root => corner_of[root])
    corner = merged(regions, pair.corner, earlier, distance_tolerance) else continue
    for root in roots {
      corner_of[root] = none
      _ = sets.union(root, twin)
    }

    corner_of[sets.find(twin)] = corner
    end_with[pair.corner.patches] = twin
  }

  corners = corner_of.filter_map(corner => corner).sorted_by(corner => corner.patches)
  shared = shared_corners(corners)
  tips = List.filled_by(ends.size, at => {
    ends[at].drawn_to(
      corner_of[sets.find(at)]?.position else ends[at].corner_among(cloud, rims, shared)
    )
  })

  seams = List.filled_by(creases.size, i => Crease {
    ..creases[i],
    start: tips[2 * i],
    end: tips[2 * i + 1],
  })

  Joints { corners, seams: seams + closing_seams(cloud, rims, creases, shared) }
}

// The positions of the corners that each two patches have in common.
type Shared = Map<(Int, Int), List<Point>>

fn shared_corners(corners: [Corner]) -> Shared {
  var shared = Map<(Int, Int), List<Point>>()
  for corner in corners {
    for i, patch in corner.patches {
      for lower in corner.patches[..i] {
        shared.get_or_insert((lower, patch), []).push(corner.position)
      }
    }
  }

  shared
}

// A face's last scan line may be too far from an end wall for the two to have a crease. They get a
// seam if they share two corners, and both come up to the line between those.
fn closing_seams(cloud: Cloud, rims: Rims, creases: [Crease], shared: Shared) -> List<Crease> {
  creased = Set.of(creases.map(crease => crease.patches))
  shared
    .filter_map((patches, places) => {
      [start, end] = places else return none
      if creased.has(patches) { none } else { some(Crease { patches, start, end }) }
    })
    .filter(seam => come_up_to(cloud, rims, seam, max_steps, max_closing_in_reaches))
}

// Returns a corner that this crease runs to, though only other creases showed that it's there.
fn End.corner_among(self, cloud: Cloud, rims: Rims, shared: Shared) -> Point? {
  nearest = try (try shared.get(@patches)).min_by(place => @gap_to(place).abs())
  if @runs_to(cloud, rims, nearest, max_shortfall_in_reaches) { nearest } else { none }
}

// A crease that plainly runs on past its corner keeps its own end.
fn End.drawn_to(self, corner: Point?) -> Point {
  if corner is some(place) and @gap_to(place) >= -@least_reach { place } else { @point }
}

fn end_of(cloud: Cloud, rims: Rims, crease: Crease, which: Int) -> End {
  (point, other) = if which == 0 { (crease.start, crease.end) } else { (crease.end, crease.start) }
  reaches = [crease.patches.0, crease.patches.1].map(patch => {
    rims.reach_up_to(cloud, Label(patch), point, max_shortfall_in_reaches) else 0.0
  })

  End {
    patches: crease.patches,
    point,
    outward: (point - other).normalize_or_zero(),
    length: (point - other).length(),
    least_reach: min(reaches[0], reaches[1]),
    most_reach: max(reaches[0], reaches[1]),
  }
}

fn pairs_of(cloud: Cloud, regions: Regions, rims: Rims, ends: [End]) -> List<Pair> {
  tree = Tree(ends.map(end => end.point))
  found = parallel.filled_by(ends.size, one => {
    // Of two ends, the one that reaches farther finds the other.
    tree.find_within(ends[one].point, 2.0 * max_gap_in_reaches * ends[one].most_reach)
      .map(index => tree.sources[index])
      .filter(other => (ends[other].most_reach, other) < (ends[one].most_reach, one))
      .filter_map(other => {
        corner = try corner_between(cloud, regions, rims, ends[one], ends[other])
        gap = ends[one].gap_to(corner.position).abs() + ends[other].gap_to(corner.position).abs()
        some(Pair { ends: (one, other), corner, gap })
      })
  })

  found.flatten()
}

// Returns how far a crease stops short of a place on its line, which is negative if it runs past.
fn End.gap_to(self, place: Point) -> F64 { (place - @point).dot(@outward) }

// Returns the corner of two creases that have a patch in common, if they run together.
fn corner_between(cloud: Cloud, regions: Regions, rims: Rims, a: End, b: End) -> Corner? {
  var patches = [a.patches.0, a.patches.1, b.patches.0, b.patches.1].sorted()
  patches.dedup()
  sine = a.outward.cross(b.outward).length()
  if patches.size != 3 or sine < least_sine { return none }

  position = try planes.nearest_point(patches.map(patch => regions.planes[patch]), near: a.point)

  // A sharp tip has room for few points, and loses some to the patches beside it.
  angle = sine.atan2(a.outward.dot(b.outward))
  shortfall = max_shortfall_in_reaches * max(pi / 2.0 / angle, 1.0)
  if a.runs_to(cloud, rims, position, shortfall) and b.runs_to(cloud, rims, position, shortfall) {
    Corner { position, patches }
  } else {
    none
  }
}

// Whether this is the nearer end to a place on its line, and both patches come up to that place and
// to the way there.
fn End.runs_to(self, cloud: Cloud, rims: Rims, place: Point, shortfall: F64) -> Bool {
  gap = @gap_to(place)
  if not (gap.abs() <= max_gap_in_reaches * @most_reach and gap >= -@length / 2.0) { return false }

  steps = (gap / @least_reach).ceil().to_int_clamped(1, max_steps)
  come_up_to(cloud, rims, Crease { patches: @patches, start: place, end: @point }, steps, shortfall)
}

// Whether both of a stretch's patches come up to its start, and to each step from there to its end.
fn come_up_to(cloud: Cloud, rims: Rims, stretch: Crease, steps: Int, shortfall: F64) -> Bool {
  List
    .filled_by(steps, step => stretch.start.mix(stretch.end, F64(step) / F64(steps)))
    .all(point => {
      [stretch.patches.0, stretch.patches.1].all(patch => {
        rims.reach_up_to(cloud, Label(patch), point, shortfall) is not none
      })
    })
}

// Returns one corner for all of some corners' patches, if a point is near enough to all their
// planes.
fn merged(regions: Regions, corner: Corner, others: [Corner], distance_tolerance: F64) -> Corner? {
  patches = Set.of(corner.patches + others.flat_map(other => other.patches)).keys().sorted()
  if patches == corner.patches { return corner }

  planes_there = patches.map(patch => regions.planes[patch])
  position = try planes.nearest_point(planes_there, near: corner.position)
  if planes_there.all(plane => plane.distance_to(position) <= distance_tolerance) {
    Corner { position, patches }
  } else {
    none
  }
}
