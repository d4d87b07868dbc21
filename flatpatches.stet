// Separates a point cloud into connected flat patches.
//
//     options = Options { distance_tolerance: 0.02, angle_tolerance_degrees: 15.0, min_patch_size: 50 }
//     found = flatpatches.segment(points, options)

pub module

import parallel
import ./geometry/outlines
import ./geometry/planes
import ./stages/borders
import ./stages/boundaries
import ./stages/clouds { Cloud }
import ./stages/corners
import ./stages/creases
import ./stages/crowds
import ./stages/growing
import ./stages/openings { Rims }
import ./stages/regions { Regions, Tolerance }
import ./stages/settling { Flat, is_fitted, is_one_piece, times }

// This is std's `vectors.Vec3<F64>`, so make one with `vectors.vec3(x, y, z)`.
pub type Point = planes.Point

// A plane has an `origin` and a unit `normal`, and the methods `distance_to`, `height_of` and
// `project`.
pub type Plane = planes.Plane

// A crease runs from `start` to `end`, and `patches` has the indexes of the two that meet there.
pub type Crease = creases.Crease

// A corner has a `position`, and `patches` has the indexes of those that meet there.
pub type Corner = corners.Corner

// A boundary has an `outer` ring and any `holes`, and each of those is a list of points.
pub type Boundary = boundaries.Boundary

// Sums of squared distances could overflow if coordinates were much larger.
pub const max_coordinate = 1e100

// Links are stored as 32-bit numbers.
pub const max_points = 0xffff_ffff

pub data Options {
  // How far a member may be from its patch's plane, in the points' own units. About three times the
  // standard deviation of the scan's noise works well.
  distance_tolerance: F64,

  // How far the surface may turn from a patch's plane before the patch stops spreading, from 0
  // to 90.
  angle_tolerance_degrees: F64,

  // The fewest members that a patch may have.
  min_patch_size: Int,

  // How many neighbors give a point its surface direction and its links. Raise it if points come
  // in wide clumps. Lower it to find narrow faces. Under 6, scan lines get no line links.
  neighbor_count: Int = 16,

  // How far a patch may be turned to make it exactly level or upright, with z pointing up, from 0
  // to 10. At 0, none is. A patch that the turned plane wouldn't hold keeps its fitted one.
  snap_angle_degrees: F64 = 0.0,
}

pub data Patch {
  // The least-squares plane of the members, unless that was snapped to level or upright. Its origin
  // is their mean, and its normal's largest component is positive.
  plane: Plane,

  // Indexes into the points, in ascending order.
  members: List<Int>,

  // The corners of the members' convex hull, on the plane. There are at least three, and they go
  // counterclockwise as seen from the side that the normal points to.
  outline: List<Point>,

  // The patch's true shape, with its notches and holes. The outer ring turns the same way as the
  // outline. The holes turn the other way, and the largest comes first.
  boundary: Boundary,
}

// Returns the area inside the outline, which includes any holes and notches in the patch.
pub fn Patch.area(self) -> F64 { outlines.area(@outline) }

// Returns the area inside the boundary's outer ring, less that of its holes.
pub fn Patch.net_area(self) -> F64 {
  outlines.area_about(@plane.normal, @boundary.outer)
    + @boundary.holes.map(hole => outlines.area_about(@plane.normal, hole)).sum()
}

pub data Segmentation {
  // The one with the most members comes first.
  patches: List<Patch>,

  // In order of their patches. Two patches have several if they meet in several places, as a floor
  // and a wall do on both sides of a doorway.
  creases: List<Crease>,

  // Where three or more patches meet and their creases run together, in order of their patches.
  corners: List<Corner>,

  // The indexes of the points that are in no patch, in ascending order.
  leftovers: List<Int>,
}

pub type InvalidInput =
  | distance_tolerance
  | angle_tolerance
  | min_patch_size
  | neighbor_count
  | snap_angle
  | too_many_points
  | point(Int)

pub InvalidInput is Shown {
  fn text(self) -> Text {
    match self {
      :distance_tolerance => "distance_tolerance has to be finite, and 0 or more"
      :angle_tolerance => "angle_tolerance_degrees has to be from 0 to 90"
      :min_patch_size => "min_patch_size can't be negative"
      :neighbor_count => "neighbor_count has to be 2 or more"
      :snap_angle => "snap_angle_degrees has to be from 0 to 10"
      :too_many_points => "there are more than {max_points} points"
      :point(index) => "point {index} has a coordinate that's NaN or beyond ±{max_coordinate}"
    }
  }
}

// Finds the flat patches among some points.
pub fn segment(points: [Point], options: Options) -> Segmentation fails InvalidInput {
  claim succeeds == is_valid_input(points, options)

  // Each point is in exactly one patch or in the leftovers, and nothing else is in either.
  claim if succeeds {
    every index: Int {
      result.patches.sum(patch => times(patch.members, index)) + times(result.leftovers, index)
        == Int(0 <= index < points.size)
    }
  }

  // The next claim measures along the normal, which only gives a distance if its length is 1.
  claim if succeeds {
    every patch in result.patches {
      (patch.plane.normal.dot(patch.plane.normal) - 1.0).abs() <= 1e-12
    }
  }

  claim if succeeds {
    every patch in result.patches {
      every member in patch.members {
        0 <= member < points.size
          and (points[member] - patch.plane.origin).dot(patch.plane.normal).abs()
            <= options.distance_tolerance
      }
    }
  }

  claim if succeeds {
    every patch in result.patches { patch.members.size >= options.min_patch_size }
  }

  // Each plane is fitted to the members that are returned, and only a snap angle turns it from
  // there.
  claim if succeeds {
    every patch in result.patches {
      is_fitted(patch.plane, patch.members, points, options.snap_angle_degrees)
    }
  }

  // Each patch is held together by links between its own members.
  claim if succeeds {
    if draft(points, options) returns drafted {
      every patch in result.patches { is_one_piece(drafted.cloud, patch.members) }
    }
  }

  check_input(points, options)
  Draft { cloud, regions } = draft(points, options)
  settled = settling.settle(
    points, cloud, regions, options.distance_tolerance, options.min_patch_size,
    options.snap_angle_degrees,
  )
  found = settling.regions_of(cloud, settled.flats)
  rims = Rims(cloud, found, options.neighbor_count, options.distance_tolerance)
  meetings = creases.find_creases(cloud, found, rims, options.distance_tolerance)
  joints = corners.find_corners(cloud, found, rims, meetings, options.distance_tolerance)
  shapes = boundaries.find_boundaries(
    points, settled.flats, cloud, found, rims, joints, options.distance_tolerance,
  )
  Segmentation {
    patches: patches_of(settled.flats, shapes.boundaries, points),
    creases: meetings,
    corners: shapes.corners,
    leftovers: settled.leftovers,
  }
}

// Returns the index of each point's patch, or none for a leftover.
pub fn Segmentation.labels(self) -> List<Int?> {
  var labels = List<Int?>.filled(@patches.sum(patch => patch.members.size) + @leftovers.size, none)
  for label, patch in @patches {
    for member in patch.members { labels[member] = label }
  }

  labels
}

// Returns the creases where the patch at an index meets its neighbors.
pub fn Segmentation.creases_of(self, patch: Int) -> List<Crease> {
  require 0 <= patch < @patches.size

  @creases.filter(crease => crease.patches.0 == patch or crease.patches.1 == patch)
}

// Returns the corners of the patch at an index. Each is a vertex of its boundary, once it's moved
// square onto the patch's plane.
pub fn Segmentation.corners_of(self, patch: Int) -> List<Corner> {
  require 0 <= patch < @patches.size

  @corners.filter(corner => corner.patches.has(patch))
}

// The points with all of their links, and the regions that are proposed as patches.
internal data Draft { cloud: Cloud, regions: Regions }

internal fn draft(points: [Point], options: Options) -> Draft {
  tolerance = Tolerance(options.distance_tolerance, options.angle_tolerance_degrees)
  var cloud = Cloud(points, options.neighbor_count, options.distance_tolerance)
  var grown = growing.grow_regions(cloud, tolerance)
  growing.grow_pairs_of_lines(edit cloud, tolerance, edit grown)
  crowds.regrow(edit cloud, tolerance, options.neighbor_count, options.min_patch_size, edit grown)
  regions = borders.refined(cloud, tolerance, options.min_patch_size, grown)
  Draft { cloud, regions }
}

// Gives each flat its outline and boundary. The claims spare the proofs of `segment` a long search.
fn patches_of(flats: [Flat], shapes: [Boundary], points: [Point]) -> List<Patch> {
  claim result.size == flats.size
  claim every at in 0..flats.size {
    identical(result[at].plane, flats[at].plane) and result[at].members == flats[at].members
  }

  claim every index: Int {
    result.sum(patch => times(patch.members, index))
      == flats.sum(flat => times(flat.members, index))
  }

  parallel.filled_by(flats.size, at => outlined(flats[at], shapes[at], points))
}

fn outlined(flat: Flat, boundary: Boundary, points: [Point]) -> Patch {
  outline = outlines.convex_outline(flat.plane, flat.members.map(member => points[member]))
  Patch { plane: flat.plane, members: flat.members, outline, boundary }
}

fn check_input(points: [Point], options: Options) fails InvalidInput {
  if not 0.0 <= options.distance_tolerance <= F64.max_value() { fail :distance_tolerance }
  if not 0.0 <= options.angle_tolerance_degrees <= 90.0 { fail :angle_tolerance }
  if options.min_patch_size < 0 { fail :min_patch_size }
  if options.neighbor_count < 2 { fail :neighbor_count }
  if not 0.0 <= options.snap_angle_degrees <= 10.0 { fail :snap_angle }
  if points.size > max_points { fail :too_many_points }
  if points.find_where(point => not is_in_range(point)) is some(index) { fail :point(index) }
}

// A NaN fails every comparison, so it's out of range too.
fn is_in_range(point: Point) -> Bool {
  point.x.abs() <= max_coordinate
    and point.y.abs() <= max_coordinate
    and point.z.abs() <= max_coordinate
}

spec fn is_valid_input(points: [Point], options: Options) -> Bool {
  options.distance_tolerance.is_finite()
    and options.distance_tolerance >= 0.0
    and 0.0 <= options.angle_tolerance_degrees <= 90.0
    and options.min_patch_size >= 0
    and options.neighbor_count >= 2
    and 0.0 <= options.snap_angle_degrees <= 10.0
    and points.size < 1 << 32
    and every point in points {
      -1e100 <= point.x <= 1e100 and -1e100 <= point.y <= 1e100 and -1e100 <= point.z <= 1e100
    }
}
