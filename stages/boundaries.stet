// Gives each patch its boundary. Whatever is proposed, the rules for one are checked here.

import parallel
import vectors { vec2 }
import ../geometry/frames { Frame }
import ../geometry/outlines
import ../geometry/planes { Plane, Point, Spot }
import ../geometry/shapes { Place, Ring, Segment, faults, signed_area }
import ./clouds { Cloud, Site }
import ./corners { Corner, Joints }
import ./creases { Crease }
import ./empty_places
import ./layouts
import ./openings { Rims }
import ./regions { Regions }
import ./seams { Seams }
import ./settling { Flat }
import ./straightening { Limits, Tracing }

// A member may be three tolerances outside a boundary. This leaves some of that for rounding.
const margin_in_tolerances = 2.99

// Each ring is a list of vertices on a patch's plane, and its last leads back to its first.
pub data Boundary {
  // Counterclockwise, as seen from the side that the normal points to.
  outer: List<Point>,

  // Each goes clockwise, and the largest comes first.
  holes: List<List<Point>>,
}

// `corners` has those that are a vertex of all their patches' boundaries. One can't be if a patch
// goes on past it all round.
pub data Shapes { boundaries: List<Boundary>, corners: List<Corner> }

// Returns each flat's boundary. `regions` has their sites.
pub fn find_boundaries(
  points: [Point],
  flats: [Flat],
  cloud: Cloud,
  regions: Regions,
  rims: Rims,
  joints: Joints,
  distance_tolerance: F64,
) -> Shapes {
  var faces = regions.members().map(sites => Face { sites })
  for label, flat in flats {
    for member in flat.members {
      point = points[member]
      if point != cloud.positions[cloud.site_of[member]] { faces[label].readings.push(point) }
    }
  }

  for seam in joints.seams {
    for patch in [seam.patches.0, seam.patches.1] { faces[patch].seams.push(seam) }
  }

  for corner in joints.corners {
    for patch in corner.patches { faces[patch].corners.push(corner) }
  }

  found = parallel.filled_by(faces.size, label => {
    boundary_of(cloud, regions, rims, faces[label], regions.planes[label], distance_tolerance)
  })

  var reached = Map<List<Int>, Int>()
  for label, (_, corners) in found {
    for corner in corners { reached.increment(faces[label].corners[corner].patches) }
  }

  Shapes {
    boundaries: found.map(each => each.0),
    corners: joints.corners.filter(corner => reached.get(corner.patches) == corner.patches.size),
  }
}

// `readings` has the members that aren't just at their sites. Rings go round the sites, but they
// mustn't cut these off either.
data Face {
  sites: List<Site>,
  readings: List<Point> = [],
  seams: List<Crease> = [],
  corners: List<Corner> = [],
}

// Also returns which of the face's corners are vertices of the boundary.
fn boundary_of(
  cloud: Cloud,
  regions: Regions,
  rims: Rims,
  face: Face,
  plane: Plane,
  distance_tolerance: F64,
) -> (Boundary, List<Int>) {
  frame = frame_of(cloud, face, plane)
  margin = max(margin_in_tolerances * distance_tolerance * frame.scale, frame.slack)
  limits = Limits { margin, slack: frame.slack }

  segments = face.seams.map(seam => Segment {
    start: frame.spot_of(seam.start),
    end: frame.spot_of(seam.end),
  })

  var layout = layouts.layout_of(cloud, regions, rims, face.sites, frame)
  var seams = Seams(edit layout, segments, margin), traced = empty_places.trace(layout, seams)
  if seams.without_sills(layout, traced) is some(pieces) {
    layout = layouts.layout_of(cloud, regions, rims, face.sites, frame)
    seams = Seams(edit layout, pieces, margin)
    traced = empty_places.trace(layout, seams)
  }

  seams.attract(edit traced, face.corners.map(corner => frame.spot_of(corner.position)))
  spots = layout.member_spots() + face.readings.map(point => frame.spot_of(point))
  var tracings = parallel.map(traced, posts => Tracing(posts, limits))
  if mended(edit tracings, spots, limits) is some(rings) {
    return (placed(frame, rings), tracings.flat_map(tracing => tracing.corners()))
  }

  points = face.sites.map(site => cloud.positions[site]) + face.readings
  hull = outlines.convex_outline(plane, points).map(point => frame.spot_of(point))
  (placed(frame, [enclosure(hull, spots, margin, frame.slack)]), [])
}

fn frame_of(cloud: Cloud, face: Face, plane: Plane) -> Frame {
  var extent = Point.zero()
  for site in face.sites {
    extent = extent.max((cloud.positions[site] - plane.origin).abs())
  }

  for point in face.readings { extent = extent.max((point - plane.origin).abs()) }

  for seam in face.seams {
    extent = extent.max((seam.start - plane.origin).abs()).max((seam.end - plane.origin).abs())
  }

  Frame(plane, extent.max_abs_component())
}

// Loosens the sides that break a rule, until none does. Returns none if that isn't enough, as it
// may not be where rounding can't tell members apart.
fn mended(edit tracings: List<Tracing>, spots: [Spot], limits: Limits) -> List<Ring>? {
  claim if result is some(rings) { faults(rings, spots, limits.margin, limits.slack).is_empty() }

  loop {
    rings = tracings.map(tracing => tracing.ring())
    places = faults(rings, spots, limits.margin, limits.slack)
    if places.is_empty() { return rings }

    // A side only leaves its seam if the others can't make way.
    free = places.filter(place => not tracings[place.ring].is_seam(place.vertex))
    if loosen(edit tracings, free, 0) { continue }

    // The side that's nearest to a member needn't be the one that cut it off.
    var spread = 0
    while not loosen(edit tracings, places, spread) {
      if places.all(place => spread >= rings[place.ring].size) { return none }
      spread = 2 * spread + 1
    }
  }
}

fn loosen(edit tracings: List<Tracing>, places: [Place], spread: Int) -> Bool {
  var has_changed = false
  for ring, sides in places.group_by(place => place.ring) {
    has_changed |= tracings[ring].loosen(sides.map(place => place.vertex), spread)
  }

  has_changed
}

// Returns the convex hull if that's valid. It may not be for a patch that's only a few times as
// wide as its coordinates' rounding, which gets a rectangle with room to spare.
fn enclosure(hull: Ring, spots: [Spot], margin: F64, slack: F64) -> Ring {
  claim faults([result], spots, margin, slack).is_empty()

  if faults([hull], spots, margin, slack).is_empty() { return hull }

  var low = spots[0], high = spots[0]
  for spot in spots { (low, high) = (low.min(spot), high.max(spot)) }

  (low, high) = (low - vec2(slack, slack), high + vec2(slack, slack))
  rectangle: Ring = [low, vec2(high.x, low.y), high, vec2(low.x, high.y)]
  if not faults([rectangle], spots, margin, slack).is_empty() { panic("a rectangle is valid") }
  rectangle
}

fn placed(frame: Frame, rings: [Ring]) -> Boundary {
  holes = rings[1..].sorted_by(hole => signed_area(hole))
  Boundary {
    outer: rings[0].map(spot => frame.point_at(spot)),
    holes: holes.map(hole => hole.map(spot => frame.point_at(spot))),
  }
}
