// Gives each patch its boundary. Whatever is proposed, the rules for one are checked here.

import parallel
import vectors { vec2 }
import ../geometry/frames { Frame }
import ../geometry/outlines
import ../geometry/planes { Point, Spot }
import ../geometry/shapes { Ring, faults, signed_area }
import ./clouds { Cloud }
import ./empty_places
import ./layouts { Layout }
import ./openings { Rims }
import ./regions { Regions }
import ./straightening { Limits, Tracing }

// A member may be three tolerances outside a boundary. This leaves some of that for rounding.
const margin_in_tolerances = 2.95

// Each ring is a list of vertices on a patch's plane, and its last leads back to its first.
pub data Boundary {
  // Counterclockwise, as seen from the side that the normal points to.
  outer: List<Point>,

  // Each goes clockwise, and the largest comes first.
  holes: List<List<Point>>,
}

// Returns each region's boundary.
pub fn find_boundaries(
  cloud: Cloud,
  regions: Regions,
  rims: Rims,
  distance_tolerance: F64,
) -> List<Boundary> {
  members = regions.members()
  parallel.filled_by(members.size, label => {
    (sites, plane) = (members[label], regions.planes[label])
    points = sites.map(site => cloud.positions[site])
    frame = Frame(plane, points)
    spots = points.map(point => frame.spot_of(point))
    margin = max(margin_in_tolerances * distance_tolerance * frame.scale, frame.slack)

    layout = Layout(spots, layouts.ovals_of(cloud, regions, rims, sites, frame))
    limits = Limits { margin, slack: frame.slack }
    var tracings = empty_places.trace(layout).map(posts => Tracing(posts, limits))
    if mended(edit tracings, spots, limits) is some(rings) { return placed(frame, rings) }

    hull = outlines.convex_outline(plane, points).map(point => frame.spot_of(point))
    placed(frame, [enclosure(hull, spots, margin, frame.slack)])
  })
}

// Loosens the sides that break a rule, until none does. Returns none if that isn't enough, as it may
// not be where rounding can't tell members apart.
fn mended(edit tracings: List<Tracing>, spots: [Spot], limits: Limits) -> List<Ring>? {
  loop {
    rings = tracings.map(tracing => tracing.ring())
    places = faults(rings, spots, limits.margin, limits.slack)
    if places.is_empty() { return rings }

    var has_changed = false
    for ring, sides in places.group_by(place => place.ring) {
      has_changed |= tracings[ring].loosen(Set.of(sides.map(place => place.vertex)))
    }

    if not has_changed { return none }
  }
}

// Returns the convex hull if that's valid. It may not be for a patch that's only a few times as
// wide as its coordinates' rounding, which gets a rectangle with room to spare.
fn enclosure(hull: Ring, spots: [Spot], margin: F64, slack: F64) -> Ring {
  if faults([hull], spots, margin, slack).is_empty() { return hull }

  var low = spots[0], high = spots[0]
  for spot in spots { (low, high) = (low.min(spot), high.max(spot)) }

  (low, high) = (low - vec2(slack, slack), high + vec2(slack, slack))
  rectangle: Ring = [low, vec2(high.x, low.y), high, vec2(low.x, high.y)]
  if not faults([rectangle], spots, margin, slack).is_empty() { panic("a rectangle is valid") }
  rectangle
}

fn placed(frame: Frame, rings: [Ring]) -> Boundary {
  holes = rings[1..].sorted_by(hole => signed_area(hole))
  Boundary {
    outer: rings[0].map(spot => frame.point_at(spot)),
    holes: holes.map(hole => hole.map(spot => frame.point_at(spot))),
  }
}
