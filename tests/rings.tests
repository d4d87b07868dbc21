// A slow, plain check of the rules for a boundary, which shares nothing with the package's own.

import vectors { vec2 }
import ../flatpatches { Patch, Point, Segmentation }
import ../geometry/planes { Spot }

// Checks rules 11 and 12 in NOTES.md, and the order of the holes and the net area.
pub fn expect_sound_boundary(patch: Patch, points: [Point], tolerance: F64) {
  members = patch.members.map(member => points[member])
  largest = members.map(point => point.max_abs_component()).max() else panic("no members")
  rounding = 16.0 * F64.epsilon() * largest
  vertices = patch.boundary.outer + patch.boundary.holes.flatten()
  expect vertices.all(vertex => patch.plane.distance_to(vertex) <= 4.0 * rounding)

  rings = rings_of(patch)
  expect is_valid(rings, rounding / 8.0)
  for spot in members.map(point => spot_on(patch, point)) {
    expect is_covered(rings, spot)
      or distance_to_rings(rings, spot) <= 3.0 * tolerance + 4.0 * rounding
  }

  areas = rings.map(ring => area_of(ring))
  expect patch.net_area().is_near(areas.sum(), 1e-9 * areas[0])
  for i in 2..areas.size {
    expect -areas[i] <= -areas[i - 1] + rounding * areas[0].sqrt()
  }
}

// Checks the corners' order, and that each is on its patches' planes, boundaries and creases.
pub fn expect_sound_corners(found: Segmentation, tolerance: F64) {
  for i, corner in found.corners {
    expect i == 0 or found.corners[i - 1].patches < corner.patches
    expect corner.patches.size >= 3 and corner.patches == Set.of(corner.patches).keys().sorted()

    rounding = 1e-9 + 1e-14 * corner.position.max_abs_component()
    for index in corner.patches {
      limit = if corner.patches.size == 3 { rounding } else { tolerance }
      expect found.patches[index].plane.distance_to(corner.position) <= limit
      boundary = found.patches[index].boundary
      on_plane = found.patches[index].plane.project(corner.position)
      expect (boundary.outer + boundary.holes.flatten()).any(
        vertex => (vertex - on_plane).length() <= rounding
      )
      expect found.corners_of(index).has(corner)
      expect found.creases_of(index).any(crease => {
        corner.patches.has(crease.patches.0) and corner.patches.has(crease.patches.1)
      })
    }
  }
}

// Returns a patch's outer ring and then its holes, as they're seen from its normal's side.
pub fn rings_of(patch: Patch) -> List<List<Spot>> {
  ([patch.boundary.outer] + patch.boundary.holes).map(
    ring => ring.map(point => spot_on(patch, point))
  )
}

pub fn spot_on(patch: Patch, point: Point) -> Spot {
  u = patch.plane.normal.unit_perpendicular() else panic("a normal has no length")
  offset = point - patch.plane.origin
  vec2(offset.dot(u), offset.dot(patch.plane.normal.cross(u)))
}

pub fn distance_to_rings(rings: [List<Spot>], spot: Spot) -> F64 {
  var least = F64.infinity()
  for ring in rings {
    for i, a in ring {
      least = min(least, distance_to_side(spot, a, ring[(i + 1) % ring.size]))
    }
  }

  least
}

fn distance_to_side(spot: Spot, a: Spot, b: Spot) -> F64 {
  way = (b - a).normalize_or_zero()
  (spot - a - way * (spot - a).dot(way).clamp(0.0, (b - a).length())).length()
}

fn is_inside(ring: [Spot], spot: Spot) -> Bool {
  var is_odd = false
  for i, a in ring {
    b = ring[(i + 1) % ring.size]
    if (a.x > spot.x) != (b.x > spot.x)
        and spot.y < a.y + (b.y - a.y) * ((spot.x - a.x) / (b.x - a.x)) {
      is_odd = not is_odd
    }
  }

  is_odd
}

// Whether a spot is inside the first ring, and in none of the others.
pub fn is_covered(rings: [List<Spot>], spot: Spot) -> Bool {
  is_inside(rings[0], spot) and not rings[1..].any(hole => is_inside(hole, spot))
}

pub fn area_of(ring: [Spot]) -> F64 {
  List.filled_by(ring.size, i => ring[i].cross(ring[(i + 1) % ring.size])).sum() / 2.0
}

// Whether no ring crosses another or itself, or comes within `gap` of doing so, and the holes are
// side by side in the outer ring and turn the other way.
pub fn is_valid(rings: [List<Spot>], gap: F64) -> Bool {
  for r, ring in rings {
    if ring.size < 3 or (area_of(ring) > 0.0) != (r == 0) { return false }
    if r > 0 and not is_covered(rings[..r] + rings[r + 1..], ring[0]) { return false }
    for i, a in ring {
      b = ring[(i + 1) % ring.size]
      for s, other in rings {
        for j, c in other {
          if r == s and (j == i or j == (i + 1) % ring.size) { continue }
          if distance_to_side(c, a, b) <= gap { return false }
          if do_cross(a, b, c, other[(j + 1) % other.size], gap) { return false }
        }
      }
    }
  }

  true
}

fn do_cross(a: Spot, b: Spot, c: Spot, d: Spot, gap: F64) -> Bool {
  are_either_side(a, b, c, d, gap) and are_either_side(c, d, a, b, gap)
}

fn are_either_side(a: Spot, b: Spot, c: Spot, d: Spot, gap: F64) -> Bool {
  way = (b - a).normalize_or_zero()
  min(way.cross(c - a), way.cross(d - a)) < -gap and max(way.cross(c - a), way.cross(d - a)) > gap
}
