// A slow, plain check of the rules for a boundary, which shares nothing with the package's own.

import ../geometry/planes { Spot }

pub fn distance_to_rings(rings: [List<Spot>], spot: Spot) -> F64 {
  var least = F64.infinity()
  for ring in rings {
    for i, a in ring {
      least = min(least, distance_to_side(spot, a, ring[(i + 1) % ring.size]))
    }
  }

  least
}

fn distance_to_side(spot: Spot, a: Spot, b: Spot) -> F64 {
  way = (b - a).normalize_or_zero()
  (spot - a - way * (spot - a).dot(way).clamp(0.0, (b - a).length())).length()
}

fn is_inside(ring: [Spot], spot: Spot) -> Bool {
  var is_odd = false
  for i, a in ring {
    b = ring[(i + 1) % ring.size]
    if (a.x > spot.x) != (b.x > spot.x)
        and spot.y < a.y + (b.y - a.y) * ((spot.x - a.x) / (b.x - a.x)) {
      is_odd = not is_odd
    }
  }

  is_odd
}

// Whether a spot is inside the first ring, and in none of the others.
pub fn is_covered(rings: [List<Spot>], spot: Spot) -> Bool {
  is_inside(rings[0], spot) and not rings[1..].any(hole => is_inside(hole, spot))
}

pub fn area_of(ring: [Spot]) -> F64 {
  List.filled_by(ring.size, i => ring[i].cross(ring[(i + 1) % ring.size])).sum() / 2.0
}

// Whether no ring crosses another or itself, or comes within `gap` of doing so, and the holes are
// side by side in the outer ring and turn the other way.
pub fn is_valid(rings: [List<Spot>], gap: F64) -> Bool {
  for r, ring in rings {
    if ring.size < 3 or (area_of(ring) > 0.0) != (r == 0) { return false }
    if r > 0 and not is_covered(rings[..r] + rings[r + 1..], ring[0]) { return false }
    for i, a in ring {
      b = ring[(i + 1) % ring.size]
      for s, other in rings {
        for j, c in other {
          if r == s and (j == i or j == (i + 1) % ring.size) { continue }
          if distance_to_side(c, a, b) <= gap { return false }
          if do_cross(a, b, c, other[(j + 1) % other.size], gap) { return false }
        }
      }
    }
  }

  true
}

fn do_cross(a: Spot, b: Spot, c: Spot, d: Spot, gap: F64) -> Bool {
  are_either_side(a, b, c, d, gap) and are_either_side(c, d, a, b, gap)
}

fn are_either_side(a: Spot, b: Spot, c: Spot, d: Spot, gap: F64) -> Bool {
  way = (b - a).normalize_or_zero()
  min(way.cross(c - a), way.cross(d - a)) < -gap and max(way.cross(c - a), way.cross(d - a)) > gap
}
