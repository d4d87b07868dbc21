// The convex outline of points on a plane.

import vectors { vec2 }
import ./planes { Plane, Point, Spot }

// How far rounding can move a point, as a share of its largest coordinate, with room to spare.
pub const rounding = 16.0 * F64.epsilon()

// Returns the corners of the convex hull of some points' projections onto a plane, counterclockwise
// as seen from the normal's side. The projections can't all be on one line.
pub fn convex_outline(plane: Plane, points: [Point]) -> List<Point> {
  u = plane.normal.unit_perpendicular() else panic("a normal has a length of 1")
  v = plane.normal.cross(u)
  spots = points.map(point => vec2((point - plane.origin).dot(u), (point - plane.origin).dot(v)))

  var largest = 0.0
  for point in points { largest = max(largest, point.max_abs_component()) }
  corners = without_straight_corners(hull(without_interior(spots)), largest * rounding)
  corners.map(corner => plane.origin + (u * corner.x + v * corner.y))
}

// Returns the area of a convex outline.
pub fn area(outline: [Point]) -> F64 {
  var twice = 0.0
  for i in 2..outline.size {
    // Squaring a whole cross product could overflow, so the base is normalized first.
    base = outline[i - 1] - outline[0]
    twice += base.length() * base.normalize_or_zero().cross(outline[i] - outline[0]).length()
  }

  twice / 2.0
}

// Returns the area inside any ring, which is negative if it goes clockwise about a unit normal.
pub fn area_about(normal: Point, ring: [Point]) -> F64 {
  var twice = 0.0
  for i in 2..ring.size {
    twice += (ring[i - 1] - ring[0]).cross(ring[i] - ring[0]).dot(normal)
  }

  twice / 2.0
}

// Positive if a, b and c turn counterclockwise.
fn turn(a: Spot, b: Spot, c: Spot) -> F64 { (b - a).cross(c - a) }

// Drops the spots that are inside the extremes in eight directions, which leaves few to sort (the
// Akl-Toussaint heuristic).
fn without_interior(spots: [Spot]) -> List<Spot> {
  directions = [
    (1.0, 0.0),
    (1.0, 1.0),
    (0.0, 1.0),
    (-1.0, 1.0),
    (-1.0, 0.0),
    (-1.0, -1.0),
    (0.0, -1.0),
    (1.0, -1.0),
  ]
  fence = hull(directions.filter_map(((x, y)) => spots.max_by(spot => spot.dot(vec2(x, y)))))
  spots.filter(spot => {
    var previous = fence[fence.size - 1]
    for post in fence {
      if turn(previous, post, spot) <= 0.0 { return true }
      previous = post
    }

    false
  })
}

// Andrew's monotone chain.
fn hull(take spots: List<Spot>) -> List<Spot> {
  spots.sort_by(spot => (spot.x, spot.y))
  lower = chain(spots)
  spots.reverse()
  lower + chain(spots)
}

// Returns half of the hull of sorted spots, without its last corner, which starts the other half.
fn chain(spots: [Spot]) -> List<Spot> {
  var corners = List<Spot>()
  for spot in spots {
    while corners is [.., a, b] and turn(a, b, spot) <= 0.0 { _ = corners.pop() }
    corners.push(spot)
  }

  _ = corners.pop()
  corners
}

// Drops the corners that stand out from a straight side by no more than `slack`. Otherwise rounding
// would give a tilted rectangle a dozen of them. Doing this in `chain` would be unsound, since
// rounding also scrambles the order of the spots along a side that's nearly vertical.
fn without_straight_corners(corners: [Spot], slack: F64) -> List<Spot> {
  var kept = List<Spot>()
  for i, corner in corners {
    previous = kept.last() else corners[corners.size - 1]
    next = if i + 1 < corners.size { corners[i + 1] } else { kept[0] }
    can_spare = kept.size + corners.size - i > 3
    if not (can_spare and distance_to_side(corner, previous, next) <= slack) { kept.push(corner) }
  }

  kept
}

fn distance_to_side(spot: Spot, start: Spot, end: Spot) -> F64 {
  side = end - start
  along = ((spot - start).dot(side) / side.length_squared()).clamp(0.0, 1.0)
  (spot - start - side * along).length()
}
