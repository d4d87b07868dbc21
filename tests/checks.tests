// Checks that several test files share.

import ../geometry/planes { Plane, Point }

// An outline that passes all of these is the convex hull, to within `slack`.
pub fn expect_convex_hull(outline: [Point], plane: Plane, points: [Point], slack: F64) {
  expect outline.size >= 3
  for i, corner in outline {
    expect points.any(point => (plane.project(point) - corner).length() <= slack)

    next = outline[(i + 1) % outline.size]
    inward = plane.normal.cross(next - corner).normalize() else panic("a side has no length")
    expect (outline[(i + 2) % outline.size] - next).dot(inward) > 0.0
    expect points.all(point => (point - corner).dot(inward) >= -slack)
  }
}
