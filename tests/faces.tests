// Checks a whole answer against the faces that a scene was built from. Lengths are in metres.

import flatpatches { Options, Point }

pub const options = Options {
  distance_tolerance: 0.01,
  angle_tolerance_degrees: 15.0,
  min_patch_size: 100,
}

// Expects some equal faces that have all of the points between them. Each has some holes, and a net
// area that's right to within 2%.
pub fn expect_equal_faces(points: [Point], count: Int, holes: Int, area: F64) {
  found = flatpatches.segment(points, options)
  expect found.patches.size == count
  for patch in found.patches {
    expect patch.members.size * count == points.size and patch.boundary.holes.size == holes
    expect patch.net_area().is_near(area, 0.02 * area)
  }
}

// Expects one patch with 99% of the points, no hole, and a net area that's right to within 5%.
pub fn expect_solid_face(points: [Point], area: F64) {
  found = flatpatches.segment(points, options)
  expect found.patches.size == 1 and 100 * found.leftovers.size <= points.size
  expect found.patches[0].boundary.holes.is_empty()
  expect found.patches[0].net_area().is_near(area, 0.05 * area)
}
