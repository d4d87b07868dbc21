// Checks that a crease stops at each opening and nowhere else, however its line is measured. What's
// right comes from how each scene was built, and not from its links.

import vectors { vec3 }
import ../flatpatches { Options, Point, Segmentation }

const options = Options {
  distance_tolerance: 0.006,
  angle_tolerance_degrees: 15.0,
  min_patch_size: 100,
}

// Returns where the creases start and end along x, in order and to six places.
fn ends_of(found: Segmentation) -> List<F64> {
  found.creases
    .flat_map(crease => [crease.start.x, crease.end.x])
    .map(x => x.round_to(6))
    .sorted_by(x => x)
}

// Returns a floor and a wall whose points are 0.05 apart up to x = 3, and 0.4 apart from there on.
fn fine_and_coarse() -> List<Point> {
  fine = List.filled_by(61 * 60, i => (F64(i / 60) * 0.05, F64(i % 60 + 1) * 0.05))
  coarse = List.filled_by(20 * 8, i => (3.4 + F64(i / 8) * 0.4, F64(i % 8 + 1) * 0.4))
  (fine + coarse).flat_map(((x, t)) => [vec3(x, t, 0.0), vec3(x, 0.0, t)])
}

test "a doorway in the fine part of a wall isn't closed by the coarse part" {
  points = fine_and_coarse().filter(point => not (1.01 < point.x < 1.89 and 0.0 < point.z < 2.01))
  found = flatpatches.segment(points, options)
  expect points.size == 6960 and found.patches.size == 2
  expect ends_of(found) == [0.0, 1.0, 1.9, 11.0]
}

test "an edge that gets coarse all at once is one crease" {
  found = flatpatches.segment(fine_and_coarse(), options)
  expect found.patches.size == 2 and ends_of(found) == [0.0, 11.0]
}
