import random
import vectors { vec3 }
import ../geometry/planes { Point }
import ../tests/proposals { proposed }
import ../tests/scenes { east, grid, north, shaken, square, up }

fn merged_sizes(parts: [List<Point>], distance: F64, angle: F64) -> List<Int> {
  (cloud, regions) = proposed(parts)
  merged(cloud, Tolerance(distance, angle), regions).members().map(sites => sites.size).sorted()
}

test "the tiles of a noisy floor become one region" (seed: u32) {
  var rng = random.new(seed)
  tiles = List.filled_by(
    9,
    i => shaken(edit rng, square(vec3(F64(i % 3), F64(i / 3), 0.0) * 5.0, 5), 0.05),
  )
  expect merged_sizes(tiles, 0.1, 10.0) == [225]
}

test "coplanar regions with no link stay apart" {
  expect merged_sizes([square(Point.zero(), 5), square(east * 20.0, 5)], 0.1, 10.0) == [25, 25]
}

test "a fold is merged only if both its angle and its depth are within tolerance" {
  slope = east * 8.0.to_radians().cos() + up * 8.0.to_radians().sin()
  fold = [square(east * -10.0, 10), grid(Point.zero(), slope, 10, north, 10)]
  expect merged_sizes(fold, 0.5, 9.0) == [200]
  expect merged_sizes(fold, 0.5, 7.0) == [100, 100]
  expect merged_sizes(fold, 0.2, 9.0) == [100, 100]
}

test "a large region doesn't swallow a small one that's a step above it" {
  expect merged_sizes([square(Point.zero(), 30), square(vec3(30.0, 9.0, 0.15), 3)], 0.1, 10.0)
    == [9, 900]
  expect merged_sizes([square(Point.zero(), 30), square(vec3(30.0, 9.0, 0.08), 3)], 0.1, 10.0)
    == [909]
}
