// An empty place that the points plainly show is a hole or a notch, and the ordinary space between
// them isn't. What's right comes from how each scene was built.

import flatpatches { Options, Patch, Point }
import random
import vectors { vec3 }
import ./rings { expect_sound_boundary, is_covered, rings_of, spot_on }
import ./scenes { east, grid, north, scattered, shaken, square, turned, up }

const options = Options {
  distance_tolerance: 0.006,
  angle_tolerance_degrees: 15.0,
  min_patch_size: 100,
}

fn only_patch(points: [Point], chosen: Options = options) -> Patch {
  [patch] = flatpatches.segment(points, chosen).patches else panic("not one patch")
  expect_sound_boundary(patch, points, chosen.distance_tolerance)
  patch
}

fn covers(patch: Patch, point: Point) -> Bool { is_covered(rings_of(patch), spot_on(patch, point)) }

// Returns the points that aren't in a rectangle, which has the ranges of x and y that are given.
fn without(points: [Point], x: (F64, F64), y: (F64, F64)) -> List<Point> {
  points.filter(point => not (x.0 < point.x < x.1 and y.0 < point.y < y.1))
}

fn plate(edit rng: random.Rng, corner: Point, side: F64, density: F64) -> List<Point> {
  scattered(edit rng, corner, east * side, north * side, density, 0.002)
}

// Returns twenty lines that are 0.1 apart from y = 0, with a point every 0.005 from x = 0.
fn scan_lines(edit rng: random.Rng, length: Size) -> List<Point> {
  grid(vec3(-0.0025, -0.05, 0.0), east * 0.005, length, north * 0.1, 20)
    .map(point => point + up * (rng.normal() * 0.002))
}

test "the space between scan lines is no hole, but a gap in eight of them is" {
  var rng = random.new(each(1..=3))
  lines = scan_lines(edit rng, 800)
  whole = only_patch(lines)
  expect whole.boundary.holes.is_empty() and whole.net_area().is_near(7.59, 0.03 * 7.59)

  pierced = only_patch(without(lines, (1.0, 2.0), (0.55, 1.35)))
  expect pierced.boundary.holes.size == 1 and pierced.net_area().is_near(6.69, 0.03 * 6.69)
}

test "lines show a narrow slot across them, but what's missing from just one is no hole" {
  (x, y, holes) = each(
    ((0.4, 0.5), (0.55, 1.35), 1),
    ((0.2, 0.8), (0.55, 0.65), 0),
    ((-1.0, 2.0), (0.55, 0.65), 0),
  )
  var rng = random.new(1)
  patch = only_patch(without(scan_lines(edit rng, 200), x, y))
  expect patch.boundary.holes.size == holes and covers(patch, vec3(0.45, 0.6, 0.0)) == (holes == 0)
}

test "a hole keeps its size where only one scan line runs between it and the edge" {
  var rng = random.new(1)
  patch = only_patch(without(scan_lines(edit rng, 300), (0.3, 1.2), (0.05, 0.95)))
  expect patch.boundary.holes.size == 1 and patch.net_area().is_near(1.495 * 1.9 - 0.9, 0.06)
}

test "a dense spot makes no hole in the sparse plate around it" {
  var rng = random.new(each(1..=3))
  patch = only_patch(
    plate(edit rng, Point.zero(), 2.0, 400.0) + plate(edit rng, vec3(0.5, 0.5, 0.0), 0.3, 100_000.0)
  )
  expect patch.boundary.holes.is_empty() and 3.7 <= patch.net_area() <= 4.05
}

test "a hole in a dense spot is found, though it's smaller than the gaps in the rest" {
  var rng = random.new(each(1..=3))
  spot = plate(edit rng, vec3(1.0, 1.0, 0.0), 0.6, 10_000.0)
  patch = only_patch(
    without(plate(edit rng, Point.zero(), 3.0, 100.0) + spot, (1.24, 1.36), (1.24, 1.36))
  )
  expect patch.boundary.holes.size == 1 and not covers(patch, vec3(1.3, 1.3, 0.0))
}

test "points at random leave no hole, however they thin out" (seed: u32) {
  var rng = random.new(seed)
  power = 1.0 + rng.float()
  points = plate(edit rng, Point.zero(), 2.0, 150.0)
    .map(point => vec3(point.x.pow(power), point.y, point.z))
  expect only_patch(turned(edit rng, points)).boundary.holes.is_empty()
}

test "points that come in clumps leave no hole" {
  var rng = random.new(each(1..=3))
  points = shaken(edit rng, square(Point.zero(), 15).repeat(5), 0.02)
  patch = only_patch(points, Options { ..options, distance_tolerance: 0.05 })
  expect patch.boundary.holes.is_empty() and patch.net_area().is_near(196.0, 3.0)
}

test "holes come largest first, and an opening at the edge is a notch" {
  var points = without(square(Point.zero(), 50), (5.0, 13.0), (5.0, 13.0))
  points = without(without(points, (20.0, 40.0), (5.0, 20.0)), (20.0, 30.0), (35.0, 50.0))
  patch = only_patch(points)
  [large, small] = patch.boundary.holes else panic("not two holes")
  expect large.all(vertex => vertex.x > 19.0) and small.all(vertex => vertex.x < 14.0)
  expect not covers(patch, vec3(25.0, 45.0, 0.0)) and patch.area().is_near(49.0 * 49.0, 1e-9)
}

test "the sparse points between dense lines leave no hole" {
  var rng = random.new(each(1, 9, 14))
  sparse = plate(edit rng, Point.zero(), 1.5, 200.0)
  lines = grid(Point.zero(), east * 0.005, 300, north * (0.1 + rng.float() * 0.3), 4)
  expect only_patch(sparse + lines).boundary.holes.is_empty()
}

test "a doorway is a notch, even if it's narrow enough for the crease to run across" {
  (width, creases) = each((5.0, 1), (6.0, 1), (12.0, 2))
  wall = grid(Point.zero(), east, 30, up, 20)
    .filter(point => not (10.0 < point.x < 10.0 + width and point.z < 15.0))
  points = wall + grid(Point.zero(), east, 30, north, 10)
  found = flatpatches.segment(points, options)
  expect found.creases.size == creases

  patch = found.patches[0]
  expect_sound_boundary(patch, points, options.distance_tolerance)
  expect patch.boundary.holes.is_empty() and not covers(patch, vec3(12.5, 0.0, 0.1))
  expect covers(patch, vec3(9.0, 0.0, 0.1)) and covers(patch, vec3(12.0 + width, 0.0, 0.1))
}

test "a boundary doesn't depend on the order of the points, or on where they are" (seed: u32) {
  // Moving an exact grid changes how rounding breaks the ties among each point's neighbors.
  far = vec3(512_345.0, 5_412_345.0, 230.0)
  (noise, shift) = each((0.0, Point.zero()), (0.03, Point.zero()), (0.03, far))
  var rng = random.new(seed)
  wall = grid(Point.zero(), east, 16, up, 14)
    .filter(point => not (4.0 < point.x < 11.0 and 4.0 < point.z < 11.0))
  var points =
    turned(edit rng, shaken(edit rng, wall + grid(Point.zero(), east, 16, north, 8), noise))
  chosen = Options { ..options, distance_tolerance: 0.1 }
  before = flatpatches.segment(points, chosen).patches.map(patch => patch.boundary)
  expect before.map(boundary => boundary.holes.size) == [1, 0]

  rng.shuffle(edit points)
  after = flatpatches.segment(points.map(point => point + shift), chosen).patches
  for i, patch in after {
    vertices = patch.boundary.outer + patch.boundary.holes.flatten()
    earlier = before[i].outer + before[i].holes.flatten()
    expect vertices.size == earlier.size
    expect vertices.all(vertex => earlier.any(other => (vertex - shift - other).length() < 1e-6))
  }
}
