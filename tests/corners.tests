// There's a corner where three or more faces meet, and nowhere else.

import flatpatches { Options, Point, Segmentation }
import math { tau }
import random
import vectors { vec3 }
import ./rings { distance_to_rings, expect_sound_boundary, expect_sound_corners, rings_of, spot_on }
import ./scenes { cube, east, grid, north, scattered, shaken, turned, up }

const on_grids = Options {
  distance_tolerance: 0.15,
  angle_tolerance_degrees: 15.0,
  min_patch_size: 20,
}

const on_scans = Options {
  distance_tolerance: 0.006,
  angle_tolerance_degrees: 15.0,
  min_patch_size: 100,
}

fn checked(points: [Point], options: Options) -> Segmentation {
  found = flatpatches.segment(points, options)
  for patch in found.patches {
    expect_sound_boundary(patch, points, options.distance_tolerance)
  }

  expect_sound_corners(found, options.distance_tolerance)
  found
}

fn expect_corners(found: Segmentation, places: [Point], margin: F64) {
  expect found.corners.size == places.size
  for place in places {
    expect found.corners.any(corner => (corner.position - place).length() <= margin)
  }
}

fn corners_of_cube(side: F64) -> List<Point> {
  List.filled_by(8, i => vec3(F64(i % 2), F64(i / 2 % 2), F64(i / 4)) * side)
}

// Returns the sloping faces of a pyramid whose tip is above zero, with a radius of 1 at its base.
fn pyramid(edit rng: random.Rng, sides: Int, height: F64, density: F64) -> List<Point> {
  var points = List<Point>()
  for side in 0..sides {
    [a, b] = [side, side + 1].map(i => {
      east * (tau * F64(i) / F64(sides)).cos() + north * (tau * F64(i) / F64(sides)).sin()
    }) else panic("two corners")

    points += scattered(edit rng, up * height, a - up * height, b - up * height, density, 0.002)
      .filter(point => point.z > 0.0)
  }

  points
}

test "a noisy cube has eight corners, however it's turned" (seed: u32) {
  var rng = random.new(seed)
  points = turned(edit rng, corners_of_cube(8.0) + shaken(edit rng, cube(8), 0.04))
  found = checked(points[8..], on_grids)
  expect_corners(found, points[..8], 0.15)
  expect found.corners_of(each(0, 5)).size == 4
  expect found.patches.all(
    patch => patch.boundary.outer.size == 4 and patch.boundary.holes.is_empty()
  )
}

test "a corner that's broken off is no corner" {
  points = cube(16).filter(point => point.length() > 6.0)
  expect_corners(checked(points, on_grids), corners_of_cube(16.0)[1..], 1e-9)
}

test "nor is one that's missing from just one of its faces" {
  points = cube(16).filter(point => point.z > 0.0 or point.length() > 6.0)
  expect_corners(checked(points, on_grids), corners_of_cube(16.0)[1..], 1e-9)
}

test "a pyramid's tip is one corner, with all of its faces" {
  var rng = random.new(each(1..=3))
  (sides, height) = each((3, 1.0), (4, 0.7), (6, 1.0), (4, 3.0))
  found = checked(pyramid(edit rng, sides, height, 1000.0), on_scans)
  expect_corners(found, [up * height], 0.006)
  expect found.corners[0].patches.size == sides
}

test "a pyramid whose tip is cut off has no corner there" {
  var rng = random.new(1)
  found = checked(pyramid(edit rng, 4, 1.0, 2500.0).filter(point => point.z < 0.8), on_scans)
  expect found.patches.size == 4 and found.creases.size == 4 and found.corners.is_empty()
}

test "three faces around one line, or along a trough, have no corner" (seed: u32) {
  var rng = random.new(seed)
  third =
    each(grid(Point.zero(), (-east - up) * 0.7, 9, north, 10), grid(east * 9.0, up, 9, north, 10))
  points = grid(Point.zero(), east, 9, north, 10) + grid(Point.zero(), up, 9, north, 10) + third
  found = checked(shaken(edit rng, points, 0.04), on_grids)
  expect found.patches.size == 3 and found.corners.is_empty()
}

test "a partition has a corner where it meets the middle of a wall's foot" {
  room = grid(Point.zero(), east, 24, north, 12) + grid(Point.zero(), east, 24, up, 12)
  found = checked(room + grid(east * 12.0, north, 8, up, 8), on_grids)
  expect_corners(found, [east * 12.0], 1e-9)
}

test "a bevel has its own two corners, and none where the edge would have been" {
  slope = (up - east) * 0.8
  points = grid(east * 4.0, east, 12, north, 12)
    + grid(up * 4.0, up, 12, north, 12)
    + grid(east * 4.0, slope / 2.0, 10, north * 0.5, 24)
    + grid(Point.zero(), east, 16, up, 16).filter(point => point.x + point.z > 4.0)
  expect_corners(checked(points, on_grids), [east * 4.0, up * 4.0], 0.01)
}

// Returns a floor and the four faces of a column on it, which has a corner at (x, y).
fn column_on_floor(
  edit rng: random.Rng,
  x: F64,
  y: F64,
  side: F64,
  is_hollow: Bool,
) -> List<Point> {
  var points = scattered(edit rng, Point.zero(), east, north, 900.0, 0.002)
  points.retain(point => not (is_hollow and x < point.x < x + side and y < point.y < y + side))
  near = vec3(x, y, 0.0)
  for (corner, way) in [
    (near, east),
    (near, north),
    (near + north * side, east),
    (near + east * side, north),
  ] {
    points += scattered(edit rng, corner, way * side, up * 0.2, 20_000.0, 0.001)
  }

  points
}

test "a column makes a hole in a floor that's too sparse to show one" {
  var rng = random.new(each(1..=3))
  found = checked(column_on_floor(edit rng, 0.4, 0.4, 0.15, is_hollow: true), on_scans)
  expect found.corners.size == 4 and found.patches[0].boundary.holes.map(hole => hole.size) == [4]
}

test "a corner has to be on every boundary, so there's none where the floor goes on under it" {
  var rng = random.new(1)
  found = checked(column_on_floor(edit rng, 0.3, 0.3, 0.3, is_hollow: false), on_scans)
  expect found.creases.size == 8 and found.corners.is_empty()
  expect found.patches.all(patch => patch.boundary.holes.is_empty())
}

test "two faces join along their crease, though noise takes members across it" (seed: u32) {
  var rng = random.new(seed)
  slope = F64(rng.between(30, 90)).to_radians()
  faces = grid(Point.zero(), east, 10, north, 20)
    + grid(Point.zero(), up * slope.sin() - east * slope.cos(), 10, north, 20)
  found = checked(shaken(edit rng, faces + grid(-0.5 * east, east, 1, north, 20), 0.08), on_grids)
  [crease] = found.creases else panic("not one crease")
  for patch in found.patches {
    for share in [0.03, 0.3, 0.6, 0.97] {
      spot = spot_on(patch, crease.start.mix(crease.end, share))
      expect distance_to_rings(rings_of(patch), spot) < 0.005
    }

    expect patch.boundary.outer.size <= 8
  }
}

// Returns a cube's faces at random, with noise in every direction.
fn rough_cube(edit rng: random.Rng, side: F64, density: F64) -> List<Point> {
  var points = List<Point>()
  for (u, v, across) in [(east, north, up), (north, up, east), (up, east, north)] {
    for corner in [Point.zero(), across * side] {
      points += scattered(edit rng, corner, u * side, v * side, density, 0.0)
    }
  }

  points.map(point => point + vec3(rng.normal(), rng.normal(), rng.normal()) * 0.002)
}

test "a cube closes up, though chance leaves a corner bare or the noise is as large as the spacing" {
  (seed, side, density) = each((46, 1.0, 2500.0), (170, 0.4, 20_000.0), (21, 0.15, 200_000.0))
  var rng = random.new(seed)
  found = flatpatches.segment(rough_cube(edit rng, side, density), on_scans)
  expect_corners(found, corners_of_cube(side), 0.006)
  expect found.patches.all(patch => patch.boundary.outer.size == 4)
}

test "a wedge closes up, though its sharp ends lose points to the faces beside them" {
  var rng = random.new(each(1, 2, 28))
  (base, back, height) = (east * 1.0, north * 0.5, up * 0.4)
  var points = List<Point>()
  for (corner, u) in [(Point.zero(), base), (base, back), (Point.zero(), base + back)] {
    points += scattered(edit rng, corner, u, height, 2500.0, 0.002)
  }

  for corner in [Point.zero(), height] {
    points += scattered(edit rng, corner, base, back, 2500.0, 0.002)
      .filter(point => 2.0 * point.y < point.x)
  }

  found = checked(points, on_scans)
  expect found.corners.size == 6
  expect found.patches.map(patch => patch.boundary.outer.size).sorted() == [3, 3, 4, 4, 4]
}

test "a floor goes round a box that stands at its edge" {
  floor = grid(Point.zero(), east, 30, north, 25)
    .filter(point => not (10.0 < point.x < 20.0 and point.y < 10.0))
  sides = [
    (east * 10.0, east),
    (east * 10.0, north),
    (east * 20.0, north),
    (vec3(10.0, 10.0, 0.0), east),
  ]
  found =
    checked(floor + sides.flat_map(((corner, way)) => grid(corner, way, 10, up, 10)), on_grids)
  expect found.corners.size == 4 and found.patches[0].boundary.holes.is_empty()
}
