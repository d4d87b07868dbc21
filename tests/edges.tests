// Where a patch has no crease, its boundary follows the outermost members. A straight edge takes a
// few vertices, and a curved one keeps its shape.

import flatpatches { Options, Patch, Point }
import math { pi }
import random
import vectors { vec3 }
import ./rings { expect_sound_boundary }
import ./scenes { east, grid, north, scattered, square, turned, up }

fn only_patch(points: [Point], tolerance: F64) -> Patch {
  options = Options {
    distance_tolerance: tolerance,
    angle_tolerance_degrees: 15.0,
    min_patch_size: 100,
  }

  [patch] = flatpatches.segment(points, options).patches else panic("not one patch")
  expect_sound_boundary(patch, points, tolerance)
  patch
}

// Whether the middle and the ends of each side are within a margin of a level circle.
fn is_round(ring: [Point], center: Point, radius: F64, margin: F64) -> Bool {
  middles = List.filled_by(ring.size, i => ring[i].mix(ring[(i + 1) % ring.size], 0.5))
  (ring + middles).all(point => (point - center).xy().length().is_near(radius, margin))
}

test "an L-shaped grid with a square hole has just its corners, however it's turned" (seed: u32) {
  var rng = random.new(seed)
  shape = square(Point.zero(), 24).filter(point => {
    (point.x < 16.0 or point.y < 16.0) and not (5.0 < point.x < 12.0 and 5.0 < point.y < 12.0)
  })

  patch = only_patch(turned(edit rng, shape), 0.01)
  expect patch.boundary.outer.size == 6 and patch.boundary.holes.map(hole => hole.size) == [4]
  expect patch.net_area().is_near(23.0 * 23.0 - 64.0 - 64.0, 1e-9)
}

test "a rectangle of points at random takes a few vertices, however small the tolerance" (
  seed: u32,
) {
  var rng = random.new(seed)
  patch = only_patch(scattered(edit rng, Point.zero(), east * 3.0, north * 2.0, 100.0, 0.0), 1e-6)
  expect patch.boundary.outer.size <= 20 and patch.net_area().is_near(5.8, 0.3)
}

test "so does one whose scan lines cross it at a slant" {
  turn = each(5.0, 20.0, 45.0).to_radians()
  (along, across) = (east * turn.cos() + north * turn.sin(), north * turn.cos() - east * turn.sin())
  points = grid(-2.0 * (along + across), along * 0.01, 400, across * 0.1, 40)
    .filter(point => point.x.abs() < 1.2 and point.y.abs() < 1.0)
  patch = only_patch(points, 0.006)
  expect patch.boundary.outer.size <= 10 and patch.net_area().is_near(4.8, 0.15)
}

test "a ring keeps both of its circles" {
  var rng = random.new(each(1..=3))
  points = scattered(edit rng, -east - north, east * 2.0, north * 2.0, 2500.0, 0.002)
    .filter(point => 0.4 < point.xy().length() < 1.0)
  patch = only_patch(points, 0.006)
  [bore] = patch.boundary.holes else panic("not one hole")
  expect is_round(patch.boundary.outer, Point.zero(), 1.0, 0.04)
  expect is_round(bore, Point.zero(), 0.4, 0.04) and patch.net_area().is_near(0.84 * pi, 0.06)
}

test "a long, shallow recess isn't taken for the dents between points" {
  points = grid(Point.zero(), east, 150, north, 12)
    .filter(point => not (60.0 < point.x < 90.0 and point.y < 2.0))
  expect only_patch(points, 0.01).net_area().is_near(149.0 * 11.0 - 62.0, 8.0)
}

test "a rectangular hole in a grid has its four corners, if it's seven points wide or more" {
  (width, height) = (F64(each(7, 10, 15)), F64(each(7, 9, 10)))
  points = square(Point.zero(), 25)
    .filter(point => not (5.0 < point.x < 5.0 + width and 5.0 < point.y < 5.0 + height))
  patch = only_patch(points, 0.01)
  expect patch.boundary.holes.map(hole => hole.size) == [4]
  expect patch.net_area().is_near(24.0 * 24.0 - (width + 1.0) * (height + 1.0), 1e-9)
}

test "a level face keeps its shape, however small it is beside its height" {
  (scale, height) = each((1.0, 1e17), (1e-140, 1e100))
  points = square(Point.zero(), 11).map(point => point * scale + up * height)
  options = Options { distance_tolerance: 0.0, angle_tolerance_degrees: 15.0, min_patch_size: 100 }
  [patch] = flatpatches.segment(points, options).patches else panic("not one patch")
  expect patch.boundary.outer.size == 4 and (patch.net_area() / scale / scale).is_near(100.0, 1e-9)
}
