import math { pi, tau }
import random
import vectors { vec3 }
import ../tests/checks { expect_convex_hull }
import ../tests/scenes { dust, east, north, square, turned, up }
import ./fitting { Moments }

fn plane_of(points: [Point]) -> Plane {
  (Moments.of(points, point => point).fit() else panic("no plane")).plane
}

test "a square has four corners, however it's turned and wherever it is" (seed: u32) {
  var rng = random.new(seed)
  shift = each(0.0, 1e6)
  points =
    turned(edit rng, square(Point.zero(), 11)).map(point => point + vec3(shift, shift, shift))
  outline = convex_outline(plane_of(points), points)
  expect outline.size == 4 and area(outline).is_near(100.0, 1e-7)
  expect_convex_hull(outline, plane_of(points), points, 1e-8)
}

test "no corner is lost where rounding has scrambled an upright side" (seed: u32) {
  var rng = random.new(seed)
  points =
    square(Point.zero(), 11).map(point => point + vec3(rng.float(), rng.float(), 0.0) * 4e-15)
  outline = convex_outline(Plane { origin: Point.zero(), normal: up }, points)
  expect outline.size == 4 and area(outline).is_near(100.0, 1e-10)
}

test "the outline of scattered points is their hull" (seed: u32, extra: u8) {
  var rng = random.new(seed)
  points = dust(edit rng, 3 + Int(extra), 1.0)
  expect_convex_hull(convex_outline(plane_of(points), points), plane_of(points), points, 1e-12)
}

test "every point of a circle is a corner, and copies don't add any" {
  circle = List.filled_by(
    500,
    i => east * (tau * F64(i) / 500.0).cos() + north * (tau * F64(i) / 500.0).sin(),
  )
  outline = convex_outline(plane_of(circle), circle.repeat(2))
  expect outline.size == 500 and area(outline).is_near(pi, 1e-4)
}

test "a thin triangle keeps its three corners" {
  points = [Point.zero(), vec3(9.0, 3.0, 0.0), vec3(6.0, 2.001, 0.0)]
  expect_convex_hull(convex_outline(plane_of(points), points), plane_of(points), points, 1e-12)
}

test "the area of a huge outline doesn't overflow" {
  expect (area([Point.zero(), east * 1e100, north * 1e100]) / 5e199).is_near(1.0, 1e-12)
}
