import vectors { vec3 }

test "two planes cross in a line, which starts near the given point" {
  floor = Plane { origin: vec3(7.0, 7.0, 1.0), normal: vec3(0.0, 0.0, 1.0) }
  wall = Plane { origin: vec3(2.0, 9.0, 9.0), normal: vec3(1.0, 0.0, 0.0) }
  expect intersection(floor, wall, near: vec3(5.0, 4.0, 3.0))
    == Line { origin: vec3(2.0, 4.0, 1.0), direction: vec3(0.0, 1.0, 0.0) }
}

test "planes that differ only by rounding don't cross" {
  normal = vec3(0.36, 0.48, 0.8)
  plane = Plane { origin: Point.zero(), normal }
  other = Plane { ..plane, normal: normal + vec3(1e-16, 0.0, 1e-16) }
  expect normal.cross(other.normal) != Point.zero()
  expect intersection(plane, other, near: Point.zero()) is none
}

test "a unit vector is neither zero, nor a little short or long, nor NaN" {
  expect is_unit(vec3(0.36, -0.48, 0.8))
  expect not is_unit(vec3(0.0, 0.0, each(0.0, 1.0 - 1e-11, 1.0 + 1e-11, F64.nan(), F64.infinity())))
}

test "three planes cross in a point, unless they're all parallel to a line" {
  [x, y, z] = [vec3(1.0, 0.0, 0.0), vec3(0.0, 1.0, 0.0), vec3(0.0, 0.0, 1.0)]
  walls: List<Plane> = [Plane { origin: x * 2.0, normal: x }, Plane { origin: y * 3.0, normal: y }]
  expect nearest_point(walls + [Plane { origin: z, normal: z }], near: y) == vec3(2.0, 3.0, 1.0)
  expect nearest_point(walls + [Plane { origin: z, normal: x * 0.6 + y * 0.8 }], near: y) is none

  floors = [Plane { origin: z, normal: z }, Plane { origin: z * 2.0, normal: z }]
  expect nearest_point(walls + floors, near: y) == vec3(2.0, 3.0, 1.5)
}
