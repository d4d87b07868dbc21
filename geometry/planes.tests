import random
import vectors { vec3 }

test "two planes cross in a line, which starts near the given point" {
  floor = Plane { origin: vec3(7.0, 7.0, 1.0), normal: vec3(0.0, 0.0, 1.0) }
  wall = Plane { origin: vec3(2.0, 9.0, 9.0), normal: vec3(1.0, 0.0, 0.0) }
  expect intersection(floor, wall, near: vec3(5.0, 4.0, 3.0))
    == Line { origin: vec3(2.0, 4.0, 1.0), direction: vec3(0.0, 1.0, 0.0) }
}

test "planes that differ only by rounding don't cross" {
  normal = vec3(0.36, 0.48, 0.8)
  plane = Plane { origin: Point.zero(), normal }
  other = Plane { ..plane, normal: normal + vec3(1e-16, 0.0, 1e-16) }
  expect normal.cross(other.normal) != Point.zero()
  expect intersection(plane, other, near: Point.zero()) is none
}

test "a unit vector is neither zero, nor a little short or long, nor NaN" {
  expect is_unit(vec3(0.36, -0.48, 0.8))
  expect not is_unit(vec3(0.0, 0.0, each(0.0, 1.0 - 1e-11, 1.0 + 1e-11, F64.nan(), F64.infinity())))
}

test "three planes cross in a point, unless they're all parallel to a line" {
  [x, y, z] = [vec3(1.0, 0.0, 0.0), vec3(0.0, 1.0, 0.0), vec3(0.0, 0.0, 1.0)]
  walls: List<Plane> = [Plane { origin: x * 2.0, normal: x }, Plane { origin: y * 3.0, normal: y }]
  expect nearest_point(walls + [Plane { origin: z, normal: z }], near: y) == vec3(2.0, 3.0, 1.0)
  expect nearest_point(walls + [Plane { origin: z, normal: x * 0.6 + y * 0.8 }], near: y) is none

  floors = [Plane { origin: z, normal: z }, Plane { origin: z * 2.0, normal: z }]
  expect nearest_point(walls + floors, near: y) == vec3(2.0, 3.0, 1.5)
}

// Returns a plane that slopes by some degrees, and faces a bearing in radians.
fn sloping(degrees: F64, bearing: F64) -> Plane {
  (run, rise) = (degrees.to_radians().sin(), degrees.to_radians().cos())
  Plane {
    origin: vec3(1.0, 2.0, 3.0),
    normal: vec3(run * bearing.cos(), run * bearing.sin(), rise),
  }
}

test "a plane is snapped if it's within the angle of level or upright, and not otherwise" (
  seed: u32,
) {
  var rng = random.new(seed)
  (angle, bearing) = (10.0.pow(1.0 - 7.0 * rng.float()), 7.0 * rng.float())
  within = angle * each(-0.999, -0.3, 0.0, 0.999)
  floor = sloping(within, bearing)
  expect floor.snapped(angle) == Plane { ..floor, normal: vec3(0.0, 0.0, 1.0) }

  wall = sloping(90.0 + within, bearing).snapped(angle)
  expect wall.origin == floor.origin and wall.normal.z.bits() == 0
  expect (wall.normal - sloping(90.0, bearing).normal).length() < 1e-15

  for slope in [1.001 * angle, 45.0, 90.0 - 1.001 * angle, 90.0 + 1.001 * angle] {
    expect sloping(slope, bearing).snapped(angle) == sloping(slope, bearing)
  }
}

test "an angle of 0 doesn't even round a normal" {
  normal = each(vec3(0.6, 0.8 + 1e-15, 0.0), vec3(0.0, 0.0, 1.0 - 1e-15), vec3(1e-200, 0.0, 1.0))
  expect Plane { origin: Point.zero(), normal }.snapped(0.0).normal == normal
}

test "a diagonal wall's largest component stays the largest, if only by its last bit" {
  for step in 0..=3000 {
    z = F64(step) * 5e-5
    x = ((1.0 - z * z) / 2.0).sqrt()
    leaning = Plane { origin: Point.zero(), normal: vec3(-x, F64.from_bits(x.bits() + 1), z) }
    normal = leaning.snapped(10.0).normal
    expect normal.y > -normal.x > 0.0 and normal.z == 0.0
  }
}
