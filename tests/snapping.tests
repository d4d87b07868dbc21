// Faces that are nearly level or upright come back exactly so, if a snap angle allows it.

import flatpatches { Options, Point, Segmentation }
import random
import vectors { vec3 }
import ../demo/room
import ./checks { expect_convex_hull }
import ./rings { expect_sound_boundary, expect_sound_corners }
import ./scenes { east, grid, north, scattered, up }

const plain = Options {
  distance_tolerance: 0.01,
  angle_tolerance_degrees: 15.0,
  min_patch_size: 100,
}

const snapping = Options { ..plain, snap_angle_degrees: 0.5 }

fn checked(points: [Point], options: Options = snapping) -> Segmentation {
  found = flatpatches.segment(points, options)
  for patch in found.patches {
    members = patch.members.map(member => points[member])
    expect members.all(point => patch.plane.distance_to(point) <= options.distance_tolerance)
    expect_convex_hull(patch.outline, patch.plane, members, 1e-7)
    expect_sound_boundary(patch, points, options.distance_tolerance)
  }

  expect_sound_corners(found, options.distance_tolerance)
  found
}

// Returns a point for every s and t from 0 to their limits, in steps of 0.05.
fn surface(s_steps: Size, t_steps: Size, place: fn(F64, F64) -> Point) -> List<Point> {
  List.filled_by(
    (s_steps + 1) * (t_steps + 1),
    i => place(F64(i % (s_steps + 1)) * 0.05, F64(i / (s_steps + 1)) * 0.05),
  )
}

fn is_at(point: Point, place: Point, margin: F64 = 1e-5) -> Bool {
  (point - place).length() <= margin
}

// It slopes by 0.115 degrees.
fn gentle_floor() -> List<Point> { surface(40, 40, (x, y) => vec3(x, y, 1.0 + 0.002 * x)) }

test "a floor that's within the snap angle comes back level, with one height" {
  options = Options { ..plain, snap_angle_degrees: each(0.5, 0.12, 10.0) }
  [floor] = checked(gentle_floor(), options).patches else panic("not one patch")
  expect floor.members.size == 1681 and floor.net_area().is_near(4.0, 1e-5)
  expect floor.plane.normal == up and is_at(floor.plane.origin, vec3(1.0, 1.0, 1.002))
  expect (floor.outline + floor.boundary.outer).all(vertex => vertex.z == floor.plane.origin.z)
}

test "a floor that's beyond the snap angle keeps its fitted plane" {
  found = checked(gentle_floor(), Options { ..plain, snap_angle_degrees: each(0.1, 0.0) })
  expect is_at(found.patches[0].plane.normal, vec3(-0.002, 0.0, 0.999998))
  expect found == checked(gentle_floor(), plain)
}

test "a leaning wall comes back upright, and runs the way that it did" {
  points = surface(60, 40, (s, t) => vec3(0.8 * s - 0.0012 * t, 0.6 * s + 0.0016 * t, t))
  [wall] = checked(points).patches else panic("not one patch")
  expect wall.members.size == 2501 and wall.net_area().is_near(6.0, 1e-5)
  expect wall.plane.normal.z == 0.0 and is_at(wall.plane.normal, vec3(-0.6, 0.8, 0.0))
  expect is_at(wall.plane.origin, vec3(1.1988, 0.9016, 1.0))
}

test "a tipped room gets level and upright faces, wherever it is" {
  shift = each(Point.zero(), vec3(512345.0, 5412345.0, 230.0))
  [x, y, z] = [(east * 0.05, 80), (north * 0.05, 60), (up * 0.05, 50)]
  box = [(x, y, up * 2.5), (x, z, north * 3.0), (y, z, east * 4.0)].flat_map(((u, v, across)) => {
    grid(Point.zero(), u.0, u.1, v.0, v.1) + grid(across, u.0, u.1, v.0, v.1)
  })

  (sin, cos) = (0.05.to_radians().sin(), 0.05.to_radians().cos())
  found = checked(box.map(p => vec3(p.x, p.y * cos - p.z * sin, p.y * sin + p.z * cos) + shift))
  expect box.size == 23_600 and found.leftovers.is_empty() and found.patches.size == 6
  expect found.patches.count(patch => patch.plane.normal == up) == 2
  expect found.patches.count(patch => patch.plane.normal.z == 0.0) == 4

  expect found.creases.size == 12 and found.corners.size == 8
  expect found.creases.count(crease => crease.start.z == crease.end.z) == 8
  expect found.creases.count(crease => crease.start.xy() == crease.end.xy()) == 4

  places = found.corners.map(corner => corner.position - shift)
  low = places.filter(place => place.z.is_near(0.00131, 1e-5))
  expect low.size == 4
  expect low.all(below => places.any(place => is_at(place, vec3(below.x, below.y, 2.50131))))
}

test "a slope keeps its plane, and meets a snapped floor in a level crease" {
  points = surface(79, 40, (s, y) => vec3(s - 1.975, y, 0.002 * y + 0.5 * max(s - 1.975, 0.0)))
  found = checked(points)
  [floor, slope] = found.patches else panic("not two patches")
  expect floor.members.size == 1640 and slope.members.size == 1640
  expect floor.plane.normal == up and floor.plane.origin.z.is_near(0.002, 1e-5)
  expect is_at(slope.plane.normal, vec3(-0.447213, -0.001789, 0.894426))

  [crease] = found.creases else panic("not one crease")
  expect crease.start.z == crease.end.z
  for place in [vec3(0.004, 0.0, 0.002), vec3(-0.004, 2.0, 0.002)] {
    expect is_at(crease.start, place, 0.001) or is_at(crease.end, place, 0.001)
  }
}

test "a face stays whole and unsnapped if snapping would put its ends beyond the tolerance" {
  // At the lesser slope, only the last row at each end would be lost.
  slope = each(0.00201, 0.005)
  points = each(
    surface(200, 12, (x, y) => vec3(x, y, slope * x)),
    surface(200, 12, (z, y) => vec3(slope * z, y, z)),
  )

  found = checked(points)
  expect found.leftovers.is_empty() and found == checked(points, plain)
}

test "a dense spot doesn't let snapping cut off the sparse end of a floor" {
  spot = surface(10, 10, (x, y) => vec3(x, y, 0.005 * x)).repeat(300)
  points = spot + surface(60, 10, (x, y) => vec3(x, y, 0.005 * x))
  found = flatpatches.segment(points, snapping)
  expect found.leftovers.is_empty() and found == flatpatches.segment(points, plain)
}

test "every face of a noisy room is snapped, though some members are at the very tolerance" {
  for seed in 0..8 {
    points = room.scan(seed, density: 200, noise: 0.004)
    (before, found) = (flatpatches.segment(points, plain), checked(points))
    expect (found.patches.size, found.creases.size, found.corners.size) == (8, 12, 8)
    expect found.patches.count(patch => patch.plane.normal == up) == 4
    expect found.patches.count(patch => patch.plane.normal.z == 0.0) == 4
    expect 0 < found.leftovers.size - before.leftovers.size < points.size / 500
  }
}

test "a noisy floor stays whole at any slope, and is level if the slope is small" (seed: u32) {
  var rng = random.new(seed)
  rise = each(0.005 * rng.float(), 0.03 * rng.float())
  points = scattered(edit rng, Point.zero(), vec3(4.0, 0.0, rise), north, 400.0, 0.003)
  [floor] = flatpatches.segment(points, snapping).patches else panic("not one patch")
  expect 100 * floor.members.size >= 97 * points.size and floor.boundary.holes.is_empty()
  expect floor.net_area() > 3.6
  expect floor.plane.normal == up or rise > 0.005
}
