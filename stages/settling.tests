import random
import vectors { vec3 }
import ../tests/scenes { east, grid, north, shaken, square, up }
import ./regions { Label }

// Proposes that all the points are one region.
fn settled_as_one(
  points: [Point],
  distance: F64,
  min_size: Int,
  snap_degrees: F64 = 0.0,
) -> Settled {
  cloud = Cloud(points, 16, distance)
  regions = Regions {
    labels: List<Label?>.filled(cloud.size(), 0),
    planes: [Plane { origin: Point.zero(), normal: east }],
  }

  settle(points, cloud, regions, distance, min_size, snap_degrees)
}

fn sizes(settled: Settled) -> List<Int> { settled.flats.map(flat => flat.members.size).sorted() }

test "a far point is dropped, and the plane is fitted again without it" {
  settled = settled_as_one(square(Point.zero(), 10) + [vec3(1.0, 1.0, 0.5)], 0.1, 10)
  expect sizes(settled) == [100] and settled.leftovers == [100]
  expect settled.flats[0].plane == Plane { origin: vec3(5.0, 5.0, 0.0), normal: up }
}

test "pieces with no link between them are split, and each has to be large enough" {
  points = square(Point.zero(), 6) + square(east * 30.0, 5)
  expect sizes(settled_as_one(points, 0.1, 25)) == [25, 36]
  expect sizes(settled_as_one(points, 0.1, 26)) == [36]
  expect settled_as_one(points, 0.1, 37).leftovers.size == 61
}

test "a region falls apart if the points that joined it are dropped" {
  bridge = grid(vec3(10.0, 4.0, 0.5), east, 8, north, 1)
  points = square(Point.zero(), 10) + square(east * 18.0, 10) + bridge
  expect sizes(settled_as_one(points, 1.0, 10)) == [208]
  expect sizes(settled_as_one(points, 0.1, 10)) == [100, 100]
}

test "a cable isn't a patch, though it's all near one plane" {
  var rng = random.new(1)
  cable = shaken(edit rng, grid(Point.zero(), east, 100, north, 1), each(0.0, 0.02))
  expect settled_as_one(cable, 0.1, 10).flats.is_empty()
}

// Tips points about the y axis, by 0.57 degrees.
fn tipped(points: [Point]) -> List<Point> { points.map(point => point + up * (0.01 * point.x)) }

// At a tolerance of 0.1, these fit a tipped square of side 10, but not once it's made level.
fn specks(count: Size) -> List<Point> { grid(vec3(8.5, 4.0, 0.09), east, 1, north * 0.4, count) }

test "snapping drops a member that noise puts beyond the tolerance, and the origin is the others' mean" {
  settled = settled_as_one(tipped(square(Point.zero(), 10) + specks(1)), 0.1, 100, 1.0)
  [flat] = settled.flats else panic("not one flat")
  expect settled.leftovers == [100] and flat.plane.normal == up
  expect (flat.plane.origin - vec3(5.0, 5.0, 0.05)).length() < 1e-12
}

test "snapping may lose three members, or a fiftieth of a larger patch, and no more" {
  (copies, limit) = each((1, 3), (5, 10))
  face = square(Point.zero(), 10).repeat(copies)
  expect sizes(settled_as_one(tipped(face + specks(limit)), 0.1, 10, 1.0)) == [face.size]

  rougher = tipped(face + specks(limit + 1))
  expect settled_as_one(rougher, 0.1, 10, 1.0) == settled_as_one(rougher, 0.1, 10)
  expect sizes(settled_as_one(rougher, 0.1, 10)) == [rougher.size]
}

test "a patch isn't snapped if it would then be too small" {
  points = tipped(square(Point.zero(), 10) + specks(1))
  expect settled_as_one(points, 0.1, 101, 1.0) == settled_as_one(points, 0.1, 101)
  expect sizes(settled_as_one(points, 0.1, 101)) == [101]
}

test "a patch isn't snapped if it would then fall apart" {
  bridge = grid(vec3(8.5, 10.0, 0.09), east, 1, north * 3.0, 2)
  points = tipped(square(Point.zero(), 10) + square(north * 16.0, 10) + bridge)
  expect settled_as_one(points, 0.1, 10, 1.0) == settled_as_one(points, 0.1, 10)
  expect sizes(settled_as_one(points, 0.1, 10)) == [202]
}
